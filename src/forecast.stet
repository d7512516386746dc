// Predicts whether a kiosk will run short or overflow, and how much should move to prevent it.
import ./network { Kiosk }

pub data Forecast {
  kiosk: Kiosk,
  cash: Int,      // in the till at the last report, after the runners' confirmed visits
  outgoing: Int,  // promised to others, and not yet picked up
  incoming: Int,  // on its way from others
  pace: Int,      // shillings an hour
  age: Duration,  // of the last report
  horizon: Duration,
}

// What the kiosk would hold if all of its trips were made now.
fn Forecast.balance(self) -> Int { @cash - @outgoing + @incoming }

// How much customers are expected to add between the last report and the horizon.
fn Forecast.drift(self) -> Int { @pace * (@age + @horizon).seconds() / 3600 }

fn Forecast.expected(self) -> Int { @balance() + @drift() }

// Trips aim for the middle, from where a kiosk lasts longest whichever way demand turns.
fn Forecast.middle(self) -> Int { (@kiosk.reserve + @kiosk.ceiling) / 2 }

// A quarter of the way up the range. A kiosk that was left at just its reserve would be short again
// after one customer.
fn Forecast.quarter(self) -> Int { (@kiosk.reserve + @middle()) / 2 }

fn Forecast.lowest(self) -> Int { min(@balance(), @expected()) }

// How far below its reserve the kiosk is, or is expected to fall, or 0.
pub fn Forecast.shortfall(self) -> Int { max(@kiosk.reserve - @lowest(), 0) }

pub fn Forecast.is_short(self) -> Bool {
  claim result == (@cash - @outgoing + @incoming + min(@drift(), 0) < @kiosk.reserve)

  @shortfall() > 0
}

// This asks more than `not is_short`, so a forecast that wavers doesn't call trips off and on.
pub fn Forecast.is_comfortable(self) -> Bool { @lowest() >= @quarter() }

pub fn Forecast.is_overflowing(self) -> Bool {
  not @is_short() and max(@balance(), @expected()) > @kiosk.ceiling
}

// Pickups make no room until they've happened, since they may yet be called off.
pub fn Forecast.room(self) -> Int { @kiosk.ceiling - @cash - @incoming }

// Whether a delivery that has already been arranged is still worth making.
pub fn Forecast.has_use_for(self, amount: Int) -> Bool {
  @is_short() or (not @is_comfortable() and amount <= @room())
}

// How much more the kiosk should be sent.
pub fn Forecast.wanted(self) -> Int {
  // Nothing is wanted if the cash that's on its way covers the shortage.
  claim if @cash - @outgoing + @incoming + min(@drift(), 0) >= @kiosk.reserve { result == 0 }

  // A shortage is covered in full, if there's room.
  claim result >= min(@shortfall(), @room())

  // Relief never makes a kiosk overflow.
  claim result == 0 or (result > 0 and @cash + @incoming + result <= @kiosk.ceiling)

  if not @is_short() { return 0 }
  top_up = max(@middle() - @expected(), @quarter() - @balance())
  max(min(top_up, @room()), 0)
}

// How much more the kiosk should give up.
pub fn Forecast.spare(self) -> Int {
  // Only notes that are in the till count, however many more are expected.
  claim result == 0 or (result > 0 and @cash - @outgoing - result >= @kiosk.reserve)

  // Giving doesn't make a shortage of its own.
  claim result == 0 or @expected() - result >= @kiosk.reserve

  if not @is_overflowing() { return 0 }
  max(min(@expected() - @middle(), @cash - @outgoing - @quarter()), 0)
}

// How far what it spares may be rounded up. That can pass the middle, but not the quarter.
pub fn Forecast.most_to_spare(self) -> Int { min(@cash - @outgoing, @expected()) - @quarter() }

// A deposit rests on this, and so never on cash that has yet to come from customers or runners.
fn Forecast.low_point(self) -> Int { @cash - @outgoing + min(@drift(), 0) }

// How far the kiosk stays above its ceiling, even at its low point, or 0.
pub fn Forecast.excess(self) -> Int { max(@low_point() - @kiosk.ceiling, 0) }

// How much more the kiosk should pay into a depot.
pub fn Forecast.to_deposit(self) -> Int {
  if @excess() > 0 { @low_point() - @middle() } else { 0 }
}

// How far a deposit may be rounded up. Any more would be called off as soon as it was offered.
pub fn Forecast.most_to_deposit(self) -> Int { @low_point() - @quarter() }

// Whether the deposits that have already been arranged are still worth making.
pub fn Forecast.has_use_for_deposits(self) -> Bool { @low_point() >= @quarter() }

// How long the kiosk can last before it passes its reserve or its ceiling, or none if it's steady.
// A short kiosk lasts until its reserve, even if it's above its ceiling for now.
pub fn Forecast.lasts(self) -> Duration? {
  if @balance() < @kiosk.reserve or (@balance() > @kiosk.ceiling and not @is_short()) { return 0s }
  if @pace == 0 { return none }
  bound = if @pace < 0 { @kiosk.reserve } else { @kiosk.ceiling }
  max(Duration.from_seconds((bound - @balance()) * 3600 / @pace) - @age, 0s)
}
