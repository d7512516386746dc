// A day in a simulated town, whose people know only the notices that they're sent. It keeps its own
// tills, so it checks the rules against the notes that are really there, and not against the
// ledger.
import random
import ./dispatch { Dispatcher }
import ./fixtures { at_km, depot_at, kiosk_at, minute }
import ./messages { DepotNews, Message, OwnerReply, Report, RunnerReply }
import ./network { Name, Network, Runner, Shillings }
import ./notices { TripNotice }
import ./timing { Timing }

const reserve = 10_000
const ceiling = 90_000
const carry_limit = 50_000

// On an ordinary day the kiosks have opposite needs. On the others, they all need the same thing.
type Day = ordinary | payday | market_day

data Till { cash: Int = 50_000, taken_in: Shillings = 50_000, paid_out: Shillings = 0 }

// A trip, as its latest notice describes it.
data Errand { notice: TripNotice, heard_at: Int, agreed: Set<Name> = Set() }

data Town {
  desk: Dispatcher,
  tills: Map<Name, Till>,
  customers: random.Rng,
  people: random.Rng,
  errands: Map<Int, Errand> = Map(),
  clock: Int = 0,
  turned_away: Int = 0,
  minutes_overflowing: Int = 0,
  day: Day = :ordinary,
  vault: Int = 0,  // what the bank has gained
}

fn Town.new(
  seed: Int,
  runner_count: Size,
  day: Day = :ordinary,
  bank_limit: Shillings? = none,
  bundle: Shillings = 1,
) -> Town {
  min_trip = max(bundle, 1000)
  var map = Network { carry_limit, min_trip, bundle, kiosks: Map(), runners: Map() }
  var tills = Map<Name, Till>()
  for index in 0..10 {
    map.kiosks["kiosk{index}"] = kiosk_at(F64(index) / 2.0)
    tills["kiosk{index}"] = Till {}
  }

  for index in 0..runner_count { map.runners["runner{index}"] = Runner { base: at_km(2.0) } }
  if bank_limit is some(limit) { map.depots["bank"] = depot_at(2.2, limit) }
  Town {
    desk: Dispatcher.new(map, Timing {}),
    tills,
    customers: random.new(seed),
    people: random.new(seed + 1),
    day,
  }
}

fn Town.run_day(edit self) {
  while @clock < 600 {
    if @desk.ledger.network.depots.has("bank") { @keep_bank_hours() }
    @trade()
    @listen()
    for id in @errands.keys() { @act_on(id) }
    @listen()
    for name, till in @tills { expect @desk.ledger.accounts.get(name)?.cash() == till.cash }
    @minutes_overflowing += @tills.count((_, till) => till.cash > ceiling)
    if @clock % 7 == 0 { @desk = @desk.restarted() }
    @clock += 1
  }
}

fn Town.tell(edit self, message: Message) { @desk.receive(message, minute(@clock)) }

// The bank shuts for lunch.
fn Town.keep_bank_hours(edit self) {
  news = DepotNews { depot: "bank" }
  @tell(if 300 <= @clock < 320 { :close(news) } else { :open(news) })
  bank = @desk.summary(minute(@clock)).depots?.first() else panic("the town has a bank")
  expect bank.paid_in - bank.drawn == @vault
}

// On an ordinary day, every other kiosk mostly pays out, and at midday they all change over.
fn Town.trade(edit self) {
  for index, kiosk in @tills.keys() {
    edit till = @tills.get(kiosk) else panic("it's one of the keys")
    is_draining = match @day {
      :ordinary => (index % 2 == 0) == (@clock < 300)
      :payday => true
      :market_day => false
    }

    amount = @customers.below(2000)
    if @customers.below(100) >= (if is_draining { 70 } else { 30 }) {
      till.cash += amount
      till.taken_in += amount
    } else if amount <= till.cash {
      till.cash -= amount
      till.paid_out += amount
    } else {
      @turned_away += 1
    }

    report = Report { kiosk, taken_in: till.taken_in, paid_out: till.paid_out }
    @tell(:report(report))
  }
}

fn Town.listen(edit self) {
  now = minute(@clock)
  @desk.plan(now)
  for notice in @desk.take_notices(now) {
    if notice is :trip(about) { @hear(about) }
  }

  for _, errand in @errands {
    giver = errand.notice.giver
    if giver == "bank" { continue }
    asked = @total(
      other => other.giver == giver and other.event is :offered | :agreed | :assigned | :declined
    )
    expect asked == 0 or @cash(giver) - asked >= reserve
  }

  // With nothing new to go on, the dispatcher doesn't change its mind.
  @desk.plan(now)
  expect @desk.take_notices(now) == []
  expect @desk.summary(now).open.map(open => open.trip) == @errands.keys().sorted()
}

fn Town.hear(edit self, notice: TripNotice) {
  expect notice.amount > 0 and notice.amount % @desk.ledger.network.bundle == 0
  if notice.event is :overdue { return }
  if notice.event is :canceled | :delivered | :returned | :lost {
    expect @errands.swap_remove(notice.trip) is not none
    return
  }

  agreed = @errands.get(notice.trip)?.agreed else Set()
  @errands[notice.trip] = Errand { notice, heard_at: @clock, agreed }
  if notice.event is :offered and notice.receiver != "bank" {
    coming = @total(other => other.receiver == notice.receiver and other.event is not :recalled)
    expect @cash(notice.receiver) + coming <= ceiling
  }

  if notice.event is :assigned {
    expect agreed == Set.of([notice.giver, notice.receiver])
    expect @total(other => other.runner == notice.runner and other.event is not :declined)
      <= carry_limit
  }
}

// People take their time, and sometimes say no. A runner may miss a recall.
fn Town.act_on(edit self, id: Int) {
  errand = copy (@errands.get(id) else panic("it's one of the keys"))
  notice = errand.notice
  if notice.event is :offered { return @answer(notice) }
  reply = RunnerReply { trip: id, runner: notice.runner else return }
  luck = @people.below(100)
  has_arrived = @clock - errand.heard_at >= 8 and luck < 20
  match notice.event {
    :assigned if luck == 99 => @tell(:decline(reply))
    :recalled if luck >= 90 => @tell(:decline(reply))
    :assigned | :recalled if has_arrived =>
      @hand_over(notice.giver, -notice.amount, :picked_up(reply))
    :picked_up if has_arrived and luck == 0 =>
      @hand_over(notice.giver, notice.amount, :returned(reply))
    :picked_up if has_arrived => @hand_over(notice.receiver, notice.amount, :delivered(reply))
    else => {}
  }
}

fn Town.answer(edit self, offer: TripNotice) {
  for kiosk in [offer.giver, offer.receiver] {
    reply = OwnerReply { trip: offer.trip, kiosk }
    luck = @people.below(100)
    if luck < 4 { return @tell(:refuse(reply)) }
    if luck < 50 {
      if edit @errands.get(offer.trip) is some(errand) { errand.agreed.add(kiosk) }
      @tell(:accept(reply))
    }
  }
}

fn Town.hand_over(edit self, kiosk: Name, amount: Int, confirmation: Message) {
  if kiosk == "bank" {
    @vault += amount
  } else {
    @tills.get_or_insert(kiosk, Till {}).cash += amount
  }

  @tell(confirmation)
}

fn Town.cash(self, kiosk: Name) -> Int { @tills.get(kiosk)?.cash else panic("no such kiosk") }

fn Town.total(self, counts: fn(TripNotice) -> Bool) -> Int {
  @errands.values().filter(errand => counts(errand.notice)).sum(errand => Int(errand.notice.amount))
}

test "the rules hold all day" {
  var town = Town.new(each(0..6), runner_count: each(1, 3, 8))
  town.run_day()
}

test "three runners serve nine in ten of the customers who would be turned away" {
  seed = each(0..4)
  var alone = Town.new(seed, runner_count: 0), helped = Town.new(seed, runner_count: 3)
  alone.run_day()
  helped.run_day()
  expect helped.turned_away * 10 < alone.turned_away
}

test "the rules hold all day with a bank, whose limit runs out on payday" {
  var town = Town.new(each(0..2), each(1, 8), each(Day.all), bank_limit: 500_000)
  town.run_day()
  expect town.vault >= -500_000
}

test "the rules hold all day in bundles, even of a size that fits none of the limits" {
  var town = Town.new(0, 4, each(Day.all), bank_limit: 500_000, bundle: each(1000, 7000, 24_000))
  town.run_day()
  expect town.vault >= -500_000 and town.desk.ledger.tally.deliveries > 0
}

test "on payday, a bank serves nine in ten of the customers who would be turned away" {
  seed = each(0..2)
  var alone = Town.new(seed, 5, :payday), helped = Town.new(seed, 5, :payday, bank_limit: 5_000_000)
  alone.run_day()
  helped.run_day()
  expect helped.turned_away * 10 < alone.turned_away
}

test "on market day, a bank saves kiosks two thirds of the time that they would overflow" {
  seed = each(0..2)
  var alone = Town.new(seed, 5, :market_day), helped = Town.new(seed, 5, :market_day, bank_limit: 0)
  alone.run_day()
  helped.run_day()
  expect helped.minutes_overflowing * 3 < alone.minutes_overflowing
}
