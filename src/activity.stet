// What a kiosk has reported, and how fast its cash is changing.
import ./network { Shillings }

// The notes that a kiosk has taken in from customers and paid out to them since it joined.
// They're running totals, so a report that's lost or repeated does no harm.
pub data Totals { at: Moment, taken_in: Shillings, paid_out: Shillings }

pub fn Totals.net(self) -> Int { @taken_in - @paid_out }

pub fn Totals.can_follow(self, earlier: Totals) -> Bool {
  @taken_in >= earlier.taken_in and @paid_out >= earlier.paid_out
}

// Running totals of the cash that has left and entered the till other than by customers or runners.
// An Activity never sees these, so they can't count in the pace.
pub data Banking { banked: Shillings = 0, topped_up: Shillings = 0 }

pub fn Banking.net(self) -> Int { @topped_up - @banked }

pub fn Banking.can_follow(self, earlier: Banking) -> Bool {
  @banked >= earlier.banked and @topped_up >= earlier.topped_up
}

// The totals at a time between two reports, if trade was even from one to the other.
fn between(earlier: Totals, later: Totals, at: Moment) -> Totals {
  (part, whole) = ((at - earlier.at).micros(), (later.at - earlier.at).micros())
  Totals {
    at,
    taken_in: earlier.taken_in + share(later.taken_in - earlier.taken_in, part, whole),
    paid_out: earlier.paid_out + share(later.paid_out - earlier.paid_out, part, whole),
  }
}

fn share(amount: Int, part: Int, whole: Int) -> Int {
  amount.mul_div(part, whole, :floor) else panic("the time is between two reports")
}

// The pace is measured from `start` to `latest`. Both starts move on by whole windows, even to a
// time that has no report, so the pace covers between one window and two whenever reports come.
pub data Activity { start: Totals, next_start: Totals, latest: Totals }

const window = 20m

pub fn Activity.new(first: Totals) -> Activity {
  Activity { start: first, next_start: first, latest: first }
}

// `add` keeps this true and relies on it, so only damage to the saved books can make it false.
pub fn Activity.is_sound(self) -> Bool { @latest.at - @next_start.at < window }

pub fn Activity.add(edit self, totals: Totals) {
  proved require totals.at >= @latest.at

  previous = @latest
  @latest = totals
  step = (@latest.at - @next_start.at).round_down(window)
  if step < window { return }
  mark = @next_start.at + step
  @start = if step == window { @next_start } else { between(previous, @latest, mark - window) }
  @next_start = between(previous, @latest, mark)
}

// The same trade, as a clock that's this much slower would have timed it.
pub fn Activity.earlier_by(self, gap: Duration) -> Activity {
  Activity {
    start: Totals { ..@start, at: @start.at - gap },
    next_start: Totals { ..@next_start, at: @next_start.at - gap },
    latest: Totals { ..@latest, at: @latest.at - gap },
  }
}

// In shillings an hour, and negative if the kiosk is draining. A kiosk's first few customers are
// spread over a whole window, so that they don't look like a rush.
pub fn Activity.pace(self) -> Int {
  seconds = max((@latest.at - @start.at).seconds(), window.seconds())
  (@latest.net() - @start.net()) * 3600 / seconds
}
