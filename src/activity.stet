// What a kiosk has reported, and how fast its cash is changing.
import ./network { Shillings }

// The notes that a kiosk has taken in and paid out since it joined, apart from runners' visits.
// They're running totals, so a report that's lost or repeated does no harm.
pub data Totals { at: Moment, taken_in: Shillings, paid_out: Shillings }

pub fn Totals.net(self) -> Int { @taken_in - @paid_out }

pub fn Totals.can_follow(self, earlier: Totals) -> Bool {
  @taken_in >= earlier.taken_in and @paid_out >= earlier.paid_out
}

// The pace is measured from `start` to `latest`. Once `next_start` is a window old it takes over,
// so the pace covers between one window and two, however often the kiosk reports.
pub data Activity { start: Totals, next_start: Totals, latest: Totals }

const window = 20m

pub fn Activity.new(first: Totals) -> Activity {
  Activity { start: first, next_start: first, latest: first }
}

pub fn Activity.add(edit self, totals: Totals) {
  @latest = Totals { ..totals, at: max(totals.at, @latest.at) }
  if @latest.at - @next_start.at >= window {
    @start = @next_start
    @next_start = @latest
  }
}

// In shillings an hour, and negative if the kiosk is draining. A kiosk's first few customers are
// spread over a whole window, so that they don't look like a rush.
pub fn Activity.pace(self) -> Int {
  seconds = max((@latest.at - @start.at).seconds(), window.seconds())
  (@latest.net() - @start.net()) * 3600 / seconds
}
