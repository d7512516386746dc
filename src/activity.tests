fn totals(minute: Int, taken_in: Shillings, paid_out: Shillings) -> Totals {
  Totals { at: Moment.epoch() + 1m * minute, taken_in, paid_out }
}

test "the opening cash isn't a rush of deposits" {
  expect Activity.new(totals(0, 50_000, 0)).pace() == 0
}

test "a steady pace is found, however often the kiosk reports" {
  gap = each(1, 5, 20, 45)
  var activity = Activity.new(totals(0, 0, 0))
  for minute in 0..=180 by gap { activity.add(totals(minute, 100 * minute, 300 * minute)) }
  expect activity.pace() == -12_000
}

test "one early customer is spread over a window" {
  var activity = Activity.new(totals(0, 0, 0))
  activity.add(totals(each(0, 1), 0, 1000))
  expect activity.pace() == -3000
}

test "a change in demand shows at once, and the old demand is forgotten in 40 minutes" {
  var activity = Activity.new(totals(0, 0, 0))
  for minute in 0..=60 { activity.add(totals(minute, 100 * minute, 0)) }
  activity.add(totals(61, 6000, 500))
  expect activity.pace() < 6000
  for minute in 62..=100 { activity.add(totals(minute, 6000, 500 * (minute - 60))) }
  expect activity.pace() == -30_000
}

test "a report with the last one's time doesn't hide what was paid out" {
  var activity = Activity.new(totals(10, 9000, 0))
  activity.add(totals(10, 9000, 4000))
  expect activity.latest == totals(10, 9000, 4000)
}

type Gap = short(ShortGap) | long(LongGap)
type ShortGap = Int where 1 <= it <= 25
type LongGap = Int where 26 <= it <= 1000
type PerMinute = Int where 0 <= it <= 10_000

// The minutes between two reports, and the trade in each of them.
data Stretch { gap: Gap, taken_in: PerMinute, paid_out: PerMinute }

test "the pace is the flow of the last 20 to 40 minutes, whatever the gaps" (day: List<Stretch>) {
  var last = totals(0, 0, 0), activity = Activity.new(last), flows = List<Int>()
  for stretch in day {
    minutes: Int = match stretch.gap {
      :short(count) => count
      :long(count) => count
    }

    flows.grow_by(minutes, stretch.taken_in - stretch.paid_out)
    last = totals(
      flows.size,
      last.taken_in + minutes * stretch.taken_in,
      last.paid_out + minutes * stretch.paid_out,
    )
    activity.add(last)
    paces = List.filled_by(21, more => flows.last_items(20 + more).sum() * 60 / (20 + more))
    expect paces.has(activity.pace())
  }
}

test "the largest totals, at any times, have a pace" (first: Moment, later: List<Moment>) {
  most = 1_000_000_000_000
  var activity = Activity.new(Totals { at: first, taken_in: 0, paid_out: 0 })
  for at in later {
    activity.add(Totals { at: max(at, activity.latest.at), taken_in: most, paid_out: 0 })
  }

  expect 0 <= activity.pace() <= 3 * most
}

test "no reports and no setting back of the clock look like damage" (gaps: List<i32>) {
  var activity = Activity.new(totals(0, 0, 0))
  for seconds in gaps {
    at = activity.latest.at + 1s * seconds
    if seconds < 0 { activity = activity.earlier_by(activity.latest.at - at) }
    activity.add(Totals { at, taken_in: 0, paid_out: 0 })
    expect activity.is_sound()
  }
}
