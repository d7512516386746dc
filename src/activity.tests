fn totals(minute: Int, taken_in: Shillings, paid_out: Shillings) -> Totals {
  Totals { at: Moment.epoch() + 1m * minute, taken_in, paid_out }
}

test "the opening cash isn't a rush of deposits" {
  expect Activity.new(totals(0, 50_000, 0)).pace() == 0
}

test "a steady pace is found, however often the kiosk reports" {
  gap = each(1, 5, 20, 45)
  var activity = Activity.new(totals(0, 0, 0))
  for minute in 0..=180 by gap { activity.add(totals(minute, 100 * minute, 300 * minute)) }
  expect activity.pace() == -12_000
}

test "one early customer is spread over a window" {
  var activity = Activity.new(totals(0, 0, 0))
  activity.add(totals(each(0, 1), 0, 1000))
  expect activity.pace() == -3000
}

test "a change in demand shows at once, and the old demand is forgotten in 40 minutes" {
  var activity = Activity.new(totals(0, 0, 0))
  for minute in 0..=60 { activity.add(totals(minute, 100 * minute, 0)) }
  activity.add(totals(61, 6000, 500))
  expect activity.pace() < 6000
  for minute in 62..=100 { activity.add(totals(minute, 6000, 500 * (minute - 60))) }
  expect activity.pace() == -30_000
}

test "a kiosk's clock that goes back doesn't hide what was paid out" {
  var activity = Activity.new(totals(10, 9000, 0))
  activity.add(totals(5, 9000, 4000))
  expect activity.latest == totals(10, 9000, 4000)
}
