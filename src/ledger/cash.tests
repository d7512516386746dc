import ../fixtures { minute }

test "cash moves once at the pickup, and once at the delivery" {
  var ledger = with_runner()
  ledger.pick_up(1, "ann", start)
  ledger.pick_up(1, "ann", start)
  expect ledger.cash("a") == 70_000 and ledger.outgoing("a") == 0
  expect ledger.cash("b") == 0 and ledger.incoming("b") == 30_000
  ledger.finish(1, "ann", :delivered, start)
  expect ledger.finish(1, "ann", :delivered, start) fails :unknown_trip
  expect ledger.cash("b") == 30_000 and ledger.incoming("b") == 0
  expect ledger.changes() == [(1, :picked_up), (1, :delivered)]
  expect ledger.busy_runners().is_empty()
}

test "each outcome implies the pickup, and says where the cash went" {
  (outcome, a, b, lost) = each(
    (Outcome.delivered, 70_000, 30_000, 0),
    (Outcome.returned, 100_000, 0, 0),
    (Outcome.lost, 70_000, 0, 30_000),
  )
  var ledger = with_runner()
  ledger.finish(1, "ann", outcome, start)
  expect ledger.cash("a") == a and ledger.cash("b") == b and ledger.tally.lost == lost
}

test "a report that crosses with a pickup doesn't bring the cash back" {
  var ledger = with_runner()
  ledger.pick_up(1, "ann", minute(5))
  ledger.a_has_paid_out(1000, at: each(4, 6))
  expect ledger.cash("a") == 69_000
}
