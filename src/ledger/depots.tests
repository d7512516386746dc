import ../fixtures { depot_at, minute, town_with }

test "a depot's cash goes where its runner says, even if they lose it first" {
  (kind, outcome, a, b, drawn, paid_in) = each(
    (Kind.draw, Outcome.delivered, 100_000, 30_000, 30_000, 0),
    (Kind.draw, Outcome.returned, 100_000, 0, 0, 0),
    (Kind.draw, Outcome.lost, 100_000, 0, 30_000, 0),
    (Kind.deposit, Outcome.delivered, 70_000, 0, 0, 30_000),
    (Kind.deposit, Outcome.returned, 100_000, 0, 0, 0),
    (Kind.deposit, Outcome.lost, 70_000, 0, 0, 0),
  )
  var ledger = with_depot_trip(kind)
  if outcome is not :lost and each(true, false) {
    ledger.finish(1, "ann", :lost, start)
    ledger = Ledger.restore(town_with(), ledger.books())
    ledger.recover(1, outcome)
  } else {
    ledger.finish(1, "ann", outcome, start)
  }

  ledger = Ledger.restore(town_with(), ledger.books())
  expect ledger.cash("a") == a and ledger.cash("b") == b
  expect ledger.depots.get("bank")?.drawn == drawn and ledger.depots.get("bank")?.paid_in == paid_in
  expect ledger.tally.lost == if outcome is :lost { 30_000 } else { 0 }
  expect ledger.tally.delivered == if outcome is :delivered { 30_000 } else { 0 }

  // None of that gives anything back.
  expect ledger.left("bank", start) == if kind is :draw { 30_000 } else { 60_000 }
}

test "a draw counts against the limit until it's canceled, and not just recalled" {
  var ledger = with_depot_trip(:draw)
  ledger.refuse(1, "bank", start)
  expect ledger.left("bank", start + 48h) == 30_000
  ledger.decline(1, "ann", start + 48h)
  expect ledger.left("bank", start + 48h) == 60_000
}

test "a draw counts for 24 hours from its pickup, whatever is heard of it later" {
  var ledger = with_depot_trip(:draw)
  ledger.pick_up(1, "ann", minute(10))
  match each(0..3) {
    0 => ledger.pick_up(1, "ann", minute(60))
    1 => ledger.mark_overdue(1, minute(60))
    else => ledger.finish(1, "ann", each(Outcome.all), minute(60))
  }

  expect ledger.left("bank", minute(10) + 24h - 1ms) == 30_000
  expect ledger.left("bank", minute(10) + 24h) == 60_000
  expect ledger.left("bank", minute(10) - 48h) == 30_000  // The clock has been set back.
}

test "a limit can be lowered below what's promised, and then has nothing left" {
  lowered = town_with([("bank", depot_at(2.0, daily_limit: 10_000))])
  ledger = Ledger.restore(lowered, with_depot_trip(:draw).books())
  expect ledger.left("bank", start) == 0 and ledger.trip(1).stage == :assigned("ann")
}
