test "a trip needs both of its owners to agree, and nobody else can" {
  var ledger = with_offer()
  (first, second) = each(("a", "b"), ("b", "a"))
  ledger.accept(1, first, start)
  ledger.accept(1, first, start)
  expect ledger.accept(1, "c", start) fails :not_yours
  expect ledger.changes() == []
  ledger.accept(1, second, start)
  ledger.accept(1, second, start)
  expect ledger.changes() == [(1, :agreed)]
}

test "a refusal frees the cash, and a late yes doesn't bring the trip back" {
  var ledger = with_offer()
  expect ledger.outgoing("a") == 30_000 and ledger.incoming("b") == 30_000
  expect ledger.refuse(1, "c", start) fails :not_yours
  ledger.refuse(1, each("a", "b"), start)
  expect ledger.changes() == [(1, :canceled)]
  expect ledger.outgoing("a") == 0 and ledger.incoming("b") == 0
  expect ledger.accept(1, "a", start) fails :unknown_trip
}

test "only a trip's own runner speaks for it" {
  var ledger = with_runner()
  expect ledger.pick_up(1, "ben", start) fails :not_yours
  expect ledger.decline(1, "ben", start) fails :not_yours
  expect ledger.finish(1, "ben", :lost, start) fails :not_yours
  expect ledger.changes() == []
}

test "nobody can back out once the cash has been picked up" {
  var ledger = with_runner()
  ledger.pick_up(1, "ann", start)
  expect ledger.decline(1, "ann", start) fails :too_late
  expect ledger.refuse(1, "b", start) fails :too_late
}

test "a trip that one runner declines waits for another" {
  var ledger = with_runner()
  ledger.decline(1, "ann", start)
  expect ledger.trip(1).stage == :waiting and ledger.busy_runners().is_empty()
}

test "a recalled trip holds its cash and its runner until the runner answers" {
  var ledger = with_runner()
  ledger.a_has_paid_out(65_000)
  expect ledger.changes() == [(1, :recalled)]
  expect ledger.outgoing("a") == 30_000
    and ledger.incoming("b") == 0
    and ledger.busy_runners().has("ann")
  if each(true, false) {
    ledger.decline(1, "ann", start)
    expect ledger.cash("a") == 35_000 and ledger.trips.is_empty()
  } else {
    ledger.pick_up(1, "ann", start)
    expect ledger.cash("a") == 5000 and ledger.incoming("b") == 30_000
  }
}
