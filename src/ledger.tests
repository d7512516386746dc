import ./fixtures { minute, town }

const start = Moment.epoch()

// Kiosk a has 100,000, and has been asked to send 30,000 to b, as trip 1.
fn with_offer() -> Ledger {
  var ledger = Ledger.restore(town(), Books {})
  ledger.report("a", Totals { at: start, taken_in: 100_000, paid_out: 0 }, Banking {}, start)
  ledger.report("b", Totals { at: start, taken_in: 0, paid_out: 0 }, Banking {}, start)
  ledger.offer("a", "b", 30_000, start)
  expect ledger.changes() == [(1, :offered)]
  ledger
}

fn Ledger.changes(edit self) -> List<(TripId, Change)> {
  @take_events().map(event => (event.id, event.change))
}

fn Ledger.cash(self, kiosk: Name) -> Int? { @accounts.get(kiosk)?.cash() }

// Each report is read at minute 10, whenever it was made.
fn Ledger.a_has_paid_out(edit self, paid_out: Shillings, at: Int = 1) {
  @report("a", Totals { at: minute(at), taken_in: 100_000, paid_out }, Banking {}, minute(10))
}

test "a trip needs both of its owners to agree, and nobody else can" {
  var ledger = with_offer()
  (first, second) = each(("a", "b"), ("b", "a"))
  ledger.accept(1, first, start)
  ledger.accept(1, first, start)
  expect ledger.accept(1, "c", start) fails :not_yours
  expect ledger.changes() == []
  ledger.accept(1, second, start)
  ledger.accept(1, second, start)
  expect ledger.changes() == [(1, :agreed)]
}

test "a refusal frees the cash, and a late yes doesn't bring the trip back" {
  var ledger = with_offer()
  expect ledger.outgoing("a") == 30_000 and ledger.incoming("b") == 30_000
  expect ledger.refuse(1, "c", start) fails :not_yours
  ledger.refuse(1, each("a", "b"), start)
  expect ledger.changes() == [(1, :canceled)]
  expect ledger.outgoing("a") == 0 and ledger.incoming("b") == 0
  expect ledger.accept(1, "a", start) fails :unknown_trip
}

test "a report calls off just the pickups that would break the reserve" {
  var ledger = with_offer()
  ledger.offer("a", "b", 20_000, start)
  expect ledger.changes() == [(2, :offered)]
  ledger.a_has_paid_out(40_000)
  expect ledger.changes() == []
  ledger.a_has_paid_out(40_001)
  expect ledger.changes() == [(2, :canceled)]
  ledger.a_has_paid_out(60_001)
  expect ledger.changes() == [(1, :canceled)]
}

test "a report calls off a trip with no runner before it recalls one" {
  var ledger = with_offer()
  ledger.offer("a", "b", 20_000, start)
  for kiosk in ["a", "b"] { ledger.accept(2, kiosk, start) }
  ledger.assign(2, "ann", start)
  _ = ledger.changes()
  ledger.a_has_paid_out(40_001)
  expect ledger.changes() == [(1, :canceled)]
}

test "a report that's repeated, overtaken or a stranger's changes no cash" {
  var ledger = with_offer()
  ledger.a_has_paid_out(9000, at: 5)
  ledger.a_has_paid_out(9000, at: 5)
  expect ledger.a_has_paid_out(1000, at: 4) fails :old_report
  expect ledger.report(
    "z",
    Totals { at: start, taken_in: 1, paid_out: 0 },
    Banking {},
    start,
  ) fails :unknown_kiosk
  expect ledger.cash("a") == 91_000 and ledger.cash("z") is none
  expect ledger.accounts.get("a")?.doubted_at is none
}

test "a kiosk whose totals go down is doubted until they recover" {
  var ledger = with_offer()
  ledger.a_has_paid_out(9000, at: 5)
  expect ledger.a_has_paid_out(0, at: 6) fails :totals_fell
  ledger.a_has_paid_out(9000, at: 5)  // A repeat of an earlier report settles nothing.
  expect ledger.accounts.get("a")?.doubted_at == minute(6)
  ledger.a_has_paid_out(9000, at: 7)
  expect ledger.accounts.get("a")?.doubted_at is none
}

// Both owners have agreed to trip 1, and Ann has been sent for the cash.
fn with_runner() -> Ledger {
  var ledger = with_offer()
  ledger.accept(1, "a", start)
  ledger.accept(1, "b", start)
  ledger.assign(1, "ann", start)
  expect ledger.changes() == [(1, :agreed), (1, :assigned)]
  ledger
}

test "cash moves once at the pickup, and once at the delivery" {
  var ledger = with_runner()
  ledger.pick_up(1, "ann", start)
  ledger.pick_up(1, "ann", start)
  expect ledger.cash("a") == 70_000 and ledger.outgoing("a") == 0
  expect ledger.cash("b") == 0 and ledger.incoming("b") == 30_000
  ledger.finish(1, "ann", :delivered, start)
  expect ledger.finish(1, "ann", :delivered, start) fails :unknown_trip
  expect ledger.cash("b") == 30_000 and ledger.incoming("b") == 0
  expect ledger.changes() == [(1, :picked_up), (1, :delivered)]
  expect ledger.is_free("ann")
}

test "each outcome implies the pickup, and says where the cash went" {
  (outcome, a, b, lost) = each(
    (Outcome.delivered, 70_000, 30_000, 0),
    (Outcome.returned, 100_000, 0, 0),
    (Outcome.lost, 70_000, 0, 30_000),
  )
  var ledger = with_runner()
  ledger.finish(1, "ann", outcome, start)
  expect ledger.cash("a") == a and ledger.cash("b") == b and ledger.tally.lost == lost
}

test "a report that crosses with a pickup doesn't bring the cash back" {
  var ledger = with_runner()
  ledger.pick_up(1, "ann", minute(5))
  ledger.a_has_paid_out(1000, at: each(4, 6))
  expect ledger.cash("a") == 69_000
}

test "only a trip's own runner speaks for it" {
  var ledger = with_runner()
  expect ledger.pick_up(1, "ben", start) fails :not_yours
  expect ledger.decline(1, "ben", start) fails :not_yours
  expect ledger.finish(1, "ben", :lost, start) fails :not_yours
  expect ledger.changes() == []
}

test "nobody can back out once the cash has been picked up" {
  var ledger = with_runner()
  ledger.pick_up(1, "ann", start)
  expect ledger.decline(1, "ann", start) fails :too_late
  expect ledger.refuse(1, "b", start) fails :too_late
}

test "a trip that one runner declines waits for another" {
  var ledger = with_runner()
  ledger.decline(1, "ann", start)
  expect ledger.trip(1).stage == :waiting and ledger.is_free("ann")
}

test "a recalled trip holds its cash and its runner until the runner answers" {
  var ledger = with_runner()
  ledger.a_has_paid_out(65_000)
  expect ledger.changes() == [(1, :recalled)]
  expect ledger.outgoing("a") == 30_000 and ledger.incoming("b") == 0 and not ledger.is_free("ann")
  if each(true, false) {
    ledger.decline(1, "ann", start)
    expect ledger.cash("a") == 35_000 and ledger.trips.is_empty()
  } else {
    ledger.pick_up(1, "ann", start)
    expect ledger.cash("a") == 5000 and ledger.incoming("b") == 30_000
  }
}

test "a loss or a decline that the books contradict is forgotten, and doesn't stop a start" {
  var books = with_runner().books()
  trip = with_runner().trip(1)
  books.losses[each(1, 2)] = trip
  books.declines[(1, "ann")] = Decline { trip }
  expect Ledger.restore(town(), books).books() == with_runner().books()
}

test "books that don't add up aren't restored" {
  var books = with_runner().books()
  trip = with_runner().trip(1)
  match each(0..4) {
    0 => books.next_id = 1
    1 => books.tally.lost = 5
    2 => books.trips[1] = Trip { ..trip, giver_agreed: false }
    else => books.trips[0] = trip
  }

  expect Ledger.restore(town(), books) fails Misfit.damaged
}
