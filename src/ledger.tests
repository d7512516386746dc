import ./fixtures { depot_at, kiosk_at, minute, town, town_with }

const start = Moment.epoch()

// Kiosk a has 100,000, and has been asked to send 30,000 to b, as trip 1.
fn with_offer() -> Ledger {
  var ledger = Ledger.restore(town(), Books {})
  ledger.report("a", Totals { at: start, taken_in: 100_000, paid_out: 0 }, Banking {}, start)
  ledger.report("b", Totals { at: start, taken_in: 0, paid_out: 0 }, Banking {}, start)
  ledger.offer("a", "b", 30_000, start)
  expect ledger.changes() == [(1, :offered)]
  ledger
}

fn Ledger.changes(edit self) -> List<(TripId, Change)> {
  @take_events().map(event => (event.id, event.change))
}

fn Ledger.cash(self, kiosk: Name) -> Int? { @accounts.get(kiosk)?.cash() }

// Each report is read at minute 10, whenever it was made.
fn Ledger.a_has_paid_out(edit self, paid_out: Shillings, at: Int = 1) {
  @report("a", Totals { at: minute(at), taken_in: 100_000, paid_out }, Banking {}, minute(10))
}

// Both owners have agreed to trip 1, and Ann has been sent for the cash.
fn with_runner() -> Ledger {
  var ledger = with_offer()
  ledger.accept(1, "a", start)
  ledger.accept(1, "b", start)
  ledger.assign(1, "ann", start)
  expect ledger.changes() == [(1, :agreed), (1, :assigned)]
  ledger
}

test "a loss or a decline that the books contradict is forgotten, and doesn't stop a start" {
  var books = with_runner().books()
  trip = with_runner().trip(1)
  books.losses[each(1, 2)] = trip
  books.declines[(1, "ann")] = Decline { trip }
  expect Ledger.restore(town(), books).books() == with_runner().books()
}

test "books that don't add up aren't restored" {
  var books = with_runner().books()
  trip = with_runner().trip(1)
  match each(0..4) {
    0 => books.next_id = 1
    1 => books.tally.lost = 5
    2 => books.trips[1] = Trip { ..trip, giver_agreed: false }
    else => books.trips[0] = trip
  }

  expect Ledger.restore(town(), books) fails Misfit.damaged
}

// Trip 1 is for 30,000, from the bank to b or from a to the bank. Ann has been sent for the cash.
fn with_depot_trip(kind: Kind) -> Ledger {
  var ledger = Ledger.restore(town_with(), Books {})
  ledger.report("a", Totals { at: start, taken_in: 100_000, paid_out: 0 }, Banking {}, start)
  ledger.report("b", Totals { at: start, taken_in: 0, paid_out: 0 }, Banking {}, start)
  ledger.open_depot("bank")
  (giver, receiver) = if kind is :draw { ("bank", "b") } else { ("a", "bank") }
  ledger.offer(giver, receiver, 30_000, start, kind)
  for owner in [giver, receiver] { ledger.accept(1, owner, start) }
  ledger.assign(1, "ann", start)
  expect ledger.changes() == [(1, :offered), (1, :agreed), (1, :assigned)]
  ledger
}

test "a depot's cash goes where its runner says, even if they lose it first" {
  (kind, outcome, a, b, drawn, paid_in) = each(
    (Kind.draw, Outcome.delivered, 100_000, 30_000, 30_000, 0),
    (Kind.draw, Outcome.returned, 100_000, 0, 0, 0),
    (Kind.draw, Outcome.lost, 100_000, 0, 30_000, 0),
    (Kind.deposit, Outcome.delivered, 70_000, 0, 0, 30_000),
    (Kind.deposit, Outcome.returned, 100_000, 0, 0, 0),
    (Kind.deposit, Outcome.lost, 70_000, 0, 0, 0),
  )
  var ledger = with_depot_trip(kind)
  if outcome is not :lost and each(true, false) {
    ledger.finish(1, "ann", :lost, start)
    ledger = Ledger.restore(town_with(), ledger.books())
    ledger.recover(1, outcome)
  } else {
    ledger.finish(1, "ann", outcome, start)
  }

  ledger = Ledger.restore(town_with(), ledger.books())
  expect ledger.cash("a") == a and ledger.cash("b") == b
  expect ledger.depots.get("bank")?.drawn == drawn and ledger.depots.get("bank")?.paid_in == paid_in
  expect ledger.tally.lost == if outcome is :lost { 30_000 } else { 0 }
  expect ledger.tally.delivered == if outcome is :delivered { 30_000 } else { 0 }

  // None of that gives anything back.
  expect ledger.left("bank", start) == if kind is :draw { 30_000 } else { 60_000 }
}

test "a draw counts against the limit until it's canceled, and not just recalled" {
  var ledger = with_depot_trip(:draw)
  ledger.refuse(1, "bank", start)
  expect ledger.left("bank", start + 48h) == 30_000
  ledger.decline(1, "ann", start + 48h)
  expect ledger.left("bank", start + 48h) == 60_000
}

test "a draw counts for 24 hours from its pickup, whatever is heard of it later" {
  var ledger = with_depot_trip(:draw)
  ledger.pick_up(1, "ann", minute(10))
  match each(0..3) {
    0 => ledger.pick_up(1, "ann", minute(60))
    1 => ledger.mark_overdue(1, minute(60))
    else => ledger.finish(1, "ann", each(Outcome.all), minute(60))
  }

  expect ledger.left("bank", minute(10) + 24h - 1ms) == 30_000
  expect ledger.left("bank", minute(10) + 24h) == 60_000
  expect ledger.left("bank", minute(10) - 48h) == 30_000  // The clock has been set back.
}

test "a limit can be lowered below what's promised, and then has nothing left" {
  lowered = town_with([("bank", depot_at(2.0, daily_limit: 10_000))])
  ledger = Ledger.restore(lowered, with_depot_trip(:draw).books())
  expect ledger.left("bank", start) == 0 and ledger.trip(1).stage == :assigned("ann")
}

test "a depot that has an open trip can't be dropped, or become a kiosk" {
  var edited = town()
  if each(true, false) { edited.kiosks["bank"] = kiosk_at(2.0) }
  expect Ledger.restore(
    edited,
    with_depot_trip(each(Kind.draw, Kind.deposit)).books(),
  ) fails Misfit.unknown_name("bank")
}

test "a kiosk that has an open trip can't become a depot" {
  name = each("a", "b")
  var edited = town_with([(name, depot_at(0.0))])
  edited.kiosks.swap_remove(name)
  expect Ledger.restore(edited, with_runner().books()) fails Misfit.unknown_name(name)
}

test "a depot that's dropped loses its losses and declines, and keeps its account" {
  var ledger = with_depot_trip(each(Kind.draw, Kind.deposit))
  ledger.decline(1, "ann", start)
  ledger.assign(1, "ben", start)
  ledger.finish(1, "ben", :lost, start)
  expect Ledger.restore(town_with(), ledger.books()).books() == ledger.books()
  expect Ledger.restore(town(), ledger.books()).books()
    == Books { ..ledger.books(), losses: Map(), declines: Map() }
}

test "books that ask a closed depot for a trip aren't restored" {
  var books = with_depot_trip(each(Kind.draw, Kind.deposit)).books()
  books.depots["bank"] = DepotAccount { is_open: false }
  expect Ledger.restore(town_with(), books) fails Misfit.damaged
}
