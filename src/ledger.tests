// What the tests in ledger/ share.
import ./fixtures { minute, town, town_with }

const start = Moment.epoch()

// Kiosk a has 100,000, and has been asked to send 30,000 to b, as trip 1.
fn with_offer() -> Ledger {
  var ledger = Ledger.restore(town(), Books {})
  ledger.report(Report { kiosk: "a", taken_in: 100_000, paid_out: 0 }, start)
  ledger.report(Report { kiosk: "b", taken_in: 0, paid_out: 0 }, start)
  ledger.offer("a", "b", 30_000, start)
  expect ledger.changes() == [(1, :offered)]
  ledger
}

fn Ledger.changes(edit self) -> List<(TripId, Change)> {
  @take_events().map(event => (event.id, event.change))
}

fn Ledger.cash(self, kiosk: Name) -> Int? { @accounts.get(kiosk)?.cash() }

// Each report is read at minute 10, whenever it was made.
fn Ledger.a_has_paid_out(edit self, paid_out: Shillings, at: Int = 1) {
  @report(Report { kiosk: "a", taken_in: 100_000, paid_out, at: minute(at) }, minute(10))
}

// Both owners have agreed to trip 1, and Ann has been sent for the cash.
fn with_runner() -> Ledger {
  var ledger = with_offer()
  ledger.accept(1, "a", start)
  ledger.accept(1, "b", start)
  ledger.assign(1, "ann", start)
  expect ledger.changes() == [(1, :agreed), (1, :assigned)]
  ledger
}

// Trip 1 is for 30,000, from the bank to b or from a to the bank. Ann has been sent for the cash.
fn with_depot_trip(kind: Kind) -> Ledger {
  var ledger = Ledger.restore(town_with(), Books {})
  ledger.report(Report { kiosk: "a", taken_in: 100_000, paid_out: 0 }, start)
  ledger.report(Report { kiosk: "b", taken_in: 0, paid_out: 0 }, start)
  ledger.open_depot("bank")
  (giver, receiver) = if kind is :draw { ("bank", "b") } else { ("a", "bank") }
  ledger.offer(giver, receiver, 30_000, start, kind)
  for owner in [giver, receiver] { ledger.accept(1, owner, start) }
  ledger.assign(1, "ann", start)
  expect ledger.changes() == [(1, :offered), (1, :agreed), (1, :assigned)]
  ledger
}
