import ../fixtures { minute }

test "a report calls off just the pickups that would break the reserve" {
  var ledger = with_offer()
  ledger.offer("a", "b", 20_000, start)
  expect ledger.changes() == [(2, :offered)]
  ledger.a_has_paid_out(40_000)
  expect ledger.changes() == []
  ledger.a_has_paid_out(40_001)
  expect ledger.changes() == [(2, :canceled)]
  ledger.a_has_paid_out(60_001)
  expect ledger.changes() == [(1, :canceled)]
}

test "a report calls off a trip with no runner before it recalls one" {
  var ledger = with_offer()
  ledger.offer("a", "b", 20_000, start)
  for kiosk in ["a", "b"] { ledger.accept(2, kiosk, start) }
  ledger.assign(2, "ann", start)
  _ = ledger.changes()
  ledger.a_has_paid_out(40_001)
  expect ledger.changes() == [(1, :canceled)]
}

test "a report that's repeated, overtaken or a stranger's changes no cash" {
  var ledger = with_offer()
  ledger.a_has_paid_out(9000, at: 5)
  ledger.a_has_paid_out(9000, at: 5)
  expect ledger.a_has_paid_out(1000, at: 4) fails :old_report
  expect ledger.report(Report { kiosk: "z", taken_in: 1, paid_out: 0 }, start) fails :unknown_kiosk
  expect ledger.cash("a") == 91_000 and ledger.cash("z") is none
  expect ledger.accounts.get("a")?.doubted_at is none
}

test "a kiosk whose totals go down is doubted until they recover" {
  var ledger = with_offer()
  ledger.a_has_paid_out(9000, at: 5)
  expect ledger.a_has_paid_out(0, at: 6) fails :totals_fell

  // A repeat of an earlier report settles nothing.
  expect ledger.a_has_paid_out(9000, at: 5) fails :old_report
  expect ledger.accounts.get("a")?.doubted_at == minute(6)
  ledger.a_has_paid_out(9000, at: 7)
  expect ledger.accounts.get("a")?.doubted_at is none
}
