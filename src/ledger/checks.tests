import ../fixtures { depot_at, kiosk_at, minute, town, town_with }

test "books that don't add up aren't restored" {
  var books = with_runner().books()
  trip = with_runner().trip(1)
  match each(0..4) {
    0 => books.next_id = 1
    1 => books.tally.lost = 5
    2 => books.trips[1] = Trip { ..trip, giver_agreed: false }
    else => books.trips[0] = trip
  }

  expect Ledger.restore(town(), books) fails Misfit.damaged
}

test "books whose last report is too far ahead of the rest of its trade aren't restored" {
  var books = with_offer().books()
  edit account = books.accounts.get("a") else panic("it has reported")
  account.activity.latest.at = minute(20)
  expect Ledger.restore(town(), books) fails Misfit.damaged
}

test "a depot that has an open trip can't be dropped, or become a kiosk" {
  var edited = town()
  if each(true, false) { edited.kiosks["bank"] = kiosk_at(2.0) }
  expect Ledger.restore(
    edited,
    with_depot_trip(each(Kind.draw, Kind.deposit)).books(),
  ) fails Misfit.unknown_name("bank")
}

test "a kiosk that has an open trip can't become a depot" {
  name = each("a", "b")
  var edited = town_with([(name, depot_at(0.0))])
  edited.kiosks.swap_remove(name)
  expect Ledger.restore(edited, with_runner().books()) fails Misfit.unknown_name(name)
}

test "books that ask a closed depot for a trip aren't restored" {
  var books = with_depot_trip(each(Kind.draw, Kind.deposit)).books()
  books.depots["bank"] = DepotAccount { is_open: false }
  expect Ledger.restore(town_with(), books) fails Misfit.damaged
}
