import ../fixtures { town, town_with }

test "a loss or a decline that the books contradict is forgotten, and doesn't stop a start" {
  var books = with_runner().books()
  trip = with_runner().trip(1)
  books.losses[each(1, 2)] = trip
  books.declines[(1, "ann")] = Decline { trip }
  expect Ledger.restore(town(), books).books() == with_runner().books()
}

test "a depot that's dropped loses its losses and declines, and keeps its account" {
  var ledger = with_depot_trip(each(Kind.draw, Kind.deposit))
  ledger.decline(1, "ann", start)
  ledger.assign(1, "ben", start)
  ledger.finish(1, "ben", :lost, start)
  expect Ledger.restore(town_with(), ledger.books()).books() == ledger.books()
  expect Ledger.restore(town(), ledger.books()).books()
    == Books { ..ledger.books(), losses: Map(), declines: Map() }
}
