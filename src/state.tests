// Saved while trip 1 was on the road, and Kibera was in doubt.
const first_version: [u8] = embed "../test/data/books-v1.bin"

test "books that the first version saved keep their trips, cash and doubts" {
  books = bytes.try_decode<Saved>(first_version)?.snapshot.books else panic("they were refused")
  expect books.trips.get(1)?.stage == :carrying("otieno")
  expect books.accounts.map(
    (name, account) => (copy name, account.cash(), account.doubted_at is none)
  ) == [("gikomba", 116_000, true), ("ngara", 6000, true), ("kibera", 4000, false)]
}

// Saved after trip 1 was lost, while trip 2 was on the road.
const second_version: [u8] = embed "../test/data/books-v2.bin"

test "books that were saved before kiosks could bank keep their trips, cash and totals" {
  books = bytes.try_decode<Saved>(second_version)?.snapshot.books else panic("they were refused")
  expect books.trips.get(2)?.stage == :carrying("otieno") and books.tally.lost == 34_000
  expect books.accounts.map((name, account) => (copy name, account.cash()))
    == [("gikomba", 182_000), ("ngara", 6000)]
}

// Saved after trip 1 was lost, and Otieno declined trip 2, which Wanjiru then picked up.
const third_version: [u8] = embed "../test/data/books-v3.bin"

test "books that were saved before there were depots keep their trips, losses and declines" {
  books = bytes.try_decode<Saved>(third_version)?.snapshot.books else panic("they were refused")
  expect books.trips.get(2)?.stage == :carrying("wanjiru") and books.depots.is_empty()
  expect books.losses.has(1) and books.declines.has((2, "otieno"))
  expect books.accounts.map((name, account) => (copy name, account.cash()))
    == [("gikomba", 182_000), ("ngara", 6000)]
}

// Saved after Otieno declined trip 1, Ngara refused it, and Equity's clerk didn't answer trip 2.
const fourth_version: [u8] = embed "../test/data/books-v4.bin"

test "books that call a paused owner a kiosk keep their pauses" {
  saved = bytes.try_decode<Saved>(fourth_version) else panic("they were refused")
  expect saved.snapshot.paused_until.keys()
    == [:runner("otieno"), :pair("gikomba", "ngara"), :owner("equity")]
}

test "the trade in books from earlier versions isn't taken for damage" {
  saved =
    bytes.try_decode<Saved>(each(first_version, second_version, third_version, fourth_version))
  books = saved?.snapshot.books else panic("they were refused")
  expect books.accounts.all((_, account) => account.activity.is_sound())
}
