const nairobi: Str = embed "../demo/nairobi.json"

test "the demo's network is read" {
  network = json.decode_strict<Network>(nairobi)
  expect network.kiosk("ngara").reserve == 10_000
  expect network.runners.keys() == ["otieno", "wanjiru"]
}

test "a network that makes no sense is refused" {
  (good, bad) = each(
    (`"reserve": 20000`, `"reserve": 120000`),
    (`"reserve": 20000`, `"reserve": -1`),
    (`"min_trip": 2000`, `"min_trip": 0`),
    (`"min_trip": 2000`, `"min_trip": 50001`),
    (`"lat": -1.2833`, `"lat": 91`),
    (`"ngara"`, `""`),
  )
  expect json.decode_strict<Network>(nairobi.replace(good, bad)) fails json.Error { .. }
}

test "Mombasa is 440 km from Nairobi" {
  capital = Place { lat: -1.2864, lon: 36.8172 }
  expect 435.0 < capital.km_to(Place { lat: -4.0435, lon: 39.6682 }) < 445.0
  expect capital.km_to(capital) == 0.0
}

test "no two places are more than half the earth apart" (a: Place, b: Place) {
  expect 0.0 <= a.km_to(b) <= 20_016.0
}

const payday: Str = embed "../demo/payday.json"

test "a network may have depots" {
  expect json.decode_strict<Network>(nairobi).depots.is_empty()
  expect json.decode_strict<Network>(payday).depots.get("equity")
    == Depot { place: Place { lat: -1.285, lon: 36.825 }, reach_km: 6.0, daily_limit: 60_000 }
}

test "a depot that makes no sense is refused" {
  (good, bad) = each(
    (`"reach_km": 6`, `"reach_km": -1`),
    (`"reach_km": 6,`, ""),
    (`"daily_limit": 60000`, `"daily_limit": -1`),
    (`, "daily_limit": 60000`, ""),
    (`"equity"`, `""`),
  )
  expect json.decode_strict<Network>(payday.replace(good, bad)) fails json.Error { .. }
}

test "a network's bundle is 1 unless it has one" {
  expect json.decode_strict<Network>(nairobi).bundle == 1
  bundle = each(1, 500, 2000)
  map = nairobi.replace(`"min_trip"`, "\"bundle\": {bundle}, \"min_trip\"")
  expect json.decode_strict<Network>(map).bundle == bundle
}

test "a bundle has to divide min_trip, even if that's left out" {
  map = nairobi.replace(`"min_trip": 2000`, `"bundle": 2000`)
  expect json.decode_strict<Network>(map) fails json.Error { .. }
}
