import ../fixtures { depot_at, town_with }

fn in_bundles_of(bundle: Shillings, take map: Network = town_with()) -> Network {
  Network { ..map, bundle, min_trip: bundle }
}

test "an offer is rounded up, unless it's already in whole bundles" {
  (cash, amount) = each((5999, 45_000), (5001, 45_000), (5000, 45_000), (4999, 46_000))
  var desk = opening([("a", cash), ("b", 200_000)], in_bundles_of(1000))
  expect desk.news(0) == ["1 offered b>a {amount}"]
}

test "an offer is rounded down if it would pass the carrying limit" {
  (carry_limit, amount) = each((45_000, 45_000), (44_999, 44_000), (44_100, 44_000))
  var desk = opening([("a", 5783), ("b", 200_000)], Network { ..in_bundles_of(1000), carry_limit })
  expect desk.news(0) == ["1 offered b>a {amount}"]
}

test "an offer is rounded down if it would take its receiver past its ceiling" {
  (cash, amount) = each((60_000, 30_000), (60_001, 29_000))
  var desk = opening([("a", cash + 20_000)], in_bundles_of(1000))
  desk.hear(20, "a", cash + 20_000, 20_000)
  desk.hear(20, "b", 200_000)
  expect desk.news(20) == ["1 offered b>a {amount}"]
}

test "an offer is rounded down if its giver wouldn't keep a quarter of its range in the till" {
  (cash, amount) = each((60_000, 30_000), (59_999, 29_000))
  var desk = opening([("b", cash - 20_000)], in_bundles_of(1000))
  desk.hear(20, "a", 5000)
  desk.hear(20, "b", cash)
  expect desk.news(20) == ["1 offered b>a {amount}"]
}

test "an offer is rounded down if its giver is forecast not to keep that quarter" {
  (cash, amount) = each((120_000, 60_000), (119_999, 30_000))
  var desk =
    opening([("b", cash + 10_000)], Network { ..in_bundles_of(30_000), carry_limit: 90_000 })
  desk.hear(20, "a", 5000)
  desk.hear(20, "b", cash + 10_000, 10_000)
  expect desk.news(20) == ["1 offered b>a {amount}"]
}

test "a giver's next offer counts the rounded amount of its last" {
  var desk = opening([("a", 5783), ("b", 136_000), ("c", 6000)], in_bundles_of(1000))
  expect desk.news(0) == ["1 offered b>a 45000", "2 offered b>c 41000"]
}

test "a draw is rounded down if it would pass its depot's limit, though another has more" {
  (limit, amount) = each((45_000, 45_000), (44_999, 44_000))
  map = town_with([("rich", depot_at(3.0, 900_000)), ("bank", depot_at(2.0, limit))])
  var desk = with_depots([("a", 5783)], in_bundles_of(1000, map))
  expect desk.news(0) == ["1 offered bank>a {amount}"]
}

test "a draw is rounded down if it would take its kiosk past its ceiling" {
  (cash, amount) = each((60_000, 30_000), (60_001, 29_000))
  var desk = with_depots([("a", cash + 20_000)], in_bundles_of(1000))
  desk.hear(20, "a", cash + 20_000, 20_000)
  expect desk.news(20) == ["1 offered bank>a {amount}"]
}

test "a draw or a deposit is rounded down if it would pass the carrying limit" {
  (cash, ends) = each((5000, "bank>a"), (95_000, "a>bank"))
  var desk = with_depots([("a", cash)], Network { ..in_bundles_of(1000), carry_limit: 44_500 })
  expect desk.news(0) == ["1 offered {ends} 44000"]
}

test "a deposit isn't rounded up so far that it would be called off" {
  (cash, amount) = each((110_000, 80_000), (109_999, 40_000))
  var desk = with_depots([("a", cash)], Network { ..in_bundles_of(40_000), carry_limit: 90_000 })
  expect desk.news(0) == ["1 offered a>bank {amount}"]
  expect desk.news(1) == []
}

test "an amount that isn't worth a trip isn't rounded up to one" {
  var desk = with_depots([("a", 5001), ("far", 94_999)], in_bundles_of(45_000))
  expect desk.alerts(0) == [("a", :too_small)]
  expect desk.ledger.trips.is_empty()
}
