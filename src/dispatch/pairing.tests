import ../fixtures { minute, town }

test "only nearby kiosks with opposite needs are paired" {
  var desk = opening([("a", 5000), ("b", 90_000), ("far", 200_000)])
  expect desk.news(0) == []
  desk.hear(0, "d", 92_000)
  expect desk.news(0) == ["1 offered d>a 42000"]
  expect desk.news(1) == []
}

test "kiosks are paired on a forecast, while both are still within their bounds" {
  var desk = opening([("a", 40_000), ("b", 60_000)])
  desk.hear(20, "a", 40_000, 10_000)
  desk.hear(20, "b", 70_000)
  expect desk.news(20) == ["1 offered b>a 40000"]
}

test "a rush at opening time is seen, though the kiosk was shut all night" {
  var desk = opening([("a", 40_000)])
  desk.hear(720, "a", 40_000)
  desk.hear(728, "a", 40_000, 12_000)
  desk.hear(735, "a", 40_000, 25_000)
  desk.hear(735, "b", 200_000)
  expect desk.news(735) == ["1 offered b>a 50000"]
}

test "the partner is the nearest of those that can send the most" {
  var desk = opening([("d", 5000), ("a", 200_000), ("b", 200_000), ("c", 91_000)])
  expect desk.news(0) == ["1 offered b>d 45000"]
}

test "the kiosk that will run short first gets the cash, and it's promised only once" {
  var desk = opening([("a", 50_000), ("b", 15_000), ("c", 95_000)])
  desk.hear(20, "a", 50_000, 20_000)
  desk.hear(20, "b", 15_000, 4000)
  expect desk.news(20) == ["1 offered c>b 45000"]
}

test "a shortage above the carrying limit takes several trips, lined up one for each runner" {
  var desk = opening([("a", 0), ("b", 200_000)], Network { ..town(), carry_limit: 4000 })
  expect desk.news(0) == ["1 offered b>a 4000", "2 offered b>a 4000"]
  desk.both_accept(1, 1)
  desk.both_accept(1, 2)
  expect desk.news(1)[2..]
    == ["1 assigned b>a 4000 ann", "2 assigned b>a 4000 ben", "3 offered b>a 4000"]
  desk.both_accept(2, 3)
  expect desk.news(2) == ["3 agreed b>a 4000"]
  desk.receive(:delivered(RunnerReply { trip: 2, runner: "ben" }), minute(9))
  expect desk.news(9).last() == "3 assigned b>a 4000 ben"
}

test "what a giver has left after one offer has to be worth a trip" {
  (cash, offers) = each((136_999, 1), (137_000, 2))
  var desk =
    opening([("a", 5000), ("b", cash), ("c", 5000)], Network { ..town(), min_trip: 42_000 })
  expect desk.news(0).size == offers
}
