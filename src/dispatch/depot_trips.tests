import ../fixtures { depot_at, minute, town_with }
import ../messages { DepotNews }

test "a kiosk draws only if it has no partner, though a depot could send more" {
  var desk = with_depots([("a", 0), ("b", 91_000), ("far", 5000)])
  expect desk.news(0) == ["1 offered b>a 41000", "2 offered bank>far 45000"]
}

test "a draw is from the depot that can send the most, then the nearest, then the first" {
  (first, second) = each(("north", "south"), ("south", "north"))
  map = town_with([
    ("small", depot_at(0.0, daily_limit: 44_999)),
    ("rich", depot_at(3.0, daily_limit: 900_000)),
    (first, depot_at(1.0)),
    (second, depot_at(1.0)),
  ])
  var desk = with_depots([("a", 5000)], map)
  expect desk.news(0) == ["1 offered {first}>a 45000"]
}

test "a depot serves the kiosks within its own reach, whatever counts as nearby" {
  (km, reach_km, is_reached) = each((0.0, 0.0, true), (1.0, 0.99, false), (9.0, 9.01, true))
  var desk = with_depots([("a", 5000)], town_with([("bank", depot_at(km, reach_km: reach_km))]))
  expect desk.news(0).has("1 offered bank>a 45000") == is_reached
}

test "draws keep to the carrying limit, and are lined up one for each runner" {
  var desk = with_depots([("a", 0)], Network { ..town_with(), carry_limit: 4000 })
  expect desk.news(0) == ["1 offered bank>a 4000", "2 offered bank>a 4000"]
  expect desk.alerts(0) == [("a", :runners_busy)]
}

test "what a depot has left has to be worth a trip" {
  (limit, is_enough) = each((50_999, false), (51_000, true))
  var desk = with_depots([("a", 0), ("b", 9500)], town_with([("bank", depot_at(2.0, limit))]))
  expect desk.news(0).has("2 offered bank>b 1000") == is_enough
  expect desk.alerts(0) == if is_enough { [] } else { [("b", :depot_limit)] }
}

test "a depot's limit is the reason only if nothing else is in the way" {
  var desk = with_depots([("a", 0), ("far", 0)], town_with([("bank", depot_at(0.0, 0))]))
  expect desk.alerts(0) == [("a", :depot_limit), ("far", :no_partner)]
  desk.receive(:close(DepotNews { depot: "bank" }), minute(0))
  desk.plan(minute(0))
  expect desk.summary(minute(0)).unmet.map(unmet => unmet.reason) == [:no_partner, :no_partner]
}

test "a clerk who refuses or doesn't answer gives to nobody, but one who is refused helps another" {
  var desk = with_depots([("a", 0)])
  expect desk.news(0) == ["1 offered bank>a 50000"]
  desk.receive(:accept(OwnerReply { trip: 1, kiosk: "a" }), minute(0))
  refuser = each("a", "bank", "")
  if refuser != "" {
    desk.receive(:refuse(OwnerReply { trip: 1, kiosk: refuser }), minute(4))
  }

  desk.hear(5, "b", 5000)
  expect desk.news(5)[1..] == if refuser == "a" { ["2 offered bank>b 45000"] } else { [] }
  if refuser == "a" {
    desk.receive(:refuse(OwnerReply { trip: 2, kiosk: "b" }), minute(6))
  }

  desk.hear(35, "a", 0)
  expect desk.news(35).any(line => line.ends_with("offered bank>a 50000"))
}

test "a draw is called off if its kiosk recovers or goes silent" {
  var desk = with_depots([("a", 5000)])
  desk.plan(minute(0))
  desk.both_accept(0, 1)
  expect desk.news(30).last() == "1 assigned bank>a 45000 ben"
  is_silent = each(true, false)
  if not is_silent { desk.hear(31, "a", 40_000) }
  reason = if is_silent { "kiosk_silent" } else { "no_longer_needed" }
  expect desk.news(31) == ["1 recalled bank>a 45000 ben {reason}"]
}

test "the runner who is nearest to the depot is sent, and sets out from it after a return" {
  var desk = with_depots([("a", 5000)])
  desk.plan(minute(0))
  desk.both_accept(0, 1)
  expect desk.news(0).last() == "1 assigned bank>a 45000 ben"
  desk.receive(:returned(RunnerReply { trip: 1, runner: "ben" }), minute(1))
  expect desk.last_stops.get("ben") == depot_at(2.0).place
}

test "closing a depot calls off just its own trips, the newest first, even if it opens again" {
  map = town_with([("bank", depot_at(0.0, 200_000)), ("post", depot_at(6.0, reach_km: 1.0))])
  var desk = with_depots([("a", 5000), ("b", 5000), ("c", 5000), ("far", 5000)], map)
  desk.plan(minute(0))
  for id in [1, 2] { desk.both_accept(0, id) }
  desk.plan(minute(0))
  desk.both_accept(0, 3)
  expect desk.news(0).has("4 offered post>far 45000")
  desk.receive(:refuse(OwnerReply { trip: 1, kiosk: "a" }), minute(1))
  for _ in 0..each(1, 2) { desk.receive(:close(DepotNews { depot: "bank" }), minute(1)) }
  is_reopened = each(true, false)
  if is_reopened { desk.receive(:open(DepotNews { depot: "bank" }), minute(1)) }
  news = desk.news(1)
  expect news[..3] == [
    "1 recalled bank>a 45000 ann refused",
    "3 canceled bank>c 45000 depot_closed",
    "2 recalled bank>b 45000 ben depot_closed",
  ]
  expect news[3..] == if is_reopened { ["5 offered bank>b 45000"] } else { [] }
}

test "the kiosk that's furthest above its ceiling deposits first, counted afresh each time" {
  (cash, second) = each((149_999, "b"), (150_000, "a"))
  var desk = with_depots([("b", 200_000), ("a", cash)])
  expect desk.news(0) == ["1 offered b>bank 50000", "2 offered {second}>bank 50000"]
}

test "a deposit goes to the nearest depot that can be asked, whatever its limit" {
  map = town_with([
    ("distant", depot_at(3.0)),
    ("local", depot_at(0.5, reach_km: 0.4)),
    ("first", depot_at(1.0, daily_limit: 0)),
    ("second", depot_at(1.0)),
  ])
  var desk = with_depots([("a", 95_000)], map)
  expect desk.news(0) == ["1 offered a>first 45000"]
  desk.receive(:refuse(OwnerReply { trip: 1, kiosk: "first" }), minute(0))
  expect desk.news(0).last() == "2 offered a>second 45000"
  desk.receive(:accept(OwnerReply { trip: 2, kiosk: "a" }), minute(0))
  expect desk.news(5) == ["2 canceled a>second 45000 no_answer", "3 offered a>distant 45000"]
  desk.receive(:close(DepotNews { depot: "distant" }), minute(5))
  expect desk.news(5) == ["3 canceled a>distant 45000 depot_closed"]
}

test "a kiosk that can't be offered a deposit doesn't hold up the next" {
  var desk = with_depots([("a", 95_000)], town_with([("bank", depot_at(0.0))]))
  desk.plan(minute(0))
  desk.receive(:accept(OwnerReply { trip: 1, kiosk: "bank" }), minute(0))
  if each(true, false) {
    desk.receive(:refuse(OwnerReply { trip: 1, kiosk: "a" }), minute(0))
  }

  desk.hear(5, "far", 200_000)
  desk.hear(5, "b", 91_000)
  expect desk.news(5)[2..] == ["2 offered b>bank 41000"]
}

test "a deposit has to be worth a trip" {
  (cash, offers) = each((94_999, 0), (95_000, 1))
  var desk = with_depots([("a", cash)], Network { ..town_with(), min_trip: 45_000 })
  expect desk.news(0).size == offers
}

test "a depot that refuses a draw still takes a deposit, and the other way round" {
  (cash, other_cash, next) =
    each((5000, 95_000, "2 offered far>bank 45000"), (95_000, 5000, "2 offered bank>far 45000"))
  var desk = with_depots([("a", cash)])
  desk.plan(minute(0))
  desk.receive(:refuse(OwnerReply { trip: 1, kiosk: "bank" }), minute(0))
  desk.hear(0, "far", other_cash)
  expect desk.news(0)[2..] == [next]
}

test "a deposit is called off if it would leave its kiosk low or short, or the kiosk is silent" {
  (at, banked, paid_out, reason) = each(
    (30, 20_000, 0, ""),
    (30, 20_001, 0, "no_longer_needed"),
    (20, 0, 5000, ""),
    (20, 0, 5001, "no_longer_needed"),
    (20, 0, 10_001, "giver_needs_cash"),
    (30, 40_000, 0, "no_longer_needed"),
    (61, 0, 0, "kiosk_silent"),
  )
  var desk = with_depots([("a", 100_000)])
  desk.timing.pickup_within = 2h
  desk.plan(minute(0))
  desk.both_accept(0, 1)
  expect desk.news(0).last() == "1 assigned a>bank 50000 ann"
  desk.receive(
    :report(Report { kiosk: "a", taken_in: 100_000, paid_out, banked }),
    minute(min(at, 30)),
  )
  expect desk.news(at) == if reason == "" { [] } else { ["1 recalled a>bank 50000 ann {reason}"] }
}

test "a recalled deposit holds its kiosk's cash, as any trip does, until its runner answers" {
  var desk = with_depots([("a", 100_000)])
  desk.plan(minute(0))
  desk.both_accept(0, 1)
  expect desk.news(0).last() == "1 assigned a>bank 50000 ann"
  report = Report { kiosk: "a", taken_in: 100_000, paid_out: 0, banked: 40_001 }
  desk.receive(:report(report), minute(1))
  expect desk.news(1) == ["1 recalled a>bank 50000 ann giver_needs_cash", "2 offered bank>a 30001"]
  desk.receive(:decline(RunnerReply { trip: 1, runner: "ann" }), minute(2))
  expect desk.news(2) == ["1 canceled a>bank 50000 ann", "2 canceled bank>a 30001 no_longer_needed"]
}

test "a deposit is offered only for a runner who is free, unpaused and not spoken for" {
  var desk = with_depots([("a", 400_000), ("far", 5000)])
  expect desk.news(0) == ["1 offered bank>far 45000", "2 offered a>bank 50000"]
  desk.both_accept(0, 1)
  expect desk.news(0) == ["1 agreed bank>far 45000", "1 assigned bank>far 45000 ben"]
  desk.both_accept(0, 2)
  expect desk.news(0) == ["2 agreed a>bank 50000", "2 assigned a>bank 50000 ann"]
  desk.receive(:decline(RunnerReply { trip: 2, runner: "ann" }), minute(0))
  desk.receive(:delivered(RunnerReply { trip: 1, runner: "ben" }), minute(0))
  expect desk.news(29).last() == "2 assigned a>bank 50000 ben"
  expect desk.news(30) == ["3 offered a>bank 50000"]
}

test "deposits that are lined up don't stop an offer to a short kiosk, or take its runner" {
  var desk = with_depots([("a", 400_000)])
  expect desk.news(0) == ["1 offered a>bank 50000", "2 offered a>bank 50000"]
  desk.hear(0, "b", 5000)
  desk.hear(0, "far", 5000)
  expect desk.news(0) == ["3 offered a>b 45000", "4 offered bank>far 45000"]
  desk.both_accept(0, 1)
  desk.both_accept(0, 2)
  desk.both_accept(0, 3)

  // Trip 4 hasn't been agreed, so no runner is kept for it.
  expect desk.news(0)[3..] == ["3 assigned a>b 45000 ann", "1 assigned a>bank 50000 ben"]
  desk.both_accept(0, 4)
  desk.receive(:delivered(RunnerReply { trip: 3, runner: "ann" }), minute(9))
  expect desk.news(9).last() == "4 assigned bank>far 45000 ann"
  desk.receive(:delivered(RunnerReply { trip: 1, runner: "ben" }), minute(9))
  expect desk.news(9).last() == "2 assigned a>bank 50000 ben"
}
