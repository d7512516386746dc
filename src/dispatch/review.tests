import ../fixtures { minute }

test "the wait for a runner is counted from the agreement" {
  var desk = with_queue()
  desk.timing.assign_within = 10m
  expect desk.news(11) == []
  expect desk.news(12)[..2] == ["4 canceled b>a 3000 no_runner", "3 canceled b>a 3000 no_runner"]
}

test "a trip that's declined has another hour to find a runner" {
  var desk = with_runner()
  desk.timing = Timing { pause: 2h, silent_after: 2h }
  for (at, runner) in [(5, "ann"), (10, "ben")] {
    desk.receive(:decline(RunnerReply { trip: 1, runner }), minute(at))
    _ = desk.news(at)
  }

  expect desk.news(69) == []
  expect desk.news(70).first() == "1 canceled b>a 45000 no_runner"
}

test "an agreement lapses if no runner takes it" {
  var desk = with_runner()
  desk.timing.assign_within = 10m
  for runner in ["ann", "ben"] {
    desk.receive(:decline(RunnerReply { trip: 1, runner }), minute(0))
    _ = desk.news(0)
  }

  expect desk.news(9) == []
  expect desk.news(10) == ["1 canceled b>a 45000 no_runner", "2 offered b>a 45000"]
}

test "a giver who doesn't answer is passed over" {
  var desk = with_offer()
  desk.receive(:accept(OwnerReply { trip: 1, kiosk: "a" }), minute(1))
  expect desk.news(4) == []
  expect desk.news(5) == ["1 canceled b>a 45000 no_answer", "2 offered c>a 45000"]
}

test "a receiver who doesn't answer gives way to another" {
  var desk = opening([("a", 0), ("b", 100_000), ("c", 5000)])
  expect desk.news(0) == ["1 offered b>a 50000"]
  desk.receive(:accept(OwnerReply { trip: 1, kiosk: "b" }), minute(1))
  expect desk.news(5) == ["1 canceled b>a 50000 no_answer", "2 offered b>c 45000"]
}

test "an answer that's read when it's due is too late, though no plan has said so yet" {
  var desk = with_offer()
  desk.receive(:accept(OwnerReply { trip: 1, kiosk: "a" }), minute(5) - 1ms)
  reply = OwnerReply { trip: 1, kiosk: "b" }
  answer = each(Message.accept(reply), Message.refuse(reply))
  expect desk.receive(answer, minute(5)) fails :unknown_trip
  expect desk.news(5) == ["1 canceled b>a 45000 no_answer", "2 offered c>a 45000"]
}

test "a runner who declines after the pickup was due doesn't pass the trip on" {
  var desk = with_runner()
  desk.hear_no_trade(45)
  desk.receive(:decline(RunnerReply { trip: 1, runner: "ann" }), minute(45))
  expect desk.news(45)
    == ["1 recalled b>a 45000 ann no_pickup", "1 canceled b>a 45000 ann", "2 offered b>a 45000"]
}

test "a late pickup that's read before any recall needs none" {
  var desk = with_runner()
  desk.receive(:picked_up(RunnerReply { trip: 1, runner: "ann" }), minute(45))
  expect desk.news(45) == ["1 picked_up b>a 45000 ann"]
}

test "a recalled runner who stays silent is chased, and the giver's cash isn't offered again" {
  var desk = with_runner()
  desk.receive(:refuse(OwnerReply { trip: 1, kiosk: "a" }), minute(0))
  _ = desk.ledger.take_events()
  desk.timing.deliver_within = 40m
  desk.hear(39, "a", 5000)
  desk.hear(39, "b", 100_000)
  expect desk.news(39) == []
  expect desk.news(40) == ["1 overdue b>a 45000 ann"]
}

test "a late delivery raises the alarm again and again, and its cash still counts" {
  var desk = with_runner()
  desk.receive(:picked_up(RunnerReply { trip: 1, runner: "ann" }), minute(0))
  expect desk.news(44) == ["1 picked_up b>a 45000 ann"]
  for at in [45, 90] {
    desk.hear_no_trade(at)
    expect desk.news(at) == ["1 overdue b>a 45000 ann"]
    expect desk.news(at + 1) == []
  }
}

test "a run on the giver forces a new pairing before it reaches the reserve" {
  var desk = with_runner()
  desk.hear(5, "b", 100_000, 20_000)
  expect desk.news(5) == ["1 recalled b>a 45000 ann giver_needs_cash", "2 offered c>a 45000"]

  // Confirming the recall doesn't cost Ann the next trip.
  desk.receive(:decline(RunnerReply { trip: 1, runner: "ann" }), minute(6))
  expect not desk.is_paused(:runner("ann"))
}

test "a giver that banks keeps its trip for as long as it keeps its reserve" {
  var desk = with_runner()
  report = Report { kiosk: "b", taken_in: 100_000, paid_out: 0, banked: 45_000 }
  desk.receive(:report(report), minute(5))
  expect desk.news(5) == []
  desk.receive(:report(Report { ..report, banked: 45_001 }), minute(6))
  expect desk.news(6) == ["1 recalled b>a 45000 ann giver_needs_cash", "2 offered c>a 45000"]
}

test "a giver that can afford only one of its trips keeps the older" {
  var desk = opening([("a", 5000), ("b", 200_000), ("c", 5000)])
  expect desk.news(0) == ["1 offered b>a 45000", "2 offered b>c 45000"]
  desk.hear(1, "b", 200_000, 30_000)
  expect desk.news(1) == ["2 canceled b>c 45000 giver_needs_cash"]
}

test "a large deposit at the receiver calls off its trip, but a small one doesn't" {
  var desk = with_offer()
  desk.hear(1, "a", 12_000)
  expect desk.news(1) == []
  desk.hear(2, "a", 40_000)
  expect desk.news(2) == ["1 canceled b>a 45000 no_longer_needed"]
}

test "a kiosk that stops reporting loses its trip" {
  var desk = with_runner()
  (kiosk, cash) = each(("a", 5000), ("b", 100_000))
  desk.hear(30, kiosk, cash)
  expect desk.news(30) == []
  expect desk.news(31) == ["1 recalled b>a 45000 ann kiosk_silent"]
}

test "a kiosk whose totals start again isn't trusted with a trip" {
  var desk = with_offer()
  expect desk.hear(1, "b", 500) fails :totals_fell
  expect desk.news(1) == ["1 canceled b>a 45000 kiosk_silent", "2 offered c>a 45000"]
}
