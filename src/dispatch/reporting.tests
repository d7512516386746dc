import ../fixtures { minute, town }

test "an unmet shortage is announced once, and again if it comes back" {
  var desk = opening([("a", 9000), ("far", 200_000)])
  expect desk.alerts(0) == [("a", :no_partner)]
  desk.hear(1, "a", 11_000)
  expect desk.alerts(1) == []
  desk.hear(2, "a", 11_000, 2000)
  expect desk.alerts(2) == []
  desk.hear(3, "a", 50_000, 2000)
  expect desk.alerts(3) == []
  desk.hear(4, "a", 50_000, 45_000)
  expect desk.alerts(4) == [("a", :no_partner)]
}

test "a shortage says what's in the way" {
  var unstaffed = opening([("a", 0), ("b", 100_000)], Network { ..town(), runners: Map() })
  expect unstaffed.alerts(0) == [("a", :runners_busy)]

  var unanswered = with_offer()
  expect unanswered.alerts(5) == [("a", :owner_silent)]

  var small = opening([("a", 5000), ("b", 100_000)], Network { ..town(), min_trip: 46_000 })
  expect small.alerts(0) == [("a", :too_small)]
}

test "overdue cash announces no shortage, but is left out of one that's announced anyway" {
  var desk = opening([("a", 5000), ("b", 100_000)])
  desk.plan(minute(0))
  desk.both_accept(0, 1)
  desk.plan(minute(0))
  desk.receive(:picked_up(RunnerReply { trip: 1, runner: "ann" }), minute(0))
  desk.hear(45, "a", 5000)
  expect desk.alerts(45) == []

  // At 12,000 an hour, it's short within four hours even with the 45,000.
  desk.timing.horizon = 4h
  desk.hear(45, "a", 5000, 5000)
  desk.plan(minute(45))
  expect desk.take_notices(minute(45)) == [
    :shortage(Shortage {
      kiosk: "a",
      cash: 0,
      short_by: 58_000,
      minutes_left: 0,
      reason: :runner_overdue,
    }),
  ]
}

test "a runner who was overdue with a recall isn't yet overdue with the cash" {
  var desk = with_runner()
  desk.receive(:refuse(OwnerReply { trip: 1, kiosk: "b" }), minute(0))
  expect desk.news(45).last() == "1 overdue b>a 45000 ann"
  desk.receive(:picked_up(RunnerReply { trip: 1, runner: "ann" }), minute(46))
  desk.hear_no_trade(46)
  desk.plan(minute(46))
  expect desk.summary(minute(46)).unmet == []
}

test "the summary counts a shortage as unmet until a runner has been sent" {
  expect with_offer().summary(minute(0)) == Summary {
    totals: ledger.Tally {},
    open: [
      OpenTrip {
        trip: 1,
        stage: "asking",
        giver: "b",
        receiver: "a",
        amount: 45_000,
        runner: none,
      },
    ],
    unmet: [
      Shortage {
        kiosk: "a",
        cash: 5000,
        short_by: 5000,
        minutes_left: 0,
        reason: :awaiting_owners,
      },
    ],
    overflowing: [Overflow { kiosk: "c", cash: 100_000, minutes_left: 0 }],
    silent: ["d", "far"],
  }

  var desk = with_runner()
  expect desk.summary(minute(0)).unmet == []
  desk.receive(:delivered(RunnerReply { trip: 1, runner: "ann" }), minute(9))
  expect desk.summary(minute(9)).totals == ledger.Tally { deliveries: 1, delivered: 45_000 }
}

test "the summary names each trip's runner, and puts the most urgent shortage first" {
  var desk = with_runner()
  desk.hear(0, "d", 30_000)
  desk.hear(20, "d", 30_000, 10_000)
  desk.hear(20, "far", 9000)
  desk.plan(minute(20))
  summary = desk.summary(minute(20))
  expect summary.open[0].runner == "ann"
  expect summary.unmet.map(unmet => "{unmet.kiosk} {unmet.short_by} in {unmet.minutes_left}")
    == ["far 1000 in 0", "d 20000 in 20"]
}

test "a full kiosk that's draining fast isn't said to be out of cash already" {
  var desk = opening([("a", 140_000), ("b", 30_000)])
  desk.hear(20, "a", 140_000, 40_000)
  desk.hear(20, "b", 30_000, 10_000)
  desk.plan(minute(20))
  expect desk.summary(minute(20)).unmet.map(unmet => "{unmet.kiosk} in {unmet.minutes_left}")
    == ["b in 20", "a in 45"]
}

test "a notice is one line of JSON" {
  var desk = opening([("a", 5000), ("b", 100_000)])
  desk.plan(minute(0))
  expect desk.take_notices(minute(0)).map(notice => notice.line(minute(0))) == [
    `{"type":"trip","at":"1970-01-01T00:00:00.000Z","event":"offered","trip":1,"giver":"b",`
      + `"receiver":"a","amount":45000,"due":"1970-01-01T00:05:00.000Z"}`
      + "\n",
  ]
}

test "a notice that asks for a reply says when it's due" {
  var desk = opening([("a", 5000), ("b", 100_000)])
  desk.timing = Timing { answer_within: 3m, pickup_within: 10m, deliver_within: 20m }
  desk.plan(minute(0))
  desk.both_accept(1, 1)
  desk.plan(minute(2))
  desk.receive(:picked_up(RunnerReply { trip: 1, runner: "ann" }), minute(7))
  desk.receive(:delivered(RunnerReply { trip: 1, runner: "ann" }), minute(9))
  dues = desk.take_notices(minute(9)).filter_map(notice => {
    if notice is :trip(about) and about.due is some(due) { (about.event, due) } else { none }
  })

  expect dues == [(:offered, minute(3)), (:assigned, minute(12)), (:picked_up, minute(27))]
}
