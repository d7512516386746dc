import ../fixtures { minute }

// Ann has been recalled from trip 1, and Ben has been sent for c's cash instead, as trip 2.
fn with_replacement() -> Dispatcher {
  var desk = with_runner()
  desk.hear_no_trade(45)
  _ = desk.news(45)
  desk.both_accept(45, 2)
  expect desk.news(45) == ["2 agreed c>a 45000", "2 assigned c>a 45000 ben"]
  desk
}

test "either owner's refusal brings a new pairing, and isn't held against them for ever" {
  var desk = with_offer()
  desk.receive(:refuse(OwnerReply { trip: 1, kiosk: each("a", "b") }), minute(1))
  expect desk.news(1) == ["1 canceled b>a 45000 refused", "2 offered c>a 45000"]
  desk.receive(:refuse(OwnerReply { trip: 2, kiosk: "c" }), minute(2))
  expect desk.news(2) == ["2 canceled c>a 45000 refused"]
  desk.hear_no_trade(30)
  expect desk.news(30) == []
  expect desk.news(31) == ["3 offered b>a 45000"]
}

test "a giver who refuses isn't asked for anyone, but one who is refused can help another" {
  var desk = opening([("a", 0), ("b", 100_000), ("c", 5000)])
  expect desk.news(0) == ["1 offered b>a 50000"]
  kiosk = each("a", "b")
  desk.receive(:refuse(OwnerReply { trip: 1, kiosk }), minute(1))
  expect desk.news(1).has("2 offered b>c 45000") == (kiosk == "a")
}

test "an owner who refused to give is still helped when the rush comes" {
  var desk = opening([("a", 5000), ("b", 100_000), ("c", 200_000)])
  expect desk.news(0) == ["1 offered b>a 45000"]
  desk.receive(:refuse(OwnerReply { trip: 1, kiosk: "b" }), minute(1))
  expect desk.news(1).last() == "2 offered c>a 45000"
  desk.hear(2, "b", 100_000, 95_000)
  expect desk.news(2) == ["3 offered c>b 50000"]
}

test "a silent runner is recalled, and a late pickup calls off the replacement" {
  var desk = with_runner()
  desk.hear_no_trade(44)
  expect desk.news(44) == []
  expect desk.news(45) == ["1 recalled b>a 45000 ann no_pickup", "2 offered c>a 45000"]
  desk.receive(:picked_up(RunnerReply { trip: 1, runner: "ann" }), minute(46))
  expect desk.news(46)
    == ["1 picked_up b>a 45000 ann after_recall", "2 canceled c>a 45000 no_longer_needed"]
}

test "a pickup after a recall has the replacement's runner recalled, if there's still time" {
  var desk = with_replacement()
  desk.receive(:picked_up(RunnerReply { trip: 1, runner: "ann" }), minute(46))
  expect desk.news(46)
    == ["1 picked_up b>a 45000 ann after_recall", "2 recalled c>a 45000 ben no_longer_needed"]
}

// This test and the next show where the rules on cash on its way and on reserves stop.
test "a pickup after a recall can put cash on the road twice, and both lots are accounted for" {
  var desk = with_replacement()
  (ann, ben) = (RunnerReply { trip: 1, runner: "ann" }, RunnerReply { trip: 2, runner: "ben" })
  desk.receive(:picked_up(ben), minute(46))
  desk.receive(:picked_up(ann), minute(47))
  expect desk.news(47) == ["2 picked_up c>a 45000 ben", "1 picked_up b>a 45000 ann after_recall"]
  expect desk.summary(minute(47)).overflowing.map(overflow => overflow.kiosk) == ["a"]

  (ending, a, b) =
    each((Message.delivered(ann), 95_000, 55_000), (Message.returned(ann), 50_000, 100_000))
  desk.receive(:delivered(ben), minute(48))
  desk.receive(ending, minute(48))
  expect desk.cash("a") == a and desk.cash("b") == b and desk.cash("c") == 55_000
}

test "a pickup after a recall can take the giver's reserve, and it's then offered cash" {
  var desk = with_runner()
  desk.hear(5, "b", 100_000, 50_000)
  desk.receive(:picked_up(RunnerReply { trip: 1, runner: "ann" }), minute(5))
  expect desk.cash("b") == 5000
  expect desk.news(5) == [
    "1 recalled b>a 45000 ann giver_needs_cash",
    "1 picked_up b>a 45000 ann after_recall",
    "2 offered c>b 50000",
  ]
}

test "lost cash that turns up calls off its replacement, and is its runner's last stop" {
  var desk = with_runner()
  reply = RunnerReply { trip: 1, runner: "ann" }
  desk.receive(:lost(reply), minute(1))
  expect desk.news(1).last() == "2 offered c>a 45000"
  desk.both_accept(1, 2)
  expect desk.news(1).last() == "2 assigned c>a 45000 ann"
  desk.receive(:delivered(reply), minute(2))
  expect desk.news(2) == ["1 delivered b>a 45000 ann", "2 recalled c>a 45000 ann no_longer_needed"]
  expect desk.last_stops.get("ann") == desk.place_of("a")
}

test "a loss or a decline isn't kept in the books for more than seven days" {
  var desk = with_runner()
  reply = RunnerReply { trip: 1, runner: "ann" }
  desk.receive(each(Message.lost(reply), Message.decline(reply)), minute(1))
  desk.plan(minute(1) + 168h)
  expect desk.ledger.losses.is_empty() and desk.ledger.declines.is_empty()
}

test "each runner who declined is disputed, even about cash that another lost and may yet find" {
  var desk = with_runner()
  (ann, ben) = (RunnerReply { trip: 1, runner: "ann" }, RunnerReply { trip: 1, runner: "ben" })
  desk.receive(:decline(ann), minute(1))
  desk.plan(minute(1))
  is_lost = each(true, false)
  desk.receive(if is_lost { :lost(ben) } else { :decline(ben) }, minute(2))
  for reply in [ann, ben] { desk.receive(:delivered(reply), minute(3)) }
  disputed = desk.ledger.take_disputes().map(dispute => dispute.runner).join(" ")
  expect disputed == if is_lost { "ann" } else { "ann ben" }
  expect desk.cash("a") == if is_lost { 50_000 } else { 5000 }
}
