import ../fixtures { minute }

test "the oldest agreed trip gets the next free runner" {
  var desk = with_queue()
  desk.receive(:delivered(RunnerReply { trip: 1, runner: "ann" }), minute(9))
  expect desk.news(9).last() == "3 assigned b>a 3000 ann"
}

test "a runner who declines is replaced" {
  var desk = with_runner()
  desk.receive(:decline(RunnerReply { trip: 1, runner: "ann" }), minute(1))
  expect desk.news(1) == ["1 declined b>a 45000 ann", "1 assigned b>a 45000 ben"]
}

test "a runner sets out from their last delivery" {
  var desk = opening([("c", 5000), ("a", 100_000)])
  expect desk.news(0) == ["1 offered a>c 45000"]
  desk.both_accept(0, 1)
  expect desk.news(0).last() == "1 assigned a>c 45000 ann"
  desk.receive(:delivered(RunnerReply { trip: 1, runner: "ann" }), minute(9))
  desk.hear(9, "c", 60_000)
  desk.hear(9, "d", 5000)
  expect desk.news(9).last() == "2 offered c>d 45000"
  desk.both_accept(9, 2)
  expect desk.news(9).last() == "2 assigned c>d 45000 ann"
}

test "a runner who didn't deliver sets out from the giver" {
  var desk = opening([("c", 5000), ("a", 100_000)])
  expect desk.news(0) == ["1 offered a>c 45000"]
  desk.both_accept(0, 1)
  expect desk.news(0).last() == "1 assigned a>c 45000 ann"
  reply = RunnerReply { trip: 1, runner: "ann" }
  desk.receive(each(Message.returned(reply), Message.lost(reply)), minute(9))
  desk.hear(9, "c", 105_000)
  desk.hear(9, "d", 5000)
  expect desk.news(9).last() == "2 offered c>d 45000"
  desk.both_accept(9, 2)
  expect desk.news(9).last() == "2 assigned c>d 45000 ben"
}
