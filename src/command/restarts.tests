// What a run carries on from, after an exit, a crash or a power cut.
import server/scenarios { power_loss, run_command, set_disk_fault, start_command, wait, write_file }
import ../story { story, trip_story }
import ./machine { replay, send, usual, with_tool }
import ./script {
  accepts, agreed_transfer, lone_shortage, morning, morning_messages, opposite_needs, refuses,
  report, says, whole_trip,
}

test "a restart between any two messages changes no trip" with scenarios {
  split = each(0..=7)
  with_tool(() => {
    first = replay(morning_messages()[..split].join(""))
    power_loss()
    second = replay(morning_messages()[split..].join(""))
    expect trip_story(first.stdout + second.stdout) == whole_trip
  })
}

test "a power cut between any two messages changes no trip" with scenarios {
  split = each(1..=7)
  with_tool(() => {
    process = start_command(usual)
    for message in morning_messages()[..split] { send(process, message) }
    first = process.stdout()
    power_loss()
    second = replay(morning_messages()[split..].join(""))
    expect trip_story(first + second.stdout) == whole_trip
  })
}

test "a restart doesn't announce a shortage again" with scenarios {
  with_tool(() => {
    expect story(run_command(usual, lone_shortage()).stdout)
      == ["kibera short no_partner", "summary"]
    power_loss()
    expect story(run_command(usual, lone_shortage()).stdout) == ["summary"]
  })
}

test "a restart neither ends a pause nor makes it longer" with scenarios {
  with_tool(() => {
    _ = replay(opposite_needs() + refuses(1, "gikomba"))
    power_loss()
    wait(29m)
    expect trip_story(run_command(usual, opposite_needs()).stdout) == []
    wait(1m)
    expect trip_story(run_command(usual, opposite_needs()).stdout)
      == ["2 offered gikomba>ngara 34000"]
  })
}

test "after a restart, a runner still sets out from their last stop" with scenarios {
  // Otieno's base is nearer to Ngara than Wanjiru's is, but she makes the delivery there.
  trip_out = lone_shortage()
    + agreed_transfer()
    + says("otieno", :decline)
    + says("wanjiru", :picked_up)
    + says("wanjiru", :delivered)
  trip_back = report("ngara", 142_000, 36_000)
    + report("gikomba", 180_000, 140_000)
    + accepts(2, ["gikomba", "ngara"])
  with_tool(() => {
    expect trip_story(replay(trip_out).stdout).last() == "1 delivered gikomba>ngara 34000 wanjiru"
    power_loss()
    wait(24h)
    output = replay(trip_back).stdout
    expect trip_story(output) == [
      "2 offered ngara>gikomba 50000",
      "2 agreed ngara>gikomba 50000",
      "2 assigned ngara>gikomba 50000 wanjiru",
    ]
    expect not output.contains("otieno")
  })
}

test "whatever fails, no notice is lost, and a replay moves no cash twice" with scenarios {
  with_tool(() => {
    var output = ""
    write_file("recording", morning)
    simulate(() => { output = run_command("{usual} recording").stdout })
    again = replay(morning)
    expect again.exit_code == 0
    expect Set.of(trip_story(output + again.stdout)).keys() == whole_trip
    expect again.stdout.contains(`"totals":{"deliveries":1,"delivered":34000,"lost":0},"open":[]`)
  })
}

test "an offer that can't be saved isn't made" with scenarios {
  with_tool(() => {
    process = start_command(usual)
    send(process, report("gikomba", 180_000, 30_000))
    set_disk_fault(:full)
    send(process, report("ngara", 42_000, 36_000))
    expect process.exit_code() == 2 and process.stdout() == ""
  })
}
