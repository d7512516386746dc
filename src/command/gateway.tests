// A gateway that's slow to take the notices, or has gone.
import tasks
import server/scenarios { HostProcess, run_command, start_command, wait, write_file }
import ../inbox
import ../main
import ../story { story, trip_story }
import ./machine { nairobi, replay, send, usual, with_tool }
import ./script {
  accepts, agreed_transfer, morning, opposite_needs, refuses, report, says, tills, whole_trip,
}

// A gateway that takes nothing for a while, and takes its time over each write otherwise.
data SlowGateway { stalls_at: MonotonicTime, stall: Duration, each_write: Duration }

SlowGateway is Stdout {
  forward write, flush

  fn write_unbuffered(self, data: [u8], more_ms: Int) -> Stdout.write_unbuffered {
    stalled_for = Clock.monotonic() - @stalls_at
    delay = if 0s <= stalled_for < @stall { @stall - stalled_for } else { @each_write }
    match tasks.sleep(delay) {
      :woke => Stdout.write_unbuffered(data, more_ms)
      :timed_out => :timed_out
      :canceled | :malformed => :canceled
    }
  }
}

// Sixty more kiosks like Kibera, whose notices take several writes.
fn crowd() -> List<Text> { List.filled_by(60, n => "kibera{n}") }

// The program `slow` is the worker behind a gateway that stalls ten seconds after it starts.
fn with_slow_gateway(stall: Duration, each_write: Duration, scene: fn()) {
  kibera = nairobi.lines().first_where(line => line.contains("kibera")) else panic("it's listed")
  more = crowd().map(kiosk => kibera.replace("kibera", kiosk) + ",\n").join("")
  scenarios.run(
    main.main,
    autostart: false,
    files: [("network.json", nairobi.replace(kibera, more + kibera))],
    other_programs: _ => {
      with Stdout = SlowGateway { stalls_at: Clock.monotonic() + 10s, stall, each_write } {
        main.main()
      }
    },
    scene,
  )
}

// Trip 1 is offered at once. Ten seconds later, the crowd's shortages meet a gateway that has
// stalled.
fn offer_then_fall_behind() -> HostProcess {
  process = start_command(usual, program: "slow")
  process.type_text(tills([("gikomba", 150_000), ("ngara", 6000)]))
  wait(11s)
  process.type_text(crowd().map(kiosk => report(kiosk, 4000)).join(""))
  wait(1s)
  expect story(process.stdout()) == ["1 offered gikomba>ngara 34000"]
  process
}

type Seconds = Int where 0 <= it <= 12
type KioskCount = Int where 0 <= it <= 30

type Tens = Int where 0 <= it <= 40

// A wait, and then the reports of some more of the crowd.
data Wave { after: Seconds, kiosks: KioskCount }

type Waves = List<Wave> where it.size <= 4

test "the worker stops if nobody is reading its notices" with scenarios {
  with_tool(() => {
    process = start_command(usual)
    process.close_output()
    send(process, opposite_needs())
    expect process.exit_code() == 2
  })
}

test "owners who accept at once aren't taken for silent while the gateway is behind"
    with scenarios {
  with_slow_gateway(330s, 0s, () => {
    process = offer_then_fall_behind()
    process.type_text(accepts(1, ["gikomba", "ngara"]))
    wait(6m)
    expect trip_story(process.stdout()) == whole_trip[..3]
    expect process.stderr() == "" and not process.stdout().contains("owner_silent")
  })
}

test "a reply counts from when it's read, however long the gateway stalls" (
  stall: Tens,
  first_gap: Tens,
  second_gap: Tens,
  is_refused: Bool,
) with scenarios {
  with_slow_gateway(20s + 20s * stall, 0s, () => {
    process = offer_then_fall_behind()
    wait(10s * first_gap)
    process.type_text(accepts(1, ["gikomba"]))
    wait(10s * second_gap)
    process.type_text(if is_refused { refuses(1, "ngara") } else { accepts(1, ["ngara"]) })
    wait(15m)
    outcome = if 12s + 10s * (first_gap + second_gap) >= 5m {
      "1 canceled gikomba>ngara 34000 no_answer"
    } else if is_refused {
      "1 canceled gikomba>ngara 34000 refused"
    } else {
      "1 agreed gikomba>ngara 34000"
    }

    expect story(process.stdout()).filter(line => line.starts_with("1 "))[1] == outcome
  })
}

test "replies that were read count in time, even if the worker then has too much in hand"
    with scenarios {
  with_slow_gateway(330s, 0s, () => {
    process = offer_then_fall_behind()
    filler = report("gikomba", 150_000)
    process.type_text(filler.repeat(inbox.full_size - 100))
    wait(1s)

    // One read takes all of these, and passes the limit before it gets to the replies.
    process.type_text(filler.repeat(200) + accepts(1, ["gikomba", "ngara"]))
    wait(6m)
    expect trip_story(process.stdout()) == whole_trip[..3]
  })
}

test "replies are read while a new run writes the notices that it owes" with scenarios {
  with_slow_gateway(0s, 6m, () => {
    first = start_command(usual, program: "slow")
    send(first, tills([("gikomba", 150_000), ("ngara", 6000)]))
    first.signal(:term)
    expect first.wait_for_exit(9s) == 143 and first.stdout() == ""
    second = start_command(usual, program: "slow")
    send(second, accepts(1, ["gikomba", "ngara"]))
    wait(13m)
    expect trip_story(second.stdout()) == whole_trip[..3]
  })
}

test "whenever a signal comes, each line that was read counts, and each notice is written once" (
  waves: Waves,
  last_wait: Seconds,
  each_write: Seconds,
  is_stalled: Bool,
) with scenarios {
  with_slow_gateway(if is_stalled { 24h } else { 0s }, 1s * each_write, () => {
    process = start_command(usual, program: "slow")
    var reported = 0
    for wave in waves {
      wait(1s * wave.after)
      kiosks = crowd()[reported..].first_items(wave.kiosks)
      process.type_text(kiosks.map(kiosk => report(kiosk, 4000)).join(""))
      reported += kiosks.size
    }

    wait(1s * last_wait + 50ms)
    process.signal(:term)
    expect process.wait_for_exit(9s) == 143 and process.stderr() == ""
    expect story(process.stdout() + run_command(usual).stdout).filter(line => line != "summary")
      == crowd()[..reported].map(kiosk => "{kiosk} short no_partner")
  })
}

test "a line that was read counts even if the gateway goes away as the signal comes"
    with scenarios {
  is_signaled = each(true, false)
  with_slow_gateway(20s, 0s, () => {
    _ = replay(agreed_transfer() + says("otieno", :picked_up))
    process = start_command(usual, program: "slow")
    wait(11s)
    send(process, report("kibera", 4000) + says("otieno", :delivered))
    process.close_output()
    wait(15s)
    if is_signaled { process.signal(:term) }
    expect process.wait_for_exit(9s) == if is_signaled { 143 } else { 2 }
    expect story(run_command(usual).stdout).filter(line => line != "summary")
      == ["kibera short no_partner", "1 delivered gikomba>ngara 34000 otieno"]
  })
}

test "a signal stops a worker whose input has ended, and the next run writes what it owed"
    with scenarios {
  with_slow_gateway(0s, 24h, () => {
    write_file("recording", morning)
    process = start_command("{usual} recording", program: "slow")
    expect process.wait_for_exit(1m) is none
    process.signal(:term)
    expect process.wait_for_exit(9s) == 143 and process.stdout() == ""
    expect story(run_command(usual).stdout)
      == whole_trip + ["kibera short no_partner", "summary", "summary"]
  })
}
