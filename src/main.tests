// These tests run the real main on a simulated machine.
import tasks
import server/scenarios { HostProcess, run_command, start_command, wait, write_file }
import ./inbox
import ./story { story, trip_story }
import ./command/machine { nairobi, replay, send, usual, with_equity, with_network, with_tool }
import ./command/script {
  accepts, agreed_transfer, lone_shortage, morning, opposite_needs, refuses, report, says, tills,
  whole_trip,
}

test "the demo makes one trip, and leaves one shortage unmet" with scenarios {
  with_tool(() => {
    ran = replay(morning)
    expect ran.exit_code == 0 and ran.stderr == ""
    expect trip_story(ran.stdout) == whole_trip
    expect ran.stdout.ends_with(
      `"totals":{"deliveries":1,"delivered":34000,"lost":0},"open":[],"unmet":[{"kiosk":"kibera",`
        + `"cash":4000,"short_by":6000,"minutes_left":0,"reason":"no_partner"}],`
        + `"overflowing":[],"silent":[]}`
        + "\n"
    )
  })
}

test "deadlines and summaries come while the input is quiet, and a signal brings a last summary"
    with scenarios {
  with_tool(() => {
    process = start_command("{usual} --answer-within 1m --summary-every 2m")
    send(process, opposite_needs())
    expect story(process.stdout()) == ["1 offered gikomba>ngara 34000"]
    wait(2m)
    expect story(process.stdout()) == [
      "1 offered gikomba>ngara 34000",
      "1 canceled gikomba>ngara 34000 no_answer",
      "ngara short owner_silent",
      "summary",
    ]
    process.signal(:term)
    expect process.wait_for_exit(2s) == 143
    expect story(process.stdout())[4..] == ["summary"]
  })
}

test "a signal in the middle of a line doesn't lose its message" with scenarios {
  pickup = says("otieno", :picked_up)
  with_tool(() => {
    process = start_command(usual)
    send(process, lone_shortage() + agreed_transfer())
    process.type_text(pickup[..20])
    wait(1s)
    process.signal(:term)
    wait(10ms)
    process.type_text(pickup[20..])
    expect process.wait_for_exit(2s) == 143
    expect trip_story(process.stdout()).last() == "1 picked_up gikomba>ngara 34000 otieno"
  })
}

test "wherever a signal comes, each line that was begun is dealt with or reported" with scenarios {
  line = refuses(1, "ngara")  // It's logged as ignored, since there's no such trip.
  (cut, is_finished) = (each(1..line.size - 1), each(true, false))
  with_tool(() => {
    process = start_command(usual)
    process.type_text(line + line[..cut])
    wait(1s)
    process.signal(:term)
    wait(1s)

    // The line after it is left for the next run.
    if is_finished { process.type_text(line[cut..] + line) }
    expect process.wait_for_exit(5s) == 143
    expect process.stderr().count("ignored: ") == if is_finished { 2 } else { 1 }
    expect process.stderr().contains("line 2: skipped: ") == not is_finished
    expect story(process.stdout()) == ["summary"]
  })
}

test "each time limit on the command line runs out when it says" with scenarios {
  (option, input, notice) = each(
    ("--answer-within", opposite_needs(), "1 canceled gikomba>ngara 34000 no_answer"),
    (
      "--assign-within",
      lone_shortage() + agreed_transfer() + says("otieno", :decline) + says("wanjiru", :decline),
      "1 canceled gikomba>ngara 34000 no_runner",
    ),
    (
      "--pickup-within",
      lone_shortage() + agreed_transfer(),
      "1 recalled gikomba>ngara 34000 otieno no_pickup",
    ),
    (
      "--deliver-within",
      lone_shortage() + agreed_transfer() + says("otieno", :picked_up),
      "1 overdue gikomba>ngara 34000 otieno",
    ),
    (
      "--silent-after",
      lone_shortage() + agreed_transfer(),
      "1 recalled gikomba>ngara 34000 otieno kiosk_silent",
    ),
    ("--pause", opposite_needs() + refuses(1, "gikomba"), "2 offered gikomba>ngara 34000"),
  )
  with_tool(() => {
    process = start_command("{usual} {option} 2m")
    send(process, input)
    earlier = process.stdout()
    wait(116s)
    expect process.stdout() == earlier
    wait(4s)
    later = process.stdout().trim_prefix(earlier)
    expect story(later).first() == notice
  })
}

test "summaries keep coming, every 15 minutes unless the command line says otherwise"
    with scenarios {
  (options, count) = each(("", 2), (" --summary-every 10m", 3))
  with_tool(() => {
    process = start_command(usual + options)
    wait(30m - 5s, jumps: 1800)  // The usual jumps would skip the second when one is due.
    expect story(process.stdout()).size == count - 1
    wait(10s)
    expect story(process.stdout()).size == count
  })
}

test "the horizon on the command line is how far ahead a shortage is seen" with scenarios {
  // At 12,000 an hour, Ngara will reach its reserve in 140 minutes.
  input = report("ngara", 42_000) + report("ngara", 42_000, 4000)
  (horizon, is_short) = each(("139m", false), ("141m", true))
  with_tool(() => {
    ran = run_command("{usual} --horizon {horizon}", input)
    expect ran.exit_code == 0
    expect story(ran.stdout).any(line => line.starts_with("ngara short ")) == is_short
  })
}

test "a bad setting or a missing file exits with 2" with scenarios {
  with_tool(() => {
    for arguments in [
      "",
      "{usual} --pause 0s",
      "{usual} missing",
      usual.replace("network.json", "missing.json"),
    ] {
      expect run_command(arguments).exit_code == 2
    }
  })
}

test "the worker stops if nobody is reading its notices" with scenarios {
  with_tool(() => {
    process = start_command(usual)
    process.close_output()
    send(process, opposite_needs())
    expect process.exit_code() == 2
  })
}

const readme: Str = embed "../README.md"
const payday: Str = embed "../demo/payday.jsonl"

fn without_time(line: Str, field: Str) -> Text {
  (before, some(rest)) = line.cut_text(",\"{field}\":\"") else return line
  before + (rest.cut('"').1 else panic("a time is in quotes"))
}

test "the payday runs as README.md shows it" with scenarios {
  shown =
    readme.lines().filter(line => line.starts_with(`    {"type":`)).map(line => copy line.trim())
  with_network(with_equity, () => {
    ran = replay(payday)
    expect ran.exit_code == 0 and ran.stderr == ""
    expect ran.stdout.lines().map(line => without_time(without_time(line, "at"), "due")) == shown
  })
}

// A gateway that takes nothing for a while, and takes its time over each write otherwise.
data SlowGateway { stalls_at: MonotonicTime, stall: Duration, each_write: Duration }

SlowGateway is Stdout {
  forward write, flush

  fn write_unbuffered(self, data: [u8], more_ms: Int) -> Stdout.write_unbuffered {
    stalled_for = Clock.monotonic() - @stalls_at
    delay = if 0s <= stalled_for < @stall { @stall - stalled_for } else { @each_write }
    match tasks.sleep(delay) {
      :woke => Stdout.write_unbuffered(data, more_ms)
      :timed_out => :timed_out
      :canceled | :malformed => :canceled
    }
  }
}

// Sixty more kiosks like Kibera, whose notices take several writes.
fn crowd() -> List<Text> { List.filled_by(60, n => "kibera{n}") }

// The program `slow` is the worker behind a gateway that stalls ten seconds after it starts.
fn with_slow_gateway(stall: Duration, each_write: Duration, scene: fn()) {
  kibera = nairobi.lines().first_where(line => line.contains("kibera")) else panic("it's listed")
  more = crowd().map(kiosk => kibera.replace("kibera", kiosk) + ",\n").join("")
  scenarios.run(
    main,
    autostart: false,
    files: [("network.json", nairobi.replace(kibera, more + kibera))],
    other_programs: _ => {
      with Stdout = SlowGateway { stalls_at: Clock.monotonic() + 10s, stall, each_write } { main() }
    },
    scene,
  )
}

type Seconds = Int where 0 <= it <= 12
type KioskCount = Int where 0 <= it <= 30

// A wait, and then the reports of some more of the crowd.
data Wave { after: Seconds, kiosks: KioskCount }

type Waves = List<Wave> where it.size <= 4

test "whenever a signal comes, each line that was read counts, and each notice is written once" (
  waves: Waves,
  last_wait: Seconds,
  each_write: Seconds,
  is_stalled: Bool,
) with scenarios {
  with_slow_gateway(if is_stalled { 24h } else { 0s }, 1s * each_write, () => {
    process = start_command(usual, program: "slow")
    var reported = 0
    for wave in waves {
      wait(1s * wave.after)
      kiosks = crowd()[reported..].first_items(wave.kiosks)
      process.type_text(kiosks.map(kiosk => report(kiosk, 4000)).join(""))
      reported += kiosks.size
    }

    wait(1s * last_wait + 50ms)
    process.signal(:term)
    expect process.wait_for_exit(9s) == 143 and process.stderr() == ""
    expect story(process.stdout() + run_command(usual).stdout).filter(line => line != "summary")
      == crowd()[..reported].map(kiosk => "{kiosk} short no_partner")
  })
}

test "a line that was read counts even if the gateway goes away as the signal comes"
    with scenarios {
  is_signaled = each(true, false)
  with_slow_gateway(20s, 0s, () => {
    _ = replay(agreed_transfer() + says("otieno", :picked_up))
    process = start_command(usual, program: "slow")
    wait(11s)
    send(process, report("kibera", 4000) + says("otieno", :delivered))
    process.close_output()
    wait(15s)
    if is_signaled { process.signal(:term) }
    expect process.wait_for_exit(9s) == if is_signaled { 143 } else { 2 }
    expect story(run_command(usual).stdout).filter(line => line != "summary")
      == ["kibera short no_partner", "1 delivered gikomba>ngara 34000 otieno"]
  })
}

// Trip 1 is offered at once. Ten seconds later, the crowd's shortages meet a gateway that has
// stalled.
fn offer_then_fall_behind() -> HostProcess {
  process = start_command(usual, program: "slow")
  process.type_text(tills([("gikomba", 150_000), ("ngara", 6000)]))
  wait(11s)
  process.type_text(crowd().map(kiosk => report(kiosk, 4000)).join(""))
  wait(1s)
  expect story(process.stdout()) == ["1 offered gikomba>ngara 34000"]
  process
}

test "owners who accept at once aren't taken for silent while the gateway is behind"
    with scenarios {
  with_slow_gateway(330s, 0s, () => {
    process = offer_then_fall_behind()
    process.type_text(accepts(1, ["gikomba", "ngara"]))
    wait(6m)
    expect trip_story(process.stdout()) == whole_trip[..3]
    expect process.stderr() == "" and not process.stdout().contains("owner_silent")
  })
}

type Tens = Int where 0 <= it <= 40

test "a reply counts from when it's read, however long the gateway stalls" (
  stall: Tens,
  first_gap: Tens,
  second_gap: Tens,
  is_refused: Bool,
) with scenarios {
  with_slow_gateway(20s + 20s * stall, 0s, () => {
    process = offer_then_fall_behind()
    wait(10s * first_gap)
    process.type_text(accepts(1, ["gikomba"]))
    wait(10s * second_gap)
    process.type_text(if is_refused { refuses(1, "ngara") } else { accepts(1, ["ngara"]) })
    wait(15m)
    outcome = if 12s + 10s * (first_gap + second_gap) >= 5m {
      "1 canceled gikomba>ngara 34000 no_answer"
    } else if is_refused {
      "1 canceled gikomba>ngara 34000 refused"
    } else {
      "1 agreed gikomba>ngara 34000"
    }

    expect story(process.stdout()).filter(line => line.starts_with("1 "))[1] == outcome
  })
}

test "replies that were read count in time, even if the worker then has too much in hand"
    with scenarios {
  with_slow_gateway(330s, 0s, () => {
    process = offer_then_fall_behind()
    filler = report("gikomba", 150_000)
    process.type_text(filler.repeat(inbox.full_size - 100))
    wait(1s)

    // One read takes all of these, and passes the limit before it gets to the replies.
    process.type_text(filler.repeat(200) + accepts(1, ["gikomba", "ngara"]))
    wait(6m)
    expect trip_story(process.stdout()) == whole_trip[..3]
  })
}

test "replies are read while a new run writes the notices that it owes" with scenarios {
  with_slow_gateway(0s, 6m, () => {
    first = start_command(usual, program: "slow")
    send(first, tills([("gikomba", 150_000), ("ngara", 6000)]))
    first.signal(:term)
    expect first.wait_for_exit(9s) == 143 and first.stdout() == ""
    second = start_command(usual, program: "slow")
    send(second, accepts(1, ["gikomba", "ngara"]))
    wait(13m)
    expect trip_story(second.stdout()) == whole_trip[..3]
  })
}

test "a signal stops a worker whose input has ended, and the next run writes what it owed"
    with scenarios {
  with_slow_gateway(0s, 24h, () => {
    write_file("recording", morning)
    process = start_command("{usual} recording", program: "slow")
    expect process.wait_for_exit(1m) is none
    process.signal(:term)
    expect process.wait_for_exit(9s) == 143 and process.stdout() == ""
    expect story(run_command(usual).stdout)
      == whole_trip + ["kibera short no_partner", "summary", "summary"]
  })
}
