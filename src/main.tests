// The demos and the command line. The command's other tests are in command/, a file for each
// subject.
import server/scenarios { run_command, start_command, wait, write_file }
import ./story { story, trip_story }
import ./command/machine { replay, send, usual, with_tool }
import ./command/script {
  agreed_transfer, lone_shortage, morning, opposite_needs, refuses, report, says, whole_trip,
}

const readme: Str = embed "../README.md"
const demo = embed "../demo/"

fn without_time(line: Str, field: Str) -> Text {
  (before, some(rest)) = line.cut_text(",\"{field}\":\"") else return line
  before + (rest.cut('"').1 else panic("a time is in quotes"))
}

// The arguments of README.md's command for a recording, and the notices that it shows next.
fn example(recording: Str) -> (Text, List<Text>) {
  lines = readme.lines().map(line => copy line.trim())
  at = lines.find_where(line => line.starts_with("tmp/main ") and line.ends_with(recording))
    else panic("README.md runs it")
  first = at
    + (lines[at..].find_where(line => line.starts_with(`{"type":`))
      else panic("it shows the notices"))
  count = lines[first..].find_where(line => line.is_empty()) else panic("a blank line follows them")
  (lines[at].trim_prefix("tmp/main "), copy lines[first..first + count])
}

test "the demo makes one trip, and leaves one shortage unmet" with scenarios {
  with_tool(() => {
    ran = replay(morning)
    expect ran.exit_code == 0 and ran.stderr == ""
    expect trip_story(ran.stdout) == whole_trip
    expect ran.stdout.ends_with(
      `"totals":{"deliveries":1,"delivered":34000,"lost":0},"open":[],"unmet":[{"kiosk":"kibera",`
        + `"cash":4000,"short_by":6000,"minutes_left":0,"reason":"no_partner"}],`
        + `"overflowing":[],"silent":[]}`
        + "\n"
    )
  })
}

test "the morning and the payday run as README.md shows them" with scenarios {
  (arguments, shown) = example(each("demo/morning.jsonl", "demo/payday.jsonl"))
  with_tool(() => {
    for (name, contents) in demo { write_file("demo/{name}", contents) }
    ran = run_command(arguments)
    expect ran.exit_code == 0 and ran.stderr == ""
    expect ran.stdout.lines().map(line => without_time(without_time(line, "at"), "due")) == shown
  })
}

test "a bad setting or a missing file exits with 2" with scenarios {
  with_tool(() => {
    for arguments in [
      "",
      "{usual} --pause 0s",
      "{usual} missing",
      usual.replace("network.json", "missing.json"),
    ] {
      expect run_command(arguments).exit_code == 2
    }
  })
}

test "each time limit on the command line runs out when it says" with scenarios {
  (option, input, notice) = each(
    ("--answer-within", opposite_needs(), "1 canceled gikomba>ngara 34000 no_answer"),
    (
      "--assign-within",
      lone_shortage() + agreed_transfer() + says("otieno", :decline) + says("wanjiru", :decline),
      "1 canceled gikomba>ngara 34000 no_runner",
    ),
    (
      "--pickup-within",
      lone_shortage() + agreed_transfer(),
      "1 recalled gikomba>ngara 34000 otieno no_pickup",
    ),
    (
      "--deliver-within",
      lone_shortage() + agreed_transfer() + says("otieno", :picked_up),
      "1 overdue gikomba>ngara 34000 otieno",
    ),
    (
      "--silent-after",
      lone_shortage() + agreed_transfer(),
      "1 recalled gikomba>ngara 34000 otieno kiosk_silent",
    ),
    ("--pause", opposite_needs() + refuses(1, "gikomba"), "2 offered gikomba>ngara 34000"),
  )
  with_tool(() => {
    process = start_command("{usual} {option} 2m")
    send(process, input)
    earlier = process.stdout()
    wait(116s)
    expect process.stdout() == earlier
    wait(4s)
    later = process.stdout().trim_prefix(earlier)
    expect story(later).first() == notice
  })
}

test "summaries keep coming, every 15 minutes unless the command line says otherwise"
    with scenarios {
  (options, count) = each(("", 2), (" --summary-every 10m", 3))
  with_tool(() => {
    process = start_command(usual + options)
    wait(30m - 5s, jumps: 1800)  // The usual jumps would skip the second when one is due.
    expect story(process.stdout()).size == count - 1
    wait(10s)
    expect story(process.stdout()).size == count
  })
}

test "the horizon on the command line is how far ahead a shortage is seen" with scenarios {
  // At 12,000 an hour, Ngara will reach its reserve in 140 minutes.
  input = report("ngara", 42_000) + report("ngara", 42_000, 4000)
  (horizon, is_short) = each(("139m", false), ("141m", true))
  with_tool(() => {
    ran = run_command("{usual} --horizon {horizon}", input)
    expect ran.exit_code == 0
    expect story(ran.stdout).any(line => line.starts_with("ngara short ")) == is_short
  })
}
