// Which reports are believed, and what they say of a kiosk's cash and pace.
import time
import server/scenarios { run_command, start_command, wait }
import ../story { story, trip_story }
import ./machine { replay, usual, with_tool }
import ./script { accepts, report, tills }

fn banking_day() -> Text {
  report("gikomba", 150_000)
    + report("gikomba", 150_000, banked: 110_000)
    + report("ngara", 30_000)
    + report("ngara", 30_000, topped_up: 100_000)
    + report("kibera", 30_000)
    + report("kibera", 30_000, topped_up: 30_000)
}

const only_ngara_overflows =
  `"open":[],"unmet":[],"overflowing":[{"kiosk":"ngara","cash":130000,"minutes_left":0}],`

fn long_ago() -> Moment? { time.parse("2026-01-01T09:00:00Z") }

const only_kibera_is_silent = `"overflowing":[],"silent":["kibera"]}` + "\n"

test "banking isn't taken for a run, nor a top-up for a rush of deposits" with scenarios {
  with_tool(() => {
    ran = replay(banking_day())
    expect ran.exit_code == 0 and ran.stderr == ""
    expect story(ran.stdout) == ["summary"]
    expect ran.stdout.contains(only_ngara_overflows + `"silent":[]`)
  })
}

test "a banking total can't go down, by being left out, or be out of bounds" with scenarios {
  (field, amount) = (each("banked", "topped_up"), each(-1, 1_000_000_000_001))
  left_out = `{"type":"report","kiosk":"gikomba","taken_in":150000,"paid_out":0}`
  out_of_bounds =
    `{"type":"report","kiosk":"ngara","taken_in":30000,"paid_out":0,` + "\"{field}\":{amount}}"
  with_tool(() => {
    _ = replay(banking_day())
    ran = replay(left_out + "\n" + out_of_bounds)
    expect ran.exit_code == 1
    expect ran.stderr.contains("line 1: ignored: a running total went down")
    expect ran.stderr.contains("line 2: skipped: ") and ran.stderr.contains(field)
    expect story(ran.stdout) == ["summary"]
    expect ran.stdout.contains(only_ngara_overflows + `"silent":["gikomba"]`)
  })
}

test "a total that goes down is doubted, even if it's read with the report before" with scenarios {
  input = report("gikomba", 180_000) + report("gikomba", 18_000) + report("ngara", 1000)
  with_tool(() => {
    ran = run_command(usual, input)
    expect trip_story(ran.stdout) == []
    expect ran.stderr.contains("line 2: ignored: a running total went down")
  })
}

test "a late slip doesn't get a short kiosk asked for cash, or shut out its true totals"
    with scenarios {
  with_tool(() => {
    ran = replay(
      report("gikomba", 15_000) + report("gikomba", 150_000, at: long_ago()) + report("ngara", 6000)
    )
    expect ran.exit_code == 0
    expect ran.stderr
      == "cash-runner: recording, line 2: ignored: a later report has already come\n"
    expect story(ran.stdout) == ["gikomba short no_partner", "ngara short no_partner", "summary"]
    expect ran.stdout.lines()[0].contains(`"cash":15000,"short_by":5000,`)
    expect ran.stdout.lines()[1].contains(`"cash":6000,"short_by":4000,`)
    expect ran.stdout.ends_with(only_kibera_is_silent)

    topped_up = replay(report("gikomba", 15_000, topped_up: 110_000))
    expect topped_up.exit_code == 0 and topped_up.stderr == ""
    expect story(topped_up.stdout) == ["1 offered gikomba>ngara 34000", "summary"]
  })
}

test "a late slip is ignored even if the newest report wasn't believed" with scenarios {
  with_tool(() => {
    ran = replay(
      tills([("gikomba", 60_000), ("gikomba", 50_000)])
        + report("gikomba", 150_000, at: long_ago())
        + tills([("gikomba", 60_000), ("ngara", 6000)])
    )
    expect ran.exit_code == 0 and ran.stderr.lines().size == 2
    expect ran.stderr.contains("line 2: ignored: a running total went down")
    expect ran.stderr.contains("line 3: ignored: a later report has already come")
    expect story(ran.stdout) == ["ngara short no_partner", "summary"]
    expect ran.stdout.ends_with(only_kibera_is_silent)
  })
}

test "reports that come together are as fresh as each other" with scenarios {
  // Both kiosks will last 20 minutes, and Kibera will be further short.
  reports = tills([("ngara", 20_000), ("kibera", 30_000)])
    + report("ngara", 20_000, 5000)
    + report("kibera", 30_000, 10_000)
  with_tool(() => {
    ran = replay(reports)
    expect story(ran.stdout) == ["kibera short no_partner", "ngara short no_partner", "summary"]
    expect ran.stdout.lines()[..2].all(line => line.contains(`"minutes_left":20,`))
  })
}

test "setting the clock back doesn't recall the runner of a kiosk that's still short"
    with scenarios {
  with_tool(() => {
    process = start_command(usual)
    for minute in 0..=30 {
      if minute == 24 { process.type_text(accepts(1, ["gikomba", "ngara"])) }
      if minute == 26 { scenarios.move_clock(-90s) }
      process.type_text(report("gikomba", 150_000) + report("ngara", 60_000, 600 * minute))
      wait(1m)
    }

    expect story(process.stdout()).filter(line => line != "summary") == [
      "1 offered gikomba>ngara 23800",
      "1 agreed gikomba>ngara 23800",
      "1 assigned gikomba>ngara 23800 otieno",
    ]
    expect process.stderr() == ""
  })
}

test "a date in the future counts as now, and of two with one date a lower total is ignored"
    with scenarios {
  with_tool(() => {
    dated = replay(
      report("gikomba", 150_000, at: time.parse("2099-01-01T09:00:00Z"))
        + [5000, 6000, 5999].map(cash => report("ngara", cash, at: long_ago())).join("")
    )
    expect dated.exit_code == 0 and story(dated.stdout) == ["summary"]
    expect dated.stderr
      == "cash-runner: recording, line 4: ignored: a later report has already come\n"
    expect dated.stdout.contains(
      `"overflowing":[{"kiosk":"gikomba","cash":150000,"minutes_left":0}],`
        + `"silent":["ngara","kibera"]}`
    )

    fresh = replay(report("ngara", 6000))
    expect fresh.exit_code == 0 and fresh.stderr == ""
    expect story(fresh.stdout) == ["1 offered gikomba>ngara 34000", "summary"]
    expect fresh.stdout.ends_with(only_kibera_is_silent)
  })
}
