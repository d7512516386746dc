// What comes of a runner's word on a trip's cash.
import server/scenarios { power_loss, run_command, wait }
import ../story { story }
import ./machine { replay, usual, with_tool }
import ./script { Word, accepts, agreed_transfer, lone_shortage, report, says }

test "cash that's returned or lost doesn't reach the receiver" with scenarios {
  // After a loss, Gikomba is no longer overflowing.
  (outcome, lost, next) = each(
    (Word.returned, 0, "2 offered gikomba>ngara 34000"),
    (Word.lost, 34_000, "ngara short no_partner"),
  )
  with_tool(() => {
    _ = replay(lone_shortage() + agreed_transfer() + says("otieno", :picked_up))
    ran = run_command(usual, input: says("otieno", outcome))
    expect story(ran.stdout) == ["1 {outcome.name} gikomba>ngara 34000 otieno", next, "summary"]
    expect ran.stdout.contains(`"totals":{"deliveries":0,"delivered":0,"lost":` + "{lost}}")
    expect ran.stdout.contains(`{"kiosk":"ngara","cash":6000,`)
  })
}

test "lost cash that turns up is counted once, and only on its own runner's word" with scenarios {
  with_tool(() => {
    lost = replay(agreed_transfer() + says("otieno", :picked_up) + says("otieno", :lost))
    expect story(lost.stdout)[3..] == [
      "1 picked_up gikomba>ngara 34000 otieno",
      "1 lost gikomba>ngara 34000 otieno",
      "ngara short no_partner",
      "summary",
    ]
    expect lost.stdout.contains(`"short_by":4000,"minutes_left":0,"reason":"no_partner"`)
    expect lost.stdout.contains(`"totals":{"deliveries":0,"delivered":0,"lost":34000}`)
    power_loss()
    found = replay(
      says("wanjiru", :delivered) + says("otieno", :delivered).repeat(2) + says("otieno", :returned)
    )
    expect story(found.stdout) == ["1 delivered gikomba>ngara 34000 otieno", "summary"]
    expect found.stdout.contains(
      `"totals":{"deliveries":1,"delivered":34000,"lost":0},"open":[],"unmet":[]`
    )
    expect found.exit_code == 0
    expect found.stderr
      == [1, 3, 4]
        .map(line => "cash-runner: recording, line {line}: ignored: that trip isn't open\n")
        .join("")
  })
}

test "a runner's word after their decline is disputed, and moves no cash" with scenarios {
  words = says("otieno", :picked_up).repeat(2) + says("otieno", :delivered)
  with_tool(() => {
    ran = replay(agreed_transfer() + says("otieno", :decline) + words)
    expect story(ran.stdout)[3..] == [
      "1 declined gikomba>ngara 34000 otieno",
      "1 assigned gikomba>ngara 34000 wanjiru",
      "dispute 1 gikomba>ngara 34000 otieno picked_up",
      "dispute 1 gikomba>ngara 34000 otieno delivered",
      "summary",
    ]
    for at, said in ["picked_up", "delivered"] {
      expect ran.stdout.lines()[5 + at].ends_with(
        `Z","trip":1,"giver":"gikomba","receiver":"ngara","amount":34000,"runner":"otieno",`
          + "\"said\":\"{said}\"}"
      )
    }

    expect ran.stdout.contains(
      `"totals":{"deliveries":0,"delivered":0,"lost":0},"open":[{"trip":1,"stage":"assigned",`
        + `"giver":"gikomba","receiver":"ngara","amount":34000,"runner":"wanjiru"}]`
    )
    expect ran.exit_code == 0
    expect ran.stderr.starts_with("cash-runner: recording, line 7: ignored: ")
    expect ran.stderr.lines().size == 1
    power_loss()
    expect story(replay(words + says("otieno", :lost)).stdout)
      == ["dispute 1 gikomba>ngara 34000 otieno lost", "summary"]
  })
}

test "a kiosk that's dry behind an overdue runner is unmet until the cash comes" with scenarios {
  unmet = `"unmet":[{"kiosk":"ngara","cash":6000,"short_by":4000,"minutes_left":0,`
    + `"reason":"runner_overdue"}]`
  with_tool(() => {
    // Gikomba has enough for a second trip.
    picked_up = replay(
      report("gikomba", 280_000, 30_000)
        + report("ngara", 42_000, 36_000)
        + accepts(1, ["gikomba", "ngara"])
        + says("otieno", :picked_up)
    )
    expect picked_up.stdout.contains(`"unmet":[]`)
    wait(2s)
    late = run_command("{usual} --deliver-within 1s")
    expect story(late.stdout) == ["1 overdue gikomba>ngara 34000 otieno", "summary"]
      and late.stdout.contains(unmet)
    power_loss()
    further = replay(says("otieno", :picked_up))
    expect story(further.stdout) == ["summary"] and further.stdout.contains(unmet)
    expect replay(says("otieno", :delivered)).stdout.contains(`"unmet":[]`)
  })
}

test "a pickup after a recall is believed, and says so" with scenarios {
  banking = report("gikomba", 180_000, 30_000, banked: 100_000)
  with_tool(() => {
    ran = replay(
      agreed_transfer() + says("wanjiru", :picked_up) + banking + says("otieno", :picked_up)
    )
    expect ran.exit_code == 0 and ran.stderr.contains("line 5: ignored: ")
    expect story(ran.stdout)[3..] == [
      "1 recalled gikomba>ngara 34000 otieno giver_needs_cash",
      "1 picked_up gikomba>ngara 34000 otieno after_recall",
      "gikomba short no_partner",
      "summary",
    ]
    expect ran.stdout.lines()[5].ends_with(
      `"kiosk":"gikomba","cash":16000,"short_by":4000,"minutes_left":0,"reason":"no_partner"}`
    )
  })
}
