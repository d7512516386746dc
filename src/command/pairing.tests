// Which kiosks are paired, and which runner is sent.
import server/scenarios
import ../story { story, trip_story }
import ./machine { nairobi, replay, with_network, with_tool }
import ./script { accepts, refuses, report, says, tills }

fn all_nearby() -> Text { nairobi.replace(`"nearby_km": 3`, `"nearby_km": 9`) }

test "kiosks that are within their bounds are paired on their forecasts" with scenarios {
  with_tool(() => {
    ran = replay(
      tills([("gikomba", 100_000), ("ngara", 40_000)])
        + report("gikomba", 110_000)
        + report("ngara", 40_000, 15_000)
    )
    expect ran.exit_code == 0 and ran.stderr == ""
    expect trip_story(ran.stdout) == ["1 offered gikomba>ngara 45000"]

    // Ngara's 20 minutes have begun to run by the time of the summary.
    expect ran.stdout.contains(
      `"unmet":[{"kiosk":"ngara","cash":25000,"short_by":30000,"minutes_left":19,`
        + `"reason":"awaiting_owners"}],"overflowing":[],`
    )
  })
}

test "a refusal brings the next partner, but comes too late after the pickup" with scenarios {
  with_network(all_nearby(), () => {
    ran = replay(
      tills([("gikomba", 150_000), ("kibera", 100_000), ("ngara", 6000)])
        + refuses(1, "gikomba")
        + accepts(2, ["kibera", "ngara"])
        + says("otieno", :picked_up, 2)
        + refuses(2, "ngara")
    )
    expect ran.exit_code == 0 and ran.stderr.lines().size == 1
    expect ran.stderr.contains("line 8: ignored: the cash has already been picked up")
    expect story(ran.stdout) == [
      "1 offered gikomba>ngara 34000",
      "1 canceled gikomba>ngara 34000 refused",
      "2 offered kibera>ngara 34000",
      "2 agreed kibera>ngara 34000",
      "2 assigned kibera>ngara 34000 otieno",
      "2 picked_up kibera>ngara 34000 otieno",
      "summary",
    ]
    expect ran.stdout.contains(`"open":[{"trip":2,"stage":"carrying",`)
    expect ran.stdout.contains(`"overflowing":[{"kiosk":"gikomba","cash":150000,"minutes_left":0}]`)
  })
}

test "a runner whose last delivery was far away gives way to a nearer one" with scenarios {
  with_network(all_nearby(), () => {
    ran = replay(
      tills([("gikomba", 200_000), ("kibera", 6000)])
        + accepts(1, ["gikomba", "kibera"])
        + says("otieno", :delivered)
        + report("ngara", 6000)
        + accepts(2, ["gikomba", "ngara"])
    )
    expect ran.exit_code == 0 and ran.stderr == ""
    expect story(ran.stdout)[4..] == [
      "1 delivered gikomba>kibera 34000 otieno",
      "2 offered gikomba>ngara 34000",
      "2 agreed gikomba>ngara 34000",
      "2 assigned gikomba>ngara 34000 wanjiru",
      "summary",
    ]
    expect ran.stdout.contains(`"overflowing":[{"kiosk":"gikomba","cash":166000,"minutes_left":0}]`)
  })
}
