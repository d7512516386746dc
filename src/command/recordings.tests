// A plain file is a recording, whose replies needn't wait for their questions.
import json
import server/scenarios { run_command, wait, write_file }
import ../notices { Line }
import ../story { story, trip_story }
import ./machine { has_equity, replay, usual, with_equity, with_network, with_tool }
import ./script {
  accepts, agreed_transfer, closes, opens, opposite_needs, refuses, report, says, tills,
}

type EarlyTrip = Int where 1 <= it <= 4

// What may come next in a recording. Both runners say a runner's word, so the trip's own one does.
type Happening =
  | agree(EarlyTrip)
  | agree_all
  | refuse(EarlyTrip)
  | decline(EarlyTrip)
  | deliver(EarlyTrip)
  | report
  | close_and_open

type Happenings = List<Happening> where it.size <= 12

fn Happening.lines(self) -> Text {
  owners: List<Str> = ["equity", "gikomba"]
  match self {
    :agree(trip) => accepts(trip, owners)
    :agree_all => List.filled_by(4, at => accepts(4 - at, owners)).join("")
    :refuse(trip) => refuses(trip, "gikomba")
    :decline(trip) => says("wanjiru", :decline, trip) + says("otieno", :decline, trip)
    :deliver(trip) => says("otieno", :delivered, trip) + says("wanjiru", :delivered, trip)
    :report => report("gikomba", 0)
    :close_and_open => closes("equity") + opens("equity")
  }
}

test "in a recording, a trip that's refused after it was agreed already has its runner"
    with scenarios {
  with_tool(() => {
    ran = replay(
      agreed_transfer()
        + refuses(1, "ngara")
        + says("otieno", :picked_up)
        + says("otieno", :delivered)
    )
    expect ran.exit_code == 0 and ran.stderr == ""
    expect story(ran.stdout) == [
      "1 offered gikomba>ngara 34000",
      "1 agreed gikomba>ngara 34000",
      "1 assigned gikomba>ngara 34000 otieno",
      "1 recalled gikomba>ngara 34000 otieno refused",
      "1 picked_up gikomba>ngara 34000 otieno after_recall",
      "1 delivered gikomba>ngara 34000 otieno",
      "summary",
    ]
    expect ran.stdout.contains(
      `"totals":{"deliveries":1,"delivered":34000,"lost":0},"open":[],"unmet":[]`
    )
  })
}

test "in a recording, a trip that's declined has its next runner before a report calls it off"
    with scenarios {
  with_tool(() => {
    ran = replay(
      agreed_transfer()
        + says("otieno", :decline)
        + report("gikomba", 180_000, 30_000, banked: 100_000)
        + says("wanjiru", :delivered)
    )
    expect ran.exit_code == 0 and ran.stderr == ""
    expect story(ran.stdout)[2..] == [
      "1 assigned gikomba>ngara 34000 otieno",
      "1 declined gikomba>ngara 34000 otieno",
      "1 assigned gikomba>ngara 34000 wanjiru",
      "1 recalled gikomba>ngara 34000 wanjiru giver_needs_cash",
      "1 picked_up gikomba>ngara 34000 wanjiru after_recall",
      "1 delivered gikomba>ngara 34000 wanjiru",
      "gikomba short no_partner",
      "summary",
    ]
    expect ran.stdout.contains(`"kiosk":"gikomba","cash":16000,"short_by":4000,`)
    expect ran.stdout.contains(`"totals":{"deliveries":1,"delivered":34000,"lost":0}`)
  })
}

test "in a recording, an agreed draw has its runner before the depot closes" with scenarios {
  with_network(with_equity, () => {
    ran = replay(
      opens("equity")
        + report("kibera", 2000)
        + accepts(1, ["equity", "kibera"])
        + closes("equity")
        + says("otieno", :picked_up)
        + says("otieno", :delivered)
    )
    expect ran.exit_code == 0 and ran.stderr == ""
    expect story(ran.stdout)[2..] == [
      "1 assigned equity>kibera 38000 otieno",
      "1 recalled equity>kibera 38000 otieno depot_closed",
      "1 picked_up equity>kibera 38000 otieno after_recall",
      "1 delivered equity>kibera 38000 otieno",
      "summary",
    ]
    expect has_equity(ran.stdout, is_open: false, drawn: 38_000, paid_in: 0, left: 22_000)
  })
}

test "in a recording, trips get their runners in the order that they're agreed" with scenarios {
  with_network(with_equity, () => {
    ran = replay(
      opens("equity")
        + tills([("kibera", 2000), ("ngara", 6000)])
        + accepts(2, ["equity", "ngara"])
        + accepts(1, ["equity", "kibera"])
        + says("otieno", :delivered, 2)
        + says("wanjiru", :delivered)
    )
    expect ran.exit_code == 0 and ran.stderr == ""
    expect story(ran.stdout)[..6] == [
      "1 offered equity>kibera 38000",
      "2 offered equity>ngara 22000",
      "2 agreed equity>ngara 22000",
      "2 assigned equity>ngara 22000 otieno",
      "1 agreed equity>kibera 38000",
      "1 assigned equity>kibera 38000 wanjiru",
    ]
    expect ran.stdout.contains(`"totals":{"deliveries":2,"delivered":60000,"lost":0}`)
  })
}

test "in a recording, nothing happens while a trip waits for a runner who is free" (
  happenings: Happenings,
) with scenarios {
  // With this carrying limit, Gikomba needs ten draws.
  with_network(with_equity.replace("50000", "2000"), () => {
    opening = opens("equity") + report("gikomba", 0)
    ran = replay(opening + happenings.map(happening => happening.lines()).join(""))
    var waiting = Set<Int>(), unavailable = Set<Text>()
    for line in ran.stdout.lines() {
      is_runner_due = not waiting.is_empty() and unavailable.size < 2
      expect line.contains(`"event":"assigned"`) == is_runner_due
      :trip(about) = json.decode_strict<Line>(line).notice.value else continue
      if about.event is :agreed | :declined {
        waiting.add(about.trip)
      } else {
        waiting.swap_remove(about.trip)
      }

      // A runner who declines is paused for the rest of the recording.
      runner = about.runner else continue
      if about.event is :assigned { unavailable.add(runner) }
      if about.event is :canceled | :delivered { unavailable.swap_remove(runner) }
    }
  })
}

test "in a recording, nobody is sent on a trip that a report has already overtaken" with scenarios {
  with_tool(() => {
    ran = replay(
      tills([("gikomba", 150_000), ("ngara", 6000)])
        + accepts(1, ["gikomba"])
        + report("ngara", 40_000)
        + accepts(1, ["ngara"])
        + report("kibera", 40_000)
    )
    expect trip_story(ran.stdout) == [
      "1 offered gikomba>ngara 34000",
      "1 agreed gikomba>ngara 34000",
      "1 canceled gikomba>ngara 34000 no_longer_needed",
    ]
  })
}

test "in a recording, a runner whose pause has ended is sent once the kiosks aren't silent"
    with scenarios {
  (pause, gap, reports) = each(("1m", 2m, ""), ("30m", 35m, opposite_needs()))
  with_tool(() => {
    write_file(
      "recording",
      agreed_transfer() + says("otieno", :decline) + says("wanjiru", :decline),
    )
    _ = run_command("{usual} --pause {pause} recording")
    wait(gap)
    ran = replay(reports + refuses(1, "ngara") + says("otieno", :delivered))
    expect trip_story(ran.stdout) == [
      "1 assigned gikomba>ngara 34000 otieno",
      "1 recalled gikomba>ngara 34000 otieno refused",
      "1 picked_up gikomba>ngara 34000 otieno after_recall",
      "1 delivered gikomba>ngara 34000 otieno",
    ]
  })
}

test "in a recording, a runner's first word follows the offers that the lines before it led to"
    with scenarios {
  with_network(with_equity, () => {
    ran = replay(
      opens("equity")
        + report("gikomba", 19_000)
        + accepts(1, ["equity", "gikomba"])
        + report("ngara", 6000)
        + says("otieno", :picked_up)
        + report("kibera", 2000)
        + accepts(2, ["equity", "ngara"])
    )
    expect ran.stderr == "" and story(ran.stdout).has("2 agreed equity>ngara 10000")
  })
}
