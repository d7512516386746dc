// Draws, deposits, and depots that open and close.
import server/scenarios { power_loss, run_command, wait, write_file }
import ../story { story }
import ./machine { has_equity, nairobi, replay, run_in, usual, with_equity, with_network }
import ./script { accepts, closes, opens, refuses, report, says, tills }

fn dry_morning() -> Text {
  tills([("gikomba", 60_000), ("ngara", 6000), ("kibera", 2000)])
}

// Otieno has picked up 38,000 from Equity for Kibera, and Wanjiru has been sent for Ngara's 22,000.
fn two_draws() -> Text {
  tills([("ngara", 6000), ("kibera", 2000)])
    + opens("equity")
    + accepts(1, ["equity", "kibera"])
    + accepts(2, ["equity", "ngara"])
    + says("otieno", :picked_up)
}

test "a new depot is closed, and an unknown one can't be opened or closed" with scenarios {
  stranger = each("kcb", "ngara")
  stray = each(opens(stranger), closes(stranger))
  with_network(with_equity, () => {
    ran = replay(stray + dry_morning())
    expect ran.exit_code == 0
    expect ran.stderr
      == "cash-runner: recording, line 1: ignored: that depot isn't in the network\n"
    expect story(ran.stdout) == ["kibera short no_partner", "ngara short no_partner", "summary"]
    expect has_equity(ran.stdout, is_open: false, drawn: 0, paid_in: 0, left: 60_000)
  })
}

test "a depot stays as it last said, across repeats and a power cut" with scenarios {
  (first, second) =
    (each(opens("equity"), closes("equity")), each(opens("equity"), closes("equity")))
  with_network(with_equity, () => {
    expect replay(first + second).stderr == ""
    power_loss()
    expect has_equity(
      replay("").stdout,
      second == opens("equity"),
      drawn: 0,
      paid_in: 0,
      left: 60_000,
    )
  })
}

test "a depot sends no reports, and is never silent" with scenarios {
  with_network(with_equity, () => {
    ran = replay(opens("equity") + report("equity", 1000))
    expect ran.stderr.contains("line 2: ignored: that kiosk isn't in the network")
    expect ran.stdout.contains(`"unmet":[],"overflowing":[],"silent":["gikomba","ngara","kibera"],`)
  })
}

test "an empty list of depots isn't in the summary" with scenarios {
  with_network(nairobi.replace(`"runners"`, `"depots": {}, "runners"`), () => {
    expect replay("").stdout.ends_with(`"silent":["gikomba","ngara","kibera"]}` + "\n")
  })
}

test "draws stop at a depot's limit, which comes back 24 hours after the pickups" with scenarios {
  ending = `"totals":{"deliveries":1,"delivered":38000,"lost":0},"open":[],"unmet":[{"kiosk":`
    + `"ngara","cash":6000,"short_by":4000,"minutes_left":0,"reason":"depot_limit"}]`
  with_network(with_equity, () => {
    _ = replay(opens("kcb") + dry_morning())
    ran = replay(
      opens("equity")
        + accepts(1, ["equity", "kibera"])
        + says("otieno", :picked_up)
        + accepts(2, ["equity", "ngara"])
        + says("wanjiru", :picked_up, 2)
        + says("otieno", :delivered)
        + says("wanjiru", :returned, 2)
    )
    expect ran.exit_code == 0 and ran.stderr == ""
    expect story(ran.stdout) == [
      "1 offered equity>kibera 38000",
      "2 offered equity>ngara 22000",
      "1 agreed equity>kibera 38000",
      "1 assigned equity>kibera 38000 otieno",
      "1 picked_up equity>kibera 38000 otieno",
      "2 agreed equity>ngara 22000",
      "2 assigned equity>ngara 22000 wanjiru",
      "2 picked_up equity>ngara 22000 wanjiru",
      "1 delivered equity>kibera 38000 otieno",
      "2 returned equity>ngara 22000 wanjiru",
      "summary",
    ]
    power_loss()
    further = replay("").stdout
    expect story(further) == ["summary"]
    for output in [ran.stdout, further] {
      expect output.contains(ending)
      expect has_equity(output, is_open: true, drawn: 38_000, paid_in: 0, left: 0)
    }

    wait(24h - 1m)
    expect has_equity(replay("").stdout, is_open: true, drawn: 38_000, paid_in: 0, left: 0)
    wait(1m)
    expect has_equity(replay("").stdout, is_open: true, drawn: 38_000, paid_in: 0, left: 60_000)
  })
}

test "a kiosk that has a partner doesn't draw" with scenarios {
  with_network(with_equity, () => {
    ran = replay(tills([("gikomba", 150_000), ("ngara", 6000), ("kibera", 2000)]) + opens("equity"))
    expect story(ran.stdout)
      == ["1 offered equity>kibera 38000", "2 offered gikomba>ngara 34000", "summary"]
    expect has_equity(ran.stdout, is_open: true, drawn: 0, paid_in: 0, left: 22_000)
  })
}

test "a depot that refuses is paused, and a smaller one is asked" with scenarios {
  posta = `60000 }, "posta": { "place": { "lat": -1.275, "lon": 36.827 }, "reach_km": 1, `
    + `"daily_limit": 20000 }`
  with_network(with_equity.replace("60000 }", posta), () => {
    ran = replay(
      opens("equity")
        + opens("posta")
        + report("ngara", 6000)
        + refuses(1, "equity")
        + report("kibera", 2000)
    )
    expect story(ran.stdout) == [
      "1 offered equity>ngara 34000",
      "1 canceled equity>ngara 34000 refused",
      "2 offered posta>ngara 20000",
      "kibera short no_partner",
      "summary",
    ]
    expect ran.stdout.ends_with(
      `"depots":[{"depot":"equity","open":true,"drawn":0,"paid_in":0,"left":60000},`
        + `{"depot":"posta","open":true,"drawn":0,"paid_in":0,"left":0}]}`
        + "\n"
    )
  })
}

test "two feeds that race for a depot's limit share it" with scenarios {
  with_network(with_equity, () => {
    _ = replay(opens("equity"))
    for kiosk in ["ngara", "kibera"] { write_file(kiosk, report(kiosk, 2000)) }
    ran = run_command("{usual} {each("ngara kibera", "kibera ngara")}")
    news = story(ran.stdout)
    expect news[..2].map(line => line.last_bytes(5).to_int()) == [38_000, 22_000]
    expect news[2..] == ["summary"]
  })
}

test "closing recalls a draw that hasn't been picked up, which still counts" with scenarios {
  with_network(with_equity, () => {
    ran = replay(two_draws() + closes("equity") + says("otieno", :lost))
    expect ran.exit_code == 0 and ran.stderr == ""
    expect story(ran.stdout)[6..] == [
      "1 picked_up equity>kibera 38000 otieno",
      "2 recalled equity>ngara 22000 wanjiru depot_closed",
      "1 lost equity>kibera 38000 otieno",
      "kibera short no_partner",
      "ngara short no_partner",
      "summary",
    ]
    expect ran.stdout.contains(`"totals":{"deliveries":0,"delivered":0,"lost":38000}`)
    expect has_equity(ran.stdout, is_open: false, drawn: 38_000, paid_in: 0, left: 0)
  })
}

test "a closed depot's cash can be picked up late, or disputed, and found" with scenarios {
  is_declined = each(true, false)
  with_network(with_equity, () => {
    _ = replay(two_draws() + closes("equity") + says("otieno", :lost))
    if is_declined { _ = replay(says("wanjiru", :decline, 2)) }
    power_loss()
    ran = replay(says("wanjiru", :picked_up, 2) + says("otieno", :returned).repeat(2))
    expect ran.stdout.contains(`"totals":{"deliveries":0,"delivered":0,"lost":0}`)
    found = "1 returned equity>kibera 38000 otieno"
    if is_declined {
      expect story(ran.stdout)
        == [found, "dispute 2 equity>ngara 22000 wanjiru picked_up", "summary"]
      expect has_equity(ran.stdout, is_open: false, drawn: 0, paid_in: 0, left: 22_000)
    } else {
      expect story(ran.stdout)
        == ["2 picked_up equity>ngara 22000 wanjiru after_recall", found, "summary"]
      expect has_equity(ran.stdout, is_open: false, drawn: 22_000, paid_in: 0, left: 0)
    }
  })
}

test "a depot can be dropped once its trips are over, and comes back as it was" with scenarios {
  with_network(with_equity, () => {
    _ = replay(two_draws())
    expect run_in(nairobi) == scenarios.CommandResult {
      exit_code: 2,
      stderr: "cash-runner: \"equity\" has an open trip, so has to stay in the network\n",
    }

    _ = replay(says("otieno", :delivered) + says("wanjiru", :delivered, 2))
    without = run_in(nairobi)
    expect without.exit_code == 0 and not without.stdout.contains("depots")
    expect has_equity(replay("").stdout, is_open: true, drawn: 60_000, paid_in: 0, left: 0)
  })
}

test "kiosks that stay above their ceilings pay into a depot, the fullest first" with scenarios {
  with_network(with_equity, () => {
    ran = replay(
      tills([("gikomba", 200_000), ("ngara", 115_000), ("kibera", 70_000)])
        + opens("equity")
        + accepts(1, ["gikomba", "equity"])
        + says("otieno", :picked_up)
        + report("ngara", 115_000, banked: 50_000)
        + says("otieno", :delivered)
    )
    expect ran.exit_code == 0 and ran.stderr == ""
    expect story(ran.stdout) == [
      "1 offered gikomba>equity 50000",
      "2 offered ngara>equity 50000",
      "1 agreed gikomba>equity 50000",
      "1 assigned gikomba>equity 50000 otieno",
      "1 picked_up gikomba>equity 50000 otieno",
      "1 delivered gikomba>equity 50000 otieno",
      "2 canceled ngara>equity 50000 no_longer_needed",
      "3 offered gikomba>equity 50000",
      "summary",
    ]
    expect ran.stdout.contains(`"totals":{"deliveries":1,"delivered":50000,"lost":0}`)
    power_loss()
    for output in [ran.stdout, replay("").stdout] {
      expect has_equity(output, is_open: true, drawn: 0, paid_in: 50_000, left: 60_000)
    }
  })
}

test "the only runner takes a later draw before an older deposit" with scenarios {
  wanjiru = ",\n" + `    "wanjiru": { "base": { "lat": -1.2676, "lon": 36.8108 } }`
  with_network(with_equity.replace(wanjiru, ""), () => {
    ran = replay(
      report("gikomba", 130_000)
        + opens("equity")
        + accepts(1, ["gikomba"])
        + report("kibera", 2000)
        + accepts(2, ["equity", "kibera"])
        + says("otieno", :picked_up, 2)
        + accepts(1, ["equity"])
        + report("ngara", 6000)
        + accepts(3, ["equity", "ngara"])
        + says("otieno", :delivered, 2)
    )
    expect ran.exit_code == 0 and ran.stderr == ""
    expect story(ran.stdout) == [
      "1 offered gikomba>equity 50000",
      "2 offered equity>kibera 38000",
      "2 agreed equity>kibera 38000",
      "2 assigned equity>kibera 38000 otieno",
      "2 picked_up equity>kibera 38000 otieno",
      "1 agreed gikomba>equity 50000",
      "3 offered equity>ngara 22000",
      "3 agreed equity>ngara 22000",
      "2 delivered equity>kibera 38000 otieno",
      "3 assigned equity>ngara 22000 otieno",
      "summary",
    ]
    expect ran.stdout.contains(`"open":[{"trip":1,"stage":"waiting",`)
  })
}
