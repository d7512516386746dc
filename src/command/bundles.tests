// Offers in whole bundles.
import server/scenarios { write_file }
import ../story { story }
import ./machine { has_equity, replay, with_equity, with_network }
import ./script { accepts, opens, report, says, tills }

fn with_bundle(bundle: Str) -> Text {
  with_equity.replace(`"nearby_km"`, "\"bundle\": {bundle}, \"nearby_km\"")
}

test "a bundle has to be whole shillings that divide min_trip" with scenarios {
  with_network(with_bundle(each("5000", "0", "-1000", "300", "0.5", "null", `"1000"`)), () => {
    ran = replay(report("ngara", 5783))
    expect ran.exit_code == 2 and ran.stdout == "" and ran.stderr.contains("bundle")
  })
}

test "a trip is rounded up to whole bundles, and a shortage stays exact" with scenarios {
  with_network(with_bundle("1000"), () => {
    ran = replay(
      tills([("gikomba", 150_000), ("ngara", 5783), ("kibera", 2650)])
        + accepts(1, ["gikomba", "ngara"])
        + says("otieno", :picked_up)
        + says("otieno", :delivered)
    )
    expect ran.exit_code == 0 and ran.stderr == ""
    expect story(ran.stdout) == [
      "1 offered gikomba>ngara 35000",
      "1 agreed gikomba>ngara 35000",
      "1 assigned gikomba>ngara 35000 otieno",
      "1 picked_up gikomba>ngara 35000 otieno",
      "1 delivered gikomba>ngara 35000 otieno",
      "kibera short no_partner",
      "summary",
    ]
    expect ran.stdout.lines()[5].contains(`"kiosk":"kibera","cash":2650,"short_by":7350,`)
    expect ran.stdout.contains(`"totals":{"deliveries":1,"delivered":35000,"lost":0},"open":[],`)
  })
}

test "a partner is chosen on the amounts before rounding" with scenarios {
  with_network(with_bundle("1000").replace(`"nearby_km": 3`, `"nearby_km": 9`), () => {
    ran = replay(tills([("gikomba", 1000), ("ngara", 70_200), ("kibera", 70_450)]))
    expect ran.exit_code == 0 and ran.stderr == ""
    expect story(ran.stdout) == ["1 offered kibera>gikomba 31000", "summary"]
    expect ran.stdout.contains(`"overflowing":[{"kiosk":"ngara","cash":70200,"minutes_left":0}]`)
  })
}

test "a draw is rounded up, and counts against its depot as rounded" with scenarios {
  with_network(with_bundle("1000"), () => {
    ran = replay(
      opens("equity")
        + tills([("gikomba", 150_000), ("ngara", 6000), ("kibera", 2650)])
        + accepts(1, ["equity", "kibera"])
        + says("otieno", :picked_up)
    )
    expect ran.exit_code == 0 and ran.stderr == ""
    expect story(ran.stdout) == [
      "1 offered equity>kibera 38000",
      "2 offered gikomba>ngara 34000",
      "1 agreed equity>kibera 38000",
      "1 assigned equity>kibera 38000 otieno",
      "1 picked_up equity>kibera 38000 otieno",
      "summary",
    ]
    expect ran.stdout.contains(
      `{"trip":2,"stage":"asking","giver":"gikomba","receiver":"ngara","amount":34000}`
    )
    expect has_equity(ran.stdout, is_open: true, drawn: 38_000, paid_in: 0, left: 22_000)
  })
}

test "a draw is rounded down to fit its depot's limit" with scenarios {
  with_network(with_bundle("1000").replace("60000", "37500"), () => {
    ran = replay(opens("equity") + tills([("kibera", 2650), ("ngara", 6000)]))
    expect ran.exit_code == 0 and ran.stderr == ""
    expect story(ran.stdout)
      == ["1 offered equity>kibera 37000", "ngara short depot_limit", "summary"]
    expect ran.stdout.lines()[1].contains(`"short_by":4000,`)
    expect has_equity(ran.stdout, is_open: true, drawn: 0, paid_in: 0, left: 500)
  })
}

test "a deposit is rounded up" with scenarios {
  with_network(with_bundle("1000"), () => {
    ran = replay(
      opens("equity")
        + tills([("gikomba", 60_000), ("ngara", 84_217), ("kibera", 40_000)])
        + accepts(1, ["ngara", "equity"])
        + says("otieno", :delivered)
    )
    expect ran.exit_code == 0 and ran.stderr == ""
    expect story(ran.stdout) == [
      "1 offered ngara>equity 45000",
      "1 agreed ngara>equity 45000",
      "1 assigned ngara>equity 45000 otieno",
      "1 picked_up ngara>equity 45000 otieno",
      "1 delivered ngara>equity 45000 otieno",
      "summary",
    ]
    expect has_equity(ran.stdout, is_open: true, drawn: 0, paid_in: 45_000, left: 60_000)
  })
}

test "an open trip keeps its amount when the bundle changes" with scenarios {
  with_network(with_equity, () => {
    exact = replay(tills([("gikomba", 150_000), ("ngara", 5783), ("kibera", 40_000)]))
    expect exact.exit_code == 0
      and story(exact.stdout) == ["1 offered gikomba>ngara 34217", "summary"]
    expect exact.stdout.contains(`"open":[{"trip":1,"stage":"asking",`)
    write_file("network.json", with_bundle("500"))
    ran = replay(
      accepts(1, ["gikomba", "ngara"])
        + says("otieno", :delivered)
        + opens("equity")
        + report("kibera", 40_000, banked: 37_350)
    )
    expect ran.exit_code == 0 and ran.stderr == ""
    expect story(ran.stdout) == [
      "1 agreed gikomba>ngara 34217",
      "1 assigned gikomba>ngara 34217 otieno",
      "1 picked_up gikomba>ngara 34217 otieno",
      "1 delivered gikomba>ngara 34217 otieno",
      "2 offered equity>kibera 37500",
      "summary",
    ]
    expect ran.stdout.contains(`"totals":{"deliveries":1,"delivered":34217,"lost":0}`)
    expect has_equity(ran.stdout, is_open: true, drawn: 0, paid_in: 0, left: 22_500)
  })
}
