// Two dispatchers hear the same reports, and only one has a bundle. Their first offers can differ
// only by rounding, and a plain model of the tills says which way.
import random
import ./dispatch { Dispatcher }
import ./fixtures { at_km, depot_at, minute, town_with }
import ./messages { DepotNews, Report }
import ./network { Kiosk, Name, Network, Shillings }
import ./timing { Timing }
import ./trips { Trip }

// A kiosk that has gained `flow` in the last 20 minutes, and so will gain three times that by the
// horizon.
data Till { kiosk: Kiosk, cash: Int, flow: Int }

data Morning { map: Network, tills: Map<Name, Till>, daily_limit: Shillings }

// Some ranges are narrower than a bundle, and no limit need be a whole number of them.
fn Morning.new(edit dice: random.Rng) -> Morning {
  bundle = [2, 500, 1000, 7000, 25_000][dice.below(5)]
  min_trip = bundle * (1 + dice.below(2))
  daily_limit = dice.below(80_000)
  var map = Network {
    ..town_with([("bank", depot_at(2.0, daily_limit))]),
    carry_limit: min_trip + dice.below(80_000),
    min_trip,
    bundle,
  }

  var tills = Map<Name, Till>()
  for index, name in map.kiosks.keys()[..2 + dice.below(3)] {
    reserve = dice.below(20_000)
    ceiling = reserve + 1 + dice.below([3000, 100_000][dice.below(2)])
    kiosk = Kiosk { place: at_km(F64(index)), reserve, ceiling }
    map.kiosks[name] = kiosk
    flow = (dice.below(3) - 1) * dice.below(20_000)
    tills[name] = Till { kiosk, cash: dice.below(2 * ceiling), flow }
  }

  Morning { map, tills, daily_limit }
}

fn Morning.first_offer(self, bundle: Int) -> Trip? {
  var desk = Dispatcher.new(Network { ..@map, bundle }, Timing {})
  desk.receive(:open(DepotNews { depot: "bank" }), minute(0))
  for kiosk, till in @tills {
    (taken_in, paid_out) = (till.cash + 20_000, 20_000)
    earlier = Report {
      kiosk,
      taken_in: taken_in - max(till.flow, 0),
      paid_out: paid_out + min(till.flow, 0),
    }

    desk.receive(:report(earlier), minute(0))
    desk.receive(:report(Report { kiosk, taken_in, paid_out }), minute(20))
  }

  desk.plan(minute(20))

  // Nothing that was offered is called off again.
  desk.plan(minute(20))
  expect desk.ledger.events.all(event => event.change is :offered)
  desk.ledger.trips.get(1)
}

// Whether an offer of this much would keep the rules that rounding up gives way to.
fn Morning.allows(self, trip: Trip, amount: Int) -> Bool {
  if amount > @map.carry_limit { return false }
  if @tills.get(trip.receiver) is some(till) and till.cash + amount > till.kiosk.ceiling {
    return false
  }

  Till { kiosk, cash, flow } = @tills.get(trip.giver) else return amount <= @daily_limit
  middle = (kiosk.reserve + kiosk.ceiling) / 2
  [cash, cash + 3 * flow].all(till => till - amount >= (kiosk.reserve + middle) / 2)
}

test "a bundle changes only an offer's amount, which is rounded up whenever the rules allow" {
  var dice = random.new(each(0..4)), seen = Set<(trips.Kind, Int)>()
  for _ in 0..2000 {
    morning = Morning.new(edit dice)
    bundle = morning.map.bundle
    rounded = morning.first_offer(bundle)
    exact = morning.first_offer(1) else {
      expect rounded is none
      continue
    }

    up = (exact.amount + bundle - 1) / bundle * bundle
    amount = if morning.allows(exact, up) { up } else { up - bundle }
    expect rounded == Trip { ..exact, amount }
    expect (amount - exact.amount).abs() < bundle and amount >= morning.map.min_trip
    seen.add((exact.kind, (amount - exact.amount).sign()))
  }

  // Each kind of trip was rounded up, rounded down and left alone.
  expect seen.size == 9
}
