// What the tests of several modules share.
import ./network { Depot, Kiosk, Name, Network, Place, Runner, Shillings }

pub fn minute(count: Int) -> Moment { Moment.epoch() + 1m * count }

// A place on a straight road along the equator.
pub fn at_km(km: F64) -> Place { Place { lat: 0.0, lon: km / 111.195 } }

pub fn kiosk_at(km: F64) -> Kiosk { Kiosk { place: at_km(km), reserve: 10_000, ceiling: 90_000 } }

// Kiosks a to d are near each other. Ann starts beside a, and Ben beside d.
pub fn town() -> Network {
  Network {
    carry_limit: 50_000,
    kiosks: Map<Name, Kiosk>.of_pairs([
      ("a", kiosk_at(0.0)),
      ("b", kiosk_at(0.5)),
      ("c", kiosk_at(1.5)),
      ("d", kiosk_at(2.9)),
      ("far", kiosk_at(6.0)),
    ]),
    runners: Map<Name, Runner>.of_pairs([
      ("ann", Runner { base: at_km(0.0) }),
      ("ben", Runner { base: at_km(2.9) }),
    ]),
  }
}

pub fn depot_at(km: F64, daily_limit: Shillings = 60_000, reach_km: F64 = 5.0) -> Depot {
  Depot { place: at_km(km), reach_km, daily_limit }
}

// Unless it's told otherwise, the town's one depot is a bank that reaches every kiosk.
pub fn town_with(depots: [(Name, Depot)] = [("bank", depot_at(2.0))]) -> Network {
  Network { ..town(), depots: Map<Name, Depot>.of_pairs(depots) }
}
