// The kiosks, runners and depots that the worker deals with, as the operator's file describes them.
import json { Json }

// Amounts are whole shillings. The bound is far above all the notes that Kenya has in circulation,
// and keeps sums and forecasts from overflowing.
pub type Shillings = Int where 0 <= it <= 1_000_000_000_000
pub type Bundle = Int where it >= 1

pub type Name = Text where not it.is_empty(), "can't be blank"
pub type Latitude = F64 where -90.0 <= it <= 90.0
pub type Longitude = F64 where -180.0 <= it <= 180.0
pub type Kilometers = F64 where it >= 0.0

pub data Place { lat: Latitude, lon: Longitude }

// A kiosk is short of cash below its reserve, and overflows above its ceiling.
pub data Kiosk { place: Place, reserve: Shillings, ceiling: Shillings }
  where reserve < ceiling, "the reserve must be below the ceiling"

pub data Runner { base: Place }

// A bank branch. Kiosks within its reach can draw cash from it, and pay cash into it.
pub data Depot { place: Place, reach_km: Kilometers, daily_limit: Shillings }

pub data Network {
  carry_limit: Shillings,
  min_trip: Shillings = 1000,  // Less than this isn't worth a runner's time.
  bundle: Bundle = 1,          // Offers are for whole numbers of these.
  nearby_km: Kilometers = 3.0,
  kiosks: Map<Name, Kiosk>,
  runners: Map<Name, Runner>,
  depots: Map<Name, Depot> = Map(),
}
  where min_trip % bundle == 0, "min_trip must be a multiple of bundle",
    0 < min_trip <= carry_limit, "min_trip must be from 1 to carry_limit"

pub Network is Json

pub fn Network.kiosk(self, name: Name) -> Kiosk {
  @kiosks.get(name) else panic("a kiosk's name is checked where it comes in")
}

pub fn Network.depot(self, name: Name) -> Depot {
  @depots.get(name) else panic("a depot's name is checked where it comes in")
}

// Where a trip starts or finishes.
pub type End = kiosk(Name) | depot(Name)

pub fn End.name(self) -> Name {
  match self {
    :kiosk(name) | :depot(name) => name
  }
}

pub fn Network.lists(self, end: End) -> Bool {
  match end {
    :kiosk(name) => @kiosks.has(name)
    :depot(name) => @depots.has(name)
  }
}

pub data SharedName { name: Name }

pub SharedName is Shown {
  fn text(self) -> LogLine { "{@name} is the name of both a kiosk and a depot" }
}

// This isn't in Network's `where`, whose message couldn't say which name it is.
pub fn Network.check_names(self) {
  claim succeeds == every name, _ in @depots { not @kiosks.has(name) }

  for name, _ in @depots {
    if @kiosks.has(name) { fail SharedName { name } }
  }
}

// Rounds an amount up to whole bundles, or down if that would pass `most` or the carrying limit.
pub fn Network.in_bundles(self, amount: Int, most: Int) -> Int {
  proved require amount >= @min_trip
  claim result % @bundle == 0 and amount - @bundle < result < amount + @bundle

  // Rounding never makes a trip too small to be worth making, or takes it past a limit.
  claim @min_trip <= result <= max(amount, min(most, @carry_limit))

  up = amount.round_up(@bundle)
  if up <= min(most, @carry_limit) { up } else { amount - amount % @bundle }
}

const earth_radius_km = 6371.0

// Kilometers from the center of the earth. The distance between two of these needs no trigonometry.
pub data Point { x: F64, y: F64, z: F64 }

pub fn Place.point(self) -> Point {
  (lat, lon) = (@lat.to_radians(), @lon.to_radians())
  from_axis = earth_radius_km * lat.cos()
  Point { x: from_axis * lon.cos(), y: from_axis * lon.sin(), z: earth_radius_km * lat.sin() }
}

// The distance in a straight line. Over 100 km, the earth's curve would add only a meter.
pub fn Point.km_to(self, other: Point) -> F64 {
  (x, y, z) = (other.x - @x, other.y - @y, other.z - @z)
  (x * x + y * y + z * z).sqrt()
}

pub fn Place.km_to(self, other: Place) -> F64 { @point().km_to(other.point()) }
