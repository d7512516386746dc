// The kiosks and runners that the worker looks after, as the operator's file describes them.
import json { Json }

// Amounts are whole shillings. The bound is far above all the notes that Kenya has in circulation,
// and keeps sums and forecasts from overflowing.
pub type Shillings = Int where 0 <= it <= 1_000_000_000_000

pub type Name = Text where not it.is_empty(), "can't be blank"
pub type Latitude = F64 where -90.0 <= it <= 90.0
pub type Longitude = F64 where -180.0 <= it <= 180.0
pub type Kilometers = F64 where it >= 0.0

pub data Place { lat: Latitude, lon: Longitude }

// A kiosk is short of cash below its reserve, and overflows above its ceiling.
pub data Kiosk { place: Place, reserve: Shillings, ceiling: Shillings }
  where reserve < ceiling, "the reserve must be below the ceiling"

pub data Runner { base: Place }

pub data Network {
  carry_limit: Shillings,
  min_trip: Shillings = 1000,  // Less than this isn't worth a runner's time.
  nearby_km: Kilometers = 3.0,
  kiosks: Map<Name, Kiosk>,
  runners: Map<Name, Runner>,
} where 0 < min_trip <= carry_limit, "min_trip must be from 1 to carry_limit"

pub Network is Json

pub fn Network.kiosk(self, name: Name) -> Kiosk {
  @kiosks.get(name) else panic("a kiosk's name is checked where it comes in")
}

const earth_radius_km = 6371.0

// The distance in a straight line, by the haversine formula.
pub fn Place.km_to(self, other: Place) -> F64 {
  north = ((other.lat - @lat).to_radians() / 2.0).sin()
  east = ((other.lon - @lon).to_radians() / 2.0).sin()
  haversine = north * north + @lat.to_radians().cos() * other.lat.to_radians().cos() * east * east

  // Rounding can put opposite sides of the earth just past 1.
  2.0 * earth_radius_km * haversine.clamp(0.0, 1.0).sqrt().asin()
}
