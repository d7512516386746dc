// A partner is chosen on exact amounts, and only then is its offer rounded to whole bundles.
part of dispatch

// A kiosk or a depot that could send cash to a short kiosk.
data Partner {
  name: Name,
  amount: Int,  // before rounding
  most: Int,    // that it could send, if the amount is rounded up
  km: F64,
}

// What to offer a kiosk that has this much room.
fn Partner.rounded(self, map: Network, room: Int) -> Int {
  proved require @amount >= map.min_trip

  map.in_bundles(@amount, min(@most, room))
}
