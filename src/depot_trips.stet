// Turns to depots for what kiosks can't do for each other.
part of dispatch

// A depot that's open, and whose clerk hasn't lately left an offer unanswered.
data OpenDepot { name: Name, point: Point, reach_km: F64 }

fn Dispatcher.open_depots(self) -> List<OpenDepot> {
  @ledger.network.depots.filter_map((name, depot) => {
    if not @ledger.is_open(name) or @is_paused(:kiosk(name)) { return none }
    OpenDepot { name, point: depot.place.point(), reach_km: depot.reach_km }
  })
}

// As with a partner, this chooses the depot that can send the most, and the nearest of those.
fn Dispatcher.offer_draw(
  edit self,
  receiver: Name,
  wanted: Int,
  depots: [OpenDepot],
  now: Moment,
) -> Relief {
  destination = @place_of(receiver).point()
  var sources = List<Partner>()
  for depot in depots {
    km = depot.point.km_to(destination)
    if km > depot.reach_km { continue }
    if @is_paused(:giver(depot.name)) or @is_paused(:pair(depot.name, receiver)) { continue }
    amount = min(min(@ledger.left(depot.name, now), wanted), @ledger.network.carry_limit)
    sources.push(Partner { name: depot.name, amount, km })
  }

  best = sources.min_by(source => (-source.amount, source.km)) else return :blocked(:no_partner)
  if best.amount < @ledger.network.min_trip { return :blocked(:depot_limit) }
  @ledger.offer(best.name, receiver, best.amount, now, :draw)
  :offered
}
