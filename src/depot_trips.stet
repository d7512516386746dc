// Turns to depots for what kiosks can't do for each other.
part of dispatch

// A depot that's open, and whose clerk hasn't lately left an offer unanswered.
data OpenDepot { name: Name, point: Point, reach_km: F64 }

fn Dispatcher.open_depots(self) -> List<OpenDepot> {
  @ledger.network.depots.filter_map((name, depot) => {
    if not @ledger.is_open(name) or @is_paused(:kiosk(name)) { return none }
    OpenDepot { name, point: depot.place.point(), reach_km: depot.reach_km }
  })
}

// As with a partner, this chooses the depot that can send the most, and the nearest of those.
fn Dispatcher.offer_draw(
  edit self,
  receiver: Name,
  wanted: Int,
  depots: [OpenDepot],
  now: Moment,
) -> Relief {
  destination = @place_of(receiver).point()
  var sources = List<Partner>()
  for depot in depots {
    km = depot.point.km_to(destination)
    if km > depot.reach_km { continue }
    if @is_paused(:giver(depot.name)) or @is_paused(:pair(depot.name, receiver)) { continue }
    amount = min(min(@ledger.left(depot.name, now), wanted), @ledger.network.carry_limit)
    sources.push(Partner { name: depot.name, amount, km })
  }

  best = sources.min_by(source => (-source.amount, source.km)) else return :blocked(:no_partner)
  if best.amount < @ledger.network.min_trip { return :blocked(:depot_limit) }
  @ledger.offer(best.name, receiver, best.amount, now, :draw)
  :offered
}

// The next deposit that a kiosk could be offered.
data Deposit { giver: Name, depot: Name, amount: Int, excess: Int }

// Deposits only use runners that no other trip is lined up for. The fullest kiosk goes first.
fn Dispatcher.offer_deposits(edit self, now: Moment) {
  depots = @open_depots()
  if depots.is_empty() { return }
  idle = @ledger.network.runners.count((runner, _) => @is_available(runner))
    - @ledger.trips.count((_, trip) => trip.runner() is none)
  if idle <= 0 { return }
  var deposits = @ledger.network.kiosks.filter_map((name, _) => @next_deposit(name, depots, now))
  for _ in 0..idle {
    at = deposits.find_max_by(deposit => deposit.excess) else return
    deposit = deposits[at]
    @ledger.offer(deposit.giver, deposit.depot, deposit.amount, now, :deposit)
    match @next_deposit(deposit.giver, depots, now) {
      some(next) => deposits[at] = next
      none => _ = deposits.remove(at)
    }
  }
}

fn Dispatcher.next_deposit(self, giver: Name, depots: [OpenDepot], now: Moment) -> Deposit? {
  outlook = try @forecast(giver, now)
  amount = min(outlook.to_deposit(), @ledger.network.carry_limit)
  if amount < @ledger.network.min_trip { return none }
  if @is_paused(:kiosk(giver)) or @is_paused(:giver(giver)) { return none }
  origin = outlook.kiosk.place.point()
  nearest = try depots
    .filter(
      depot => depot.point.km_to(origin) <= depot.reach_km
        and not @is_paused(:pair(giver, depot.name))
    )
    .min_by(depot => depot.point.km_to(origin))
  Deposit { giver, depot: nearest.name, amount, excess: outlook.excess() }
}
