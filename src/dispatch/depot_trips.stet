// Turns to depots for what kiosks can't do for each other.
part of dispatch

// A depot that's open, and whose clerk hasn't lately left an offer unanswered.
data OpenDepot {
  name: Name,
  point: Point,
  reach_km: F64,
  is_spent: Bool,  // This saves adding up its draws again for every short kiosk.
}

fn OpenDepot.reaches(self, kiosk: Point) -> Bool { @point.km_to(kiosk) <= @reach_km }

spec fn Dispatcher.are_open(self, depots: [OpenDepot]) -> Bool {
  every depot in depots { @ledger.is_open_depot(depot.name) }
}

fn Dispatcher.open_depots(self, now: Moment) -> List<OpenDepot> {
  claim @are_open(result)

  @ledger.network.depots.filter_map((name, depot) => {
    if not @ledger.is_open(name) or @is_paused(:owner(name)) { return none }
    is_spent = @ledger.left(name, now) < @ledger.network.min_trip
    OpenDepot { name, point: depot.place.point(), reach_km: depot.reach_km, is_spent }
  })
}

// As with a partner, this chooses the depot that can send the most, and the nearest of those.
fn Dispatcher.offer_draw(
  edit self,
  receiver: Name,
  wanted: Int,
  room: Int,
  depots: [OpenDepot],
  now: Moment,
) -> Relief {
  proved require @are_open(depots) and wanted <= room and @ledger.has_room(receiver, room)

  destination = @place_of(receiver).point()
  var sources = List<Partner>()
  for depot in depots {
    invariant every source in sources {
      @ledger.network.min_trip <= source.amount <= min(wanted, @ledger.network.carry_limit)
        and source.amount <= source.most
        and @ledger.can_draw(source.name, source.most, now)
    }

    if depot.is_spent or not @may_draw(depot, receiver, destination) { continue }
    most = @ledger.left(depot.name, now)
    amount = min(min(most, wanted), @ledger.network.carry_limit)
    if amount < @ledger.network.min_trip { continue }
    sources.push(Partner { name: depot.name, amount, most, km: depot.point.km_to(destination) })
  }

  best = sources.min_by(source => (-source.amount, source.km)) else {
    has_depot = depots.any(depot => @may_draw(depot, receiver, destination))
    return :blocked(if has_depot { :depot_limit } else { :no_partner })
  }

  amount = best.rounded(@ledger.network, room)
  @ledger.offer(best.name, receiver, amount, now, :draw)
  :offered
}

// Whether a depot can be asked to send cash to a kiosk, apart from its limit.
fn Dispatcher.may_draw(self, depot: OpenDepot, receiver: Name, destination: Point) -> Bool {
  depot.reaches(destination)
    and not @is_paused(:giver(depot.name))
    and not @is_paused(:pair(depot.name, receiver))
}

// The next deposit that a kiosk could be offered.
data Deposit { giver: Name, depot: Name, amount: Int, excess: Int }

// Deposits only use runners that no other trip is lined up for. The fullest kiosk goes first.
fn Dispatcher.offer_deposits(edit self, now: Moment) {
  depots = @open_depots(now)
  if depots.is_empty() { return }
  var idle = @free_runners().size - @ledger.trips.count((_, trip) => trip.runner() is none)
  if idle <= 0 { return }
  var fullest = @ledger.network.kiosks.filter_map((name, _) => @next_deposit(name, depots, now))
  while idle > 0 and fullest.find_max_by(entry => entry.excess) is some(at) {
    deposit = @next_deposit(fullest[at].giver, depots, now) else {
      fullest.remove(at)
      continue
    }

    @ledger.offer(deposit.giver, deposit.depot, deposit.amount, now, :deposit)
    fullest[at].excess -= deposit.amount
    idle -= 1
  }
}

fn Dispatcher.next_deposit(self, giver: Name, depots: [OpenDepot], now: Moment) -> Deposit? {
  claim if @are_open(depots) and result is some(deposit) { @ledger.is_open_depot(deposit.depot) }
  claim if result is some(deposit) {
    still_overflows(@ledger, deposit.giver, deposit.amount, now, @timing.horizon)
      and keeps_a_quarter(@ledger, deposit.giver, deposit.amount, :deposit, now, @timing.horizon)
  }

  outlook = try @forecast(giver, now)
  amount = min(outlook.to_deposit(), @ledger.network.carry_limit)
  if amount < @ledger.network.min_trip { return none }
  if @is_paused(:owner(giver)) or @is_paused(:giver(giver)) { return none }
  origin = outlook.kiosk.place.point()
  nearest = try depots
    .filter(depot => depot.reaches(origin) and not @is_paused(:pair(giver, depot.name)))
    .min_by(depot => depot.point.km_to(origin))
  rounded = @ledger.network.in_bundles(amount, outlook.most_to_deposit())
  Deposit { giver, depot: nearest.name, amount: rounded, excess: outlook.excess() }
}
