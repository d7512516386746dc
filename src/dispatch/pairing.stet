// Matches short kiosks with overflowing ones.
part of dispatch

// A kiosk with cash to spare. Every short kiosk may measure its distance to every one of these.
data Giver { name: Name, point: Point }

type Relief = offered | covered | blocked(Obstacle)

// The kiosks that will run short soonest choose first.
fn Dispatcher.pair_kiosks(edit self, now: Moment) {
  var short = List<(Name, Forecast)>(), givers = List<Giver>()
  for name, _ in @ledger.network.kiosks {
    outlook = @forecast(name, now) else continue
    if outlook.is_short() { short.push((name, outlook)) }
    if @is_paused(:owner(name)) or @is_paused(:giver(name)) { continue }
    if outlook.spare() >= @ledger.network.min_trip {
      givers.push(Giver { name, point: outlook.kiosk.place.point() })
    }
  }

  short.sort_by(((_, outlook)) => (outlook.lasts() else forever, -outlook.shortfall()))
  depots = @open_depots(now)
  @obstacles.clear()
  for (name, _) in short {
    var relief = Relief.offered
    while relief is :offered { relief = @relieve(name, givers, depots, now) }
    if relief is :blocked(obstacle) { @obstacles[name] = obstacle }
  }
}

// Makes one more offer to a kiosk, if it's still short.
fn Dispatcher.relieve(
  edit self,
  receiver: Name,
  givers: [Giver],
  depots: [OpenDepot],
  now: Moment,
) -> Relief {
  proved require @are_open(depots)

  // Nothing is offered if the cash that's on its way covers the shortage.
  claim if (old self).forecast(receiver, now) is some(before) and not before.is_short() {
    identical(self, old self)
  }

  outlook = @forecast(receiver, now) else panic("a short kiosk has a forecast")
  if not outlook.is_short() { return :covered }
  if @is_paused(:owner(receiver)) { return :blocked(:owner_silent) }
  if outlook.wanted() < @ledger.network.min_trip { return :blocked(:too_small) }
  if @has_full_queue() { return :blocked(:runners_busy) }
  partner = @best_partner(receiver, outlook.wanted(), givers, now)
    else return @offer_draw(receiver, outlook.wanted(), outlook.room(), depots, now)

  amount = partner.rounded(@ledger.network, outlook.room())
  @ledger.offer(partner.name, receiver, amount, now)
  :offered
}

// One trip lined up for each runner keeps them all busy. More would have owners agree to trips that
// nobody comes for. Deposits don't count, since they give way.
fn Dispatcher.has_full_queue(self) -> Bool {
  @ledger.trips.count((_, trip) => trip.runner() is none and trip.kind is not :deposit)
    >= @ledger.network.runners.size
}

spec fn Dispatcher.is_safe_to_ask(self, partner: Partner, wanted: Int, now: Moment) -> Bool {
  @ledger.network.min_trip <= partner.amount <= min(wanted, @ledger.network.carry_limit)
    and partner.amount <= partner.most
    and keeps_a_quarter(@ledger, partner.name, partner.most, :transfer, now, @timing.horizon)
}

// Runners are scarce, so this chooses the kiosk that can send the most of what's wanted, and the
// nearest of those.
fn Dispatcher.best_partner(
  self,
  receiver: Name,
  wanted: Int,
  givers: [Giver],
  now: Moment,
) -> Partner? {
  claim if result is some(chosen) { @is_safe_to_ask(chosen, wanted, now) }

  limits = @ledger.network
  destination = @place_of(receiver).point()
  var partners = List<Partner>()
  for giver in givers {
    invariant every partner in partners { @is_safe_to_ask(partner, wanted, now) }

    km = giver.point.km_to(destination)
    if km > limits.nearby_km or @is_paused(:pair(giver.name, receiver)) { continue }
    outlook = @forecast(giver.name, now) else continue
    amount = min(min(outlook.spare(), wanted), limits.carry_limit)
    if amount < limits.min_trip { continue }
    partners.push(Partner { name: giver.name, amount, most: outlook.most_to_spare(), km })
  }

  partners.min_by(partner => (-partner.amount, partner.km))
}
