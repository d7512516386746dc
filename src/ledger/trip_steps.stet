// Each step of a trip, from its offer to its end.
part of ledger

pub fn Ledger.trip(self, id: TripId) -> Trip { @trips.get(id) else panic("the trip is open") }

pub fn Ledger.owners_trip(self, id: TripId, kiosk: Name) -> Trip {
  trip = @trips.get(id) else fail Rejection.unknown_trip
  if kiosk != trip.giver and kiosk != trip.receiver { fail Rejection.not_yours }
  trip
}

pub fn Ledger.runners_trip(self, id: TripId, runner: Name) -> Trip {
  trip = @trips.get(id) else fail Rejection.unknown_trip
  if trip.runner() != runner { fail Rejection.not_yours }
  trip
}

// A recording asks this at most of its lines, so the trips are gone through just once.
pub fn Ledger.busy_runners(self) -> Set<Name> {
  claim every runner: Name { result.has(runner) or @is_free(runner) }

  var busy = Set<Name>()
  for _, trip in @trips {
    invariant every id, done in @trips {
      if not _rest.has(id) and done.runner() is some(runner) { busy.has(runner) }
    }

    if trip.runner() is some(runner) { busy.add(runner) }
  }

  busy
}

// Opens a trip, and asks its two owners.
pub fn Ledger.offer(
  edit self,
  giver: Name,
  receiver: Name,
  amount: Shillings,
  now: Moment,
  kind: Kind = :transfer,
) {
  proved require amount <= @network.carry_limit and amount % @network.bundle == 0
  proved require if kind is :draw {
    @can_draw(giver, amount, now)
  } else {
    @can_give(giver, amount)
  }

  proved require if kind is :deposit {
    @is_open_depot(receiver)
  } else {
    @has_room(receiver, amount)
  }

  // What a depot has promised, and handed out in the last 24 hours, never rises past its limit.
  claim every name, depot in @network.depots {
    @used(name, now) <= max(depot.daily_limit, (old self).used(name, now))
  }

  trip = Trip { giver, receiver, amount, since: now, kind }
  @trips[@next_id] = trip
  @events.push(Event { change: :offered, id: @next_id, trip })
  @next_id += 1
}

pub fn Ledger.accept(edit self, id: TripId, kiosk: Name, now: Moment) {
  claim succeeds
    == ((old @trips).get(id) is some(was) and (kiosk == was.giver or kiosk == was.receiver))

  // An owner agrees only to this trip, and only for their own side.
  claim every other: TripId { other == id or @trips.get(other) == (old @trips).get(other) }
  claim if (old @trips).get(id) is some(was) {
    @trips.get(id) is some(trip)
      and trip.giver_agreed == (was.giver_agreed or kiosk == was.giver)
      and trip.receiver_agreed == (was.receiver_agreed or kiosk == was.receiver)
  }

  var trip = @owners_trip(id, kiosk)
  if kiosk == trip.giver { trip.giver_agreed = true }
  if kiosk == trip.receiver { trip.receiver_agreed = true }
  if trip.stage is :asking and trip.giver_agreed and trip.receiver_agreed {
    trip = Trip { ..trip, stage: :waiting, since: now }
    @events.push(Event { change: :agreed, id, trip })
  }

  @trips[id] = trip
}

// An owner may refuse, even after agreeing, until the cash has been picked up.
pub fn Ledger.refuse(edit self, id: TripId, kiosk: Name, now: Moment) {
  if not @owners_trip(id, kiosk).is_requested() { fail Rejection.too_late }
  @call_off(id, :refused, now)
}

// A trip that has a runner stays open until that runner says whether they have the cash, since the
// recall may cross with the pickup.
pub fn Ledger.call_off(edit self, id: TripId, reason: Reason, now: Moment) {
  proved require @trips.get(id) is some(open) and open.is_requested()

  var trip = @trip(id)
  if trip.stage is :assigned(runner) {
    trip = Trip { ..trip, stage: :recalled(runner), since: now }
    @trips[id] = trip
    @events.push(Event { change: :recalled, id, trip, reason })
  } else {
    @trips.swap_remove(id)
    @events.push(Event { change: :canceled, id, trip, reason })
  }
}

pub fn Ledger.assign(edit self, id: TripId, runner: Name, now: Moment) {
  proved require @trips.get(id)?.stage == :waiting
  proved require @network.runners.has(runner) and @is_free(runner)

  // A deposit never takes a runner while an agreed trip to a kiosk waits for one.
  proved require if @trips.get(id) is some(chosen) and @network.depots.has(chosen.receiver) {
    every _, other in @trips {
      other.stage is not :waiting or not @network.kiosks.has(other.receiver)
    }
  }

  trip = Trip { ..@trip(id), stage: :assigned(runner), since: now }
  @trips[id] = trip
  @declines.swap_remove((id, runner))
  @events.push(Event { change: :assigned, id, trip })
}

// The runner hasn't picked up the cash, and won't. That's also how they confirm a recall.
pub fn Ledger.decline(edit self, id: TripId, runner: Name, now: Moment) {
  claim if succeeds and (old @trips).get(id) is some(was) {
    @declines.get((id, runner)) == Decline { trip: Trip { ..was, since: now }, disputed: [] }
  }

  trip = @runners_trip(id, runner)
  if trip.stage is :carrying(_) { fail Rejection.too_late }
  if trip.stage is :assigned(_) {
    @trips[id] = Trip { ..trip, stage: :waiting, since: now }
    @events.push(Event { change: :declined, id, trip })
  } else {
    @trips.swap_remove(id)
    @events.push(Event { change: :canceled, id, trip })
  }

  @declines[(id, runner)] = Decline { trip: Trip { ..trip, since: now } }
}

// A pickup is believed even after a recall, because the cash has moved.
pub fn Ledger.pick_up(edit self, id: TripId, runner: Name, now: Moment) {
  claim succeeds == ((old @trips).get(id) is some(was) and was.runner() == runner)
  claim if succeeds { @trips.get(id)?.stage == :carrying(runner) }

  // The cash leaves the giver, and does so only once.
  claim @tally == old @tally
  claim every till: Till {
    @moved(till) == (old self).moved(till) - if succeeds { (old self).owed(id, till) } else { 0 }
  }

  // A draw counts against its depot for the next 24 hours, and earlier ones count as long as they
  // did.
  claim every depot: Name, later: Moment {
    if later >= now {
      handed_out(@depots, depot, later)
        == handed_out(old @depots, depot, later)
          + if succeeds and later - now < 24h { (old self).owed(id, :draws(depot)) } else { 0 }
    }
  }

  // Unless the trip was recalled, a kiosk that gives is left with its reserve, and no more cash is
  // on its way than had been counted.
  claim if succeeds and (old @trips).get(id) is some(was) and was.stage is :assigned(_) {
    (was.kind is :draw or @can_give(was.giver, 0))
      and every kiosk: Name { on_its_way(@trips, kiosk) == on_its_way(old @trips, kiosk) }
  }

  was = @runners_trip(id, runner)
  if was.stage is :carrying(_) { return }
  trip = Trip { ..was, stage: :carrying(runner), since: now }
  reason = if was.stage is :recalled(_) { Reason.after_recall } else { none }
  if trip.kind is :draw {
    depot_account(edit @depots, trip.giver).hand_out(trip.amount, now)
  } else {
    move_cash(edit @accounts, trip.giver, -trip.amount)
  }

  @trips[id] = trip
  @events.push(Event { change: :picked_up, id, trip, reason })
}

pub fn Ledger.finish(edit self, id: TripId, runner: Name, outcome: Outcome, now: Moment) {
  // The trip is closed, so its cash can't be credited twice. Only lost cash can still turn up.
  claim if succeeds { not @trips.has(id) and @losses.has(id) == (outcome is :lost) }
  claim if succeeds and outcome is :lost {
    @losses.get(id) is some(loss) and loss.since == now and loss.runner() == runner
  }

  // A delivery reaches the receiver, a return reaches the giver, and a loss reaches nobody.
  claim if succeeds and (old @trips).get(id) is some(was) {
    every till: Till {
      @moved(till)
        == (old self).moved(till) - (old self).owed(id, till) + match outcome {
          :delivered if till == destination(was) => was.amount
          :returned if till == source(was) => was.amount
          else => 0
        }
    }
  }

  @pick_up(id, runner, now)  // The message that confirmed the pickup may have gone astray.
  trip = @trip(id)
  prove is_known(trip, @network, @accounts, @depots)
  credit(edit @accounts, edit @depots, edit @tally, trip, outcome)
  if outcome is :lost { @losses[id] = Trip { ..trip, since: now } }
  @trips.swap_remove(id)
  @events.push(Event { change: outcome.change, id, trip })
}

// Raises the alarm about a late runner, and starts the trip's time limit again.
pub fn Ledger.mark_overdue(edit self, id: TripId, now: Moment) {
  proved require @trips.get(id) is some(open) and open.stage is :recalled(_) | :carrying(_)

  was = @trip(id)
  trip = Trip { ..was, since: now, is_cash_overdue: was.stage is :carrying(_) }
  @trips[id] = trip
  @events.push(Event { change: :overdue, id, trip })
}
