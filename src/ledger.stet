// The books: each kiosk's cash, and the trips that are open. The dispatcher chooses what to do, but
// can only do it through these methods, so the claims on Ledger hold whatever it chooses.
part ledger/accounts
part ledger/books
part ledger/cash
part ledger/depots
part ledger/history
part ledger/losses_and_declines
part ledger/terms

import bytes { Bytes }
import ./activity { Activity, Banking, Totals }
import ./messages { Rejection }
import ./network { Name, Network, Shillings }
import ./trips { Change, Confirmation, Dispute, Event, Kind, Reason, Stage, Trip, TripId }

pub type Ledger {
  pub readonly network: Network,
  pub readonly accounts: Map<Name, Account>,
  pub readonly depots: Map<Name, DepotAccount>,
  pub readonly trips: Map<TripId, Trip>,
  pub readonly losses: Map<TripId, Trip>,  // closed trips whose cash may yet turn up
  pub readonly declines: Map<(TripId, Name), Decline>,
  pub readonly tally: Tally,
  pub readonly next_id: TripId,
  pub readonly events: List<Event> = [],
  pub readonly disputes: List<Dispute> = [],
  pub readonly told: ProofOnly<Books>,  // the books when the events were last taken
}
  // A kiosk that's being asked for cash keeps its reserve, even if all of its pickups happen.
  claim every _, trip in @trips {
    trip.stage is :recalled(_) | :carrying(_) or trip.kind is :draw or @can_give(trip.giver, 0)
  }
  // No name is both a kiosk's and a depot's, so a trip's kind says truly which of its ends is
  // which.
  claim has_distinct_names(@network)
  // Nothing but an offer adds to what a depot has promised or handed out in any 24 hours.
  claim every method except [offer] {
    every depot: Name, at: Moment { @used(depot, at) <= (old self).used(depot, at) }
  }
  // A closed depot is asked for nothing, and no trip opens or closes one.
  claim every _, trip in @trips { has_no_closed_depot(trip, @depots) }
  claim every method except [open_depot, close_depot] {
    every depot: Name { @is_open_depot(depot) == (old self).is_open_depot(depot) }
  }
  // No trip is over the carrying limit, and nor is all that one runner has been assigned.
  claim every _, trip in @trips { trip.amount <= @network.carry_limit }
  claim every runner: Name { load(@trips, runner) <= @network.carry_limit }
  // Everyone in an open trip is known, or a restart would refuse the books.
  claim every _, trip in @trips { is_known(trip, @network, @accounts, @depots) }
  // Nor would it forget a loss or a decline.
  claim every id, trip in @losses {
    is_known(trip, @network, @accounts, @depots) and is_closed(id, @trips, @next_id)
  }
  claim every key, decline in @declines {
    is_known(decline.trip, @network, @accounts, @depots)
      and has_no_part(key.1, key.0, @trips, @losses)
  }
  // The reserves and the limit stay as the operator gave them.
  claim every method { identical(@network, old @network) }
  // What has left the kiosks and depots, and not reached one, is with a runner or was reported
  // lost.
  claim @accounts.values().sum(account => account.moved)
      + net_paid_in(@depots)
      + carried(@trips)
      + @tally.lost
    == 0
  // Only a report changes what a kiosk has reported, and only a runner's word moves cash.
  claim every method except [report] {
    every kiosk: Name { @reported(kiosk) == (old self).reported(kiosk) }
  }
  claim every method except [pick_up, finish, recover] {
    @tally == old @tally and every till: Till { @moved(till) == (old self).moved(till) }
  }
  // Cash that has been picked up stays with its runner until they say where it went.
  claim every method except [finish] {
    every id, was in old @trips {
      if was.stage is :carrying(_) { @trips.get(id)?.stage == was.stage }
    }
  }
  // No trip gets past asking until both owners have agreed.
  claim every _, trip in @trips {
    trip.stage is :asking or (trip.giver_agreed and trip.receiver_agreed)
  }
  // Nothing but `accept` records an agreement.
  claim every method except [accept] {
    every id, trip in @trips {
      trip.giver_agreed == ((old @trips).get(id)?.giver_agreed else false)
        and trip.receiver_agreed == ((old @trips).get(id)?.receiver_agreed else false)
    }
  }
  // Nothing but `assign` sends a runner, so its rule on deposits can't be got around.
  claim every method except [assign] {
    every id, trip in @trips {
      if trip.stage is :assigned(_) { (old @trips).get(id)?.stage == trip.stage }
    }
  }
  // Nothing but `offer` opens a trip, and a trip's ends and amount never change.
  claim every method except [offer] {
    every id, _ in @trips { (old @trips).has(id) }
  }
  claim every method {
    every id, trip in @trips {
      if (old @trips).get(id) is some(was) {
        trip.giver == was.giver
          and trip.receiver == was.receiver
          and trip.amount == was.amount
          and trip.kind == was.kind
      }
    }
  }
  // Each change to a trip or to anyone's cash since then has its event, and each event is true.
  claim is_in_order(@told.trips, @told.losses, @events)
  claim every id: TripId { heard(@told.trips, @events, id) == standing(@trips, id) }
  claim every id, _ in @losses {
    heard_lost(@told.losses, @events, id) == standing(@losses, id)
  }
  claim every till: Till { heard_moved(@told, @events, till) == @moved(till) }
  claim every method except [take_events] { identical(@told, old @told) }
  // A loss is remembered until its cash turns up or it's too old, and a dispute until it's taken.
  claim every method except [recover, forget_old_words] {
    every id, trip in old @losses { @losses.get(id) == trip }
  }
  claim every method except [dispute, take_disputes] { @disputes == old @disputes }
  // An id is never used again, so a late answer can't be taken for another trip's.
  claim every method { @next_id >= old @next_id }
  claim every id, _ in @trips { id < @next_id }

pub fn Ledger.trip(self, id: TripId) -> Trip { @trips.get(id) else panic("the trip is open") }

// Returns what has happened to trips since the last call.
pub fn Ledger.take_events(edit self) -> List<Event> {
  claim tells(result, old @told, @books()) and identical(@told, @books())

  @told = proof_only(@books())
  replace(edit @events, [])
}

// Opens a trip, and asks its two owners.
pub fn Ledger.offer(
  edit self,
  giver: Name,
  receiver: Name,
  amount: Shillings,
  now: Moment,
  kind: Kind = :transfer,
) {
  proved require amount <= @network.carry_limit and amount % @network.bundle == 0
  proved require if kind is :draw {
    @can_draw(giver, amount, now)
  } else {
    @can_give(giver, amount)
  }

  proved require if kind is :deposit {
    @is_open_depot(receiver)
  } else {
    @has_room(receiver, amount)
  }

  // What a depot has promised, and handed out in the last 24 hours, never rises past its limit.
  claim every name, depot in @network.depots {
    @used(name, now) <= max(depot.daily_limit, (old self).used(name, now))
  }

  trip = Trip { giver, receiver, amount, since: now, kind }
  @trips[@next_id] = trip
  @events.push(Event { change: :offered, id: @next_id, trip })
  @next_id += 1
}

pub fn Ledger.accept(edit self, id: TripId, kiosk: Name, now: Moment) {
  claim succeeds
    == ((old @trips).get(id) is some(was) and (kiosk == was.giver or kiosk == was.receiver))

  // An owner agrees only to this trip, and only for their own side.
  claim every other: TripId { other == id or @trips.get(other) == (old @trips).get(other) }
  claim if (old @trips).get(id) is some(was) {
    @trips.get(id) is some(trip)
      and trip.giver_agreed == (was.giver_agreed or kiosk == was.giver)
      and trip.receiver_agreed == (was.receiver_agreed or kiosk == was.receiver)
  }

  var trip = @owners_trip(id, kiosk)
  if kiosk == trip.giver { trip.giver_agreed = true }
  if kiosk == trip.receiver { trip.receiver_agreed = true }
  if trip.stage is :asking and trip.giver_agreed and trip.receiver_agreed {
    trip = Trip { ..trip, stage: :waiting, since: now }
    @events.push(Event { change: :agreed, id, trip })
  }

  @trips[id] = trip
}

// An owner may refuse, even after agreeing, until the cash has been picked up.
pub fn Ledger.refuse(edit self, id: TripId, kiosk: Name, now: Moment) {
  if not @owners_trip(id, kiosk).is_requested() { fail Rejection.too_late }
  @call_off(id, :refused, now)
}

pub fn Ledger.owners_trip(self, id: TripId, kiosk: Name) -> Trip {
  trip = @trips.get(id) else fail Rejection.unknown_trip
  if kiosk != trip.giver and kiosk != trip.receiver { fail Rejection.not_yours }
  trip
}

// A trip that has a runner stays open until that runner says whether they have the cash, since the
// recall may cross with the pickup.
pub fn Ledger.call_off(edit self, id: TripId, reason: Reason, now: Moment) {
  proved require @trips.get(id) is some(open) and open.is_requested()

  var trip = @trip(id)
  if trip.stage is :assigned(runner) {
    trip = Trip { ..trip, stage: :recalled(runner), since: now }
    @trips[id] = trip
    @events.push(Event { change: :recalled, id, trip, reason })
  } else {
    @trips.swap_remove(id)
    @events.push(Event { change: :canceled, id, trip, reason })
  }
}

// A recording asks this at most of its lines, so the trips are gone through just once.
pub fn Ledger.busy_runners(self) -> Set<Name> {
  claim every runner: Name { result.has(runner) or @is_free(runner) }

  var busy = Set<Name>()
  for _, trip in @trips {
    invariant every id, done in @trips {
      if not _rest.has(id) and done.runner() is some(runner) { busy.has(runner) }
    }

    if trip.runner() is some(runner) { busy.add(runner) }
  }

  busy
}

pub fn Ledger.assign(edit self, id: TripId, runner: Name, now: Moment) {
  proved require @trips.get(id)?.stage == :waiting
  proved require @network.runners.has(runner) and @is_free(runner)

  // A deposit never takes a runner while an agreed trip to a kiosk waits for one.
  proved require if @trips.get(id) is some(chosen) and @network.depots.has(chosen.receiver) {
    every _, other in @trips {
      other.stage is not :waiting or not @network.kiosks.has(other.receiver)
    }
  }

  trip = Trip { ..@trip(id), stage: :assigned(runner), since: now }
  @trips[id] = trip
  @declines.swap_remove((id, runner))
  @events.push(Event { change: :assigned, id, trip })
}

// The runner hasn't picked up the cash, and won't. That's also how they confirm a recall.
pub fn Ledger.decline(edit self, id: TripId, runner: Name, now: Moment) {
  claim if succeeds and (old @trips).get(id) is some(was) {
    @declines.get((id, runner)) == Decline { trip: Trip { ..was, since: now }, disputed: [] }
  }

  trip = @runners_trip(id, runner)
  if trip.stage is :carrying(_) { fail Rejection.too_late }
  if trip.stage is :assigned(_) {
    @trips[id] = Trip { ..trip, stage: :waiting, since: now }
    @events.push(Event { change: :declined, id, trip })
  } else {
    @trips.swap_remove(id)
    @events.push(Event { change: :canceled, id, trip })
  }

  @declines[(id, runner)] = Decline { trip: Trip { ..trip, since: now } }
}

// A pickup is believed even after a recall, because the cash has moved.
pub fn Ledger.pick_up(edit self, id: TripId, runner: Name, now: Moment) {
  claim succeeds == ((old @trips).get(id) is some(was) and was.runner() == runner)
  claim if succeeds { @trips.get(id)?.stage == :carrying(runner) }

  // The cash leaves the giver, and does so only once.
  claim @tally == old @tally
  claim every till: Till {
    @moved(till) == (old self).moved(till) - if succeeds { (old self).owed(id, till) } else { 0 }
  }

  // A draw counts against its depot for the next 24 hours, and earlier ones count as long as they
  // did.
  claim every depot: Name, later: Moment {
    if later >= now {
      handed_out(@depots, depot, later)
        == handed_out(old @depots, depot, later)
          + if succeeds and later - now < 24h { (old self).owed(id, :draws(depot)) } else { 0 }
    }
  }

  // Unless the trip was recalled, a kiosk that gives is left with its reserve, and no more cash is
  // on its way than had been counted.
  claim if succeeds and (old @trips).get(id) is some(was) and was.stage is :assigned(_) {
    (was.kind is :draw or @can_give(was.giver, 0))
      and every kiosk: Name { on_its_way(@trips, kiosk) == on_its_way(old @trips, kiosk) }
  }

  was = @runners_trip(id, runner)
  if was.stage is :carrying(_) { return }
  trip = Trip { ..was, stage: :carrying(runner), since: now }
  reason = if was.stage is :recalled(_) { Reason.after_recall } else { none }
  if trip.kind is :draw {
    depot_account(edit @depots, trip.giver).hand_out(trip.amount, now)
  } else {
    move_cash(edit @accounts, trip.giver, -trip.amount)
  }

  @trips[id] = trip
  @events.push(Event { change: :picked_up, id, trip, reason })
}

pub fn Ledger.finish(edit self, id: TripId, runner: Name, outcome: Outcome, now: Moment) {
  // The trip is closed, so its cash can't be credited twice. Only lost cash can still turn up.
  claim if succeeds { not @trips.has(id) and @losses.has(id) == (outcome is :lost) }
  claim if succeeds and outcome is :lost {
    @losses.get(id) is some(loss) and loss.since == now and loss.runner() == runner
  }

  // A delivery reaches the receiver, a return reaches the giver, and a loss reaches nobody.
  claim if succeeds and (old @trips).get(id) is some(was) {
    every till: Till {
      @moved(till)
        == (old self).moved(till) - (old self).owed(id, till) + match outcome {
          :delivered if till == destination(was) => was.amount
          :returned if till == source(was) => was.amount
          else => 0
        }
    }
  }

  @pick_up(id, runner, now)  // The message that confirmed the pickup may have gone astray.
  trip = @trip(id)
  prove is_known(trip, @network, @accounts, @depots)
  credit(edit @accounts, edit @depots, edit @tally, trip, outcome)
  if outcome is :lost { @losses[id] = Trip { ..trip, since: now } }
  @trips.swap_remove(id)
  @events.push(Event { change: outcome.change, id, trip })
}

pub fn Ledger.runners_trip(self, id: TripId, runner: Name) -> Trip {
  trip = @trips.get(id) else fail Rejection.unknown_trip
  if trip.runner() != runner { fail Rejection.not_yours }
  trip
}

// Raises the alarm about a late runner, and starts the trip's time limit again.
pub fn Ledger.mark_overdue(edit self, id: TripId, now: Moment) {
  proved require @trips.get(id) is some(open) and open.stage is :recalled(_) | :carrying(_)

  was = @trip(id)
  trip = Trip { ..was, since: now, is_cash_overdue: was.stage is :carrying(_) }
  @trips[id] = trip
  @events.push(Event { change: :overdue, id, trip })
}
