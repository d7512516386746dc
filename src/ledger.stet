// The books: each kiosk's cash, and the trips that are open. The dispatcher chooses what to do, but
// can only do it through these methods, so the claims on Ledger hold whatever it chooses.
part ledger/accounts
part ledger/books
part ledger/cash
part ledger/checks
part ledger/dating
part ledger/depots
part ledger/history
part ledger/losses_and_declines
part ledger/terms
part ledger/trip_steps

import bytes { Bytes }
import ./activity { Activity, Banking, Totals }
import ./messages { Rejection, Report }
import ./network { End, Name, Network, Shillings }
import ./trips { Change, Confirmation, Dispute, Event, Kind, Reason, Stage, Trip, TripId }

pub type Ledger {
  pub readonly network: Network,
  pub readonly accounts: Map<Name, Account>,
  pub readonly depots: Map<Name, DepotAccount>,
  pub readonly trips: Map<TripId, Trip>,
  pub readonly losses: Map<TripId, Trip>,  // closed trips whose cash may yet turn up
  pub readonly declines: Map<(TripId, Name), Decline>,
  pub readonly tally: Tally,
  pub readonly next_id: TripId,
  pub readonly events: List<Event> = [],
  pub readonly disputes: List<Dispute> = [],
  pub readonly told: ProofOnly<Books>,  // the books when the events were last taken
}
  // A kiosk that's being asked for cash keeps its reserve, even if all of its pickups happen.
  claim every _, trip in @trips {
    trip.stage is :recalled(_) | :carrying(_) or trip.kind is :draw or @can_give(trip.giver, 0)
  }
  // No name is both a kiosk's and a depot's, so a trip's kind says truly which of its ends is
  // which.
  claim has_distinct_names(@network)
  // Nothing but an offer adds to what a depot has promised or handed out in any 24 hours.
  claim every method except [offer] {
    every depot: Name, at: Moment { @used(depot, at) <= (old self).used(depot, at) }
  }
  // A closed depot is asked for nothing, and no trip opens or closes one.
  claim every _, trip in @trips { has_no_closed_depot(trip, @depots) }
  claim every method except [open_depot, close_depot] {
    every depot: Name { @is_open_depot(depot) == (old self).is_open_depot(depot) }
  }
  // No trip is over the carrying limit, and nor is all that one runner has been assigned.
  claim every _, trip in @trips { trip.amount <= @network.carry_limit }
  claim every runner: Name { load(@trips, runner) <= @network.carry_limit }
  // Everyone in an open trip is known, or a restart would refuse the books.
  claim every _, trip in @trips { is_known(trip, @network, @accounts, @depots) }
  // Nor would it forget a loss or a decline.
  claim every id, trip in @losses {
    is_known(trip, @network, @accounts, @depots) and is_closed(id, @trips, @next_id)
  }
  claim every key, decline in @declines {
    is_known(decline.trip, @network, @accounts, @depots)
      and has_no_part(key.1, key.0, @trips, @losses)
  }
  // Nor would it take the times that a kiosk's pace rests on for damage.
  claim every _, account in @accounts { account.activity.is_sound() }
  // The reserves and the limit stay as the operator gave them.
  claim every method { identical(@network, old @network) }
  // What has left the kiosks and depots, and not reached one, is with a runner or was reported
  // lost.
  claim @accounts.values().sum(account => account.moved)
      + net_paid_in(@depots)
      + carried(@trips)
      + @tally.lost
    == 0
  // Only a report changes what a kiosk has reported, and only a runner's word moves cash.
  claim every method except [report] {
    every kiosk: Name { @reported(kiosk) == (old self).reported(kiosk) }
  }
  claim every method except [pick_up, finish, recover] {
    @tally == old @tally and every till: Till { @moved(till) == (old self).moved(till) }
  }
  // Cash that has been picked up stays with its runner until they say where it went.
  claim every method except [finish] {
    every id, was in old @trips {
      if was.stage is :carrying(_) { @trips.get(id)?.stage == was.stage }
    }
  }
  // No trip gets past asking until both owners have agreed.
  claim every _, trip in @trips {
    trip.stage is :asking or (trip.giver_agreed and trip.receiver_agreed)
  }
  // Nothing but `accept` records an agreement.
  claim every method except [accept] {
    every id, trip in @trips {
      trip.giver_agreed == ((old @trips).get(id)?.giver_agreed else false)
        and trip.receiver_agreed == ((old @trips).get(id)?.receiver_agreed else false)
    }
  }
  // Nothing but `assign` sends a runner, so its rule on deposits can't be got around.
  claim every method except [assign] {
    every id, trip in @trips {
      if trip.stage is :assigned(_) { (old @trips).get(id)?.stage == trip.stage }
    }
  }
  // Nothing but `offer` opens a trip, and a trip's ends and amount never change.
  claim every method except [offer] {
    every id, _ in @trips { (old @trips).has(id) }
  }
  claim every method {
    every id, trip in @trips {
      if (old @trips).get(id) is some(was) {
        trip.giver == was.giver
          and trip.receiver == was.receiver
          and trip.amount == was.amount
          and trip.kind == was.kind
      }
    }
  }
  // Each change to a trip or to anyone's cash since then has its event, and each event is true.
  claim is_in_order(@told.trips, @told.losses, @events)
  claim every id: TripId { heard(@told.trips, @events, id) == standing(@trips, id) }
  claim every id, _ in @losses {
    heard_lost(@told.losses, @events, id) == standing(@losses, id)
  }
  claim every till: Till { heard_moved(@told, @events, till) == @moved(till) }
  claim every method except [take_events] { identical(@told, old @told) }
  // A loss is remembered until its cash turns up or it's too old, and a dispute until it's taken.
  claim every method except [recover, forget_old_words] {
    every id, trip in old @losses { @losses.get(id) == trip }
  }
  claim every method except [dispute, take_disputes] { @disputes == old @disputes }
  // An id is never used again, so a late answer can't be taken for another trip's.
  claim every method { @next_id >= old @next_id }
  claim every id, _ in @trips { id < @next_id }

// Returns what has happened to trips since the last call.
pub fn Ledger.take_events(edit self) -> List<Event> {
  claim tells(result, old @told, @books()) and identical(@told, @books())

  @told = proof_only(@books())
  replace(edit @events, [])
}
