// What owners and runners know, if all that they go by is the events that they're told.
part of ledger

// Whether these events are the whole story of how one set of books became another.
pub spec fn tells(events: [Event], from: Books, to: Books) -> Bool {
  is_in_order(from.trips, from.losses, events)
    and (every id: TripId { heard(from.trips, events, id) == standing(to.trips, id) })
    and every till: Till {
      heard_moved(from, events, till) == moved_in(to.accounts, to.depots, till)
    }
}

// A trip as its notices describe it. They don't say which owner answered first.
spec data Standing { giver: Name, receiver: Name, amount: Int, kind: Kind, stage: Stage }

spec fn standing(open: Map<TripId, Trip>, id: TripId) -> Standing? { standing_of(try open.get(id)) }

spec fn standing_of(trip: Trip) -> Standing {
  Standing {
    giver: trip.giver,
    receiver: trip.receiver,
    amount: trip.amount,
    kind: trip.kind,
    stage: trip.stage,
  }
}

// Where the events leave a trip, or none if it isn't open.
spec fn heard(start: Map<TripId, Trip>, events: [Event], id: TripId) -> Standing? {
  event = events.last() else return standing(start, id)
  earlier = heard(start, events[..events.size - 1], id)
  if event.id == id { standing_after(earlier, event) } else { earlier }
}

spec fn standing_after(earlier: Standing?, event: Event) -> Standing? {
  trip = event.trip
  stage: Stage = match event.change {
    :offered => :asking
    :agreed | :declined => :waiting
    :assigned => :assigned(try trip.runner())
    :recalled => :recalled(try trip.runner())
    :picked_up => :carrying(try trip.runner())
    :overdue => return earlier
    :delivered | :returned | :lost | :canceled => return none
  }

  Standing {
    giver: trip.giver,
    receiver: trip.receiver,
    amount: trip.amount,
    kind: trip.kind,
    stage,
  }
}

// The trip as it was when it was lost, if that's the last that has been heard of it.
spec fn heard_lost(losses: Map<TripId, Trip>, events: [Event], id: TripId) -> Standing? {
  event = events.last() else return standing(losses, id)
  if event.id != id { return heard_lost(losses, events[..events.size - 1], id) }
  if event.change is :lost { standing_of(event.trip) } else { none }
}

// Whether no trip's events skip a step, repeat one or contradict each other. The only step after a
// trip has closed is that its lost cash turns up.
spec fn is_in_order(start: Map<TripId, Trip>, losses: Map<TripId, Trip>, events: [Event]) -> Bool {
  event = events.last() else return true
  earlier = events[..events.size - 1]
  turns_up = event.change is :delivered | :returned
    and heard_lost(losses, earlier, event.id) == standing_of(event.trip)
  is_in_order(start, losses, earlier)
    and (turns_up or can_follow(heard(start, earlier, event.id), event))
}

spec fn can_follow(earlier: Standing?, event: Event) -> Bool {
  (trip, change) = (event.trip, event.change)
  was = earlier else return change is :offered and trip.runner() is none
  is_next_step = match was.stage {
    :asking => change is :agreed | :canceled and trip.runner() is none
    :waiting => if trip.runner() is none { change is :canceled } else { change is :assigned }
    :assigned(runner) => change is :declined | :recalled | :picked_up and trip.runner() == runner
    :recalled(runner) => change is :canceled | :overdue | :picked_up and trip.runner() == runner
    :carrying(runner) =>
      change is :delivered | :returned | :lost | :overdue and trip.runner() == runner
  }

  warns_truly = (event.reason == :after_recall) == (was.stage is :recalled(_))
  is_next_step
    and (change is not :picked_up or warns_truly)
    and trip.giver == was.giver
    and trip.receiver == was.receiver
    and trip.amount == was.amount
    and trip.kind == was.kind
}

// What the events say that runners have brought to a till, less what they've taken.
spec fn heard_moved(start: Books, events: [Event], till: Till) -> Int {
  moved_in(start.accounts, start.depots, till) + events.sum(event => match event.change {
    :picked_up if source(event.trip) == till => -event.trip.amount
    :delivered if destination(event.trip) == till => event.trip.amount
    :returned if source(event.trip) == till => event.trip.amount
    else => 0
  })
}
