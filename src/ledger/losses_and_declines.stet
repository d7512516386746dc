// The losses and declines that the books remember for seven days, in case a runner takes back their
// word.
part of ledger

// A trip as it was when its runner declined it, and what they've been disputed for saying since.
pub data Decline { trip: Trip, disputed: List<Confirmation> = [] }

// A loss or a decline is remembered for seven days, from the `since` of its copy of the trip.
fn is_recent(trip: Trip, now: Moment) -> Bool { now - trip.since < 24h * 7 }

pub fn Ledger.forget_old_words(edit self, now: Moment) {
  claim every id, trip in old @losses { now - trip.since >= 168h or @losses.get(id) == trip }

  @losses.retain((_, trip) => is_recent(trip, now))
  @declines.retain((_, decline) => is_recent(decline.trip, now))
}

// The trip whose cash this runner reported lost, if they can still hand it in.
pub fn Ledger.lost_by(self, id: TripId, runner: Name, now: Moment) -> Trip? {
  trip = try @losses.get(id)
  if trip.runner() == runner and is_recent(trip, now) { trip } else { none }
}

// Takes cash that has turned up off the lost total. The trip stays closed, so it can't get in the
// way of its runner's next one.
pub fn Ledger.recover(edit self, id: TripId, outcome: Outcome) {
  proved require @losses.has(id) and outcome is not :lost

  trip = @losses.swap_remove(id) else panic("the loss is remembered")
  @tally.lost -= trip.amount
  credit(edit @accounts, edit @depots, edit @tally, trip, outcome)
  @events.push(Event { change: outcome.change, id, trip })
}

pub fn Ledger.has_declined(self, id: TripId, runner: Name, now: Moment) -> Bool {
  @declines.get((id, runner)) is some(decline) and is_recent(decline.trip, now)
}

// Only a person can find out which of the runner's words is true, so neither cash nor trip changes.
pub fn Ledger.dispute(edit self, id: TripId, runner: Name, said: Confirmation) {
  proved require @declines.has((id, runner))

  edit decline = @declines.get((id, runner)) else panic("the decline is remembered")
  if decline.disputed.has(said) { fail Rejection.already_disputed }
  decline.disputed.push(said)
  Trip { giver, receiver, amount, .. } = decline.trip
  @disputes.push(Dispute { trip: id, giver, receiver, amount, runner, said })
}

// Returns the disputes that have been raised since the last call.
pub fn Ledger.take_disputes(edit self) -> List<Dispute> { replace(edit @disputes, []) }
