// What runners say about trips that are no longer theirs.
part of ledger

// A loss is remembered for seven days.
fn is_recent(trip: Trip, now: Moment) -> Bool { now < trip.since + 24h * 7 }

pub fn Ledger.forget_old_words(edit self, now: Moment) {
  @losses.retain((_, trip) => is_recent(trip, now))
}

// The trip whose cash this runner reported lost, if they can still hand it in.
pub fn Ledger.lost_by(self, id: TripId, runner: Name, now: Moment) -> Trip? {
  trip = try @losses.get(id)
  if trip.runner() == runner and is_recent(trip, now) { trip } else { none }
}

// Takes cash that has turned up off the lost total. The trip stays closed, so it can't get in the
// way of its runner's next one.
pub fn Ledger.recover(edit self, id: TripId, outcome: Outcome) {
  proved require @losses.has(id) and outcome is not :lost

  trip = @losses.swap_remove(id) else panic("the loss is remembered")
  @tally.lost -= trip.amount
  credit(edit @accounts, edit @tally, trip, outcome)
  @events.push(Event { change: outcome.change, id, trip })
}
