// What an owner's or a runner's reply means for later trips, beyond what it changes in the books.
part of dispatch

// An owner who won't give isn't asked to again, but may well need cash soon. One who won't receive
// is still short, so is offered another partner.
fn Dispatcher.refuse(edit self, reply: OwnerReply, now: Moment) {
  trip = @ledger.owners_trip(reply.trip, reply.kiosk)
  @ledger.refuse(reply.trip, reply.kiosk, now)
  @pause(
    if reply.kiosk == trip.giver { :giver(trip.giver) } else { :pair(trip.giver, trip.receiver) },
    now,
  )
}

// A runner who only confirms a recall hasn't turned down any work.
fn Dispatcher.decline(edit self, reply: RunnerReply, now: Moment) {
  was_assigned = @ledger.trips.get(reply.trip)?.stage == :assigned(reply.runner)
  @ledger.decline(reply.trip, reply.runner, now)
  if was_assigned { @pause(:runner(reply.runner), now) }
}

fn Dispatcher.finish(edit self, reply: RunnerReply, outcome: ledger.Outcome, now: Moment) {
  found = if outcome is :lost { none } else { @ledger.lost_by(reply.trip, reply.runner, now) }
  trip = found else @ledger.runners_trip(reply.trip, reply.runner)
  if found is none {
    @ledger.finish(reply.trip, reply.runner, outcome, now)
  } else {
    @ledger.recover(reply.trip, outcome)
  }

  @last_stops[reply.runner] =
    @place_of(if outcome is :delivered { trip.receiver } else { trip.giver })
}
