// Calls off the trips that silence or a change in demand has overtaken, so that their kiosks can be
// paired again.
part of dispatch

type Verdict = stands | timed_out | overtaken(Reason)

fn Dispatcher.review(self, id: TripId, now: Moment) -> Verdict {
  trip = @ledger.trip(id)
  if now >= @timing.deadline(trip) { return :timed_out }
  if not trip.is_requested() { return :stands }
  if @change_in_demand(id, now) is some(reason) { :overtaken(reason) } else { :stands }
}

// The newest go first, so if a kiosk needs only some of its trips it keeps the oldest.
fn Dispatcher.review_trips(edit self, now: Moment) {
  for id in reverse @ledger.trips.keys().sorted() {
    match @review(id, now) {
      :stands => {}
      :timed_out => @time_out(id, now)
      :overtaken(reason) => @ledger.call_off(id, reason, now)
    }
  }
}

// A trip's time may have run out since the last plan, as it does while the worker is stopped.
fn Dispatcher.call_off_if_due(edit self, id: TripId, now: Moment) {
  trip = @ledger.trips.get(id) else return
  if trip.is_requested() and now >= @timing.deadline(trip) { @time_out(id, now) }
}

fn Dispatcher.time_out(edit self, id: TripId, now: Moment) {
  trip = @ledger.trip(id)
  match trip.stage {
    :asking => {
      @ledger.call_off(id, :no_answer, now)
      if not trip.giver_agreed { @pause(:owner(trip.giver), now) }
      if not trip.receiver_agreed { @pause(:owner(trip.receiver), now) }
    }
    :waiting => @ledger.call_off(id, :no_runner, now)
    :assigned(_) => @ledger.call_off(id, :no_pickup, now)
    // Only a person can find out where this cash is, so it stays on the books.
    :recalled(_) | :carrying(_) => @ledger.mark_overdue(id, now)
  }
}

// Returns the reason that a trip no longer makes sense, if there is one.
fn Dispatcher.change_in_demand(self, id: TripId, now: Moment) -> Reason? {
  trip = @ledger.trip(id)
  if trip.kind is :deposit {
    giver = @forecast(trip.giver, now) else return :kiosk_silent
    if giver.is_short() { return :giver_needs_cash }
    return if giver.has_use_for_deposits() { none } else { :no_longer_needed }
  }

  receiver = @forecast(trip.receiver, now) else return :kiosk_silent
  if trip.kind is :transfer {
    giver = @forecast(trip.giver, now) else return :kiosk_silent
    if giver.is_short() { return :giver_needs_cash }
  }

  // Later offers were made on top of this one, so they're no reason to drop it.
  var without = copy receiver
  for other_id, other in @ledger.trips {
    if other_id >= id and other.receiver == trip.receiver and other.is_requested() {
      without.incoming -= other.amount
    }
  }

  if without.has_use_for(trip.amount) { none } else { :no_longer_needed }
}
