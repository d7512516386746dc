// Gives agreed trips their runners.
part of dispatch

// A runner who has no trip and isn't paused, and the place that they would set out from.
data FreeRunner { name: Name, place: Place }

fn Dispatcher.free_runners(self) -> List<FreeRunner> {
  claim every runner in result {
    @ledger.network.runners.has(runner.name) and @ledger.is_free(runner.name)
  }

  busy = @ledger.busy_runners()
  @ledger.network.runners.filter_map((name, runner) => {
    if busy.has(name) or @is_paused(:runner(name)) { return none }
    FreeRunner { name, place: @last_stops.get(name) else runner.base }
  })
}

// The oldest agreed trip gets the free runner who is nearest to its cash, but deposits come last.
// Nobody is sent on a trip that the next review would call off. Returns the trips that got runners.
pub fn Dispatcher.assign_runners(edit self, now: Moment) -> List<TripId> {
  @end_pauses(now)  // A recording calls this between plans.
  var sent = List<TripId>(), passed_over = Set<TripId>()
  while @next_in_line(passed_over) is some(id) {
    pickup = @place_of(@ledger.trip(id).giver)
    runner = @free_runners().min_by(free => free.place.km_to(pickup))?.name else break
    if @review(id, now) is :stands {
      @ledger.assign(id, runner, now)
      sent.push(id)
    } else {
      passed_over.add(id)
    }
  }

  sent
}

fn Dispatcher.next_in_line(self, passed_over: Set<TripId>) -> TripId? {
  is_kiosk_waiting =
    @ledger.trips.any((_, trip) => trip.stage is :waiting and trip.kind is not :deposit)
  @ledger.trips
    .filter_map((id, trip) => {
      gives_way = is_kiosk_waiting and trip.kind is :deposit
      if trip.stage is :waiting and not gives_way and not passed_over.has(id) { id } else { none }
    })
    .min()
}
