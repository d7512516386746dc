// Checks the network and the saved books at the start.
part of ledger

// Why saved books can't be used with a network.
pub type Misfit = unknown_name(Name) | below_reserve(Name) | over_limit(TripId) | damaged

pub Misfit is Shown {
  fn text(self) -> LogLine {
    match self {
      :unknown_name(name) => "{name} has an open trip, so has to stay in the network"
      :below_reserve(name) => "{name} has promised more than its new reserve allows"
      :over_limit(id) => "trip {id} is open, and is over the new carrying limit"
      :damaged => "the saved state is damaged"
    }
  }
}

// If several things are wrong, the operator is told of the first.
fn check_start(network: Network, books: Books) {
  claim succeeds == books.fit(network)

  if not books.accounts.all((_, account) => account.activity.is_sound()) { fail Misfit.damaged }
  network.check_names()
  for id, trip in books.trips { check_trip(network, books, id, trip) }
  check_reserves(network, books.accounts, books.trips)
  check_loads(books.trips, network.carry_limit)
  if not books.is_consistent() { fail Misfit.damaged }
}

fn check_trip(network: Network, books: Books, id: TripId, trip: Trip) {
  for end in trip.ends() {
    if not network.lists(end) { fail Misfit.unknown_name(end.name()) }
    if not has_account(books.accounts, books.depots, end) { fail Misfit.damaged }
  }

  if trip.runner() is some(name) and not network.runners.has(name) {
    fail Misfit.unknown_name(name)
  }

  if trip.amount > network.carry_limit { fail Misfit.over_limit(id) }
  if trip.is_requested()
      and trip.depot() is some(name)
      and books.depots.get(name)?.is_open != true {
    fail Misfit.damaged
  }
}

fn check_reserves(network: Network, accounts: Map<Name, Account>, open: Map<TripId, Trip>) {
  claim succeeds == keeps_reserves(network, accounts, open)

  for _, trip in open {
    if not trip.is_requested() or trip.kind is :draw { continue }
    account = accounts.get(trip.giver) else fail Misfit.damaged
    if account.cash() - set_aside(open, trip.giver) < network.kiosk(trip.giver).reserve {
      fail Misfit.below_reserve(trip.giver)
    }
  }
}

fn check_loads(open: Map<TripId, Trip>, limit: Shillings) {
  claim succeeds == every runner: Name { load(open, runner) <= limit }

  for _, trip in open {
    runner = trip.runner() else continue
    total = open.values().sum(other => if other.runner() == runner { Int(other.amount) } else { 0 })
    prove total == load(open, runner)
    if total > limit { fail Misfit.damaged }
  }
}

// No trip's id is yet to be given out, its owners agreed before it went ahead, and the cash adds
// up.
fn Books.is_consistent(self) -> Bool {
  @trips.all((id, _) => id < @next_id)
    and @trips.all(
      (_, trip) => trip.stage is :asking or (trip.giver_agreed and trip.receiver_agreed)
    )
    and @accounts.values().sum(account => account.moved)
        + @depots.values().sum(account => account.paid_in - account.drawn)
        + with_runners(@trips)
        + @tally.lost
      == 0
}

fn with_runners(open: Map<TripId, Trip>) -> Int {
  open.values().sum(trip => if trip.stage is :carrying(_) { Int(trip.amount) } else { 0 })
}
