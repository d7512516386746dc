// A ledger as it's saved. It leaves out the network, which the operator may edit between runs.
part of ledger

pub data Books {
  accounts: Map<Name, Account> = Map(),
  trips: Map<TripId, Trip> = Map(),
  losses: Map<TripId, Trip> = Map(),
  declines: Map<(TripId, Name), Decline> = Map(),
  tally: Tally = Tally {},
  next_id: TripId = 1,
  depots: Map<Name, DepotAccount> = Map(),
}

pub Account is Bytes {
  version = 2
  fn upgrade(take old: AccountV1) -> Account {
    doubted_at = if old.is_doubted { old.activity.latest.at } else { none }
    Account { activity: old.activity, moved: old.moved, doubted_at }
  }
}

data AccountV1 { activity: Activity, moved: Int = 0, is_doubted: Bool = false }

pub AccountV1 is Bytes

pub fn Ledger.books(self) -> Books {
  // Nothing is left out, and a restart in the same network won't refuse them.
  claim identical(result.accounts, @accounts) and identical(result.trips, @trips)
  claim identical(result.depots, @depots)
  claim identical(result.losses, @losses) and identical(result.declines, @declines)
  claim result.tally == @tally and result.next_id == @next_id
  claim result.fit(@network) and result.has_nothing_to_forget(@network)

  Books {
    accounts: @accounts,
    depots: @depots,
    trips: @trips,
    losses: @losses,
    declines: @declines,
    tally: @tally,
    next_id: @next_id,
  }
}

// Fails if the books would break a rule in this network.
pub fn Ledger.restore(take network: Network, take books: Books) -> Ledger {
  claim succeeds == (old books).fit(old network)
  claim if succeeds { result.books().is_restored_from(old books, old network) }
  claim if succeeds { identical(result.network, old network) }

  check_start(network, books)
  books.forget_strangers(network)
  spec kept = books
  Books { accounts, depots, trips: open, losses, declines, tally, next_id } = take books
  Ledger {
    network,
    accounts,
    depots,
    trips: open,
    losses,
    declines,
    tally,
    next_id,
    told: proof_only(kept),
  }
}

// What's remembered of a runner's old trips never stops a start, so it's forgotten if it doesn't
// fit.
fn Books.forget_strangers(edit self, network: Network) {
  claim @is_restored_from(old self, network)

  @losses.retain(
    (id, trip) => id < @next_id and not @trips.has(id) and knows(network, @accounts, @depots, trip)
  )
  @declines.retain(((id, runner), decline) => {
    knows(network, @accounts, @depots, decline.trip)
      and @trips.get(id)?.runner() != runner
      and @losses.get(id)?.runner() != runner
  })
}

fn knows(
  network: Network,
  accounts: Map<Name, Account>,
  depots: Map<Name, DepotAccount>,
  trip: Trip,
) -> Bool {
  trip.ends().all(end => network.lists(end) and has_account(accounts, depots, end))
    and if trip.runner() is some(runner) { network.runners.has(runner) } else { true }
}

fn has_account(accounts: Map<Name, Account>, depots: Map<Name, DepotAccount>, end: End) -> Bool {
  match end {
    :kiosk(name) => accounts.has(name)
    :depot(name) => depots.has(name)
  }
}

// Whether these are the saved books, less just the losses and declines that don't fit.
pub spec fn Books.is_restored_from(self, saved: Books, network: Network) -> Bool {
  identical(self, Books { ..saved, losses: @losses, declines: @declines })
    and @has_nothing_to_forget(network)
    and (every id, trip in saved.losses {
      not @keeps_loss(network, id, trip) or @losses.get(id) == trip
    })
    and (every key, decline in saved.declines {
      not @keeps_decline(network, key, decline) or @declines.get(key) == decline
    })
    and (every id, trip in @losses { saved.losses.get(id) == trip })
    and (every key, decline in @declines { saved.declines.get(key) == decline })
}

pub spec fn Books.has_nothing_to_forget(self, network: Network) -> Bool {
  (every id, trip in @losses { @keeps_loss(network, id, trip) })
    and every key, decline in @declines { @keeps_decline(network, key, decline) }
}

spec fn Books.keeps_loss(self, network: Network, id: TripId, trip: Trip) -> Bool {
  is_known(trip, network, @accounts, @depots) and is_closed(id, @trips, @next_id)
}

spec fn Books.keeps_decline(self, network: Network, key: (TripId, Name), decline: Decline) -> Bool {
  is_known(decline.trip, network, @accounts, @depots) and has_no_part(key.1, key.0, @trips, @losses)
}

spec fn is_closed(id: TripId, open: Map<TripId, Trip>, next_id: TripId) -> Bool {
  id < next_id and not open.has(id)
}

spec fn has_no_part(
  runner: Name,
  id: TripId,
  open: Map<TripId, Trip>,
  losses: Map<TripId, Trip>,
) -> Bool {
  open.get(id)?.runner() != runner and losses.get(id)?.runner() != runner
}

// Whether the books keep the ledger's rules in this network.
pub spec fn Books.fit(self, network: Network) -> Bool {
  has_distinct_names(network)
    and (every _, account in @accounts { account.activity.is_sound() })
    and @accounts.values().sum(account => account.moved)
        + net_paid_in(@depots)
        + carried(@trips)
        + @tally.lost
      == 0
    and (every runner: Name { load(@trips, runner) <= network.carry_limit })
    and keeps_reserves(network, @accounts, @trips)
    and every id, trip in @trips {
      id < @next_id
        and is_known(trip, network, @accounts, @depots)
        and has_no_closed_depot(trip, @depots)
        and trip.amount <= network.carry_limit
        and (trip.stage is :asking or (trip.giver_agreed and trip.receiver_agreed))
    }
}

spec fn keeps_reserves(
  network: Network,
  accounts: Map<Name, Account>,
  open: Map<TripId, Trip>,
) -> Bool {
  every _, trip in open {
    trip.stage is :recalled(_) | :carrying(_)
      or trip.kind is :draw
      or (network.kiosks.get(trip.giver) is some(kiosk)
        and accounts.get(trip.giver) is some(account)
        and in_till(account) - uncollected(open, trip.giver) >= kiosk.reserve)
  }
}

spec fn has_distinct_names(network: Network) -> Bool {
  every name, _ in network.depots { not network.kiosks.has(name) }
}

spec fn is_known(
  trip: Trip,
  network: Network,
  accounts: Map<Name, Account>,
  depots: Map<Name, DepotAccount>,
) -> Bool {
  is_listed(source(trip), network, accounts, depots)
    and is_listed(destination(trip), network, accounts, depots)
    and if trip.runner() is some(runner) { network.runners.has(runner) } else { true }
}

spec fn is_listed(
  till: Till,
  network: Network,
  accounts: Map<Name, Account>,
  depots: Map<Name, DepotAccount>,
) -> Bool {
  match till {
    :kiosk(name) => network.kiosks.has(name) and accounts.has(name)
    :draws(name) | :deposits(name) => network.depots.has(name) and depots.has(name)
  }
}
