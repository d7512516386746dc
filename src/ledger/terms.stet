// The terms that the ledger's claims use. They're kept apart from the code that they judge.
part of ledger

// Whether a kiosk keeps its reserve if it gives up this much more.
pub spec fn Ledger.can_give(self, name: Name, amount: Int) -> Bool {
  @network.kiosks.get(name) is some(kiosk)
    and @accounts.get(name) is some(account)
    and in_till(account) - uncollected(@trips, name) - amount >= kiosk.reserve
}

// Whether a kiosk stays within its ceiling if it's sent this much more.
pub spec fn Ledger.has_room(self, name: Name, amount: Int) -> Bool {
  @network.kiosks.get(name) is some(kiosk)
    and @accounts.get(name) is some(account)
    and in_till(account) + on_its_way(@trips, name) + amount <= kiosk.ceiling
}

// A kiosk's cash is what it has reported, along with what runners have moved.
pub spec fn in_till(account: Account) -> Int { reported_by(account) + account.moved }

spec fn reported_by(account: Account) -> Int {
  account.activity.latest.taken_in
    - account.activity.latest.paid_out
    + account.banking.topped_up
    - account.banking.banked
}

pub spec fn Ledger.reported(self, name: Name) -> Int {
  account = @accounts.get(name) else return 0
  reported_by(account)
}

// Whether a report is dated in the past, and before another of its kiosk's, believed or not.
pub spec fn Ledger.is_late(self, name: Name, at: Moment, now: Moment) -> Bool {
  account = @accounts.get(name) else return false
  at < now
    and (at < account.activity.latest.at or (account.doubted_at is some(doubted) and at < doubted))
}

pub spec fn Ledger.is_doubted(self, name: Name) -> Bool {
  @accounts.get(name) is some(account) and account.doubted_at is not none
}

// Where runners take cash from, or bring it to. A depot's draws are kept apart from its deposits.
pub type Till = kiosk(Name) | draws(depot: Name) | deposits(depot: Name)

pub spec fn source(trip: Trip) -> Till {
  if trip.kind is :draw { :draws(trip.giver) } else { :kiosk(trip.giver) }
}

pub spec fn destination(trip: Trip) -> Till {
  if trip.kind is :deposit { :deposits(trip.receiver) } else { :kiosk(trip.receiver) }
}

// What runners have brought to a till, less what they've taken.
pub spec fn Ledger.moved(self, till: Till) -> Int { moved_in(@accounts, @depots, till) }

spec fn moved_in(accounts: Map<Name, Account>, depots: Map<Name, DepotAccount>, till: Till) -> Int {
  match till {
    :kiosk(name) => accounts.get(name)?.moved else 0
    :draws(name) => -(depots.get(name)?.drawn else 0)
    :deposits(name) => depots.get(name)?.paid_in else 0
  }
}

// What a till has yet to hand over for one trip.
spec fn Ledger.owed(self, id: TripId, till: Till) -> Int {
  trip = @trips.get(id) else return 0
  if source(trip) == till and trip.stage is not :carrying(_) { trip.amount } else { 0 }
}

pub spec fn uncollected(open: Map<TripId, Trip>, giver: Name) -> Int {
  open.values().sum(trip => if trip.giver == giver and trip.stage is not :carrying(_) {
    trip.amount
  } else {
    0
  })
}

pub spec fn on_its_way(open: Map<TripId, Trip>, receiver: Name) -> Int {
  open.values().sum(trip => if trip.receiver == receiver and trip.stage is not :recalled(_) {
    trip.amount
  } else {
    0
  })
}

spec fn load(open: Map<TripId, Trip>, runner: Name) -> Int {
  open.values().sum(trip => match trip.stage {
    :assigned(name) | :recalled(name) | :carrying(name) if name == runner => trip.amount
    else => 0
  })
}

spec fn carried(open: Map<TripId, Trip>) -> Int {
  open.values().sum(trip => if trip.stage is :carrying(_) { trip.amount } else { 0 })
}

pub spec fn Ledger.is_free(self, runner: Name) -> Bool {
  every _, trip in @trips { trip.runner() != runner }
}
