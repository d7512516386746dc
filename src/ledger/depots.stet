// What the books say of depots.
part of ledger

pub data Pickup { at: Moment, amount: Shillings }

// One that seems to be in the future counts too, since the clock may have been set back.
fn Pickup.is_counted(self, now: Moment) -> Bool { now - @at < 24h }

// A depot gets an account when it first opens.
pub data DepotAccount {
  is_open: Bool = false,
  drawn: Int = 0,              // what runners have picked up from it, less what they've returned
  paid_in: Int = 0,            // what runners have delivered to it
  pickups: List<Pickup> = [],  // its latest, and those of the 24 hours before that
}

fn DepotAccount.hand_out(edit self, amount: Shillings, now: Moment) {
  claim every at: Moment {
    last_day(@pickups, at) <= last_day(old @pickups, at) + amount
  }

  claim every later: Moment {
    if later >= now {
      last_day(@pickups, later)
        == last_day(old @pickups, later) + if later - now < 24h { amount } else { 0 }
    }
  }

  @drawn += amount
  @pickups.retain(pickup => pickup.is_counted(now))
  @pickups.push(Pickup { at: now, amount })
}

fn depot_account(depots: Map<Name, DepotAccount>, name: Name) -> edit DepotAccount {
  depots.get(name) else panic("a depot opens before it's offered a trip")
}

// What's left of a depot's daily limit. A draw counts from its offer until it's canceled, or until
// 24 hours after its pickup. They can add up to more than a limit that has since been lowered.
pub fn Ledger.left(self, depot: Name, now: Moment) -> Int {
  claim @network.depots.get(depot) is some(listed)
    and result == max(listed.daily_limit - @used(depot, now), 0)

  var used = @outgoing(depot)
  if @depots.get(depot) is some(account) {
    used += account.pickups.sum(pickup => if pickup.is_counted(now) {
      Int(pickup.amount)
    } else {
      0
    })
  }

  max(@network.depot(depot).daily_limit - used, 0)
}

pub fn Ledger.is_open(self, depot: Name) -> Bool { @depots.get(depot)?.is_open == true }

pub fn Ledger.open_depot(edit self, depot: Name) {
  claim @is_open_depot(depot) == @network.depots.has(depot)
  claim every other: Name {
    other == depot or @is_open_depot(other) == (old self).is_open_depot(other)
  }

  if not @network.depots.has(depot) { fail Rejection.unknown_depot }
  @depots.get_or_insert(depot, DepotAccount {}).is_open = true
}

// Calls off the depot's trips that haven't been picked up, the newest first.
pub fn Ledger.close_depot(edit self, depot: Name, now: Moment) {
  claim not @is_open_depot(depot)
  claim every other: Name {
    other == depot or @is_open_depot(other) == (old self).is_open_depot(other)
  }

  if not @network.depots.has(depot) { fail Rejection.unknown_depot }
  while @newest_request(depot) is some(id) { @call_off(id, :depot_closed, now) }
  if edit @depots.get(depot) is some(account) { account.is_open = false }
}

fn Ledger.newest_request(self, depot: Name) -> TripId? {
  claim match result {
    some(id) => @trips.get(id) is some(trip) and trip.is_requested()
    none => every _, trip in @trips { not (trip.depot() == depot and trip.is_requested()) }
  }

  requested =
    @trips.entry_list().filter(entry => entry.value.depot() == depot and entry.value.is_requested())
  requested.max_by(entry => entry.key)?.key
}

spec fn net_paid_in(depots: Map<Name, DepotAccount>) -> Int {
  depots.values().sum(account => account.paid_in - account.drawn)
}

pub spec fn Ledger.is_open_depot(self, name: Name) -> Bool {
  @network.depots.has(name) and @depots.get(name) is some(account) and account.is_open
}

// Whether a depot is open, and stays within its limit if it's asked for this much more.
pub spec fn Ledger.can_draw(self, name: Name, amount: Int, now: Moment) -> Bool {
  @is_open_depot(name)
    and @network.depots.get(name) is some(depot)
    and @used(name, now) + amount <= depot.daily_limit
}

// What a depot has promised, or has handed out in the last 24 hours.
pub spec fn Ledger.used(self, depot: Name, now: Moment) -> Int {
  uncollected(@trips, depot) + handed_out(@depots, depot, now)
}

pub spec fn handed_out(depots: Map<Name, DepotAccount>, depot: Name, now: Moment) -> Int {
  account = depots.get(depot) else return 0
  last_day(account.pickups, now)
}

spec fn last_day(pickups: [Pickup], now: Moment) -> Int {
  pickups.sum(pickup => if now - pickup.at < 24h { pickup.amount } else { 0 })
}

spec fn has_no_closed_depot(trip: Trip, depots: Map<Name, DepotAccount>) -> Bool {
  trip.stage is :recalled(_) | :carrying(_) or match trip.kind {
    :transfer => true
    :draw => depots.get(trip.giver)?.is_open == true
    :deposit => depots.get(trip.receiver)?.is_open == true
  }
}
