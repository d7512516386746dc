// What the books say of depots.
part of ledger

pub data Pickup { at: Moment, amount: Shillings }

// One that seems to be in the future counts too, since the clock may have been set back.
fn Pickup.is_counted(self, now: Moment) -> Bool { now - @at < 24h }

// A depot gets an account when it first opens.
pub data DepotAccount {
  is_open: Bool = false,
  drawn: Int = 0,              // what runners have picked up from it, less what they've returned
  paid_in: Int = 0,            // what runners have delivered to it
  pickups: List<Pickup> = [],  // its latest, and those of the 24 hours before that
}

fn DepotAccount.hand_out(edit self, amount: Shillings, now: Moment) {
  @drawn += amount
  @pickups.retain(pickup => pickup.is_counted(now))
  @pickups.push(Pickup { at: now, amount })
}

fn depot_account(depots: Map<Name, DepotAccount>, name: Name) -> edit DepotAccount {
  depots.get(name) else panic("a depot opens before it's offered a trip")
}

// What's left of a depot's daily limit. A draw counts from its offer until it's canceled, or until
// 24 hours after its pickup. They can add up to more than a limit that has since been lowered.
pub fn Ledger.left(self, depot: Name, now: Moment) -> Int {
  var used = @outgoing(depot)
  if @depots.get(depot) is some(account) {
    used += account.pickups.sum(pickup => if pickup.is_counted(now) {
      Int(pickup.amount)
    } else {
      0
    })
  }

  max(@network.depot(depot).daily_limit - used, 0)
}

pub fn Ledger.is_open(self, depot: Name) -> Bool { @depots.get(depot)?.is_open == true }

pub fn Ledger.open_depot(edit self, depot: Name) {
  if not @network.depots.has(depot) { fail Rejection.unknown_depot }
  @depots.get_or_insert(depot, DepotAccount {}).is_open = true
}

// Calls off the depot's trips that haven't been picked up, the newest first.
pub fn Ledger.close_depot(edit self, depot: Name, now: Moment) {
  if not @network.depots.has(depot) { fail Rejection.unknown_depot }
  for id in reverse @trips.keys().sorted() {
    trip = @trip(id)
    if trip.depot() == depot and trip.is_requested() { @call_off(id, :depot_closed, now) }
  }

  if edit @depots.get(depot) is some(account) { account.is_open = false }
}
