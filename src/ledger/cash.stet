// Moves a trip's cash between the accounts, and adds up what has yet to move.
part of ledger

// The trips that have been completed, and the shillings that have been delivered and lost.
pub data Tally { deliveries: Int = 0, delivered: Int = 0, lost: Int = 0 }

// Where the cash that a runner picked up has gone.
pub table Outcome | change: Change {
  delivered       | :delivered
  returned        | :returned
  lost            | :lost
}

// What a giver has set aside. That includes a recalled trip's cash, which may be gone.
pub fn Ledger.outgoing(self, giver: Name) -> Int { set_aside(@trips, giver) }

fn set_aside(open: Map<TripId, Trip>, kiosk: Name) -> Int {
  claim result == uncollected(open, kiosk)

  var total = 0
  for _, trip in open {
    if trip.giver == kiosk and trip.stage is not :carrying(_) { total += trip.amount }
  }

  total
}

// Cash counts as on its way from the moment that it's offered.
pub fn Ledger.incoming(self, kiosk: Name) -> Int {
  claim result == on_its_way(@trips, kiosk)

  var total = 0
  for _, trip in @trips {
    if trip.receiver == kiosk and trip.stage is not :recalled(_) { total += trip.amount }
  }

  total
}

// Puts a trip's cash where its runner says that it went.
fn credit(
  edit accounts: Map<Name, Account>,
  edit depots: Map<Name, DepotAccount>,
  edit tally: Tally,
  trip: Trip,
  outcome: Outcome,
) {
  claim accounts.values().sum(account => account.moved) + net_paid_in(depots) + tally.lost
    == (old accounts).values().sum(account => account.moved)
      + net_paid_in(old depots)
      + old tally.lost
      + trip.amount
  claim every name: Name {
    depots.get(name)?.pickups == (old depots).get(name)?.pickups
      and depots.get(name)?.is_open == (old depots).get(name)?.is_open
  }

  claim every name: Name {
    accounts.has(name) == (old accounts).has(name) and depots.has(name) == (old depots).has(name)
  }

  claim every name: Name {
    if (old accounts).get(name) is some(was) {
      accounts.get(name) is some(now)
        and reported_by(now) == reported_by(was)
        and now.moved >= was.moved
    }
  }

  claim every till: Till {
    moved_in(accounts, depots, till)
      == moved_in(old accounts, old depots, till) + match outcome {
        :delivered if till == destination(trip) => trip.amount
        :returned if till == source(trip) => trip.amount
        else => 0
      }
  }

  match outcome {
    :delivered => {
      if trip.kind is :deposit {
        depot_account(edit depots, trip.receiver).paid_in += trip.amount
      } else {
        move_cash(edit accounts, trip.receiver, trip.amount)
      }

      tally.deliveries += 1
      tally.delivered += trip.amount
    }
    :returned if trip.kind is :draw => depot_account(edit depots, trip.giver).drawn -= trip.amount
    :returned => move_cash(edit accounts, trip.giver, trip.amount)
    :lost => tally.lost += trip.amount
  }
}

fn move_cash(edit accounts: Map<Name, Account>, kiosk: Name, amount: Int) {
  claim accounts.values().sum(account => account.moved)
    == (old accounts).values().sum(account => account.moved) + amount
  claim every other: Name {
    other == kiosk or accounts.get(other) == (old accounts).get(other)
  }

  claim (old accounts).get(kiosk) is some(was)
    and accounts.get(kiosk) is some(now)
    and now.activity == was.activity
    and now.banking == was.banking
    and now.moved == was.moved + amount

  edit account = accounts.get(kiosk) else panic("a kiosk reports before it's offered a trip")
  account.moved += amount
}
