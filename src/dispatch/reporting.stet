// Reports on trips, disputes and unmet shortages.
part of dispatch

// Returns what has happened since the last call. Call it after `plan`.
pub fn Dispatcher.take_notices(edit self, now: Moment) -> List<Notice> {
  // The trip notices are the whole story of what has changed in the books, one for each event.
  spec events = old @ledger.events
  claim ledger.tells(events, old @ledger.told, @ledger.books())
  claim result.size >= events.size and every at, notice in result {
    match notice {
      :trip(about) => at < events.size and is_about(about, events[at])
      :dispute(_) | :shortage(_) | :summary(_) => at >= events.size
    }
  }

  // Each dispute comes next.
  claim every at, dispute in old @ledger.disputes {
    result.get(events.size + at) == Notice.dispute(dispute)
  }

  var news = @ledger.take_events().map(event => Notice.trip(@describe(event)))
  news += @ledger.take_disputes().map(dispute => Notice.dispute(dispute))

  // A shortage is announced once, and not again each time that its forecast wavers.
  for name in @announced.keys() {
    if @forecast(name, now)?.is_comfortable() == true { @announced.swap_remove(name) }
  }

  for name in @obstacles.keys() {
    if @announced.has(name) { continue }
    outlook = @forecast(name, now) else continue
    news.push(:shortage(@unmet_shortage(name, outlook) else continue))
    @announced.add(name)
  }

  news
}

fn Dispatcher.describe(self, event: Event) -> TripNotice {
  trip = event.trip
  TripNotice {
    event: event.change,
    trip: event.id,
    giver: trip.giver,
    receiver: trip.receiver,
    amount: trip.amount,
    runner: trip.runner(),
    reason: event.reason,
    due: if event.change is :offered | :assigned | :picked_up {
      @timing.deadline(trip)
    } else {
      none
    },
  }
}

// Says how things stand. Call it after `plan`.
pub fn Dispatcher.summary(self, now: Moment) -> Summary {
  var unmet = List<Shortage>(), overflowing = List<Overflow>(), silent = List<Name>()
  for name, _ in @ledger.network.kiosks {
    outlook = @forecast(name, now) else {
      silent.push(name)
      continue
    }

    if @unmet_shortage(name, outlook) is some(shortage) {
      unmet.push(shortage)
    } else if outlook.is_overflowing() {
      overflowing.push(Overflow {
        kiosk: name,
        cash: outlook.cash,
        minutes_left: minutes_left(outlook),
      })
    }
  }

  unmet.sort_by(shortage => (shortage.minutes_left, -shortage.short_by))
  overflowing.sort_by(overflow => overflow.minutes_left)
  open = @ledger.trips.keys().sorted().map(id => {
    trip = @ledger.trip(id)
    OpenTrip {
      trip: id,
      stage: stage_name(trip.stage),
      giver: trip.giver,
      receiver: trip.receiver,
      amount: trip.amount,
      runner: trip.runner(),
    }
  })

  Summary { totals: @ledger.tally, open, unmet, overflowing, silent, depots: @depot_statuses(now) }
}

fn Dispatcher.depot_statuses(self, now: Moment) -> List<DepotStatus>? {
  if @ledger.network.depots.is_empty() { return none }
  @ledger.network.depots.map((depot, _) => {
    account = @ledger.depots.get(depot) else DepotAccount {}
    DepotStatus {
      depot,
      open: account.is_open,
      drawn: account.drawn,
      paid_in: account.paid_in,
      left: @ledger.left(depot, now),
    }
  })
}

// An offer is enough to stop a second one, but a shortage isn't met until a runner has been sent,
// or while that runner is overdue with the cash.
fn Dispatcher.unmet_shortage(self, name: Name, outlook: Forecast) -> Shortage? {
  var firm = copy outlook, delay = Obstacle.runners_busy, is_overdue = false
  for _, trip in @ledger.trips {
    if trip.receiver == name and (trip.runner() is none or trip.is_cash_overdue) {
      firm.incoming -= trip.amount
      if trip.stage is :asking { delay = :awaiting_owners }
      if trip.is_cash_overdue { is_overdue = true }
    }
  }

  if not firm.is_short() { return none }
  Shortage {
    kiosk: name,
    cash: firm.cash,
    short_by: firm.shortfall(),
    minutes_left: minutes_left(firm),
    reason: if is_overdue { :runner_overdue } else { @obstacles.get(name) else delay },
  }
}

fn minutes_left(outlook: Forecast) -> Int {
  (outlook.lasts() else panic("a short or overflowing kiosk isn't steady")) / 1m
}

table stage_name(stage: Stage) -> Str {
  :asking      => "asking"
  :waiting     => "waiting"
  :assigned(_) => "assigned"
  :recalled(_) => "recalled"
  :carrying(_) => "carrying"
}
