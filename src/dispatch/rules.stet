// The terms that the dispatcher's claims use, and a rule that compares two of its calls.
part of dispatch

// Whether a kiosk is short even with all the cash that's on its way, and this much more would lift
// its lowest point less than a bundle past the middle of its range.
spec fn still_needs(
  books: Ledger,
  name: Name,
  amount: Int,
  now: Moment,
  horizon: Duration,
) -> Bool {
  kiosk = books.network.kiosks.get(name) else return false
  account = books.accounts.get(name) else return false
  lowest = ledger.in_till(account)
    - ledger.uncollected(books.trips, name)
    + ledger.on_its_way(books.trips, name)
    + min(expected_trade(account, now, horizon), 0)
  lowest < kiosk.reserve
    and amount > 0
    and lowest + amount < (kiosk.reserve + kiosk.ceiling) / 2 + books.network.bundle
}

// Whether a kiosk's low point is above its ceiling, and paying in this much would take it less
// than a bundle below the middle of its range.
spec fn still_overflows(
  books: Ledger,
  name: Name,
  amount: Int,
  now: Moment,
  horizon: Duration,
) -> Bool {
  kiosk = books.network.kiosks.get(name) else return false
  account = books.accounts.get(name) else return false
  lowest = ledger.in_till(account)
    - ledger.uncollected(books.trips, name)
    + min(expected_trade(account, now, horizon), 0)
  lowest > kiosk.ceiling
    and amount > 0
    and lowest - amount > (kiosk.reserve + kiosk.ceiling) / 2 - books.network.bundle
}

// Whether a kiosk that gives this much is still a quarter of the way up its range, both in its till
// and at the horizon. A deposit can't count on cash that's on its way.
spec fn keeps_a_quarter(
  books: Ledger,
  name: Name,
  amount: Int,
  kind: Kind,
  now: Moment,
  horizon: Duration,
) -> Bool {
  kiosk = books.network.kiosks.get(name) else return false
  account = books.accounts.get(name) else return false
  quarter = (kiosk.reserve + (kiosk.reserve + kiosk.ceiling) / 2) / 2
  kept = ledger.in_till(account) - ledger.uncollected(books.trips, name) - amount
  coming = if kind is :deposit { 0 } else { ledger.on_its_way(books.trips, name) }
  kept >= quarter and kept + coming + expected_trade(account, now, horizon) >= quarter
}

// What customers will add between a kiosk's last report and the horizon. The pace is only tested.
spec fn expected_trade(account: ledger.Account, now: Moment, horizon: Duration) -> Int {
  account.activity.pace() * ((now - account.activity.latest.at).abs() + horizon).seconds() / 3600
}

spec fn is_acceptance(message: Message, id: TripId, kiosk: Name) -> Bool {
  message is :accept(reply) and reply.trip == id and reply.kiosk == kiosk
}

// The open trip whose own runner says, in this message, where its cash is.
spec fn confirmed_trip(books: Ledger, message: Message) -> Trip? {
  match message {
    :picked_up(reply) | :delivered(reply) | :returned(reply) | :lost(reply) => {
      trip = try books.trips.get(reply.trip)
      match trip.stage {
        :assigned(runner) | :recalled(runner) | :carrying(runner) if runner == reply.runner => trip
        else => none
      }
    }
    :report(_) | :accept(_) | :refuse(_) | :decline(_) | :open(_) | :close(_) => none
  }
}

// The trip whose runner reported its cash lost less than seven days ago, and now hands it in.
spec fn found_trip(books: Ledger, message: Message, now: Moment) -> Trip? {
  match message {
    :delivered(reply) | :returned(reply) => {
      trip = try books.losses.get(reply.trip)
      if trip.runner() == reply.runner and now - trip.since < 168h { trip } else { none }
    }
    else => none
  }
}

// The dispute that a message raises, if its runner declined the trip less than seven days ago and
// hasn't said this since.
spec fn dispute_for(books: Ledger, message: Message, now: Moment) -> Dispute? {
  (reply, said) = try message.confirmation()
  decline = try books.declines.get((reply.trip, reply.runner))
  if now - decline.trip.since >= 168h or decline.disputed.has(said) { return none }
  Trip { giver, receiver, amount, .. } = decline.trip
  Dispute { trip: reply.trip, giver, receiver, amount, runner: reply.runner, said }
}

// A delivery reaches the receiver, and a return reaches the giver.
spec fn gain(till: Till, trip: Trip, confirmation: Message) -> Int {
  amount_if(till == ledger.destination(trip) and confirmation is :delivered(_), trip)
    + amount_if(till == ledger.source(trip) and confirmation is :returned(_), trip)
}

// Each kind of confirmation implies the pickup, which leaves the giver just once.
spec fn pickup(till: Till, trip: Trip) -> Int {
  amount_if(till == ledger.source(trip) and trip.stage is not :carrying(_), trip)
}

spec fn amount_if(counts: Bool, trip: Trip) -> Int {
  if counts { trip.amount } else { 0 }
}

spec fn is_about(notice: TripNotice, event: Event) -> Bool {
  notice.event == event.change
    and notice.trip == event.id
    and notice.giver == event.trip.giver
    and notice.receiver == event.trip.receiver
    and notice.amount == event.trip.amount
    and notice.runner == event.trip.runner()
    and notice.reason == event.reason
}

// Banking never counts in a pace. If two reports differ only in their banking, and both are
// believed, they leave the kiosk with the same activity, which is all that its pace comes from.
pub fn banking_leaves_the_pace(
  desk: Dispatcher,
  report: Report,
  other: Banking,
  now: Moment,
) -> Bool {
  claim result

  var one = copy desk, another = copy desk
  one.receive(:report(report), now) catch _ { return true }
  another.receive(
    :report(Report { ..report, banked: other.banked, topped_up: other.topped_up }),
    now,
  ) catch _ {
    return true
  }

  one.ledger.accounts.get(report.kiosk)?.activity
    == another.ledger.accounts.get(report.kiosk)?.activity
}
