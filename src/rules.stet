// The terms that the dispatcher's claims use. They share no code with what they check.
part of dispatch

// The open trip whose own runner says, in this message, where its cash is.
spec fn confirmed_trip(books: Ledger, message: Message) -> Trip? {
  match message {
    :picked_up(reply) | :delivered(reply) | :returned(reply) | :lost(reply) => {
      trip = try books.trips.get(reply.trip)
      match trip.stage {
        :assigned(runner) | :recalled(runner) | :carrying(runner) if runner == reply.runner => trip
        else => none
      }
    }
    :report(_) | :accept(_) | :refuse(_) | :decline(_) => none
  }
}

// What a runner's confirmation adds to a kiosk's cash. Each kind implies the pickup, which leaves
// the giver just once. A delivery reaches the receiver, and a return reaches the giver.
spec fn gain(kiosk: Name, trip: Trip, confirmation: Message) -> Int {
  amount_if(kiosk == trip.receiver and confirmation is :delivered(_), trip)
    + amount_if(kiosk == trip.giver and confirmation is :returned(_), trip)
    - amount_if(kiosk == trip.giver and trip.stage is not :carrying(_), trip)
}

spec fn amount_if(counts: Bool, trip: Trip) -> Int {
  if counts { trip.amount } else { 0 }
}
