// What the dispatcher makes of a kiosk's reports.
part of dispatch

// Returns none for a silent kiosk, which is one with no recent report that can be trusted.
fn Dispatcher.forecast(self, name: Name, now: Moment) -> Forecast? {
  // It rests on the kiosk's own bounds and cash, and counts every open trip.
  claim if result is some(outlook) {
    @ledger.network.kiosks.get(name) is some(listed)
      and identical(outlook.kiosk, listed)
      and @ledger.accounts.get(name) is some(its)
      and outlook.cash == ledger.in_till(its)
      and outlook.outgoing == ledger.uncollected(@ledger.trips, name)
      and outlook.incoming == ledger.on_its_way(@ledger.trips, name)
  }

  kiosk = try @ledger.network.kiosks.get(name)
  account = try @ledger.accounts.get(name)
  age = (now - account.activity.latest.at).abs()  // The worker's own clock may have been set back.
  if account.doubted_at is not none or age > @timing.silent_after { return none }
  Forecast {
    kiosk,
    cash: account.cash(),
    outgoing: @ledger.outgoing(name),
    incoming: @ledger.incoming(name),
    pace: account.activity.pace(),
    age,
    horizon: @timing.horizon,
  }
}
