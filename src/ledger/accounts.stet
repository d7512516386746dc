// Each kiosk's account, and what its reports do to it.
part of ledger

// A kiosk gets an account with its first report.
pub data Account {
  activity: Activity,
  banking: Banking = Banking {},
  moved: Int = 0,              // what runners have brought, less what they've taken
  doubted_at: Moment? = none,  // the time of its newest report, if that contradicts earlier ones
}

pub fn Account.cash(self) -> Int { @activity.latest.net() + @banking.net() + @moved }

// When the newest report was made, whether or not it was believed.
fn Account.newest_at(self) -> Moment {
  max(@activity.latest.at, @doubted_at else @activity.latest.at)
}

// If the worker's clock has been set back past the newest report, no time has passed since that.
fn Account.follow_clock(edit self, now: Moment) {
  gap = @newest_at() - now
  if gap <= 0s { return }
  @activity = @activity.earlier_by(gap)
  if @doubted_at is some(at) { @doubted_at = at - gap }
}

// Records a kiosk's report, and calls off the pickups that it can no longer afford.
pub fn Ledger.report(edit self, name: Name, totals: Totals, banking: Banking, now: Moment) {
  // The kiosk's cash is what it reported, along with what runners have moved.
  claim if succeeds {
    @accounts.get(name) is some(account)
      and account.activity.latest.taken_in == totals.taken_in
      and account.activity.latest.paid_out == totals.paid_out
      and account.banking == banking
      and account.moved == ((old @accounts).get(name)?.moved else 0)
  }

  // No other kiosk's cash changes, and nor does this one's if the report is ignored.
  claim every other: Name {
    if fails or other != name { @reported(other) == (old self).reported(other) }
  }

  // A report from a known kiosk is ignored just if it's late, or one of its totals has gone down.
  claim fails
    == (not @network.kiosks.has(name)
      or (old self).is_late(name, totals.at, now)
      or ((old @accounts).get(name) is some(was)
        and (totals.taken_in < was.activity.latest.taken_in
          or totals.paid_out < was.activity.latest.paid_out
          or banking.banked < was.banking.banked
          or banking.topped_up < was.banking.topped_up)))

  // A late report calls off no trip, and neither raises a doubt nor clears one.
  claim if (old self).is_late(name, totals.at, now) {
    identical(@trips, old @trips) and @is_doubted(name) == (old self).is_doubted(name)
  }

  // Whatever becomes of this report, any that's dated before it will be late.
  claim every at: Moment {
    if @network.kiosks.has(name) and at < totals.at <= now { @is_late(name, at, now) }
  }

  reserve = @network.kiosks.get(name)?.reserve else fail Rejection.unknown_kiosk
  var account = @accounts.get(name) else Account { activity: Activity.new(totals) }
  account.follow_clock(now)
  if totals.at < account.newest_at() {
    // It has to follow the clock even so, or its dated reports would be late until that caught up.
    @accounts[name] = account
    fail Rejection.old_report
  }

  // Reports that are dated by their arrival come in order, even if they come together.
  is_newest = totals.at > account.newest_at() or totals.at >= now
  if not totals.can_follow(account.activity.latest) or not banking.can_follow(account.banking) {
    if not is_newest { fail Rejection.old_report }
    @accounts[name] = Account { ..account, doubted_at: totals.at }
    fail Rejection.totals_fell
  }

  if is_newest { account.doubted_at = none }
  account.activity.add(totals)
  account.banking = banking
  while account.cash() - @outgoing(name) < reserve {
    id = @easiest_to_call_off(name) else break
    @call_off(id, :giver_needs_cash, now)
  }

  @accounts[name] = account
}

// Chooses a trip with no runner if there is one, and the newest of those.
fn Ledger.easiest_to_call_off(self, giver: Name) -> TripId? {
  claim match result {
    some(id) => @trips.get(id) is some(trip) and trip.is_requested()
    none => every _, trip in @trips { not (trip.giver == giver and trip.is_requested()) }
  }

  requested =
    @trips.entry_list().filter(entry => entry.value.giver == giver and entry.value.is_requested())
  requested.max_by(entry => (entry.value.stage is not :assigned(_), entry.key))?.key
}
