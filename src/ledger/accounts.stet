// Each kiosk's account, and what its reports do to it.
part of ledger

// A kiosk gets an account with its first report.
pub data Account {
  activity: Activity,
  banking: Banking = Banking {},
  moved: Int = 0,              // what runners have brought, less what they've taken
  doubted_at: Moment? = none,  // the time of its newest report, if that contradicts earlier ones
}

pub fn Account.cash(self) -> Int { @activity.latest.net() + @banking.net() + @moved }

// Returns the reason that the report isn't believed, if there is one. The account may change even
// so.
fn Account.record(edit self, totals: Totals, banking: Banking, now: Moment) -> Rejection? {
  // Even a late report does this, or the kiosk's others would be late until the clock caught up.
  @follow_clock(now)
  recency = @recency(totals.at, now)
  has_fallen = not totals.can_follow(@activity.latest) or not banking.can_follow(@banking)
  if recency is :late or (recency is :tied and has_fallen) { return :old_report }
  if has_fallen {
    @doubted_at = totals.at
    return :totals_fell
  }

  if recency is :newest { @doubted_at = none }
  @activity.add(totals)
  @banking = banking
  none
}

// Records a kiosk's report, and calls off the pickups that it can no longer afford.
pub fn Ledger.report(edit self, report: Report, now: Moment) {
  spec name = report.kiosk
  spec dated = report.at else now

  // The kiosk's cash is what it reported, along with what runners have moved.
  claim if succeeds {
    @accounts.get(name) is some(account)
      and account.activity.latest.taken_in == report.taken_in
      and account.activity.latest.paid_out == report.paid_out
      and account.banking == Banking { banked: report.banked, topped_up: report.topped_up }
      and account.moved == ((old @accounts).get(name)?.moved else 0)
  }

  // No other kiosk's cash changes, and nor does this one's if the report is ignored.
  claim every other: Name {
    if fails or other != name { @reported(other) == (old self).reported(other) }
  }

  // A report from a known kiosk is ignored just if it's late, or one of its totals has gone down.
  claim fails
    == (not @network.kiosks.has(name)
      or (old self).is_late(name, dated, now)
      or ((old @accounts).get(name) is some(was)
        and (report.taken_in < was.activity.latest.taken_in
          or report.paid_out < was.activity.latest.paid_out
          or report.banked < was.banking.banked
          or report.topped_up < was.banking.topped_up)))

  // A late report calls off no trip, and neither raises a doubt nor clears one.
  claim if (old self).is_late(name, dated, now) {
    identical(@trips, old @trips) and @is_doubted(name) == (old self).is_doubted(name)
  }

  // Whatever becomes of this report, any that's dated before it will be late.
  claim every at: Moment {
    if @network.kiosks.has(name) and at < dated and at < now { @is_late(name, at, now) }
  }

  reserve = @network.kiosks.get(report.kiosk)?.reserve else fail Rejection.unknown_kiosk
  totals = Totals { at: made_at(report, now), taken_in: report.taken_in, paid_out: report.paid_out }
  banking = Banking { banked: report.banked, topped_up: report.topped_up }
  var account = @accounts.get(report.kiosk) else Account { activity: Activity.new(totals) }
  rejection = account.record(totals, banking, now)
  if rejection is none { @trim_pickups(report.kiosk, account.cash() - reserve, now) }
  @accounts[report.kiosk] = account
  if rejection is some(reason) { fail reason }
}

// Calls off a giver's pickups until they come to no more than it can afford, or none can be.
fn Ledger.trim_pickups(edit self, giver: Name, affordable: Int, now: Moment) {
  while @outgoing(giver) > affordable {
    id = @easiest_to_call_off(giver) else break
    @call_off(id, :giver_needs_cash, now)
  }
}

// Chooses a trip with no runner if there is one, and the newest of those.
fn Ledger.easiest_to_call_off(self, giver: Name) -> TripId? {
  claim match result {
    some(id) => @trips.get(id) is some(trip) and trip.is_requested()
    none => every _, trip in @trips { not (trip.giver == giver and trip.is_requested()) }
  }

  requested =
    @trips.entry_list().filter(entry => entry.value.giver == giver and entry.value.is_requested())
  requested.max_by(entry => (entry.value.stage is not :assigned(_), entry.key))?.key
}
