// Settles when a report was made, and whether it's its kiosk's newest. `now` is when it arrived.
part of ledger

// A kiosk's clock may be fast, but no report was made after it arrived.
fn made_at(report: Report, now: Moment) -> Moment { min(report.at else now, now) }

// When the newest report was made, whether or not it was believed.
fn Account.newest_at(self) -> Moment {
  max(@activity.latest.at, @doubted_at else @activity.latest.at)
}

// If the worker's clock has been set back past the newest report, no time has passed since that.
fn Account.follow_clock(edit self, now: Moment) {
  gap = @newest_at() - now
  if gap <= 0s { return }
  @activity = @activity.earlier_by(gap)
  if @doubted_at is some(at) { @doubted_at = at - gap }
}

// Whether a report was made before its kiosk's newest, at the same time or after it.
type Recency = late | tied | newest

fn Account.recency(self, at: Moment, now: Moment) -> Recency {
  if at < @newest_at() { return :late }

  // Reports that are dated by their arrival come in order, even if they come together.
  if at > @newest_at() or at == now { :newest } else { :tied }
}
