// How far the worker looks ahead, and how long it waits for people.
import ./trips { Trip }

pub type Period = Duration where 1s <= it <= 24h, "must be from 1s to 24h"

pub data Timing {
  horizon: Period = 1h,          // how far ahead to forecast
  answer_within: Period = 5m,    // how long owners have to agree
  assign_within: Period = 1h,    // how long an agreed trip may wait for a runner
  pickup_within: Period = 45m,   // how long a runner has to confirm the pickup
  deliver_within: Period = 45m,  // how long a runner then has to confirm the delivery
  silent_after: Period = 30m,    // how long a kiosk's report is trusted
  pause: Period = 30m,           // how long to leave someone alone after a refusal or silence
}

pub fn Timing.deadline(self, trip: Trip) -> Moment {
  allowed = match trip.stage {
    :asking => @answer_within
    :waiting => @assign_within
    :assigned(_) => @pickup_within
    :recalled(_) | :carrying(_) => @deliver_within
  }

  trip.since + allowed
}
