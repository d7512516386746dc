# Notes

## Rules that must always hold
- **Reserves.** My kiosk is never asked for cash that would take it below its reserve, counting the pickups
  that it has already promised.
- **Cash on its way.** Cash counts against my kiosk's shortage from its offer until its trip closes or is
  recalled, so I'm not sent it twice. Once it's picked up, it counts against new offers however late it is.
- **The carrying limit.** As a runner, I'm never assigned more than the carrying limit.
- **Consent.** No runner is sent until both owners have agreed.
- **Every shilling.** Cash that leaves a kiosk or a depot with a runner is accounted for: it's still with the
  runner, or it was delivered, returned or reported lost. It's counted once, even when lost cash turns up.
  If its runner had declined the trip, the operator is told, and has to put the books right.
- **Restarts.** A restart forgets no promise.
- **Banking.** Banking changes my kiosk's cash, and never its pace.
- **The daily limit.** No draw is offered that would take my depot past its limit in any 24 hours, counting
  those already promised.
- **Shortages first.** A deposit never takes a runner while an agreed trip to a kiosk waits for one.
- **Bundles.** Every new offer is a whole number of bundles, and is less than one bundle from what it would
  have been without rounding. Rounding up never takes a giver into the lowest quarter of its range.
- **Late reports.** An older report never overrules my kiosk's newest.
- **Recordings.** In a recording, no trip waits for a runner who's free to take it.
- **Stops.** A stop by signal loses no whole line, however slow the gateway.

## Other rules
These are the ones that neither SPEC.md nor README.md gives.

### Reports
- A kiosk's pace is its customers' net flow over the 20 to 40 minutes before its last report, as if
  trade were even between reports. The forecast knows nothing of opening hours or paydays.
- If a report arrives before the time of its kiosk's newest, the worker's clock has been set back. No time
  is taken to have passed between the two. So if the report is dated in the past, it's ignored, since it
  can't be told from an old slip, and the kiosk's next report is believed.
- A kiosk is silent if its last report is older than `--silent-after`, or its newest has a total that went
  down. A report with the same date as the newest, like an older one, neither starts nor ends that doubt.

### Offers
- Only an overflowing kiosk is asked to give, and trips aim for the middle of each kiosk's range.
- The kiosk that will run short soonest chooses first. It gets the partner that can send the most of what
  it wants, and the nearest of those, in a straight line. It draws only if no kiosk can send it `min_trip`,
  even if a depot could send more.
- No offer is made to a short kiosk while as many trips to kiosks are lined up as there are runners.
- For the length of `--pause`: a giver who refused isn't asked to give, a receiver who refused isn't
  offered that partner, an owner who didn't answer is asked nothing, and a runner who declined gets
  no trip. So a depot that refused a draw still takes deposits, and one that refused a deposit still
  gives, and takes other kiosks' deposits.

### Trips
- A trip is for its whole amount. A runner has one at a time, sets out from their last stop, and has no shifts.
- Before the pickup, a trip is called off if either owner refuses it, its time runs out, either kiosk goes
  silent, the giver would be short, or the receiver has recovered to a quarter of its range or would overflow.
  A receiver that's still forecast to be short keeps its trips, even if they'd take it past its ceiling. If a
  report leaves a giver below its reserve after its pickups, its trips with no runner go first, the newest first.
- A recalled trip holds its runner until they answer, and the giver's cash still counts as promised. For a
  runner who never answers, the operator sends `decline` or `lost` in their name.
- Closing a depot leaves cash that's on the road to be delivered or returned, even to that depot.

### Replies
- Time limits run on while the worker is stopped. If a trip's time has run out when an `accept`, `refuse`
  or `decline` is read, the trip is called off first, so a late `decline` only confirms the recall.
- A runner's word on where the cash is counts while their trip is open, however late, and a delivery, a
  return or a loss implies its pickup.
- A draw's 24 hours, and the seven days after a `lost` or a `decline`, run from when the worker reads the
  word. A repeat doesn't restart them, and the 24 hours end on time even if the runner still has the cash.
- A reply about a closed trip or from the wrong sender, and a `refuse` or `decline` after the pickup, are
  logged and ignored, unless a runner is taking back their word.
- A reply names only its trip, so one that's mistyped or sent again can answer a newer question.

### Notices
- A shortage is announced once, until the kiosk recovers or is offered enough to. The summary lists
  it as unmet until a runner has been sent with enough, and never as overflowing too.
- A runner who has the cash, or hasn't answered a recall, is reported `overdue` each time that
  `--deliver-within` passes. That alone brings no `shortage`.
- A `dispute` is written after the trip notices that have the same `at`.

### Starting and stopping
- The network file is read at the start. The worker won't start if an edit drops a kiosk, a depot or
  a runner that has an open trip, or puts an open trip past a reserve or the carrying limit. Giving a
  kiosk's name to a depot counts as dropping the kiosk, and likewise the other way.
- A depot that's dropped and later put back is as it was: open or closed, with its totals and the draws
  that still count against its limit.
- After a signal, a line that has been begun gets 3 s to end, and is otherwise logged as skipped.
- No amount or running total may exceed a trillion shillings.
