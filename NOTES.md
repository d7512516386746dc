# Notes

## Open questions
- **Just after the worker's clock is set back, is a report that's dated in the past late?** It may be an old
  slip, or a prompt report that was dated by the same clock. An older report must never overrule the newest,
  so it's ignored. The newest then counts as made at that moment, so the kiosk's next report is believed.

## Rules that must always hold
1. My kiosk is never asked for cash that would take it below its reserve, counting the pickups that
   it has already promised.
2. Cash that's already on its way to my kiosk counts against its shortage, so I'm not sent it twice.
   Cash that's been picked up counts against new offers, however late it is.
3. As a runner, I'm never assigned more than the carrying limit.
4. No runner is sent until both owners have agreed.
5. Every shilling that leaves a kiosk or a depot with a runner is accounted for: it's still with the
   runner, or it was delivered, returned or reported lost. It's counted once, even when lost cash turns up.
   If its runner had declined the trip, the operator is told, and has to put the books right.
6. A restart forgets no promise.
7. Banking changes my kiosk's cash, and never its pace.
8. No draw is offered that would take my depot past its limit in any 24 hours, counting those already
   promised.
9. A deposit never takes a runner while an agreed trip to a kiosk waits for one.
10. Every new offer is a whole number of bundles, and is less than one bundle from what it would have
    been without rounding. Rounding up never takes a giver into the lowest quarter of its range.
11. An older report never overrules my kiosk's newest.
12. In a recording, no trip waits for a runner who's free to take it.
13. A stop by signal loses no whole line, however slow the gateway.

## Other rules
- A kiosk's pace is its customers' net flow over the 20 to 40 minutes before its last report, as if
  trade were even between reports. The forecast knows nothing of opening hours or paydays.
- If a report arrives before the time of its kiosk's last, the worker's clock has been set back. No time
  is taken to have passed between the two, and the pace keeps the trade that it rests on.
- Only an overflowing kiosk is asked to give. Trips aim for the middle of each kiosk's range, and an
  offer leaves the giver at least a quarter of that range above its reserve, even once it's rounded.
- An offer is rounded up to whole bundles, even past the middle of a kiosk's range. It's rounded down if
  rounding up would pass the carrying limit, a depot's limit, the receiver's ceiling or the giver's quarter.
  Its giver and receiver are chosen before that, even if another could have sent the larger amount.
- The kiosk that will run short soonest chooses first. It gets the partner that can send the most of
  what it wants, and the nearest of those, in a straight line.
- Cash is on its way from the offer until its trip closes or is recalled.
- A runner has one trip at a time, and sets out from their last stop. No offer is made to a short
  kiosk while as many trips to kiosks are lined up as there are runners. Runners have no shifts.
- A trip is for its whole amount. Either owner may refuse it until the pickup.
- For the length of `--pause`: a giver who refused isn't asked to give, a receiver who refused isn't
  offered that partner, an owner who didn't answer is asked nothing, and a runner who declined gets
  no trip. So a depot that refused a draw still takes deposits, and one that refused a deposit still
  gives, and takes other kiosks' deposits.
- Before the pickup, a trip is called off if its time runs out, either kiosk goes silent, the giver
  would be short, or the receiver has recovered to a quarter of its range or would overflow. A receiver
  that's still forecast to be short keeps its trips, even if they'd take it past its ceiling.
- A kiosk draws only if no kiosk can send it `min_trip`, even if a depot could send more. A deposit that
  has been offered isn't called off to free its cash for a neighbor that then runs short.
- A draw's 24 hours run from when the worker reads its pickup, or the word that implies it, and end at
  exactly 24 hours, even if the runner still has the cash.
- A kiosk's low point leaves out cash that's on its way to it, and counts a recalled pickup as promised.
- Closing a depot leaves cash that's on the road to be delivered or returned, even to that depot.
- A recalled trip holds its runner, and the giver's cash, until that runner answers. A late pickup is
  believed, and a delivery implies its pickup. For a runner who never answers, the operator sends
  `decline` or `lost` in their name. A replacement doesn't wait for that answer.
- A kiosk is silent if its last report is older than `--silent-after`, or its newest has a total that
  went down. A report that has no date, or one in the future, counts as made when it arrived, and so
  as the newest.
- A report that's dated before its kiosk's newest is logged and ignored, whatever its totals, even if the
  newest wasn't believed. It doesn't make the kiosk silent. One with the same date as the newest is believed
  unless a total is down, and neither makes the kiosk silent nor ends its silence.
- A shortage is announced once, until the kiosk recovers or is offered enough to. The summary lists
  it as unmet until a runner has been sent with enough, and never as overflowing too. An overdue
  runner alone brings no announcement.
- An `accept`, `refuse` or `decline` counts from when the worker reads it, and time limits run on
  while the worker is stopped. If its trip's time has run out, the trip is called off first. So an
  `accept` that's read at or after the offer's `due` is ignored, and a late `decline` only confirms
  the recall. A runner's word on where the cash is counts while their trip is open, however late.
- The worker reads a message when it takes it from its input, however long the gateway then holds it up.
  That's also when a report arrives, to within a second. It stops reading while 4,096 messages are waiting.
- The seven days after a `lost` or a `decline` run from when the worker reads it, and a repeat doesn't
  restart them. A `dispute` is written after the trip notices that have the same `at`.
- Any other reply about a closed trip or from the wrong sender, and a `refuse` or `decline` after the
  pickup, are logged on standard error and ignored.
- In a recording, a reply counts if the lines before it lead to its question, though that notice
  hasn't been written yet. From a pipe, a reply that's taken up before its question is ignored.
- In a recording, a trip that can have a runner gets one before the next line is read. Reports that come
  together are weighed together. A trip that's about to be called off can't have one, and rule 9 still holds.
- A runner who has the cash, or hasn't answered a recall, is reported `overdue` each time that
  `--deliver-within` passes.
- If a report leaves a giver below its reserve after its pickups, its trips with no runner are called
  off first, the newest first.
- A reply names only its trip, so one that's mistyped or sent again can answer a newer question.
- After a signal, a line that has been begun gets 3 s to end, and is otherwise logged as skipped.
  Later lines stay in their pipe for the next run. The gateway then gets 3 s to take the notices, and the
  rest are owed. The next run writes those first, including the last summary.
- The network file is read at the start. The worker won't start if an edit drops a kiosk, a depot or
  a runner that has an open trip, or puts an open trip past a reserve or the carrying limit. Giving a
  kiosk's name to a depot counts as dropping the kiosk, and likewise the other way.
- A depot that's dropped and later put back is as it was: open or closed, with its totals and the draws
  that still count against its limit.
- No amount or running total may exceed a trillion shillings.
