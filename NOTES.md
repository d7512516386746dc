# Notes

## Open questions
- SPEC.md doesn't say how owners and runners are reached. The worker reads and writes JSON lines,
  and leaves SMS, and checking who sent a message, to a gateway in front of it.
- Can kiosks report running totals of the notes that they've taken in and paid out? The worker
  assumes so. A count of the till wouldn't say whether it was made before or after a runner's visit.

## Rules that must always hold
1. My kiosk is never asked for cash that would take it below its reserve, counting the pickups that
   it has already promised.
2. Cash that's already on its way to my kiosk counts against its shortage, so I'm not sent it twice.
3. As a runner, I'm never assigned more than the carrying limit.
4. No runner is sent until both owners have agreed.
5. Every shilling that leaves a kiosk with a runner is accounted for: it's still with the runner, or
   it was delivered, returned or reported lost.
6. A restart forgets no promise.
