# Cash Runner Dispatch

Mobile money kiosks pay out and take in banknotes, so some run dry while others hold too many. This
worker reads their reports, forecasts which will run short or overflow, and pairs nearby kiosks with
opposite needs. It asks both owners to agree, sends the nearest free runner with the cash, and pairs
them again after a refusal, silence or a change in demand. When the kiosks all need the same thing,
runners draw cash from a bank branch, or pay it into one.

The worker reads *messages* and writes *notices*, each as one line of JSON. It doesn't contact anyone
itself. That's the job of a *gateway*, a program of yours that sends each notice on to the people it's
for, perhaps by SMS, and turns their answers into messages. The worker keeps its *books*, the record of
each kiosk's cash and each open trip, in a state folder, so the next run carries on from the last.

## Try it
Build the worker, and give it a network of three kiosks and a morning's messages:

    stet build
    tmp/main --network demo/nairobi.json --state tmp/books demo/morning.jsonl

In [demo/morning.jsonl](demo/morning.jsonl), Gikomba has too much cash, and Ngara and Kibera have too
little. The worker writes these notices, which are shown without their times, `at` and `due`:

    {"type":"trip","event":"offered","trip":1,"giver":"gikomba","receiver":"ngara","amount":34000}
    {"type":"trip","event":"agreed","trip":1,"giver":"gikomba","receiver":"ngara","amount":34000}
    {"type":"trip","event":"assigned","trip":1,"giver":"gikomba","receiver":"ngara","amount":34000,"runner":"otieno"}
    {"type":"trip","event":"picked_up","trip":1,"giver":"gikomba","receiver":"ngara","amount":34000,"runner":"otieno"}
    {"type":"trip","event":"delivered","trip":1,"giver":"gikomba","receiver":"ngara","amount":34000,"runner":"otieno"}
    {"type":"shortage","kiosk":"kibera","cash":4000,"short_by":6000,"minutes_left":0,"reason":"no_partner"}
    {"type":"summary","totals":{"deliveries":1,"delivered":34000,"lost":0},"open":[],"unmet":[{"kiosk":"kibera","cash":4000,"short_by":6000,"minutes_left":0,"reason":"no_partner"}],"overflowing":[],"silent":[]}

Otieno has carried 34,000 shillings from Gikomba to Ngara, and Kibera has no partner nearby. The books
now remember all that, so remove tmp/books before you run it again.

## Running it in service
Give the worker its messages on standard input, or on any number of named pipes, which it reads at the
same time. Have the gateway read the notices from its standard output. The worker believes its input, so
the gateway has to check who sent each message. `--help` lists the time limits that you can set.

The worker runs until all of its input has ended or it gets a signal. A pipe ends for good when its last
writer closes it, so hold each one open if its writer may restart. If any other input is still open then,
a line on standard error says which pipe has ended. The worker exits with 1 if it skipped a damaged line,
and with 2 if it couldn't go on.

- **A slow gateway.** A message counts from when the worker takes it from its input, however far behind
  the gateway is with the notices. For a report, that's to within a second.
- **Stopping.** After a signal, every whole line is in the books or still in its pipe. The gateway gets 3 s
  more to take the notices, and the next run begins by writing those that it didn't take, in order. A signal
  gives the worker 10 s in all, and a second Ctrl-C or a kill is a crash.
- **Recordings.** A reply from a pipe is ignored if it comes before its question. But a plain file, even
  after `<`, is taken for a recording, in which a reply counts if the lines before it lead to its question.
  A recording doesn't show where time passed, so a trip that can have a runner gets one before the next line
  is read, and reports that come together are weighed together.

## The network
The network file lists the kiosks, the runners and any depots. [demo/payday.json](demo/payday.json) has
every field but `bundle`. Amounts are whole shillings.

A kiosk is short if it's below its `reserve` or will be within the hour, and overflows likewise above
its `ceiling`. Partners are at most `nearby_km` apart (3 by default), and a trip carries from `min_trip`
(1,000 by default) to `carry_limit`.

## Messages in
Each line is one JSON object, as in [demo/morning.jsonl](demo/morning.jsonl).

| `type` | Fields | Meaning |
|-|-|-|
| `report` | `kiosk`, `taken_in`, `paid_out`, `banked`, `topped_up`, `at` | The kiosk's running totals |
| `accept`, `refuse` | `trip`, `kiosk` | An owner's or a clerk's answer. An offer lapses unless both `accept`s are read before its `due` |
| `picked_up`, `delivered` | `trip`, `runner` | A runner's confirmation |
| `decline` | `trip`, `runner` | The runner has no cash and won't go. This also confirms a recall |
| `returned`, `lost` | `trip`, `runner` | The cash went back to the giver, or is gone |
| `open`, `close` | `depot` | A depot opens or closes. A repeat changes nothing |

The totals count **all notes since the kiosk joined, apart from runners' visits**. `taken_in` and
`paid_out` are its customers', and set its pace. Its first report can count its opening cash as taken
in. `banked` and `topped_up` are cash that left or entered the till in any other way. They change its
cash and never its pace, and one that's left out is 0. No total may go down, so once one of those two
is used, every report has to carry it. To correct a kiosk's cash, raise `banked` or `topped_up`.

`at` is an RFC 3339 time, and can be left out if reports arrive promptly and in order. A report that has no
date, or one in the future, counts as made when it arrived. One that's dated before its kiosk's newest is
logged and ignored, whatever its totals. One with the same date is believed, unless a total has gone down.

## Notices out
Each line is one JSON object, with a `type` and the time `at`. After a crash, the last ones may be
written again.

| `type` | For | Meaning |
|-|-|-|
| `trip` | Its `giver`, `receiver` and `runner` | Its `event` is `offered`, `agreed`, `assigned`, `declined`, `picked_up`, `overdue` or `recalled`, and at last `delivered`, `returned`, `lost` or `canceled`. Lost cash may yet be `delivered` or `returned`. It may have a `reason`, or the time that a reply is `due` |
| `dispute` | The operator | A `runner` who declined a `trip` has since `said` that they handled its cash. It has the `giver`, `receiver` and `amount` |
| `shortage` | The operator | A kiosk is short and can't be offered enough: by how much, how soon and why |
| `summary` | The operator | Every 15 minutes and at the end: `totals`, `open` trips, `unmet` shortages, `overflowing` and `silent` kiosks, and any `depots` |

Each of the summary's `depots` has its name in `depot`, whether it's `open`, all that has been `drawn`
from it less returns, all that has been `paid_in`, and what's `left` of its limit. `totals` counts
draws and deposits like any other trips.

A pickup after a recall is believed, but may take the giver's reserve or send cash twice. So its
`picked_up` notice has the reason `after_recall`, even if it was only implied by a later message.

Once a trip has been reported `overdue` after its pickup, `unmet` and `shortage` leave its cash out of
their figures, and a receiver that's then short has the reason `runner_overdue`. The cash still counts
against new offers, so none is sent in its place until the trip closes.

## When a runner takes back their word
For seven days after a `lost`, that runner's `delivered` or `returned` for the trip still counts, once.
The amount comes off the `lost` total, and they keep any newer trip. If the cash turns up any later,
have the kiosk that got it raise its `topped_up`.

For seven days after a `decline`, even one that confirms a recall, that runner's `picked_up`,
`delivered`, `returned` or `lost` for the trip writes a `dispute`, once for each type. The worker can't
know which word is true, so **no cash moves and no trip changes, and the books may be wrong until you
put them right.** After the seven days such a message is only logged. The decline is forgotten if the
trip is assigned to that runner again. To settle a dispute, find out where the cash went:
1. If the runner took it and the trip is still open, have an owner `refuse` it, so that it isn't
   collected twice.
2. If the cash left the giver, have the giver add the amount to its `banked`.
3. If it then reached either kiosk, have that one add the amount to its `topped_up`.

The summary's `totals` won't count that cash. A depot has no such totals to raise, so its `drawn`,
`paid_in` and `left` won't count it either. If it did leave a depot, lower that depot's limit by the
amount for a day.

Losses and declines are remembered across a restart, unless the network has dropped one of the trip's
kiosks, its depot or that runner. Books from a build that didn't remember them open without any, and
their trips count as overdue from their next `overdue` notice.

## Depots
A network may have `depots`, such as bank branches. Each has a `place`, a `reach_km` and a
`daily_limit`, and a name that no kiosk has. It's a trip's `giver` (a draw) or `receiver` (a deposit),
for kiosks within its reach, whatever `nearby_km` is. It sends no reports. Its clerk answers as an owner
does, with its name in `kiosk`, and a trip's other rules all hold.

- **Opening.** A depot gets no offers until it sends `open`. Its `close` calls off its trips that
  haven't been picked up, with the reason `depot_closed`.
- **Draws.** A short kiosk that has no partner draws what it wants from the depot that can send the
  most, and the nearest of those. If only daily limits prevent that, its reason is `depot_limit`.
- **The daily limit.** A draw counts from its offer until it's canceled, or until 24 hours after its
  pickup. Deposits, returns and losses give nothing back, and lowering a limit only stops new offers.
- **Deposits.** A kiosk's low point is its cash, less its promised pickups and any fall that's forecast.
  If that's above its ceiling, it's offered a deposit at the nearest depot, to bring it to the middle of
  its range. The kiosk that's furthest above goes first. Until its pickup, a deposit is
  `no_longer_needed` if the low point falls below a quarter of the way up the range.
- **Shortages come first.** A deposit is offered only while free, unpaused runners outnumber the trips
  that have none. It gets a runner only when no agreed trip to a kiosk is waiting for one. Once it's
  offered, though, its cash is promised, and it isn't called off for a neighbor that then runs short.

Remaining ties go by the network's order. Once a build with depots has saved the books, an earlier build
refuses them, so keep a copy if you may roll back.

### A payday
In [demo/payday.jsonl](demo/payday.jsonl), all three kiosks are short, and Equity has 60,000 a day to give.

    tmp/main --network demo/payday.json --state tmp/payday demo/payday.jsonl

That writes these notices, shown here without their `at` and `due`. Remove tmp/payday to see them again.

    {"type":"trip","event":"offered","trip":1,"giver":"equity","receiver":"kibera","amount":38000}
    {"type":"trip","event":"offered","trip":2,"giver":"equity","receiver":"ngara","amount":22000}
    {"type":"trip","event":"agreed","trip":1,"giver":"equity","receiver":"kibera","amount":38000}
    {"type":"trip","event":"assigned","trip":1,"giver":"equity","receiver":"kibera","amount":38000,"runner":"otieno"}
    {"type":"trip","event":"agreed","trip":2,"giver":"equity","receiver":"ngara","amount":22000}
    {"type":"trip","event":"assigned","trip":2,"giver":"equity","receiver":"ngara","amount":22000,"runner":"wanjiru"}
    {"type":"trip","event":"picked_up","trip":1,"giver":"equity","receiver":"kibera","amount":38000,"runner":"otieno"}
    {"type":"trip","event":"picked_up","trip":2,"giver":"equity","receiver":"ngara","amount":22000,"runner":"wanjiru"}
    {"type":"trip","event":"delivered","trip":1,"giver":"equity","receiver":"kibera","amount":38000,"runner":"otieno"}
    {"type":"trip","event":"delivered","trip":2,"giver":"equity","receiver":"ngara","amount":22000,"runner":"wanjiru"}
    {"type":"shortage","kiosk":"gikomba","cash":18000,"short_by":2000,"minutes_left":0,"reason":"depot_limit"}
    {"type":"summary","totals":{"deliveries":2,"delivered":60000,"lost":0},"open":[],"unmet":[{"kiosk":"gikomba","cash":18000,"short_by":2000,"minutes_left":0,"reason":"depot_limit"}],"overflowing":[],"silent":[],"depots":[{"depot":"equity","open":true,"drawn":60000,"paid_in":0,"left":0}]}

## Bundles
With `"bundle": 1000`, every new offer is for whole thousands, whether it's between kiosks, a draw or a
deposit. `bundle` is 1 by default. It must be at least 1, and `min_trip` must be a whole number of
bundles, or the worker exits with 2.

The giver and receiver are chosen on the exact amounts. Then the offer is rounded up, so 34,217 becomes
35,000, even if that takes a kiosk past the middle of its range. It's rounded down instead if rounding
up would:
- pass `carry_limit`, or what's left of a depot's daily limit
- take the receiver's cash, with all that's on its way, past its ceiling
- leave the giver less than a quarter of the way up its range, now or by its forecast.

The rounded amount is the trip's from then on, even if `bundle` is changed while it's open. No other
figure is rounded, so `cash` and `short_by` are exact.

## What's proved
These rules hold of the worker's books, for any messages in any order. A kiosk's cash there comes from the
last report that the worker believed, along with what runners have confirmed. Where [NOTES.md](NOTES.md) has
a rule of the same name, this is the part of it that's proved. [Limits](#limits) says where they stop.

- **Reserves.** No kiosk has an open request for cash that would take it below its reserve, counting all
  of its promised pickups. That stays true when a report lowers its cash, and a pickup that wasn't
  recalled leaves the kiosk its reserve.
- **Cash on its way.** Cash is only offered to a kiosk that's forecast to be short even with all the cash
  on its way, earlier offers and overdue runners included. It's never for so much that the kiosk's cash
  and all that's on its way would pass its ceiling, or that the forecast's lowest point would pass the
  middle of its range by a bundle or more.
- **The carrying limit.** No runner's trips add up to more than the carrying limit.
- **Consent.** No trip has a runner until both of its owners have sent an `accept` for it, and neither can
  accept once the answer is due. A trip's giver, receiver and amount never change.
- **Every shilling.** A pickup leaves the giver, just once. A delivery reaches the receiver, a return
  reaches the giver and a loss reaches nobody. An open trip's own runner is always believed. So is one who
  delivers or returns cash that the books remember them losing in the last seven days, which then comes
  off the lost total, once, and changes no open trip. Nothing else moves a trip's cash. What has left the
  kiosks and depots equals what has reached them, is still carried or is in the lost total. A depot's
  `drawn` changes just by its draws' pickups and returns, and its `paid_in` just by deliveries to it.
- **Restarts.** The books are saved after each batch of messages, and before any notice is written. With
  the same network, a restart accepts them, and has the same cash, trips, agreements, losses, declines,
  pauses, depots' accounts, runners' last stops and announced shortages. No loss or decline stops a start
  in any network.
- **Banking.** A report's `banked` and `topped_up` count in its kiosk's cash. If it's believed, the
  kiosk's pace is the same whatever they are.
- **The daily limit.** No draw is offered unless it fits in its depot's limit, along with the draws that
  are promised or recalled, and all that was picked up in the last 24 hours. Nothing but an offer adds to
  that sum, and no message shortens a pickup's 24 hours.
- **Shortages first.** No runner is assigned a trip to a depot while an agreed trip to a kiosk is waiting
  for one.
- **Bundles.** Every new offer is a whole number of bundles, and at least `min_trip`. Rounding changes its
  amount by less than one bundle.
- **Late reports.** A report that's dated in the past, and before the newest that the books have of its
  kiosk, is ignored, even if that newest one wasn't believed. It changes no cash or trip, and neither
  raises a doubt about the kiosk's totals nor clears one. Any other report from a kiosk is believed,
  unless a total has gone down.
- **Closed depots.** A depot opens and closes just when a message says so. A closed one has no trip that's
  being asked for, waiting or assigned.
- **Deposits.** A deposit is only offered to a kiosk whose low point is above its ceiling, and never for
  so much that the low point would fall below the middle of its range by a bundle or more.
- **The giver's quarter.** Every offer leaves the giving kiosk at least a quarter of the way up its range,
  both in its till and by its forecast, counting its promised pickups.
- **Notices.** Each time that a trip opens, changes stage or closes, there's a notice with its amount,
  giver, receiver and runner. A trip's notices skip no step, and agree with the cash that moved. A
  pickup's has the reason `after_recall` just if it follows a recall. One owner's `accept` has no notice
  until the other's comes.
- **Disputes.** If the books remember a runner declining a trip in the last seven days, their word on its
  cash writes a `dispute`, unless the books already have one for that type of message. It moves no cash
  and changes no trip.

## What's checked at each start
The worker checks the network file's bounds, and that no depot has a kiosk's name. It checks the saved books
against that network's names, reserves and carrying limit. It also checks the owners' consent, which depots
are open, the times that each pace rests on and the total of the cash.

## What's only tested
Nothing proves that an offer is ever made, or that the worker never panics. These things are only tested too:
- **Forecasts.** Tests check each kiosk's pace, even after the clock is set back, how long it can last, and
  when it counts as silent. They check that the newest report in the books is the newest that it has sent.
- **Choices.** A partner, a depot and a runner are found when there are some, and the right ones are chosen.
  A depot keeps to its reach, and a draw or a deposit is as large as it may be. A deposit is offered only
  for a spare runner, and takes no short kiosk's place in the line for one.
- **Rounding.** An offer is rounded up whenever it may be. Its giver, its receiver and the amount that's
  rounded are what they'd be with no bundle.
- **Time.** Tests check when the time to answer starts, the other time limits, the pauses, and calling trips
  off when demand changes. A reply's time is when it was read, and no limit runs out while its reply is in
  hand. Each loss and decline, and what has been disputed, is remembered for the whole seven days.
- **Recordings.** No trip in a recording waits for a runner who's free to take it. A reply from a pipe waits
  for its question, and one in a recording needn't.
- **Input and stops.** Each message is read and handed to the books, even at a signal behind a slow gateway.
  Tests also check the command line, and that a pipe's end is logged.
- **Output.** Tests check how notices become lines of JSON, a notice's `due`, why a trip is called off, and
  what shortages and summaries say, with or without an overdue runner.
- **The saved file.** It survives a crash or a power cut, and is what the next run reads.

## Limits
### What the books can't know
- They know nothing of trade since a kiosk's last report, of who really sent a message, or of whether an
  owner saw the offer that they accepted.
- The rules on reserves and on cash on its way stop at a recall. A recalled trip's cash is no longer asked
  for, and no longer counts as on its way, so a replacement can be offered at once. If the recalled runner
  picks it up anyway, the books believe them. That can leave the giver below its reserve, and if the
  replacement is picked up too, it can take the receiver past its ceiling.
- Until a dispute is settled, the giver may have less than the books say, and the receiver may be sent the
  cash again. A draw that was canceled and then disputed doesn't count against its depot's limit.
- A late report is known only by its date. One with no `at`, or with a date that the worker's clock hasn't
  reached, can still replace a newer one, and so can one with the same date.
- One total that's too high shuts its kiosk out, until the kiosk carries it in every report and offsets it
  with `banked` or `topped_up`. Cash below zero is believed.
- Renaming a kiosk forgets its runners' visits, so its cash is then wrong.

### Offers and shortages
- The rules on cash on its way, deposits and the giver's quarter are about the moment of the offer.
  Afterwards, customers, top-ups, or cash that's returned or turns up can still take a receiver past its
  ceiling, and a giver can fall below its quarter.
- A deposit can hold the cash that a short neighbor needs.
- With a very large bundle, a rounded deposit can be called off within seconds.
- A `refuse` after a recall is ignored, so the same giver may be asked again at once.
- A full kiosk that's draining fast can take every runner for tiny trips.
- A kiosk that was helped, but not to a quarter of its range, can run dry with no second `shortage`.

### Clocks
- An answer is due by the running worker's `--answer-within`. If a restart changes that, it's no longer the
  `due` that the owners were told.
- The daily limit goes by the worker's clock, so a clock that jumps forward frees it early.
- A kiosk's pace survives the worker's clock being set back, but is overstated for up to 40 minutes, and time
  limits run longer by what the clock lost. A report that arrives just afterwards can be taken for late,
  even if it was prompt. If the clock goes back by more than `--silent-after`, a kiosk can be silent until
  it next reports, and lose its trips.
- A kiosk whose own clock is set back is ignored until its dates catch up.

### Pipes, stops and crashes
- Once 4,096 messages are waiting, the worker reads no more until the gateway catches up. Time limits run on
  meanwhile, so a reply that's still in its pipe can lapse. An offer can also lapse before the gateway has
  taken it, and a trip that was agreed in time can be called off before it gets a runner.
- A pipe that's given twice can have its lines torn.
- A stop can cut short a line of more than 4,096 bytes, such as a large summary, or any line over TCP. It's
  written again from its start, with no line break after the part that was cut.
- A crash loses the messages that were read since the last save, so the gateway should send recent ones
  again. Give those reports an `at`, or an old one looks like a total that went down.
- The books have no checksum, so damage that passes the checks at the start goes unnoticed.

### Recordings
- In service, two trips that are agreed within a moment get their runners oldest first, so their recording
  can swap the runners.
- A trip whose time has run out, or that demand has overtaken, gets no runner, but holds up deposits until
  it's called off.
- A recording with replies to trips that were never offered is slow. With 5,000 kiosks, 1,000 of them took
  13 s, against 0.2 s from a pipe.
- Beside a recording, a pipe's `accept` can count before its offer is written.

## Working on it
Check a change with `stet prove --thorough`, and then `stet test --thorough --scripts`.

| Where | What's there |
|-|-|
| src/worker.stet | The loop that takes messages from the feeds, saves the books and writes the notices |
| src/dispatch.stet, src/dispatch/ | The choice of trips and runners, with each part's tests beside it |
| src/ledger.stet, src/ledger/ | The books and the claims that they keep, likewise with their tests |
| src/command/ | Tests of the whole command on a simulated machine, in a file for each subject |
| src/town.tests | Whole days, paydays and market days in a simulated town with its own tills |
| src/*_model.tests | Plain models that check runners' words, depots' trips and rounding |
| test/ | Scripts that try real pipes and sockets, a stalled gateway, and 500,000 reports from 5,000 kiosks |
