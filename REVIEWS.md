# Reviews
Bugs 1, 2, 5, 6 and 7 have since been fixed, and the question on rounding is settled as it was built.

## 2027-01-08, at 93221ec
I read all of the program, and ran the build with:
- 700 random networks, with and without a bundle, whose first offers all matched README.md's rounding
- bad bundles, repeated and mistyped keys, odd dates, damaged lines up to 300 MB, and the largest amounts
- the same messages from a pipe and from a recording, and reports out of order
- 600 named pipes, 22 restarts by signal during 60,000 lines (none lost), a kill, a full disk for the
  notices, two workers on one folder, the worker piped into another, and the books cut at every byte
- 5,000 kiosks with up to 1,000 runners.

I didn't try a clock that jumps, or wait out the 24 hours or the seven days.

### Bugs
Each uses demo/nairobi.json and new books, unless it says otherwise.

#### 1. A recording drops deliveries that the same lines make in service
Give this as a plain file:

    {"type":"report","kiosk":"gikomba","taken_in":150000,"paid_out":0}
    {"type":"report","kiosk":"ngara","taken_in":6000,"paid_out":0}
    {"type":"accept","trip":1,"kiosk":"gikomba"}
    {"type":"accept","trip":1,"kiosk":"ngara"}
    {"type":"refuse","trip":1,"kiosk":"ngara"}
    {"type":"picked_up","trip":1,"runner":"otieno"}
    {"type":"delivered","trip":1,"runner":"otieno"}

**Right:** trip 1 is assigned, recalled, picked up `after_recall` and delivered, for 34,000. NOTES.md says
that in a recording "a reply counts if the lines before it lead to its question", and that a late pickup is
believed. A pipe gives that answer, with a pause after lines 2 and 4. So does this very file, if line 1 is
repeated 5,000 times after line 4.

**Seen:** trip 1 is `canceled` and never assigned. The last two lines are logged as "that trip isn't open",
the summary has 0 delivered, Ngara is unmet with 6,000, and the exit code is 0. The same happens if line 5
is a report that calls the trip off, or a depot's `close` during a draw.

It needs no recall, either. With demo/payday.json, take the first eight lines of demo/payday.jsonl, and put
trip 2's two `accept`s before trip 1's. Then have Otieno deliver trip 2, and Wanjiru trip 1. From a pipe,
with pauses, those are their trips and 60,000 is delivered. From a file the runners are swapped, both
deliveries are ignored, and the total is 0.

#### 2. A late, older report overrules the newest, and the kiosk is asked for cash that it hasn't got
Send these reports in this order, each with a `paid_out` of 0. Gikomba's reserve is 20,000.

| `kiosk` | `at` | `taken_in` | |
|-|-|-|-|
| gikomba | 15 minutes ago | 14,000 | |
| gikomba | 1 minute ago | 15,000 | |
| gikomba | 10 minutes ago | 150,000 | a slip, which the newest report corrected |
| ngara | none | 6,000 | |

**Right:** Gikomba is asked for nothing. Its newest report puts it below its reserve, and has a total that's
down on an earlier one, so by NOTES.md it's silent. That's the answer when the three come in order of `at`.

**Seen:** Gikomba is offered a trip of 34,000 to Ngara, which gets a runner once it's accepted. The summary
has Gikomba overflowing with 150,000. Nothing is logged.

#### 3. A recording with replies to trips that were never offered takes minutes
Take test/load.py's first network, and one round of its 5,000 reports. Follow them with 5,000 `accept`s for
trips from 12,000 up, as in a day's feed that's replayed on new books.

**Right:** they're ignored in about the time that the same bytes take from a pipe, which is 0.5 s.

**Seen:** the file took 128 s. With the kiosks scattered over one town instead, it took 7.6 s, against 0.3 s.

#### 4. Beside a recording, a reply from a pipe counts before its question
Put the first three lines of bug 1 in a file, and its fourth in a named pipe that's held open. Only then
start the worker, with the file and the pipe as its feeds.

**Right:** Ngara's `accept` is ignored, and the trip stays `asking`. README.md says that replies from a pipe
wait for their questions, and this one was sent before the worker had started. It is ignored if the file
has only the two reports.

**Seen:** in 20 runs of 20, the trip was `agreed`, on an offer that Ngara can't have seen.

### For the owner to decide
I saw each of these. They follow the written rules, or are gaps that the documents name, but could hurt.
- **A deposit that's rounded up can be recalled within seconds.** In demo/payday.json, set `bundle` and
  `min_trip` to 5,000, and Ngara's ceiling to 26,000, and open Equity. Ngara took in 35,005 by 20 minutes
  ago, and has since paid out 1,500. Its deposit of 15,000 was agreed and assigned, and 5 s later recalled as
  `no_longer_needed`, with no new report. With no bundle, its 11,005 stands. This needs a bundle of about
  a quarter of the kiosk's range, or more. Should rounding up leave a margin?
- **A deposit can leave a neighbor with nothing.** Gikomba has 125,000, and is offered a deposit of 50,000.
  Before anyone answers, Ngara reports 6,000. If Equity's limit is spent, Ngara gets no offer. NOTES.md
  allows this, but README.md says that a deposit "never holds up an offer to a short kiosk".
- **One total that's too high shuts a kiosk out.** Ngara reported 410,000 for 41,000, and was offered two
  deposits of 50,000. Its true reports were then all ignored, even as it ran dry, and it was listed only as
  `silent`. To come back, it has to carry the wrong total for good, and offset it in `banked`.
- **A restart with another `--answer-within` moves an open offer's `due`.** With a longer one, `accept`s
  after the `due` counted. With a shorter one, `accept`s before it were ignored, and Ngara was
  `owner_silent`.
- **A pickup after a recall breaks the reserve and the ceiling.** It left Gikomba with 6,000 against a
  reserve of 20,000. In another run the replacement came too, and Ngara had 74,000 against a ceiling of 70,000.
- **A kiosk that's forecast to be short keeps its trips, even past its ceiling.** Ngara reached 100,000.
- **A crash loses what was just read.** A `delivered` that was sent 20 ms before a kill was gone after the
  restart, and the trip was still `carrying`. Nothing tells the gateway how far back to send again.
- **The books have no checksum.** Of 299 changes of one bit, 79 were accepted, and 13 of those changed the
  output. One raised Gikomba's cash from 116,000 to 181,536.
- **The quarter rounds an offer down though the reserve is safe,** which is NOTES.md's open question. With a
  bundle of 5,000, a giver with 38,500 and a range of 20,000 to 36,000 gives 10,000, and not 15,000.

## 2027-01-08, at 9161e43
The program hasn't changed since the review above, so its bugs stand, and these are numbered after them.
I read all of the program, and tried what that review hadn't:
- a slow reader of the notices, a signal in the middle of a line on each kind of input, a socket as the
  input, closed outputs, a bad feed beside a good one, and books that are behind a link
- the real `main` on a simulated machine, with its clock set back, and for a minute either side of the
  24 hours and the seven days, which both end when they should
- 200 random networks with many ties, each for 25 runs, beside the build from before bundles and sharing
  books with it. With no `bundle`, every notice was the same, and the cash added up
- 3.8 million reports and 4,155 deliveries over three pipes at once. The cash added up, no runner had two
  trips, and memory stayed at 8 MB or less
- 34,098 offers to kiosks whose pace kept turning, with no bundle, to look for a plan that undoes itself.
  None did.

I didn't try a clock that jumps forward, or check README.md's proved section again.

### Bugs
Bugs 5 and 6 need a gateway that has fallen behind with the notices. I used demo/nairobi.json with 2,500
more kiosks like Kibera, which all report 4,000 at once, as on a payday. The worker's output is a Unix
socket, and the gateway takes one notice a second from it. With a pipe, I saw the same with 10,000 more
kiosks, and not with 1,000. The time limits are the defaults.

#### 5. A stop while the gateway is behind loses a delivery that was read
Otieno is carrying trip 1, for 34,000. Send the 2,500 reports to a named pipe that's held open, and his
`delivered` 3 s later. After 5 s more, send SIGTERM. Then start the worker again, on the same books and pipe.

**Right:** the trip is delivered, by one run or the other, as it is with a fast gateway. README.md says that
the next run carries on after a signal, and that only a crash loses messages. NOTES.md says that a line is
finished, logged as skipped, or left in its pipe.

**Seen:** the worker ended with "the grace period after a signal ran out", and named no lost line. The
`delivered` was in neither the books nor the pipe. The next run has 0 delivered and the trip still
`carrying`, so Otieno gets no other work.

#### 6. While the gateway is behind, owners who answered at once are taken for silent
Gikomba has 150,000. Ngara reports 6,000, just ahead of the 2,500 reports, and trip 1's offer is the first
notice. Both owners `accept` 10 s later, and the worker takes those lines from its input at once. The gateway
catches up after five and a half minutes.

**Right:** trip 1 is agreed and assigned, as it is with a fast gateway. NOTES.md says that an `accept`
"counts from when the worker reads it", and these were read 4 min 50 s before the `due`.

**Seen:** trip 1 was `canceled` with `no_answer`, and both `accept`s were logged as "that trip isn't open".
Ngara got no other offer, and was announced as `owner_silent`.

#### 7. Setting the clock back 90 s wipes a kiosk's pace, and recalls its runner
Use demo/nairobi.json. Each minute, Gikomba reports 150,000, and Ngara reports 60,000 taken in and 600 more
paid out, from 0. Neither gives an `at`. Trip 1 is offered in minute 23, and is accepted and assigned in
minute 24. Just before the reports of minute 26, set the worker's clock back 90 s. I saw this by running
`main` in a test, with `scenarios.move_clock`.

**Right:** the trip stands, as it does if the clock is set back 30 s. By NOTES.md, a pace covers the last 20
to 40 minutes. Ngara has 44,400 and is losing 36,000 an hour, so it's still short.

**Seen:** Otieno was `recalled` with `no_longer_needed`, and no shortage was announced. Ngara's next offer
came 15 minutes later.

### For the owner to decide
I saw each of these. They follow the written rules, or no rule covers them, but could hurt.
- **A full kiosk that's draining fast can take every runner, for tiny trips.** Ngara had 65,000, and had paid
  out 20,000 in 19 minutes. It was sent 5,000, and then offered 2,000 more each time that it paid out 2,000.
  Both runners were sent, with 7,000 between them, and two more trips were lined up. A neighbor then reported
  0, and got no offer, with `runners_busy`. Should a kiosk wait for room for a worthwhile trip?
- **A kiosk that was helped can run dry with no announcement.** Ngara was announced with 6,000, and drew
  Equity's last 18,000. That's well above its reserve, but 1,000 short of a quarter of its range. When it
  later fell to 0, there was no `shortage`, and only the summary showed it.
- **Renaming a kiosk forgets its runners' visits.** Gikomba gave 34,000 of its 125,000, and was then respelled
  in the network. With the same totals and 91,000 in its till, it was taken to be overflowing, and was asked
  for 34,000 again. Nothing was logged, and README.md doesn't warn of it.
- **Cash below zero is believed.** Ngara's first report had 10,000 taken in and 70,000 paid out, as it might
  if its opening cash were left out. It was offered 100,000 against a ceiling of 70,000, and nothing was logged.
- **A refusal that crosses a recall is forgotten.** Gikomba's `refuse` came just after a `no_pickup` recall,
  and was logged as ignored. When the runner declined, Gikomba was at once asked for the same trip. NOTES.md
  says that an owner may refuse "until the pickup", and that a giver who refused is left alone.
- **A clock that's set back stretches the time limits.** After three hours back, as when it had been set to
  Nairobi's time for UTC, a 30-minute pause lasted 3 h 30 min. A runner with 34,000 was first `overdue` after
  3 h 45 min.
- **A pipe that's given twice is read twice at once,** even if one name is a link. Of 20,000 reports, 16 lines
  were torn and skipped, and about 5,300 were ignored. Should the worker refuse to start?
