# Reviews

## 2027-01-08, at 93221ec
I read all of the program, and ran the build with:
- 700 random networks, with and without a bundle, whose first offers all matched README.md's rounding
- bad bundles, repeated and mistyped keys, odd dates, damaged lines up to 300 MB, and the largest amounts
- the same messages from a pipe and from a recording, and reports out of order
- 600 named pipes, 22 restarts by signal during 60,000 lines (none lost), a kill, a full disk for the
  notices, two workers on one folder, the worker piped into another, and the books cut at every byte
- 5,000 kiosks with up to 1,000 runners.

I didn't try a clock that jumps, or wait out the 24 hours or the seven days.

### Bugs
Each uses demo/nairobi.json and new books, unless it says otherwise.

#### 1. A recording drops deliveries that the same lines make in service
Give this as a plain file:

    {"type":"report","kiosk":"gikomba","taken_in":150000,"paid_out":0}
    {"type":"report","kiosk":"ngara","taken_in":6000,"paid_out":0}
    {"type":"accept","trip":1,"kiosk":"gikomba"}
    {"type":"accept","trip":1,"kiosk":"ngara"}
    {"type":"refuse","trip":1,"kiosk":"ngara"}
    {"type":"picked_up","trip":1,"runner":"otieno"}
    {"type":"delivered","trip":1,"runner":"otieno"}

**Right:** trip 1 is assigned, recalled, picked up `after_recall` and delivered, for 34,000. NOTES.md says
that in a recording "a reply counts if the lines before it lead to its question", and that a late pickup is
believed. A pipe gives that answer, with a pause after lines 2 and 4. So does this very file, if line 1 is
repeated 5,000 times after line 4.

**Seen:** trip 1 is `canceled` and never assigned. The last two lines are logged as "that trip isn't open",
the summary has 0 delivered, Ngara is unmet with 6,000, and the exit code is 0. The same happens if line 5
is a report that calls the trip off, or a depot's `close` during a draw.

It needs no recall, either. With demo/payday.json, take the first eight lines of demo/payday.jsonl, and put
trip 2's two `accept`s before trip 1's. Then have Otieno deliver trip 2, and Wanjiru trip 1. From a pipe,
with pauses, those are their trips and 60,000 is delivered. From a file the runners are swapped, both
deliveries are ignored, and the total is 0.

#### 2. A late, older report overrules the newest, and the kiosk is asked for cash that it hasn't got
Send these reports in this order, each with a `paid_out` of 0. Gikomba's reserve is 20,000.

| `kiosk` | `at` | `taken_in` | |
|-|-|-|-|
| gikomba | 15 minutes ago | 14,000 | |
| gikomba | 1 minute ago | 15,000 | |
| gikomba | 10 minutes ago | 150,000 | a slip, which the newest report corrected |
| ngara | none | 6,000 | |

**Right:** Gikomba is asked for nothing. Its newest report puts it below its reserve, and has a total that's
down on an earlier one, so by NOTES.md it's silent. That's the answer when the three come in order of `at`.

**Seen:** Gikomba is offered a trip of 34,000 to Ngara, which gets a runner once it's accepted. The summary
has Gikomba overflowing with 150,000. Nothing is logged.

#### 3. A recording with replies to trips that were never offered takes minutes
Take test/load.py's first network, and one round of its 5,000 reports. Follow them with 5,000 `accept`s for
trips from 12,000 up, as in a day's feed that's replayed on new books.

**Right:** they're ignored in about the time that the same bytes take from a pipe, which is 0.5 s.

**Seen:** the file took 128 s. With the kiosks scattered over one town instead, it took 7.6 s, against 0.3 s.

#### 4. Beside a recording, a reply from a pipe counts before its question
Put the first three lines of bug 1 in a file, and its fourth in a named pipe that's held open. Only then
start the worker, with the file and the pipe as its feeds.

**Right:** Ngara's `accept` is ignored, and the trip stays `asking`. README.md says that replies from a pipe
wait for their questions, and this one was sent before the worker had started. It is ignored if the file
has only the two reports.

**Seen:** in 20 runs of 20, the trip was `agreed`, on an offer that Ngara can't have seen.

### For the owner to decide
I saw each of these. They follow the written rules, or are gaps that the documents name, but could hurt.
- **A deposit that's rounded up can be recalled within seconds.** In demo/payday.json, set `bundle` and
  `min_trip` to 5,000, and Ngara's ceiling to 26,000, and open Equity. Ngara took in 35,005 by 20 minutes
  ago, and has since paid out 1,500. Its deposit of 15,000 was agreed and assigned, and 5 s later recalled as
  `no_longer_needed`, with no new report. With no bundle, its 11,005 stands. This needs a bundle of about
  a quarter of the kiosk's range, or more. Should rounding up leave a margin?
- **A deposit can leave a neighbor with nothing.** Gikomba has 125,000, and is offered a deposit of 50,000.
  Before anyone answers, Ngara reports 6,000. If Equity's limit is spent, Ngara gets no offer. NOTES.md
  allows this, but README.md says that a deposit "never holds up an offer to a short kiosk".
- **One total that's too high shuts a kiosk out.** Ngara reported 410,000 for 41,000, and was offered two
  deposits of 50,000. Its true reports were then all ignored, even as it ran dry, and it was listed only as
  `silent`. To come back, it has to carry the wrong total for good, and offset it in `banked`.
- **A restart with another `--answer-within` moves an open offer's `due`.** With a longer one, `accept`s
  after the `due` counted. With a shorter one, `accept`s before it were ignored, and Ngara was
  `owner_silent`.
- **A pickup after a recall breaks the reserve and the ceiling.** It left Gikomba with 6,000 against a
  reserve of 20,000. In another run the replacement came too, and Ngara had 74,000 against a ceiling of 70,000.
- **A kiosk that's forecast to be short keeps its trips, even past its ceiling.** Ngara reached 100,000.
- **A crash loses what was just read.** A `delivered` that was sent 20 ms before a kill was gone after the
  restart, and the trip was still `carrying`. Nothing tells the gateway how far back to send again.
- **The books have no checksum.** Of 299 changes of one bit, 79 were accepted, and 13 of those changed the
  output. One raised Gikomba's cash from 116,000 to 181,536.
- **The quarter rounds an offer down though the reserve is safe,** which is NOTES.md's open question. With a
  bundle of 5,000, a giver with 38,500 and a range of 20,000 to 36,000 gives 10,000, and not 15,000.
