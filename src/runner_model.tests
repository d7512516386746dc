// Runners say anything about any trip, at any time. A plain model, which learns from the notices
// only who has been sent or recalled, says what each word should do.
import json
import ./dispatch { Dispatcher }
import ./fixtures { depot_at, minute, town }
import ./ledger { Tally }
import ./messages { DepotNews, Message, OwnerReply, Report, RunnerReply }
import ./network { Name, Network }
import ./notices { Notice }
import ./timing { Timing }
import ./trips { Kind }

// Every trip takes this much from b to a. For draws b is a depot, and for deposits a is.
const amount = 2000

const week = 24h * 7

type Word = decline | picked_up | delivered | returned | lost

// One runner's part in one trip.
type Errand =
  | sent
  | recalled
  | carrying
  | lost(at: Moment)
  | declined(at: Moment, disputed: List<Word>)
  | over

data Model {
  errands: Map<RunnerReply, Errand> = Map(),
  overdue: Set<RunnerReply> = Set(),  // those that have been reported overdue since their pickup
  a: Int = 0,
  b: Int = 200_000,
  totals: Tally = Tally {},
}

// Returns the notices about cash that a word should lead to.
fn Model.hear(edit self, reply: RunnerReply, word: Word, now: Moment) -> List<Text> {
  match (@errands.get(reply) else :over, word) {
    (:sent | :recalled, :decline) => {
      @errands[reply] = :declined(now, [])
      []
    }
    (:sent | :recalled, _) => {
      pickup = if @errands.get(reply) == :recalled { "picked_up after_recall" } else { "picked_up" }
      @errands[reply] = :carrying
      @b -= amount
      [headline(reply, pickup)] + @hear(reply, word, now)
    }
    (:carrying, :lost) => {
      @errands[reply] = :lost(now)
      @totals.lost += amount
      [headline(reply, "lost")]
    }
    (:carrying, :delivered | :returned) => @hand_in(reply, word)
    (:lost(at), :delivered | :returned) if now - at < week => {
      @totals.lost -= amount
      @hand_in(reply, word)
    }
    (:declined(at, disputed), _)
        if now - at < week and word is not :decline and not disputed.has(word) => {
      @errands[reply] = :declined(at, disputed + [word])
      [headline(reply, "dispute {word.name}")]
    }
    else => []
  }
}

fn Model.hand_in(edit self, reply: RunnerReply, word: Word) -> List<Text> {
  @errands[reply] = :over
  if word is :returned {
    @b += amount
  } else {
    @a += amount
    @totals.deliveries += 1
    @totals.delivered += amount
  }

  [headline(reply, word.name)]
}

fn headline(reply: RunnerReply, what: Str) -> Text {
  "{reply.trip} {reply.runner} b>a {amount} {what}"
}

// Follows the notices that direct runners, and returns those about cash.
fn Model.read(edit self, news: [Notice]) -> List<Text> {
  var about_cash = List<Text>()
  for notice in news {
    if notice is :trip(about) and about.runner is some(runner) {
      reply = RunnerReply { trip: about.trip, runner }
      if about.event is :assigned { @errands[reply] = :sent }
      if about.event is :recalled and @errands.get(reply) == :sent { @errands[reply] = :recalled }
      if about.event is :overdue and @errands.get(reply) == :carrying { @overdue.add(reply) }
      if about.event is not :picked_up | :delivered | :returned | :lost { continue }
    }

    line = json.parse(notice.line(minute(0)))
    runner = line.at("runner").opt_text() else continue
    route = "{line.at("giver").text()}>{line.at("receiver").text()} {line.at("amount").int()}"
    var what = "{line.at("event").opt_text() else line.at("type").text()}"
    for field in ["said", "reason"] {
      if line.at(field).opt_text() is some(word) { what += " {word}" }
    }

    about_cash.push("{line.at("trip").int()} {runner} {route} {what}")
  }

  about_cash
}

// How far a is below its reserve, if it can only count on runners who aren't overdue with its cash.
fn Model.shortage(self) -> (Int, Bool)? {
  late = @errands.count((reply, errand) => errand is :carrying and @overdue.has(reply))
  on_time = @errands.count((_, errand) => errand is :sent | :carrying) - late
  short_by = 10_000 - @a - amount * on_time
  if short_by > 0 { (short_by, late > 0) } else { none }
}

// The kiosks report that they've had no customers, and agree to every offer.
fn carry_on(edit desk: Dispatcher, now: Moment) -> List<Notice> {
  for (kiosk, taken_in) in [("a", 0), ("b", 200_000)] {
    if desk.ledger.network.depots.has(kiosk) {
      desk.receive(:open(DepotNews { depot: kiosk }), now)
    } else {
      desk.receive(:report(Report { kiosk, taken_in, paid_out: 0 }), now)
    }
  }

  desk.plan(now)
  for trip in desk.ledger.trips.keys() {
    for kiosk in ["a", "b"] { desk.receive(:accept(OwnerReply { trip, kiosk }), now) }
  }

  desk.plan(now)
  desk.take_notices(now)
}

table Wait      | length: Duration {
  no_time       | 0s
  instant       | 1ms
  pause         | 30m
  time_limit    | 45m
  nearly_a_week | week - 1ms
}

type Few = Int where 0 <= it <= 3
type Speaker = ann | ben

// After a wait, a runner speaks of one of the last few trips that had a runner.
data Step { wait: Wait, speaker: Speaker, word: Word, trips_ago: Few, is_restarted: Bool }

fn network_for(kind: Kind) -> Network {
  var map = Network { ..town(), carry_limit: amount }
  if kind is :transfer { return map }
  (depot, km) = if kind is :draw { ("b", 0.5) } else { ("a", 0.0) }
  map.kiosks.swap_remove(depot)
  map.depots[depot] = depot_at(km, daily_limit: 200_000)
  map
}

fn play(steps: [Step], kind: Kind) {
  var desk = Dispatcher.new(network_for(kind), Timing {})
  var model = Model {}, now = minute(0)
  _ = model.read(carry_on(edit desk, now))
  for step in steps {
    if step.is_restarted { desk = desk.restarted() }
    now += step.wait.length
    trip = model.errands.keys()[max(model.errands.size - 1 - step.trips_ago, 0)].trip
    reply = RunnerReply { trip, runner: step.speaker.name }
    line = "\{\"type\":\"{step.word.name}\",\"trip\":{trip},\"runner\":\"{reply.runner}\"}"
    desk.receive(json.decode_strict<Message>(line), now) catch _ {}
    expected = model.hear(reply, step.word, now)
    expect model.read(carry_on(edit desk, now)) == expected
    summary = desk.summary(now)
    if kind is not :deposit { expect desk.ledger.accounts.get("a")?.cash() == model.a }
    if kind is not :draw { expect desk.ledger.accounts.get("b")?.cash() == model.b }
    expect summary.depots?.first().map(depot => (depot.drawn, depot.paid_in)) == match kind {
      :transfer => none
      :draw => (200_000 - model.b, 0)
      :deposit => (0, model.a)
    }

    expect summary.totals == model.totals
    unmet = summary.unmet.first_where(shortage => shortage.kiosk == "a")
    expect unmet.map(it => (it.short_by, it.reason.name == "runner_overdue"))
      == if kind is :deposit { none } else { model.shortage() }

    // Nobody's word has taken a trip from the runner who has it.
    held = model.errands.keys()
      .filter(key => model.errands.get(key) is some(:sent | :recalled | :carrying))
    expect Set.of(held) == Set.of(summary.open.filter_map(open => RunnerReply {
      trip: open.trip,
      runner: try open.runner,
    }))
  }
}

test "whatever runners say, and whenever, each shilling is counted once" (steps: List<Step>) {
  play(steps, each(Kind.all))
}

test "a runner's second and third words on a trip do what they should, to the millisecond" {
  (first, second, third) = (each(Word.all), each(Word.all), each(Word.all))
  (wait, later) = each(
    (Wait.no_time, Wait.time_limit),
    (Wait.pause, Wait.no_time),
    (Wait.nearly_a_week, Wait.instant),
  )
  step = Step { wait: :no_time, speaker: :ann, word: first, trips_ago: 3, is_restarted: true }
  play(
    [step, Step { ..step, wait, word: second }, Step { ..step, wait: later, word: third }],
    each(Kind.all),
  )
}

test "a decline is forgotten if its runner gets the trip again, and a second one starts afresh" {
  step = Step { wait: :no_time, speaker: :ann, word: :decline, trips_ago: 3, is_restarted: true }
  pickup = Step { ..step, word: :picked_up }
  again = Step { ..step, word: each(Word.all) }

  // Ann is sent again when her pause ends.
  play(
    [step, pickup, Step { ..pickup, wait: :pause }, again, pickup, Step { ..step, word: :lost }],
    each(Kind.all),
  )
}
