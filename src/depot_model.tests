// The depots' model. Tills jump, depots open and close, and people answer or don't, over several
// days. A plain model, which knows only what it has sent and the notices, says which draws and
// deposits should be offered.
import random
import ./dispatch { Dispatcher }
import ./fixtures { depot_at, minute, town_with }
import ./messages { DepotNews, Message, OwnerReply, Report, RunnerReply }
import ./network { Name, Network, Shillings }
import ./notices { Obstacle, TripNotice }
import ./timing { Timing }

// No two kiosks are partners. Each lists the depots that reach it, the nearest first.
const reach: List<(Name, List<Name>)> = [
  ("a", ["bank"]),
  ("b", ["bank", "post"]),
  ("c", ["post", "bank"]),
]

table Branch | limit: Int {
  bank       | 120_000
  post       | 50_500
}

fn branches(bundle: Shillings, min_trip: Shillings) -> Network {
  depots: List<(Name, network.Depot)> = [
    ("bank", depot_at(0.0, Branch.bank.limit)),
    ("post", depot_at(1.5, Branch.post.limit, reach_km: 1.2)),
  ]
  Network { ..town_with(depots), nearby_km: 0.0, bundle, min_trip }
}

fn is_depot(name: Name) -> Bool { Branch.from_name(name) is not none }

data Model {
  desk: Dispatcher,
  bundle: Int,
  min_trip: Int,
  now: Moment = minute(0),
  reports: Map<Name, Report> = Map(),
  cash: Map<Name, Int> = Map(),
  open: Set<Name> = Set(),
  trips: Map<Int, TripNotice> = Map(),  // the open ones, as their latest notices describe them
  pickups: List<(Name, Moment, Int)> = [],
  paused_until: Map<Text, Moment> = Map(),
}

fn Model.pause(edit self, who: Text) { @paused_until[who] = @now + 30m }
fn Model.is_paused(self, who: Str) -> Bool { @now < (@paused_until.get(who) else @now) }

fn Model.can_ask(self, giver: Name, receiver: Name) -> Bool {
  [giver, receiver].all(name => not @is_paused(name) and (@open.has(name) or not is_depot(name)))
    and not @is_paused("{giver}>")
    and not @is_paused("{giver}>{receiver}")
}

fn Model.total(self, counts: fn(TripNotice) -> Bool) -> Int {
  @trips.values().filter(counts).sum(trip => Int(trip.amount))
}

fn Model.promised(self, giver: Name) -> Int {
  @total(trip => trip.giver == giver and trip.event is not :picked_up)
}

fn Model.picked_up_today(self, depot: Name) -> Int {
  @pickups.sum(((name, at, amount)) => if name == depot and @now < at + 24h { amount } else { 0 })
}

fn Model.left(self, depot: Name) -> Int {
  limit = Branch.from_name(depot)?.limit else panic("it's a depot")
  limit - @promised(depot) - @picked_up_today(depot)
}

// Customers never come, so nothing is forecast.
fn Model.low_point(self, kiosk: Name) -> Int { (@cash.get(kiosk) else 0) - @promised(kiosk) }

fn Model.coming(self, kiosk: Name) -> Int {
  @total(trip => trip.receiver == kiosk and trip.event is not :recalled)
}

fn Model.lined_up(self) -> List<TripNotice> {
  @trips.values().filter(trip => trip.event is :offered | :agreed | :declined)
}

type Offer = (Name, Name, Int)

// Counts out bundles until there's enough, and puts one back if that's too much.
fn Model.count_out(self, amount: Int, limits: [Int]) -> Int {
  if @bundle == 1 { return amount }
  var counted = 0
  while counted < amount { counted += @bundle }
  if limits.any(limit => counted > limit) { counted - @bundle } else { counted }
}

// The draw that a short kiosk should be offered, or why there's none.
fn Model.draw_for(self, kiosk: Name, depots: [Name]) -> Offer {
  if @is_paused(kiosk) { fail Obstacle.owner_silent }
  room = 90_000 - (@cash.get(kiosk) else 0) - @coming(kiosk)
  wanted = min(50_000 - @low_point(kiosk) - @coming(kiosk), room)
  if wanted < @min_trip { fail Obstacle.too_small }
  if @lined_up().count(trip => not is_depot(trip.receiver)) >= 2 { fail Obstacle.runners_busy }
  var best: Offer? = none
  for depot in depots {
    amount = min(min(wanted, 50_000), @left(depot))
    if @can_ask(depot, kiosk) and amount > (best.map(offer => offer.2) else -1) {
      best = (depot, kiosk, amount)
    }
  }

  offer = best else fail Obstacle.no_partner
  if offer.2 < @min_trip { fail Obstacle.depot_limit }
  (offer.0, kiosk, @count_out(offer.2, [50_000, room, @left(offer.0)]))
}

fn Model.next_deposit(self) -> Offer? {
  idle = ["ann", "ben"].count(runner => {
    not @is_paused(runner)
      and not @trips.any((_, trip) => trip.runner == runner and trip.event is not :declined)
  })

  if idle <= @lined_up().size { return none }
  for (kiosk, depots) in reach.sorted_by(((kiosk, _)) => -@low_point(kiosk)) {
    depot = depots.first_where(name => @can_ask(kiosk, name)) else continue
    if @low_point(kiosk) > 90_000 {
      amount = min(@low_point(kiosk) - 50_000, 50_000)
      return (kiosk, depot, @count_out(amount, [50_000, @low_point(kiosk) - 30_000]))
    }
  }

  none
}

fn Model.expect_offer(edit self, edit offers: List<TripNotice>, offer: Offer) {
  expect offers.first().map(made => (copy made.giver, copy made.receiver, Int(made.amount)))
    == offer
  notice = offers.remove(0)
  @trips[notice.trip] = notice
}

// The offers that a plan made have to be just these, in this order.
fn Model.check_offers(edit self, take offers: List<TripNotice>) {
  unmet = @desk.summary(@now).unmet
  for (kiosk, depots) in reach.sorted_by(((kiosk, _)) => @low_point(kiosk) + @coming(kiosk)) {
    while @low_point(kiosk) + @coming(kiosk) < 10_000 {
      offer = @draw_for(kiosk, depots) catch obstacle {
        expect unmet.first_where(shortage => shortage.kiosk == kiosk)?.reason is some(reason)
          and (reason == obstacle or reason is :runner_overdue)
        break
      }

      @expect_offer(edit offers, offer)
    }
  }

  while @next_deposit() is some(offer) { @expect_offer(edit offers, offer) }
  expect offers == []
}

fn Model.hear(edit self, notice: TripNotice) {
  TripNotice { giver, receiver, amount, .. } = notice
  match notice.event {
    :overdue => return
    :assigned if is_depot(receiver) => {
      expect @lined_up().all(trip => trip.event is :offered or is_depot(trip.receiver))
    }
    :declined => @pause(notice.runner else panic("a runner declined"))
    :canceled if notice.reason == :no_answer => for owner in [giver, receiver] { @pause(owner) }
    :picked_up => {
      @cash.get_or_insert(giver, 0) -= amount
      @pickups.push((giver, @now, amount))

      // However the draws were offered, no 24 hours have more than the limit picked up.
      if Branch.from_name(giver) is some(depot) { expect @picked_up_today(giver) <= depot.limit }
    }
    :delivered => @cash.get_or_insert(receiver, 0) += amount
    :returned => @cash.get_or_insert(giver, 0) += amount
    else => {}
  }

  if notice.event is :canceled | :delivered | :returned | :lost {
    @trips.swap_remove(notice.trip)
  } else {
    @trips[notice.trip] = notice
  }
}

// Every kiosk reports, and the dispatcher plans.
fn Model.carry_on(edit self) {
  for (kiosk, _) in reach {
    @desk.receive(
      :report(@reports.get(kiosk) else Report { kiosk, taken_in: 0, paid_out: 0 }),
      @now,
    )
  }

  @desk.plan(@now)
  var offers = List<TripNotice>()
  for notice in @desk.take_notices(@now) {
    :trip(about) = notice else continue
    if about.event is :offered { offers.push(about) } else { @hear(about) }
  }

  @check_offers(offers)
  for depot in @desk.summary(@now).depots else [] {
    expect depot.open == @open.has(depot.depot) and depot.left == @left(depot.depot)
    expect depot.paid_in - depot.drawn == (@cash.get(depot.depot) else 0)
    expect depot.open or @trips.all((_, trip) => {
      trip.event is :recalled | :picked_up
        or (trip.giver != depot.depot and trip.receiver != depot.depot)
    })
  }
}

fn Model.set_till(edit self, kiosk: Name, cash: Int) {
  change = cash - (@cash.get(kiosk) else 0)
  edit report = @reports.get_or_insert(kiosk, Report { kiosk, taken_in: 0, paid_out: 0 })
  if change > 0 { report.topped_up += change } else { report.banked -= change }
  @cash[kiosk] = cash
}

// Somebody speaks of an open trip. Most of them do as they're asked.
fn Model.speak(edit self, trip: TripNotice, luck: Int) {
  if trip.event is :offered | :agreed | :declined | :assigned and luck < 10 {
    kiosk = if luck < 5 { trip.giver } else { trip.receiver }
    @desk.receive(:refuse(OwnerReply { trip: trip.trip, kiosk }), @now)
    @pause(if luck < 5 { "{kiosk}>" } else { "{trip.giver}>{kiosk}" })
  } else if trip.event is :offered {
    for kiosk in [trip.giver, trip.receiver] {
      @desk.receive(:accept(OwnerReply { trip: trip.trip, kiosk }), @now)
    }
  } else if trip.runner is some(runner) and trip.event is not :declined {
    reply = RunnerReply { trip: trip.trip, runner }
    word: Message = match luck {
      10..=24 if trip.event is not :picked_up => :decline(reply)
      25..=29 => :lost(reply)
      30..=34 => :returned(reply)
      35..=64 => :picked_up(reply)
      else => :delivered(reply)
    }

    @desk.receive(word, @now)
  }
}

fn Model.step(edit self, edit dice: random.Rng) {
  depot = Branch.all[dice.below(2)].name
  match dice.below(100) {
    0..=14 =>
      @set_till(reach[dice.below(3)].0, [0, 4500, 9999, 50_000, 90_001, 200_000][dice.below(6)])
    15..=20 => {
      @desk.receive(:open(DepotNews { depot }), @now)
      @open.add(depot)
    }
    21..=22 => {
      @desk.receive(:close(DepotNews { depot }), @now)
      @open.swap_remove(depot)
    }
    23..=32 => @now += [1m, 4m, 30m, 6h, 12h][dice.below(5)]
    33..=39 => @desk = @desk.restarted()
    else => if not @trips.is_empty() {
      @speak(@trips.values()[dice.below(@trips.size)], dice.below(100))
    }
  }
}

fn run_model(seed: Int, bundle: Shillings, min_trip: Shillings) {
  var model = Model {
    desk: Dispatcher.new(branches(bundle, min_trip), Timing {}),
    bundle,
    min_trip,
  }

  var dice = random.new(seed)
  for _ in 0..1000 {
    model.step(edit dice)
    model.carry_on()
  }

  // The run wasn't idle.
  expect model.pickups.count(((giver, _, _)) => is_depot(giver)) >= 3
  expect model.pickups.count(((giver, _, _)) => not is_depot(giver)) >= 3
}

test "draws and deposits are offered just as they should be, and no day goes over a limit" {
  run_model(each(0..40), bundle: 1, min_trip: 1000)
}

test "so are those in whole bundles" {
  (bundle, min_trip) = each((500, 1000), (7000, 7000), (12_000, 24_000))
  run_model(each(0..10), bundle, min_trip)
}
