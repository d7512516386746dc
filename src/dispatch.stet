// Decides which trips to make. It's given the messages and the time, and uses no ports.
part dispatch/assignment
part dispatch/depot_trips
part dispatch/kiosk_reports
part dispatch/pairing
part dispatch/replies
part dispatch/reporting
part dispatch/review
part dispatch/rounding
part dispatch/rules

import bytes { Bytes }
import ./activity { Banking }
import ./forecast { Forecast }
import ./ledger { Books, DepotAccount, Ledger, Till }
import ./messages { Message, OwnerReply, Report, RunnerReply }
import ./network { Name, Network, Place, Point, Shillings }
import ./notices {
  DepotStatus, Notice, Obstacle, OpenTrip, Overflow, Shortage, Summary, TripNotice,
}
import ./timing { Timing }
import ./trips { Dispute, Event, Kind, Reason, Stage, Trip, TripId }

// Someone who isn't to be asked again for a while.
pub type Paused =
  | owner(Name)  // A kiosk's owner or a depot's clerk didn't answer, and is asked nothing.
  | giver(Name)  // They refused to give, and may still receive.
  | pair(giver: Name, receiver: Name)  // The receiver refused this partner.
  | runner(Name)  // They declined a trip.

pub Paused is Bytes { owner as "kiosk" }  // That's what the saved books call it.

pub type Dispatcher {
  pub readonly ledger: Ledger,
  timing: Timing,
  paused_until: Map<Paused, Moment> = Map(),
  last_stops: Map<Name, Place> = Map(),    // of the runners who have left their bases
  obstacles: Map<Name, Obstacle> = Map(),  // of the kiosks that the last plan left short
  announced: Set<Name> = Set(),            // the kiosks whose present shortage has been announced
}
  // No event is taken from the ledger without becoming a notice.
  claim every pub method except [take_notices] { identical(@ledger.told, old @ledger.told) }

// What a dispatcher remembers across a restart.
pub data Snapshot {
  books: Books = Books {},
  paused_until: Map<Paused, Moment> = Map(),
  last_stops: Map<Name, Place> = Map(),
  announced: Set<Name> = Set(),
}

pub fn Dispatcher.new(
  take map: Network,
  limits: Timing,
  take past: Snapshot = Snapshot {},
) -> Dispatcher {
  Snapshot { books, paused_until, last_stops, announced } = take past
  Dispatcher {
    ledger: Ledger.restore(map, books),
    timing: limits,
    paused_until,
    last_stops,
    announced,
  }
}

pub fn Dispatcher.snapshot(self) -> Snapshot {
  Snapshot {
    books: @ledger.books(),
    paused_until: @paused_until,
    last_stops: @last_stops,
    announced: @announced,
  }
}

// What the next run starts with, if its settings are the same.
pub fn Dispatcher.restarted(self) -> Dispatcher {
  // Nothing is forgotten, in any field that's added later either. Only the obstacles aren't saved,
  // since each plan works them out afresh.
  claim succeeds
    and identical(
      Books { ..result.ledger.books(), losses: @ledger.losses, declines: @ledger.declines },
      @ledger.books(),
    )
  claim succeeds
    and result.ledger.losses == @ledger.losses
    and result.ledger.declines == @ledger.declines
  claim succeeds
    and identical(result, Dispatcher { ..self, ledger: result.ledger, obstacles: result.obstacles })

  Dispatcher.new(@ledger.network, @timing, @snapshot())
}

// Takes in one message, or fails with the reason to ignore it.
pub fn Dispatcher.receive(edit self, message: Message, now: Moment) {
  // An offer can't be accepted once its answer is due, and until then either owner can accept it.
  claim if message is :accept(reply) and (old @ledger).trips.get(reply.trip) is some(was) {
    if was.stage is :asking {
      if now >= was.since + @timing.answer_within {
        fails and not @ledger.trips.has(reply.trip)
      } else {
        succeeds == (reply.kiosk == was.giver or reply.kiosk == was.receiver)
      }
    }
  }

  // An owner has agreed to a trip only if they've sent an `accept` for it.
  claim every id, trip in @ledger.trips {
    (old @ledger).trips.get(id) is some(was)
      and trip.giver_agreed == (was.giver_agreed or is_acceptance(message, id, was.giver))
      and trip.receiver_agreed == (was.receiver_agreed or is_acceptance(message, id, was.receiver))
  }

  // A report is put down to the kiosk that it names.
  claim every kiosk: Name {
    @ledger.reported(kiosk) == match message {
      :report(report) if succeeds and report.kiosk == kiosk =>
        report.taken_in - report.paid_out + report.topped_up - report.banked
      else => (old @ledger).reported(kiosk)
    }
  }

  // An older report never overrules a kiosk's newest. It calls off no trip, and neither raises a
  // doubt nor clears one.
  claim if message is :report(report)
      and report.at is some(at)
      and (old @ledger).is_late(report.kiosk, at, now) {
    fails
      and identical(@ledger.trips, old @ledger.trips)
      and @ledger.is_doubted(report.kiosk) == (old @ledger).is_doubted(report.kiosk)
  }

  // A trip's own runner is always believed, and the cash goes where they say and nowhere else.
  claim if confirmed_trip(old @ledger, message) is some(trip) {
    succeeds
      and @ledger.tally.lost - old @ledger.tally.lost == amount_if(message is :lost(_), trip)
      and every till: Till {
        @ledger.moved(till) - (old @ledger).moved(till)
          == gain(till, trip, message) - pickup(till, trip)
      }
  }

  // So is one whose lost cash turns up. It comes off the lost total, and can't turn up again.
  claim if found_trip(old @ledger, message, now) is some(trip) {
    succeeds
      and @ledger.tally.lost == old @ledger.tally.lost - trip.amount
      and message.confirmation() is some((reply, _))
      and not @ledger.losses.has(reply.trip)
      and identical(@ledger.trips, old @ledger.trips)
      and every till: Till {
        @ledger.moved(till) - (old @ledger).moved(till) == gain(till, trip, message)
      }
  }

  // No other message moves any cash.
  claim if confirmed_trip(old @ledger, message) is none
      and found_trip(old @ledger, message, now) is none {
    @ledger.tally == old @ledger.tally
      and every till: Till { @ledger.moved(till) == (old @ledger).moved(till) }
  }

  // A depot opens and closes just when a message says so.
  claim every depot: Name {
    @ledger.is_open_depot(depot) == match message {
      :open(news) if news.depot == depot => @ledger.network.depots.has(depot)
      :close(news) if news.depot == depot => false
      else => (old @ledger).is_open_depot(depot)
    }
  }

  // A draw counts against its depot for 24 hours from its pickup, whatever else is said.
  claim every depot: Name, later: Moment {
    if later >= now {
      ledger.handed_out(@ledger.depots, depot, later)
        == ledger.handed_out(old @ledger.depots, depot, later)
          + if confirmed_trip(old @ledger, message) is some(trip) and later - now < 24h {
            pickup(:draws(depot), trip)
          } else {
            0
          }
    }
  }

  // A word on the cash within seven days of its runner's decline is disputed, once for each kind,
  // and changes no trip. No other message is disputed.
  claim match dispute_for(old @ledger, message, now) {
    some(dispute) => succeeds
      and @ledger.disputes == old @ledger.disputes + [dispute]
      and identical(@ledger.trips, old @ledger.trips)
      and dispute_for(@ledger, message, now) is none
    none => @ledger.disputes == old @ledger.disputes
  }

  if message.confirmation() is some((reply, said))
      and @ledger.has_declined(reply.trip, reply.runner, now) {
    return @ledger.dispute(reply.trip, reply.runner, said)
  }

  if message.answered_trip() is some(id) { @call_off_if_due(id, now) }
  match message {
    :report(report) => @ledger.report(report, now)
    :accept(reply) => @ledger.accept(reply.trip, reply.kiosk, now)
    :refuse(reply) => @refuse(reply, now)
    :decline(reply) => @decline(reply, now)
    :picked_up(reply) => @ledger.pick_up(reply.trip, reply.runner, now)
    :delivered(reply) => @finish(reply, :delivered, now)
    :returned(reply) => @finish(reply, :returned, now)
    :lost(reply) => @finish(reply, :lost, now)
    :open(news) => @ledger.open_depot(news.depot)
    :close(news) => @ledger.close_depot(news.depot, now)
  }
}

// Acts on the messages so far, and on the time that has passed.
pub fn Dispatcher.plan(edit self, now: Moment) {
  // Every offer to a kiosk is for a shortage that's left after the cash on its way, earlier offers
  // included. Every deposit is of an excess that's left after its kiosk's other pickups.
  claim before Ledger.offer(books, giver, receiver, amount, at, kind) {
    at == now
      and if kind is :deposit {
        still_overflows(books, giver, amount, now, old @timing.horizon)
      } else {
        still_needs(books, receiver, amount, now, old @timing.horizon)
      }
  }

  // Every offer is less than a bundle from the amount that was chosen, and is still worth a trip.
  claim before Ledger.offer(books, _, _, amount, _, _) {
    last Network.in_bundles(_, chosen, _) returned _
      and (amount - chosen).abs() < books.network.bundle
      and amount >= books.network.min_trip
  }

  // However it's rounded, no offer leaves a kiosk that gives near its reserve.
  claim before Ledger.offer(books, giver, _, amount, _, kind) {
    kind is :draw or keeps_a_quarter(books, giver, amount, kind, now, old @timing.horizon)
  }

  // Planning moves no cash.
  claim identical(@ledger.accounts, old @ledger.accounts) and @ledger.tally == old @ledger.tally
  claim identical(@ledger.depots, old @ledger.depots)

  @end_pauses(now)
  @ledger.forget_old_words(now)
  @review_trips(now)
  _ = @assign_runners(now)
  @pair_kiosks(now)
  @offer_deposits(now)
}

fn Dispatcher.pause(edit self, who: Paused, now: Moment) {
  @paused_until[who] = now + @timing.pause
}

fn Dispatcher.end_pauses(edit self, now: Moment) { @paused_until.retain((_, until) => now < until) }

fn Dispatcher.is_paused(self, who: Paused) -> Bool { @paused_until.has(who) }

fn Dispatcher.place_of(self, name: Name) -> Place {
  @ledger.network.kiosks.get(name)?.place else @ledger.network.depot(name).place
}
