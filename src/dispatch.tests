// What the tests in dispatch/ share, and one test of the whole dispatcher.
import ./fixtures { minute, town, town_with }
import ./messages { DepotNews }
import ./story { story }

fn Dispatcher.hear(edit self, at: Int, kiosk: Name, taken_in: Shillings, paid_out: Shillings = 0) {
  @receive(:report(Report { kiosk, taken_in, paid_out }), minute(at))
}

// The same three kiosks report that they've had no customers.
fn Dispatcher.hear_no_trade(edit self, at: Int) {
  @hear(at, "a", 5000)
  @hear(at, "b", 100_000)
  @hear(at, "c", 100_000)
}

fn Dispatcher.both_accept(edit self, at: Int, id: TripId) {
  trip = @ledger.trip(id)
  for kiosk in [trip.giver, trip.receiver] {
    @receive(:accept(OwnerReply { trip: id, kiosk }), minute(at))
  }
}

// Plans at this minute, and tells the story of the trips. It leaves any shortage for `alerts`.
fn Dispatcher.news(edit self, at: Int) -> List<Text> {
  @plan(minute(at))
  events = @ledger.take_events().map(event => Notice.trip(@describe(event)).line(minute(at)))
  story(events.join(""))
}

fn Dispatcher.alerts(edit self, at: Int) -> List<(Name, Obstacle)> {
  @plan(minute(at))
  @take_notices(minute(at)).filter_map(notice => {
    if notice is :shortage(shortage) { (copy shortage.kiosk, shortage.reason) } else { none }
  })
}

fn Dispatcher.cash(self, kiosk: Name) -> Int? { @ledger.accounts.get(kiosk)?.cash() }

// Each of these kiosks reports its opening cash at minute 0.
fn opening(tills: [(Name, Shillings)], take map: Network = town()) -> Dispatcher {
  var desk = Dispatcher.new(map, Timing {})
  for (kiosk, cash) in tills { desk.hear(0, kiosk, cash) }
  desk
}

// The kiosks have reported, and every depot has opened.
fn with_depots(tills: [(Name, Shillings)], take map: Network = town_with()) -> Dispatcher {
  var desk = opening(tills, map)
  for depot in desk.ledger.network.depots.keys() {
    desk.receive(:open(DepotNews { depot }), minute(0))
  }

  desk
}

// Kiosk a is short, and has been offered b's cash as trip 1. Kiosk c could help too.
fn with_offer() -> Dispatcher {
  var desk = opening([("a", 5000), ("b", 100_000), ("c", 100_000)])
  expect desk.news(0) == ["1 offered b>a 45000"]
  desk
}

fn with_runner() -> Dispatcher {
  var desk = with_offer()
  desk.both_accept(0, 1)
  expect desk.news(0) == ["1 agreed b>a 45000", "1 assigned b>a 45000 ann"]
  desk
}

// Both runners are out, and trips 3 and 4 have been waiting for them since minute 2.
fn with_queue() -> Dispatcher {
  var desk = opening([("a", 0), ("b", 200_000)], Network { ..town(), carry_limit: 3000 })
  for (at, id) in [(0, 1), (0, 2), (2, 3), (2, 4)] {
    desk.plan(minute(0))
    desk.both_accept(at, id)
  }

  expect desk.news(2).last() == "4 agreed b>a 3000"
  desk
}

type Stall = a | b | c

type Step =
  | trade(Stall, taken_in: Shillings, paid_out: Shillings)
  | accept
  | end(ledger.Outcome)
  | wait(minutes: i16)

test "no amount or jump of the clock breaks a plan, a summary or a restart" (steps: List<Step>) {
  longest = Timing { horizon: 24h, silent_after: 24h }
  var desk = Dispatcher.new(town(), longest), at = 0
  desk.hear_no_trade(0)
  for step in steps {
    match step {
      :trade(stall, taken_in, paid_out) => desk.hear(at, stall.name, taken_in, paid_out) catch e {
        expect e is :old_report | :totals_fell
      }
      :accept => for id in desk.ledger.trips.keys() { desk.both_accept(at, id) }
      :end(outcome) => for trip in desk.ledger.trips.keys() {
        runner = desk.ledger.trip(trip).runner() else continue
        desk.finish(RunnerReply { trip, runner }, outcome, minute(at))
      }
      :wait(minutes) => at += minutes
    }

    _ = desk.alerts(at)
    var restarted = Dispatcher.new(town(), longest, desk.snapshot())
    expect restarted.news(at) == []
    expect restarted.summary(minute(at)) == desk.summary(minute(at))
  }
}
