// A recording doesn't show where time passed, so this does between its lines what the worker would
// have done between its rounds.
import ./dispatch { Dispatcher }
import ./messages { Message }
import ./trips { TripId }

// One of these lasts for a round, which ends with a plan.
pub type Replay {
  is_after_report: Bool = false,
  sent_since_plan: Set<TripId> = Set(),  // the trips that were given runners without a plan
}

pub fn Replay.new() -> Replay { Replay {} }

// Gets the dispatcher ready for a recording's next message.
pub fn Replay.lead_up_to(edit self, edit desk: Dispatcher, message: Message, now: Moment) {
  // Reports that come together are weighed together, and none of them frees a runner.
  is_report = message is :report(_)
  if not (is_report and @is_after_report) { @sent_since_plan.extend(desk.assign_runners(now)) }
  @is_after_report = is_report

  // A whole plan is slow in a large network, so it waits for a reply that shows that there was one.
  if @needs_plan(desk, message) {
    desk.plan(now)
    @sent_since_plan.clear()
  }
}

// Whether a message answers an offer or an assignment that no plan has seen.
fn Replay.needs_plan(self, desk: Dispatcher, message: Message) -> Bool {
  match message {
    :report(_) | :open(_) | :close(_) => false
    :accept(reply) | :refuse(reply) => reply.trip >= desk.ledger.next_id
    :decline(reply) | :picked_up(reply) | :delivered(reply) | :returned(reply) | :lost(reply) => {
      trip = desk.ledger.trips.get(reply.trip) else return false
      trip.stage is :waiting or (trip.stage is :assigned(_) and @sent_since_plan.has(reply.trip))
    }
  }
}
