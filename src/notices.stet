// What the worker tells owners, runners and its operator, as one JSON object on each line.
import format
import json { Json }
import ./ledger { Tally }
import ./network { Name, Shillings }
import ./trips { Change, Dispute, Reason, TripId }

pub type Notice = trip(TripNotice) | dispute(Dispute) | shortage(Shortage) | summary(Summary)

pub Notice is Json { tag = :member("type") }

pub data TripNotice {
  event: Change,
  trip: TripId,
  giver: Name,
  receiver: Name,
  amount: Shillings,
  runner: Name?,
  reason: Reason?,
  due: Moment?,  // when the answer or confirmation that this asks for is due
}

// Why no runner is bringing a short kiosk enough cash.
pub type Obstacle =
  | no_partner
  | depot_limit
  | too_small
  | owner_silent
  | awaiting_owners
  | runners_busy
  | runner_overdue

pub data Shortage { kiosk: Name, cash: Int, short_by: Int, minutes_left: Int, reason: Obstacle }
pub data Overflow { kiosk: Name, cash: Int, minutes_left: Int }

pub data OpenTrip {
  trip: TripId,
  stage: Text,
  giver: Name,
  receiver: Name,
  amount: Shillings,
  runner: Name?,
}

pub data DepotStatus { depot: Name, open: Bool, drawn: Int, paid_in: Int, left: Int }

pub data Summary {
  totals: Tally,
  open: List<OpenTrip>,
  unmet: List<Shortage>,
  overflowing: List<Overflow>,
  silent: List<Name>,
  depots: List<DepotStatus>? = none,  // left out if the network has none
}

pub data Line { at: Moment, notice: format.Flat<Notice> }

pub Line is Json

pub fn Notice.line(self, at: Moment) -> Text {
  json.encode(Line { at, notice: format.Flat { value: self } }) + "\n"
}
