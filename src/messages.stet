// What kiosks, depots, owners and runners tell the worker, as one JSON object on each line.
import json { Json }
import ./network { Name, Shillings }
import ./trips { Confirmation, TripId }

pub type Message =
  | report(Report)
  | accept(OwnerReply)
  | refuse(OwnerReply)
  | decline(RunnerReply)
  | picked_up(RunnerReply)
  | delivered(RunnerReply)
  | returned(RunnerReply)
  | lost(RunnerReply)
  | open(DepotNews)
  | close(DepotNews)

pub data Report {
  kiosk: Name,
  taken_in: Shillings,
  paid_out: Shillings,
  banked: Shillings = 0,
  topped_up: Shillings = 0,
  at: Moment? = none,
}

pub data OwnerReply { trip: TripId, kiosk: Name }
pub data RunnerReply { trip: TripId, runner: Name }
pub data DepotNews { depot: Name }

pub Message is Json { tag = :member("type") }

// The trip that this says yes or no to. The other messages count however late they are.
pub fn Message.answered_trip(self) -> TripId? {
  match self {
    :accept(reply) | :refuse(reply) => reply.trip
    :decline(reply) => reply.trip
    :report(_) | :picked_up(_) | :delivered(_) | :returned(_) | :lost(_) => none
    :open(_) | :close(_) => none
  }
}

pub fn Message.confirmation(self) -> (RunnerReply, Confirmation)? {
  match self {
    :picked_up(reply) => (reply, :picked_up)
    :delivered(reply) => (reply, :delivered)
    :returned(reply) => (reply, :returned)
    :lost(reply) => (reply, :lost)
    :report(_) | :accept(_) | :refuse(_) | :decline(_) | :open(_) | :close(_) => none
  }
}

// Why a message was ignored.
pub table Rejection | message: LogLine {
  unknown_kiosk     | "that kiosk isn't in the network"
  unknown_depot     | "that depot isn't in the network"
  old_report        | "a later report has already come"
  totals_fell       | "a running total went down, so the kiosk is left out until that's mended"
  unknown_trip      | "that trip isn't open"
  not_yours         | "the sender has no part in that trip"
  too_late          | "the cash has already been picked up, or the trip recalled"
  already_disputed  | "the runner declined that trip, and this has already been disputed"
}
