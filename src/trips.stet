// A trip takes cash from a kiosk that has too much to one that has too little. A depot can take the
// place of either.
import ./network { End, Name, Shillings }

pub type TripId = Int

// A trip records this, since an edit to the network may give a kiosk's name to a depot.
pub type Kind =
  | transfer  // between two kiosks
  | draw      // from a depot to a kiosk
  | deposit   // from a kiosk to a depot

pub type Stage =
  | asking          // One owner or both have yet to answer.
  | waiting         // Both have agreed, and it needs a runner.
  | assigned(Name)  // This runner is going to pick up the cash.
  | recalled(Name)  // It's called off, but this runner may already have picked up the cash.
  | carrying(Name)  // This runner has the cash.

pub data Trip {
  giver: Name,
  receiver: Name,
  amount: Shillings,
  stage: Stage = :asking,
  since: Moment,  // when the stage's time limit began
  giver_agreed: Bool = false,
  receiver_agreed: Bool = false,
  is_cash_overdue: Bool = false,  // It has been reported overdue since its pickup.
  kind: Kind = :transfer,
}

pub fn Trip.runner(self) -> Name? {
  match @stage {
    :asking | :waiting => none
    :assigned(runner) | :recalled(runner) | :carrying(runner) => runner
  }
}

// Whether the giver is still being asked for this cash.
pub fn Trip.is_requested(self) -> Bool { @stage is :asking | :waiting | :assigned(_) }

// The giver's, and then the receiver's.
pub fn Trip.ends(self) -> [End; 2] {
  match @kind {
    :transfer => [:kiosk(@giver), :kiosk(@receiver)]
    :draw => [:depot(@giver), :kiosk(@receiver)]
    :deposit => [:kiosk(@giver), :depot(@receiver)]
  }
}

pub fn Trip.depot(self) -> Name? {
  match @kind {
    :transfer => none
    :draw => @giver
    :deposit => @receiver
  }
}

// Why a trip was called off, or that its cash was picked up all the same.
pub type Reason =
  | refused
  | no_answer
  | no_runner
  | no_pickup
  | giver_needs_cash
  | no_longer_needed
  | kiosk_silent
  | depot_closed
  | after_recall

pub type Change =
  | offered
  | agreed
  | assigned
  | declined
  | picked_up
  | overdue
  | delivered
  | returned
  | lost
  | recalled
  | canceled

// Something that a trip's owners and runner have to be told.
pub data Event { change: Change, id: TripId, trip: Trip, reason: Reason? = none }

// What a runner says about a trip's cash.
pub type Confirmation = picked_up | delivered | returned | lost

// A runner who declined a trip has since said that they handled its cash.
pub data Dispute {
  trip: TripId,
  giver: Name,
  receiver: Name,
  amount: Shillings,
  runner: Name,
  said: Confirmation,
}
