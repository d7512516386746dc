// The lines that the tests in this folder send. Each is encoded from a Message, and messages.tests
// checks how those are spelled. Only a test of a line's own spelling writes one by hand.
import json
import ../messages { DepotNews, Message, OwnerReply, Report, RunnerReply }
import ../network { Shillings }

fn line(message: Message) -> Text { json.encode(message) + "\n" }

pub fn report(
  kiosk: Str,
  taken_in: Shillings,
  paid_out: Shillings = 0,
  banked: Shillings = 0,
  topped_up: Shillings = 0,
  at: Moment? = none,
) -> Text {
  line(:report(Report { kiosk, taken_in, paid_out, banked, topped_up, at }))
}

// Each kiosk reports its opening cash.
pub fn tills(cash: [(Str, Int)]) -> Text {
  cash.map(((kiosk, taken_in)) => report(kiosk, taken_in)).join("")
}

pub fn accepts(trip: Int, owners: [Str]) -> Text {
  owners.map(kiosk => line(:accept(OwnerReply { trip, kiosk }))).join("")
}

pub fn refuses(trip: Int, kiosk: Str) -> Text { line(:refuse(OwnerReply { trip, kiosk })) }

pub type Word = decline | picked_up | delivered | returned | lost

pub fn says(runner: Str, word: Word, trip: Int = 1) -> Text {
  reply = RunnerReply { trip, runner }
  line(match word {
    :decline => :decline(reply)
    :picked_up => :picked_up(reply)
    :delivered => :delivered(reply)
    :returned => :returned(reply)
    :lost => :lost(reply)
  })
}

pub fn opens(depot: Str) -> Text { line(:open(DepotNews { depot })) }
pub fn closes(depot: Str) -> Text { line(:close(DepotNews { depot })) }

// Gikomba has 150,000 and Ngara 6,000, so trip 1 is offered for 34,000.
pub fn opposite_needs() -> Text {
  report("gikomba", 180_000, 30_000) + report("ngara", 42_000, 36_000)
}

// Both owners accept that trip, and so it's assigned to Otieno.
pub fn agreed_transfer() -> Text { opposite_needs() + accepts(1, ["gikomba", "ngara"]) }

// The story of that trip, if all goes well.
pub const whole_trip: List<Text> = [
  "1 offered gikomba>ngara 34000",
  "1 agreed gikomba>ngara 34000",
  "1 assigned gikomba>ngara 34000 otieno",
  "1 picked_up gikomba>ngara 34000 otieno",
  "1 delivered gikomba>ngara 34000 otieno",
]

// Kibera has 4,000, and is too far from the others to have a partner.
pub fn lone_shortage() -> Text { report("kibera", 25_000, 21_000) }

// The demo has that shortage and the whole of that trip.
pub const morning: Str = embed "../../demo/morning.jsonl"

// For the tests that try every way to split or shuffle the demo.
pub fn morning_messages() -> List<Text> { morning.lines().map(message => "{message}\n") }
