// cash-runner --network FILE --state FOLDER [FEED...]
import cli
import io
import settings
import sockets
import ./dispatch { Dispatcher }
import ./ledger { Ledger }
import ./network { Network }
import ./state { StateFolder }
import ./stopping
import ./timing { Period, Timing }
import ./worker { Worker }

// The claims on `plan` and `receive` cover every offer, agreement and movement of cash in the
// program.
claim never uses Ledger.offer except [Dispatcher.plan]
claim never uses Ledger.accept except [Dispatcher.receive]
claim never uses Ledger.open_depot except [Dispatcher.receive]
claim never uses Ledger.close_depot except [Dispatcher.receive]
claim never uses Ledger.pick_up except [Dispatcher.receive]
claim never uses Ledger.finish except [Dispatcher.receive]
claim never uses Ledger.recover except [Dispatcher.receive]

// Notices leave in one way, which saves the books first.
claim never uses Dispatcher.take_notices except [Worker.round]
claim never uses Ledger.take_disputes except [Dispatcher.take_notices]
claim never uses Stdout except [Worker.save_and_send, cli.read, cli.report]

const defaults = Timing {}

// Sends runners from kiosks with too much cash to kiosks with too little.
data Options {
  // the kiosks, the runners and the carrying limit
  network: cli.File,
  // where to keep the books between runs
  state: cli.File,
  // how often to report trips and unmet shortages
  summary_every: Period = 15m,
  // how far ahead to forecast
  horizon: Period = defaults.horizon,
  // how long owners have to agree
  answer_within: Period = defaults.answer_within,
  // how long an agreed trip may wait for a runner
  assign_within: Period = defaults.assign_within,
  // how long a runner has to confirm the pickup
  pickup_within: Period = defaults.pickup_within,
  // how long a runner then has to confirm the delivery
  deliver_within: Period = defaults.deliver_within,
  // how long a kiosk's report is trusted
  silent_after: Period = defaults.silent_after,
  // how long to leave someone alone after a refusal or silence
  pause: Period = defaults.pause,
  // files or named pipes to read at once, in place of standard input
  feeds: List<cli.File>,
}

Options is cli.Cli {
  network as "--network FILE", state as "--state FOLDER", feeds as "FEED"
}

fn Options.timing(self) -> Timing {
  Timing {
    horizon: @horizon,
    answer_within: @answer_within,
    assign_within: @assign_within,
    pickup_within: @pickup_within,
    deliver_within: @deliver_within,
    silent_after: @silent_after,
    pause: @pause,
  }
}

fn run(options: Options) -> u8 {
  map = settings.json_file<Network>(options.network.path())
  folder = StateFolder.open(options.state.path())
  var service = Worker.resume(folder, map, options.timing(), options.summary_every)
  damaged = service.run(options.feeds)
  if damaged > 0 { io.report(1, "cash-runner: skipped {damaged} of the lines") } else { 0 }
}

fn main() -> u8 {
  options = cli.read<Options>("cash-runner") catch e { return cli.report(e) }
  (exit_code, received) = sockets.until_signal([:int, :term, :hup], stopping.time_in_all, () => {
    run(options) catch e { io.report(2, "cash-runner: {e}") }
  })

  if received is some(signal) { Signals.exit_with_signal(signal) }
  exit_code
}
