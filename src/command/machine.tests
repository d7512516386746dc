// The tests in this folder run the real main on a simulated machine.
import server/scenarios { HostProcess, run_command, wait, write_file }
import ../main

pub const nairobi: Str = embed "../../demo/nairobi.json"

// The same town with the depot Equity, which reaches all three kiosks and gives 60,000 a day.
pub const with_equity: Str = embed "../../demo/payday.json"

pub const usual = "--network network.json --state books"

pub fn with_network(map: Str, scene: fn()) {
  scenarios.run(main.main, autostart: false, files: [("network.json", map)], scene)
}

pub fn with_tool(scene: fn()) { with_network(nairobi, scene) }

// Runs the worker once on the usual books, with no input and with another network.
pub fn run_in(map: Str) -> scenarios.CommandResult {
  write_file("edited.json", map)
  run_command(usual.replace("network.json", "edited.json"))
}

pub fn replay(recording: Str) -> scenarios.CommandResult {
  write_file("recording", recording)
  run_command("{usual} recording")
}

// Each line is dealt with before the next is sent.
pub fn send(process: HostProcess, lines: Str) {
  for line in lines.lines() {
    process.type_text("{line}\n")
    wait(200ms)
  }

  wait(2s)
}

// Whether the last summary ends with Equity, and says this of it.
pub fn has_equity(output: Str, is_open: Bool, drawn: Int, paid_in: Int, left: Int) -> Bool {
  output.ends_with(
    `"depots":[{"depot":"equity","open":`
      + "{is_open},\"drawn\":{drawn},\"paid_in\":{paid_in},\"left\":{left}}]}\n"
  )
}
