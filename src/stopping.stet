// How the time that a signal allows is shared out. These come one after another.

// A feed may wait this long for the rest of a line that it has begun.
pub const last_line_within = 3s

// The last round has this long to plan and save. Nothing cuts it short but the end of the whole
// time.
const last_round_within = 2s

// The gateway then has this long to take the last notices.
pub const last_notices_within = 3s

// `io.write_stdout` gives a write that has begun this much longer.
const last_write_within = 2s

// After this, the signal ends the worker as a crash would.
pub const time_in_all =
  last_line_within + last_round_within + last_notices_within + last_write_within

expect time_in_all == 10s  // README.md promises this.
