// The messages that have been taken from the feeds, and not yet dealt with. A feed waits for room
// before it reads, and never while it holds a whole line, so every line that has been read is here.
import system
import tasks
import ./messages { Message }

// Where a message came from. A plain file is a recording, and anything else is live.
pub data Origin { feed: Text, is_recording: Bool, line: Int = 0 }
pub data Input { origin: Origin, message: Message, read_at: Moment }

pub fn Origin.log(self, problem: LogLine) {
  Log.line("cash-runner: {system.unquoted_line(@feed)}, line {@line}: {problem}")
}

// A message arrives when it's read. But the reports of the last second arrive now, so that those
// that came together are weighed together, and none goes first for being a little older. When a
// report was made is a matter for ledger/dating.stet.
pub fn Input.arrival(self, now: Moment) -> Moment {
  if @message is :report(_) and now - @read_at < 1s { now } else { @read_at }
}

// The feeds read no more while this many messages are waiting.
pub const full_size = 4096

const changed = tasks.Notify.new()

pub shared port Inbox = Tray { add, take_all, size, close, is_closed }

pub type Tray { inputs: List<Input> = [], has_closed: Bool = false }

pub fn Tray.new() -> Tray { Tray {} }

fn Tray.add(edit self, take input: Input) {
  if @inputs.is_empty() { changed.wake_all() }
  @inputs.push(input)
}

fn Tray.take_all(edit self) -> List<Input> {
  changed.wake_all()
  replace(edit @inputs, [])
}

fn Tray.size(self) -> Int { @inputs.size }

// Says that every feed has ended.
fn Tray.close(edit self) {
  @has_closed = true
  changed.wake_all()
}

fn Tray.is_closed(self) -> Bool { @has_closed }

pub fn wait_for_room() {
  _ = changed.wait_until(forever, () => Inbox.size() < full_size)
}

// Returns false if the task is canceled, or if the feeds have ended and nothing is left.
pub fn wait_for_input(timeout: Duration) -> Bool {
  _ = changed.wait_until(timeout, () => Inbox.size() > 0 or Inbox.is_closed())
  not tasks.is_canceled() and (Inbox.size() > 0 or not Inbox.is_closed())
}
