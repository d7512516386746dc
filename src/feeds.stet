// Reads messages from files, named pipes and standard input, all at the same time.
import cli
import io
import json
import system
import tasks
import ./messages { Message }

// Where a message came from. A plain file is a recording, and anything else is live.
pub data Origin { feed: Text, is_recording: Bool, line: Int = 0 }
pub data Input { origin: Origin, message: Message }

pub fn Origin.log(self, problem: LogLine) {
  Log.line("cash-runner: {system.unquoted_line(@feed)}, line {@line}: {problem}")
}

// Reads until every feed has ended or the task is canceled, and returns the number of lines that
// weren't messages. With no feeds, it reads standard input.
pub fn read_all(files: [cli.File], deliver: concurrent fn(take Input)) -> Int {
  if files.is_empty() { return read(none, deliver) }
  tasks.map(files, max_tasks: tasks.unlimited, file => read(file.path(), deliver)).sum()
}

fn read(path: Path?, deliver: concurrent fn(take Input)) -> Int {
  reader = io.reader_or_stdin(path)
  var origin = Origin { feed: reader.name, is_recording: reader.size() is not none }, damaged = 0
  reader.each_line(line => {
    origin.line += 1
    if line.trim().is_empty() { return }
    message = json.decode_strict<Message>(line) catch e {
      origin.log("skipped: {e}")
      damaged += 1
      return
    }

    deliver(Input { origin, message })
  }) catch io.Error { reason: :canceled, .. } {}

  damaged
}
