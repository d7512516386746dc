// Reads messages from files, named pipes and standard input, all at the same time.
import cli
import io
import json
import system
import tasks
import ./inbox { Inbox, Input, Origin }
import ./messages { Message }
import ./stopping

shared port Feeds = OpenFeeds { end_one }

type OpenFeeds { count: Int }

// Returns whether any are still open.
fn OpenFeeds.end_one(edit self) -> Bool {
  @count -= 1
  @count > 0
}

// Fills the inbox until every feed has ended or the task is canceled, and returns the number of
// lines that weren't messages. With no feeds, it reads standard input.
pub fn read_all(files: [cli.File]) -> Int {
  damaged = with Feeds = OpenFeeds { count: max(files.size, 1) } {
    if files.is_empty() {
      read(none)
    } else {
      tasks.map(files, max_tasks: tasks.unlimited, file => read(file.path())).sum()
    }
  }

  Inbox.close()
  damaged
}

fn read(path: Path?) -> Int {
  file = if path is some(named) { io.open(named) } else { none }
  reader = if file is some(opened) { opened.reader() } else { io.stdin() }
  var origin = Origin { feed: reader.name, is_recording: reader.size() is not none }, damaged = 0
  each_whole_line(reader, file, line => {
    origin.line += 1
    if line.trim().is_empty() { return }
    message = json.decode_strict<Message>(line) catch e {
      origin.log("skipped: {e}")
      damaged += 1
      return
    }

    Inbox.add(Input { origin, message, read_at: Clock.now() })
  })

  is_work_going_on = Feeds.end_one() and not tasks.is_canceled()
  if is_work_going_on and not origin.is_recording {
    Log.line(
      "cash-runner: {system.unquoted_line(origin.feed)}: ended, and won't be read again in this run"
    )
  }

  damaged
}

// What has been read from a pipe can't be put back for the next run, so a cancel doesn't stop this
// in the middle of a line.
fn each_whole_line(take reader: io.Reader, file: io.File?, handle: fn([u8])) {
  {
    loop {
      if not reader.buffered().has('\n') { inbox.wait_for_room() }
      handle(reader.read_line() else break)
    }
  } catch io.Error { reason: :canceled, .. } {
    is_cut = reader.size() is none and not reader.buffered().is_empty()
    if is_cut { handle(finish_line(reader, file)) }
  }
}

// Reads a byte at a time, to leave the next line in the pipe. It gives up if the rest doesn't come.
fn finish_line(reader: io.Reader, file: io.File?) -> List<u8> {
  var line = copy reader.buffered()
  tasks.uncanceled(stopping.last_line_within, () => {
    while next_byte(file, reader.position() + line.size) is some(byte) and byte != '\n' {
      line.push(byte)
    }
  }) catch io.Error { reason: :canceled | :busy, .. } {}

  line
}

// Even a named pipe is read by offset, which is the count of the bytes so far.
fn next_byte(file: io.File?, at: Int) -> u8? {
  if file is some(opened) {
    var byte: [u8; 1] = [0]
    return if opened.read_at(at, edit byte) == 1 { byte[0] } else { none }
  }

  if Stdin.read(1) is :ok(bytes) { bytes.first() } else { none }
}
