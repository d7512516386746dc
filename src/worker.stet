// The event loop. A task for each feed fills one inbox, and one task owns the dispatcher, so two
// messages that arrive together can't both claim the same cash or runner.
import cli
import io
import tasks
import ./dispatch { Dispatcher, Snapshot }
import ./feeds
import ./inbox { Inbox, Input, Tray }
import ./network { Network }
import ./notices { Notice }
import ./replay { Replay }
import ./state { Saved, StateFolder }
import ./stopping
import ./timing { Timing }

// How often deadlines are looked at while no messages come.
const tick = 1s

// Each round saves the state, so messages are left to gather for this long between rounds.
const gather_time = 100ms

// A pipe takes a write of this many bytes whole or not at all.
const atomic_write_size = 4096

pub type Worker {
  desk: Dispatcher,
  folder: StateFolder,
  unsent: Text,  // the notices that are owed to the gateway
  summary_every: Duration,
  next_summary: MonotonicTime,
}

// Carries on from the last run, and owes any notices that it may not have written.
pub fn Worker.resume(
  take folder: StateFolder,
  take map: Network,
  limits: Timing,
  summary_every: Duration,
) -> Worker {
  claim if succeeds {
    last StateFolder.load returned found
      and identical(
        Snapshot { ..result.desk.snapshot(), books: found.snapshot.books },
        found.snapshot,
      )
      and result.desk.ledger.books().is_restored_from(found.snapshot.books, old map)
      and result.unsent == found.unsent
  }

  Saved { snapshot, unsent } = take folder.load()
  desk = Dispatcher.new(map, limits, snapshot)
  next_summary = Clock.monotonic() + summary_every
  worker = Worker { desk, folder, unsent, summary_every, next_summary }
  worker.save()  // If this fails, no line has been taken from its pipe yet.
  worker
}

// Works until the feeds end or the task is canceled, and returns the number of damaged lines.
// However it ends, every line that has been read is dealt with, even if the gateway has gone.
pub fn Worker.run(edit self, files: [cli.File]) -> Int {
  with Inbox = Tray.new() {
    (_, damaged) = tasks.all(() => @serve(), () => feeds.read_all(files)) catch e {
      @finish()
      fail e
    }

    @finish()
    damaged
  }
}

fn Worker.serve(edit self) {
  if not @unsent.is_empty() { @save_and_send() }
  while inbox.wait_for_input(tick) {
    inputs = Inbox.take_all()
    @round(inputs)

    // A full batch has held up the feeds, and a sleep would limit how fast the worker catches up
    // with them. An empty one has already waited for a tick.
    if 0 < inputs.size < inbox.full_size { _ = tasks.sleep(gather_time) }
  }
}

// What the gateway doesn't take in time is left in the state folder, for the next run.
fn Worker.finish(edit self) {
  @round(Inbox.take_all(), is_last: true)
  if not @unsent.is_empty() {
    tasks.uncanceled(stopping.last_notices_within, () => @save_and_send())
  }
}

fn Worker.round(edit self, inputs: [Input], is_last: Bool = false) {
  // Every notice is written or owed, once and in order, and nothing else is but a summary.
  claim Dispatcher.take_notices.calls.size == 1
  claim if succeeds {
    last Dispatcher.take_notices(_, at) returned taken
      and if last Dispatcher.summary returned summary {
        written() + @unsent.bytes
          == (old @unsent).bytes + lines_of(taken + [:summary(summary)], at).bytes
      } else {
        written() + @unsent.bytes == (old @unsent).bytes + lines_of(taken, at).bytes
      }
  }

  // A notice is only left owed if the write that it waits for was stopped.
  claim if succeeds and io.write_stdout never failed and (old @unsent).is_empty() {
    @unsent.is_empty()
  }

  // What a message changed is saved, even if it led to no notice, and so is what's owed.
  claim if succeeds and not inputs.is_empty() {
    last StateFolder.save(_, saved) returned _
      and identical(saved.snapshot, @desk.snapshot())
      and saved.unsent == @unsent
  }

  // A reply counts from when it was read, however long it then waited.
  claim before Dispatcher.receive(_, message, at) {
    any input in inputs {
      input.message == message and (message is :report(_) or at == input.read_at)
    }
  }

  // The inputs are all that has been read by now, so no plan can time out a reply that's in hand.
  now = Clock.now()
  var replay = Replay.new()
  for input in inputs {
    if input.origin.is_recording { replay.lead_up_to(edit @desk, input.message, input.read_at) }
    @desk.receive(input.message, input.arrival(now)) catch e {
      input.origin.log("ignored: {e.message}")
    }
  }

  @desk.plan(now)
  var news = @desk.take_notices(now)
  if is_last or Clock.monotonic() >= @next_summary {
    news.push(:summary(@desk.summary(now)))
    @next_summary = Clock.monotonic() + @summary_every
  }

  if inputs.is_empty() and news.is_empty() { return }
  @unsent += lines_of(news, now)
  @save_and_send()
}

fn lines_of(news: [Notice], at: Moment) -> Text { news.map(notice => notice.line(at)).join("") }

// A cancel stops the sending, but not the saving.
fn Worker.save_and_send(edit self) {
  // Nobody is told of a promise that a crash could make the worker forget.
  claim before io.write_stdout(_) { io.save_private returned _ }

  // What was saved is all that the dispatcher knows, along with these very lines.
  claim before send(lines) {
    last StateFolder.save(_, saved) returned _
      and identical(saved.snapshot, (old @desk).snapshot())
      and saved.unsent.bytes == lines.bytes
  }

  claim if succeeds { written() + @unsent.bytes == (old @unsent).bytes }
  claim if succeeds and io.write_stdout never failed { @unsent.is_empty() }

  @save()
  sent = send(@unsent)
  if sent == 0 { return }
  @unsent = copy @unsent[sent..]
  @save()
}

fn Worker.save(self) {
  saved = Saved { snapshot: @desk.snapshot(), unsent: @unsent }
  tasks.uncanceled(forever, () => @folder.save(saved))
}

// Writes lines until the task is canceled, and returns how many bytes of them it wrote. It writes a
// few whole lines at a time, so that a cancel doesn't leave the gateway with half of one.
fn send(lines: Str) -> Int {
  claim if succeeds {
    0 <= result <= lines.size and written() == lines.bytes[..result]
  }

  claim if succeeds and io.write_stdout never failed { result == lines.size }

  var sent = 0
  while sent < lines.size {
    invariant 0 <= sent <= lines.size and written() == lines.bytes[..sent]

    piece = next_write(lines.bytes[sent..])
    io.write_stdout(piece) catch io.Error { reason: :canceled, .. } { break }
    sent += piece.size
  }

  sent
}

// As many whole lines as a pipe takes at once. A line that's longer than that goes by itself, and a
// cancel may cut it. None of it then counts as sent, so it's written again from its start.
fn next_write(lines: [u8]) -> [u8] {
  end = lines.first_items(atomic_write_size).find_last('\n') else lines.find_or_end('\n')
  lines.first_items(end + 1)
}

// All that the gateway has been given by writes that finished.
spec fn written() -> [u8] {
  Stdout.write_unbuffered.calls.flat_map(call => if call.result is :done {
    call.args.data
  } else {
    []
  })
}
