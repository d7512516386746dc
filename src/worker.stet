// The event loop. A task for each feed fills one queue, and one task owns the dispatcher, so two
// messages that arrive together can't both claim the same cash or runner.
import cli
import io
import queue
import tasks
import ./dispatch { Dispatcher, Snapshot }
import ./feeds { Input }
import ./network { Network }
import ./notices { Notice }
import ./replay { Replay }
import ./state { Saved, StateFolder }
import ./timing { Timing }

// How often deadlines are looked at while no messages come.
const tick = 1s

// The feeds wait while this many messages are queued.
const inbox_size = 4096

// Each round saves the state, so messages are left to gather for this long between rounds.
const gather_time = 100ms

pub type Worker {
  desk: Dispatcher,
  folder: StateFolder,
  summary_every: Duration,
  next_summary: MonotonicTime,
}

// Carries on from the last run, and first writes any notices that it may not have.
pub fn Worker.resume(
  take folder: StateFolder,
  take map: Network,
  limits: Timing,
  summary_every: Duration,
) -> Worker {
  claim if succeeds {
    last StateFolder.load returned found
      and identical(
        Snapshot { ..result.desk.snapshot(), books: found.snapshot.books },
        found.snapshot,
      )
      and result.desk.ledger.books().is_restored_from(found.snapshot.books, old map)
      and io.printed() == found.unsent.bytes
  }

  saved = folder.load()
  desk = Dispatcher.new(map, limits, saved.snapshot)
  worker = Worker { desk, folder, summary_every, next_summary: Clock.monotonic() + summary_every }
  worker.save_and_send(saved.unsent)
  worker
}

// Works until the feeds end or the task is canceled, and returns the number of damaged lines. A
// cancel only stops the reading, so every line that has been read is still dealt with.
pub fn Worker.run(edit self, files: [cli.File]) -> Int {
  (_, damaged) = queue.Queue<Input>.new(inbox_size).with_handle(
    inbox => tasks.all(
      () => closing(inbox, () => tasks.uncanceled(forever, () => @serve(inbox))),
      () => closing(inbox, () => feeds.read_all(files, input => {
        _ = tasks.uncanceled(forever, () => queue.put(inbox, input))
      })),
    )
  )

  damaged
}

// Closes the queue however the work ends, so that its other side isn't left waiting.
fn closing<R, E>(
  inbox: concurrent fn(take queue.Request<Input>) -> queue.Response<Input>,
  work: fn() -> R fails E,
) -> R {
  outcome = work() catch e {
    queue.close(inbox)
    fail e
  }

  queue.close(inbox)
  outcome
}

fn Worker.serve(
  edit self,
  inbox: concurrent fn(take queue.Request<Input>) -> queue.Response<Input>,
) {
  loop {
    match tasks.limit_waits(tick, () => queue.pop_many(inbox, inbox_size)) {
      :ok(inputs) => {
        @round(inputs)
        if inputs.size < inbox_size { _ = tasks.sleep(gather_time) }
      }
      :not_yet => @round([])
      :done => return @round([], is_last: true)
    }
  }
}

fn Worker.round(edit self, inputs: [Input], is_last: Bool = false) {
  // Every notice is written, once and in order, and nothing else is but a summary.
  claim Dispatcher.take_notices.calls.size == 1
  claim if succeeds {
    last Dispatcher.take_notices(_, at) returned taken
      and if last Dispatcher.summary returned summary {
        io.printed() == lines_of(taken + [:summary(summary)], at).bytes
      } else {
        io.printed() == lines_of(taken, at).bytes
      }
  }

  // What a message changed is saved, even if it led to no notice.
  claim if succeeds and not inputs.is_empty() {
    last StateFolder.save(_, saved) returned _ and identical(saved.snapshot, @desk.snapshot())
  }

  now = Clock.now()
  var replay = Replay.new()
  for input in inputs {
    if input.origin.is_recording { replay.lead_up_to(edit @desk, input.message, now) }
    @desk.receive(input.message, now) catch e { input.origin.log("ignored: {e.message}") }
  }

  @desk.plan(now)
  var news = @desk.take_notices(now)
  if is_last or Clock.monotonic() >= @next_summary {
    news.push(:summary(@desk.summary(now)))
    @next_summary = Clock.monotonic() + @summary_every
  }

  if inputs.is_empty() and news.is_empty() { return }
  @save_and_send(lines_of(news, now))
}

fn lines_of(news: [Notice], at: Moment) -> Text { news.map(notice => notice.line(at)).join("") }

fn Worker.save_and_send(self, lines: Str) {
  // Nobody is told of a promise that a crash could make the worker forget.
  claim before io.write_stdout(_) { io.save_private returned _ }

  // What was saved is all that the dispatcher knows, along with these very lines.
  claim before io.write_stdout(written) {
    last StateFolder.save(_, saved) returned _
      and identical(saved.snapshot, @desk.snapshot())
      and saved.unsent.bytes == written
  }

  claim if succeeds { io.printed() == lines.bytes }

  @folder.save(Saved { snapshot: @desk.snapshot(), unsent: lines })
  if lines.is_empty() { return }
  io.write_stdout(lines)
  @folder.save(Saved { snapshot: @desk.snapshot() })
}
