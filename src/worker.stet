// The event loop. A task for each feed fills one queue, and one task owns the dispatcher, so two
// messages that arrive together can't both claim the same cash or runner.
import cli
import io
import queue
import tasks
import ./dispatch { Dispatcher }
import ./feeds { Input }

// How often deadlines are looked at while no messages come.
const tick = 1s

// The feeds wait while this many messages are queued.
const inbox_size = 4096

pub type Worker { desk: Dispatcher, summary_every: Duration, next_summary: MonotonicTime }

pub fn Worker.new(take desk: Dispatcher, summary_every: Duration) -> Worker {
  Worker { desk, summary_every, next_summary: Clock.monotonic() + summary_every }
}

// Works until the feeds end or the task is canceled, and returns the number of damaged lines. A
// cancel only stops the reading, so every line that has been read is still dealt with.
pub fn Worker.run(edit self, files: [cli.File]) -> Int {
  (_, damaged) = queue.Queue<Input>.new(inbox_size).with_handle(
    inbox => tasks.all(
      () => closing(inbox, () => tasks.uncanceled(forever, () => @serve(inbox))),
      () => closing(inbox, () => feeds.read_all(files, input => {
        _ = tasks.uncanceled(forever, () => queue.put(inbox, input))
      })),
    )
  )

  damaged
}

// Closes the queue however the work ends, so that its other side isn't left waiting.
fn closing<R, E>(
  inbox: concurrent fn(take queue.Request<Input>) -> queue.Response<Input>,
  work: fn() -> R fails E,
) -> R {
  outcome = work() catch e {
    queue.close(inbox)
    fail e
  }

  queue.close(inbox)
  outcome
}

fn Worker.serve(
  edit self,
  inbox: concurrent fn(take queue.Request<Input>) -> queue.Response<Input>,
) {
  loop {
    match tasks.limit_waits(tick, () => queue.pop_many(inbox, inbox_size)) {
      :ok(inputs) => @round(inputs)
      :not_yet => @round([])
      :done => return @round([], is_last: true)
    }
  }
}

fn Worker.round(edit self, inputs: [Input], is_last: Bool = false) {
  now = Clock.now()
  for index, input in inputs {
    // A burst of reports needs only one plan. But a reply has to find the offer or assignment that
    // the lines before it led to, even if they were read together, as from a recording.
    if index > 0 and input.message is not :report(_) { @desk.plan(now) }
    @desk.receive(input.message, now) catch e { input.origin.log("ignored: {e.message}") }
  }

  @desk.plan(now)
  var notices = @desk.take_notices(now)
  if is_last or Clock.monotonic() >= @next_summary {
    notices.push(:summary(@desk.summary(now)))
    @next_summary = Clock.monotonic() + @summary_every
  }

  if not notices.is_empty() {
    io.write_stdout(notices.map(notice => notice.line(now)).join(""))
  }
}
