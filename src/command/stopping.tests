// Stops by signal. gateway.tests has those behind a slow gateway.
import server/scenarios { start_command, wait }
import ../story { story, trip_story }
import ./machine { send, usual, with_tool }
import ./script { agreed_transfer, lone_shortage, opposite_needs, refuses, says }

test "deadlines and summaries come while the input is quiet, and a signal brings a last summary"
    with scenarios {
  with_tool(() => {
    process = start_command("{usual} --answer-within 1m --summary-every 2m")
    send(process, opposite_needs())
    expect story(process.stdout()) == ["1 offered gikomba>ngara 34000"]
    wait(2m)
    expect story(process.stdout()) == [
      "1 offered gikomba>ngara 34000",
      "1 canceled gikomba>ngara 34000 no_answer",
      "ngara short owner_silent",
      "summary",
    ]
    process.signal(:term)
    expect process.wait_for_exit(2s) == 143
    expect story(process.stdout())[4..] == ["summary"]
  })
}

test "a signal in the middle of a line doesn't lose its message" with scenarios {
  pickup = says("otieno", :picked_up)
  with_tool(() => {
    process = start_command(usual)
    send(process, lone_shortage() + agreed_transfer())
    process.type_text(pickup[..20])
    wait(1s)
    process.signal(:term)
    wait(10ms)
    process.type_text(pickup[20..])
    expect process.wait_for_exit(2s) == 143
    expect trip_story(process.stdout()).last() == "1 picked_up gikomba>ngara 34000 otieno"
  })
}

test "wherever a signal comes, each line that was begun is dealt with or reported" with scenarios {
  line = refuses(1, "ngara")  // It's logged as ignored, since there's no such trip.
  (cut, is_finished) = (each(1..line.size - 1), each(true, false))
  with_tool(() => {
    process = start_command(usual)
    process.type_text(line + line[..cut])
    wait(1s)
    process.signal(:term)
    wait(1s)

    // The line after it is left for the next run.
    if is_finished { process.type_text(line[cut..] + line) }
    expect process.wait_for_exit(5s) == 143
    expect process.stderr().count("ignored: ") == if is_finished { 2 } else { 1 }
    expect process.stderr().contains("line 2: skipped: ") == not is_finished
    expect story(process.stdout()) == ["summary"]
  })
}
