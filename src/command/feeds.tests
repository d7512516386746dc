// Input in service: damaged lines, feeds that race, and replies that come too soon or too late.
import server/scenarios { run_command, start_command, wait, write_file }
import ../story { story, trip_story }
import ./machine { nairobi, usual, with_network, with_tool }
import ./script { accepts, agreed_transfer, lone_shortage, morning_messages, opposite_needs }

type MorningLine = Int where 0 <= it < 7
type Burst = List<MorningLine> where it.size <= 8
type Bursts = List<Burst> where it.size <= 4

test "a damaged line is reported, and the work goes on" with scenarios {
  with_tool(() => {
    for damaged in [
      "hello",
      `{"type":"report","kiosk":"ngara","taken_in":-1,"paid_out":0}`,
      `{"type":"dance"}`,
    ] {
      ran = run_command(usual, input: "\n{damaged}\n{lone_shortage()}")
      expect ran.exit_code == 1
      expect ran.stderr.starts_with("cash-runner: standard input, line 2: skipped: ")
      expect story(ran.stdout) == ["kibera short no_partner", "summary"]
      scenarios.remove_file("books/state")
    }
  })
}

test "two feeds that race for one kiosk's cash get it once" with scenarios {
  with_network(nairobi.replace(`"nearby_km": 3`, `"nearby_km": 30`), () => {
    for at, line in (opposite_needs() + lone_shortage()).lines() {
      write_file("feed{at}", "{line}\n")
    }

    ran = run_command("{usual} {each("feed0 feed1 feed2", "feed2 feed1 feed0")}")
    expect ran.exit_code == 0
    trips = trip_story(ran.stdout)
    expect trips.size == 1 and trips[0].starts_with("1 offered gikomba>")
  })
}

test "a reply that comes too late is only logged" with scenarios {
  with_tool(() => {
    ran = run_command(usual, input: accepts(1, ["gikomba"]))
    expect ran.exit_code == 0
    expect ran.stderr == "cash-runner: standard input, line 1: ignored: that trip isn't open\n"
  })
}

test "in service, owners who haven't been asked yet can't agree" with scenarios {
  with_tool(() => {
    process = start_command(usual)
    process.type_text(agreed_transfer())
    wait(2s)
    expect story(process.stdout()) == ["1 offered gikomba>ngara 34000"]
    expect process.stderr().count("ignored: that trip isn't open\n") == 2
  })
}

test "in service, no question is written along with its answer" (bursts: Bursts) with scenarios {
  with_tool(() => {
    process = start_command(usual)
    for burst in bursts {
      earlier = process.stdout()
      process.type_text(burst.map(line => morning_messages()[line]).join(""))
      wait(2s)
      news = story(process.stdout().trim_prefix(earlier))
      for pair in [["1 offered ", "1 agreed "], ["1 assigned ", "1 picked_up "]] {
        expect not pair.all(event => news.any(line => line.starts_with(event)))
      }
    }
  })
}

test "an answer has to be read before it's due, even if the worker was stopped" with scenarios {
  (gap, is_in_time) = each((299s, true), (301s, false))
  with_tool(() => {
    _ = run_command(usual, input: opposite_needs())
    wait(gap)
    ran = run_command(usual, input: accepts(1, ["gikomba", "ngara"]))
    expect ran.exit_code == 0
    if is_in_time {
      expect trip_story(ran.stdout)
          == ["1 agreed gikomba>ngara 34000", "1 assigned gikomba>ngara 34000 otieno"]
        and ran.stderr == ""
    } else {
      expect trip_story(ran.stdout) == ["1 canceled gikomba>ngara 34000 no_answer"]
      expect ran.stderr.count("ignored: that trip isn't open\n") == 2
    }
  })
}
