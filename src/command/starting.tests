// What stops a start: another worker, damaged books, or a network that they don't fit.
import server/scenarios { read_file, run_command, start_command, write_file }
import ../story { story, trip_story }
import ./machine { nairobi, replay, run_in, send, usual, with_equity, with_network, with_tool }
import ./script {
  agreed_transfer, lone_shortage, morning, opposite_needs, opposite_needs, refuses, report, says,
}

// An edit to the network, and whether trip 1's kiosks and runner are still in it.
const network_edits: List<(Text, Text, Bool)> = [
  ("gikomba", "kariokor", false),
  ("ngara", "pangani", false),
  ("otieno", "kamau", false),
  ("kibera", "kawangware", true),
  ("wanjiru", "kamau", true),
  ("50000", "30000", true),
]

test "two workers can't share the books" with scenarios {
  with_tool(() => {
    send(start_command(usual), opposite_needs())
    second = run_command(usual, input: morning)
    expect second.exit_code == 2 and second.stdout == ""
    expect second.stderr == "cash-runner: another worker is using that state folder\n"
  })
}

test "damaged books are left as they are" with scenarios {
  with_tool(() => {
    write_file("books/state", "nonsense")
    expect replay(report("ngara", 6000)) == scenarios.CommandResult {
      exit_code: 2,
      stderr: "cash-runner: the saved state is damaged\n",
    }

    expect read_file("books/state") == "nonsense"
  })
}

test "books with a damaged byte are used or refused, and a report doesn't make them panic"
    with scenarios {
  with_tool(() => {
    _ = replay(report("kibera", 4000))
    books = scenarios.read_file_bytes("books/state") else panic("they were saved")
    for at in 0..books.size {
      var damaged = copy books
      damaged[at] ^= 0x40
      write_file("books/state", damaged)
      ran = replay(report("kibera", 4000))
      expect ran.exit_code == 0 or ran.stderr == "cash-runner: the saved state is damaged\n"
    }
  })
}

test "a depot can't have a kiosk's name" with scenarios {
  with_network(with_equity.replace("equity", "ngara"), () => {
    expect replay("") == scenarios.CommandResult {
      exit_code: 2,
      stderr: "cash-runner: \"ngara\" is the name of both a kiosk and a depot\n",
    }
  })
}

test "the network can't be changed under an open trip, but can afterward" with scenarios {
  (was, now, complaint) = each(
    ("20000, ", "119000, ", `"gikomba" has promised more than its new reserve allows`),
    ("50000", "30000", "trip 1 is open, and is over the new carrying limit"),
    ("otieno", "kamau", `"otieno" has an open trip, so has to stay in the network`),
    ("ngara", "pangani", `"ngara" has an open trip, so has to stay in the network`),
  )
  with_tool(() => {
    _ = replay(lone_shortage() + agreed_transfer())
    edited = nairobi.replace(was, now)
    expect run_in(edited)
      == scenarios.CommandResult { exit_code: 2, stderr: "cash-runner: {complaint}\n" }
    _ = run_command(usual, input: says("otieno", :picked_up) + says("otieno", :delivered))
    expect run_in(edited).exit_code == 0
  })
}

test "a reserve can be raised as far as an open offer would leave its kiosk, and no further"
    with scenarios {
  with_tool(() => {
    _ = replay(opposite_needs())
    expect run_in(nairobi.replace("20000, ", "116001, ")) == scenarios.CommandResult {
      exit_code: 2,
      stderr: "cash-runner: \"gikomba\" has promised more than its new reserve allows\n",
    }

    expect run_in(nairobi.replace("20000, ", "116000, ")).exit_code == 0
  })
}

test "a loss never stops a start, and is forgotten with its kiosks or its runner" with scenarios {
  (was, now, is_kept) = each(network_edits)
  with_tool(() => {
    _ = replay(agreed_transfer() + says("otieno", :lost))
    expect run_in(nairobi.replace(was, now)).exit_code == 0
    expect story(replay(says("otieno", :delivered)).stdout)
        .any(line => line.starts_with("1 delivered "))
      == is_kept
  })
}

test "a decline never stops a start, and is forgotten with its kiosks or its runner"
    with scenarios {
  (was, now, is_kept) = each(network_edits)
  with_tool(() => {
    _ = replay(agreed_transfer())
    recall = replay(refuses(1, "gikomba") + says("otieno", :decline))
    expect trip_story(recall.stdout)
      == ["1 recalled gikomba>ngara 34000 otieno refused", "1 canceled gikomba>ngara 34000 otieno"]
    expect run_in(nairobi.replace(was, now)).exit_code == 0
    expect story(replay(says("otieno", :delivered)).stdout)
        .any(line => line.starts_with("dispute "))
      == is_kept
  })
}
