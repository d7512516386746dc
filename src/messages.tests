test "each message is read as README.md spells it" {
  owner = OwnerReply { trip: 7, kiosk: "ngara" }
  runner = RunnerReply { trip: 7, runner: "otieno" }
  depot = DepotNews { depot: "equity" }
  (line, message) = each(
    (`{"type":"accept","trip":7,"kiosk":"ngara"}`, Message.accept(owner)),
    (`{"type":"refuse","trip":7,"kiosk":"ngara"}`, Message.refuse(owner)),
    (`{"type":"decline","trip":7,"runner":"otieno"}`, Message.decline(runner)),
    (`{"type":"picked_up","trip":7,"runner":"otieno"}`, Message.picked_up(runner)),
    (`{"type":"delivered","trip":7,"runner":"otieno"}`, Message.delivered(runner)),
    (`{"type":"returned","trip":7,"runner":"otieno"}`, Message.returned(runner)),
    (`{"type":"lost","trip":7,"runner":"otieno"}`, Message.lost(runner)),
    (`{"type":"open","depot":"equity"}`, Message.open(depot)),
    (`{"type":"close","depot":"equity"}`, Message.close(depot)),
  )
  expect json.decode_strict<Message>(line) == message
}

test "a report may leave out its banking and its date" {
  start = `{"type":"report","kiosk":"ngara","taken_in":9,"paid_out":8`
  bare = Report { kiosk: "ngara", taken_in: 9, paid_out: 8, banked: 0, topped_up: 0, at: none }
  (rest, report) = each(
    ("}", bare),
    (`,"banked":7}`, Report { ..bare, banked: 7 }),
    (`,"topped_up":6}`, Report { ..bare, topped_up: 6 }),
    (`,"at":"1970-01-01T00:05:00Z"}`, Report { ..bare, at: Moment.epoch() + 5m }),
  )
  expect json.decode_strict<Message>(start + rest) == :report(report)
}
