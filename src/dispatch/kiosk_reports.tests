import ../fixtures { minute }

type Few = Int where 0 <= it <= 3

// A report that's read some minutes after the one before. If it's dated, it was made this long ago.
data Arrival { gap: Few, age: Few?, taken_in: Few, paid_out: Few, banked: Few, topped_up: Few }

// The minutes since a kiosk's last report, and the cash that has come and gone in them.
data Spell { minutes: i8, taken_in: u16, paid_out: u16, banked: u16, topped_up: u16 }

// What the worker's clock says has passed since a kiosk's last report, and the trade since then.
// A slip has a total that's down.
data Reading { minutes: i8, taken_in: u16, paid_out: u16, is_slip: Bool }

test "a report is as old as its date says, but is never from the future" {
  (at, is_fresh) = each((-31, false), (-30, true), (9_999_999, true))
  var desk = opening([("a", 5000)])
  desk.receive(
    :report(Report { kiosk: "b", taken_in: 100_000, paid_out: 0, at: minute(at) }),
    minute(0),
  )
  expect desk.news(0).has("1 offered b>a 45000") == is_fresh
}

test "a report that's dated far ahead grows old like any other" {
  var desk = opening([])
  desk.receive(
    :report(Report { kiosk: "b", taken_in: 100_000, paid_out: 0, at: minute(9_999_999) }),
    minute(0),
  )
  desk.hear(31, "a", 0)
  expect desk.news(31) == []
}

test "work goes on after the worker's clock is set back" {
  var desk = opening([("a", 5000), ("b", 100_000)])
  expect desk.news(-9999) == []
  desk.hear_no_trade(-9999)
  expect desk.news(-9999) == ["1 offered b>a 45000"]
}

test "a report that was held up doesn't clear the doubt that a newer one raised" {
  var desk = opening([("a", 5000), ("b", 100_000)])
  expect desk.hear(9, "b", 500) fails :totals_fell
  held_up = Report { kiosk: "b", taken_in: 101_000, paid_out: 0, at: minute(5) }
  expect desk.receive(:report(held_up), minute(10)) fails :old_report
  expect desk.news(10) == []
}

test "a doubt can be cleared after the worker's clock is set back" {
  var desk = opening([("a", 5000)])
  expect desk.hear(9999, "a", 500) fails :totals_fell
  report = Report { kiosk: "a", taken_in: 5000, paid_out: 0, at: minute(1) }
  expect desk.receive(:report(report), minute(2)) fails :old_report
  desk.receive(:report(Report { ..report, at: minute(3) }), minute(4))
  expect desk.forecast("a", minute(4)) is not none
}

test "a late slip is still ignored just after the worker's clock is set back" {
  var desk = opening([("a", 5000), ("b", 15_000)])
  slip = Report { kiosk: "b", taken_in: 150_000, paid_out: 0, at: minute(-10) }
  for _ in 0..2 {
    expect desk.receive(:report(slip), minute(0) - 90s) fails :old_report
  }

  expect desk.news(-1) == [] and desk.forecast("b", minute(-1))?.cash == 15_000
}

test "a report with the newest one's date is believed, unless a total is down" {
  var desk = opening([("a", 5000)])
  report = Report { kiosk: "a", taken_in: 6000, paid_out: 0, at: minute(0) }
  desk.receive(:report(report), minute(1))
  expect desk.receive(:report(Report { ..report, taken_in: 5999 }), minute(1)) fails :old_report
  expect desk.forecast("a", minute(1))?.cash == 6000
}

test "a kiosk is trusted just if its newest report was believed" (arrivals: List<Arrival>) {
  var desk = opening([("a", 0)]), now = minute(0), newest = minute(0), was_believed = true
  for Arrival { gap, age, taken_in, paid_out, banked, topped_up } in arrivals {
    now += 1m * gap
    at = age.map(minutes => now - 1m * minutes - 1s)
    var is_believed = true
    report = Report { kiosk: "a", taken_in, paid_out, banked, topped_up, at }
    desk.receive(:report(report), now) catch _ { is_believed = false }

    // Reports that have no date come in order.
    if at.map(made => made > newest) else true {
      newest = at else now
      was_believed = is_believed
    }

    expect (desk.forecast("a", newest) is not none) == was_believed
  }
}

test "the reports that come late leave no trace, whatever their totals" (arrivals: List<Arrival>) {
  var desk = opening([("a", 0)]), spared = opening([("a", 0)]), now = minute(0), newest = minute(0)
  for Arrival { gap, age, taken_in, paid_out, banked, topped_up } in arrivals {
    now += 1m * gap
    at = age.map(minutes => now - 1m * minutes)
    report = Message.report(Report { kiosk: "a", taken_in, paid_out, banked, topped_up, at })
    if (at else now) < newest {
      expect desk.receive(report, now) fails :old_report
    } else {
      newest = at else now
      desk.receive(report, now) catch _ {}
      spared.receive(report, now) catch _ {}
    }

    desk = desk.restarted()
    expect desk.snapshot() == spared.snapshot()
  }
}

test "a report is ignored if any one of its totals has gone down" {
  first = Report { kiosk: "a", taken_in: 9000, paid_out: 1000, banked: 4000, topped_up: 2000 }
  fallen = each(
    Report { ..first, taken_in: 8999 },
    Report { ..first, paid_out: 999 },
    Report { ..first, banked: 3999 },
    Report { ..first, topped_up: 1999 },
  )
  var desk = opening([])
  desk.receive(:report(first), minute(0))
  expect desk.receive(:report(Report { ..fallen, at: minute(-1) }), minute(1)) fails :old_report
  expect desk.forecast("a", minute(1))?.cash == 6000
  expect desk.receive(:report(fallen), minute(1)) fails :totals_fell
  expect desk.cash("a") == 6000 and desk.forecast("a", minute(1)) is none
}

test "banking changes a kiosk's cash, and never its pace" (day: List<Spell>) {
  // Kiosk a has the same customers as b, which never goes to the bank.
  var desk = opening([]), at = 0, till = 0, totals = Report { kiosk: "a", taken_in: 0, paid_out: 0 }
  for spell in day {
    at += spell.minutes
    till += Int(spell.taken_in) - spell.paid_out - spell.banked + spell.topped_up
    totals.taken_in += spell.taken_in
    totals.paid_out += spell.paid_out
    totals.banked += spell.banked
    totals.topped_up += spell.topped_up
    desk.receive(:report(totals), minute(at))
    desk.hear(at, "b", totals.taken_in, totals.paid_out)
    desk = desk.restarted()
    outlook = desk.forecast("a", minute(at)) else panic("it has just reported")
    expect outlook.cash == till
    expect outlook.pace == desk.forecast("b", minute(at))?.pace
  }
}

test "a kiosk's forecast is as if the clock had stood still, each time that it's set back" (
  day: List<Reading>,
) {
  var jumpy = opening([("a", 50_000)]), steady = opening([("a", 50_000)])
  var jumpy_at = 0, steady_at = 0, taken_in: Shillings = 50_000, paid_out: Shillings = 0
  for reading in day {
    jumpy_at += reading.minutes
    steady_at += max(reading.minutes, 0)
    taken_in += reading.taken_in
    paid_out += reading.paid_out
    if reading.is_slip {
      expect jumpy.hear(jumpy_at, "a", 0, paid_out) fails :totals_fell
      expect steady.hear(steady_at, "a", 0, paid_out) fails :totals_fell
    } else {
      jumpy.hear(jumpy_at, "a", taken_in, paid_out)
      steady.hear(steady_at, "a", taken_in, paid_out)
    }

    expect jumpy.forecast("a", minute(jumpy_at)) == steady.forecast("a", minute(steady_at))
  }
}
