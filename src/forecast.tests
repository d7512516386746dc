import ./network { Place }

// The middle is 50,000 and the quarter is 30,000.
fn forecast(cash: Int, pace: Int = 0, incoming: Int = 0, outgoing: Int = 0) -> Forecast {
  kiosk = Kiosk { place: Place { lat: 0.0, lon: 0.0 }, reserve: 10_000, ceiling: 90_000 }
  Forecast { kiosk, cash, outgoing, incoming, pace, age: 0s, horizon: 1h }
}

test "a kiosk lasts until it reaches its reserve or its ceiling" {
  expect forecast(40_000, pace: -60_000).lasts() == 30m
  expect forecast(40_000, pace: 25_000).lasts() == 2h
  expect forecast(40_000).lasts() is none
  expect forecast(each(9999, 90_001), pace: each(-5, 0, 5)).lasts() == 0s
}

type Thousands = Int where 0 <= it <= 150
type ThousandsAMinute = Int where -5 <= it <= 5
type Minutes = Int where 0 <= it <= 30

test "a kiosk lasts until the trouble that it's in" (
  cash: Thousands,
  flow: ThousandsAMinute,
  age: Minutes,
) {
  outlook = Forecast { ..forecast(cash * 1000, pace: flow * 60_000), age: 1m * age }
  if not outlook.is_short() and not outlook.is_overflowing() { return }

  // Follow the till from its last report, for each whole minute that it keeps out of that trouble.
  var minutes = 0
  while [cash, cash + flow * (minutes + 1)].all(till => {
    if outlook.is_short() { till >= 10 } else { till <= 90 }
  }) {
    minutes += 1
  }

  expect outlook.lasts().map(left => left / 1m) == max(minutes - age, 0)
}

test "trade goes on after the last report" {
  aged = Forecast { ..forecast(40_000, pace: -30_000), age: 20m }
  expect aged.lasts() == 40m
  expect aged.shortfall() == 10_000
}

test "a kiosk that stays within its bounds needs nothing" {
  steady = forecast(each(10_000, 50_000, 90_000))
  expect steady.wanted() == 0 and steady.spare() == 0
}

test "a kiosk is topped up before it runs short, as far as it has room" {
  expect forecast(25_000, pace: -20_000).wanted() == 45_000
  expect forecast(80_000, pace: -200_000).wanted() == 10_000
}

test "a kiosk below its reserve is short, even if deposits are coming" {
  expect forecast(2000, pace: 100_000).wanted() == 28_000
  expect forecast(2000, pace: 100_000).spare() == 0
}

test "cash on its way counts against a shortage" {
  expect forecast(2000, incoming: 3000).shortfall() == 5000
  expect forecast(2000, incoming: 3000).wanted() == 45_000
  expect forecast(2000, incoming: 8000).wanted() == 0
}

test "a kiosk spares only what's in the till and not yet promised" {
  expect forecast(120_000).spare() == 70_000
  expect forecast(120_000, outgoing: 20_000).spare() == 50_000
  expect forecast(120_000, pace: -50_000).spare() == 20_000
  expect forecast(35_000, pace: 100_000).spare() == 5000
  expect forecast(5000, incoming: 200_000).spare() == 0
}

test "a kiosk deposits only if it stays above its ceiling without the cash that's expected" {
  expect forecast(90_000, pace: 50_000, incoming: 50_000).to_deposit() == 0
  expect forecast(90_001, pace: 50_000, incoming: 50_000).to_deposit() == 40_001
  expect forecast(120_000, pace: -10_000, outgoing: 20_000).to_deposit() == 0
  expect forecast(120_001, pace: -10_000, outgoing: 20_000).to_deposit() == 40_001
}
