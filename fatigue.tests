const mic: Mic = 7

test "an interpreter is tired after exactly one turn" {
  var fatigue = Fatigue(turn: 30m, rest: 10m)
  fatigue.pass(30m - 1us, [mic])
  expect not fatigue.is_tired(mic)
  fatigue.pass(1us, [mic])
  expect fatigue.is_tired(mic) and not fatigue.is_tired(8)
}

test "short breaks don't add up to a rest" {
  var fatigue = Fatigue(turn: 30m, rest: 10m)
  for _ in 0..3 {
    fatigue.pass(10m, [mic])
    fatigue.pass(9m, [])
  }

  expect fatigue.worked(mic) == 30m
  fatigue.pass(0s, [mic])
  fatigue.pass(1m, [])
  expect fatigue.worked(mic) == 0s and fatigue.stints.is_empty()
}

test "a huge span of time doesn't overflow" {
  var fatigue = Fatigue(turn: 30m, rest: 10m)
  for _ in 0..20 { fatigue.pass(Duration.from_seconds(Int.max_value()), [mic]) }
  expect fatigue.is_tired(mic)
}
