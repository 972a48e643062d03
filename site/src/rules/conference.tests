import ./day_checks

test "the scripted days come first, and then the conference goes on" {
  expect [1, 8, 9].map(number => day(number).title)
    == ["Opening Remarks", "The Grand Plenary", "Any Other Business"]
  expect day(9).agenda != day(10).agenda
}

test "each of the first 200 days is well formed, and can be won" {
  set_time_limit(120s)
  for number in 1..=200 { day_checks.expect_fair(day(number)) }
}

test "so is a day however far off" (number: DayNumber) {
  set_time_limit(120s)
  day_checks.expect_fair(day(number))
}
