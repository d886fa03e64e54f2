test "no Moment is before the earliest, or after the latest" {
  expect earliest.micros() == -moment_limit and latest.micros() == moment_limit
  expect Moment.checked_from_micros(each(-moment_limit - 1, moment_limit + 1)) is none
}
