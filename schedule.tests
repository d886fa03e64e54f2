import ./samples { boil, dry, indigo, next_week, wax }

test "the latest start leaves time for the steps that remain, including further dips" {
  schedule = Schedule.new()
  var cloth = Cloth.new([wax, indigo, dry, boil], 300, next_week)
  expect next_week - schedule.latest_start(cloth) == 2h + 15m + 1h + 30m
  cloth.finish(0)
  cloth.immerse()
  for step in 1..3 { cloth.finish(step) }
  expect next_week - schedule.latest_start(cloth) == 30m
  cloth.add_dips(2)
  expect next_week - schedule.latest_start(cloth) == (15m + 1h) * 2 + 30m
}

test "a recipe that's longer than the calendar is late, and doesn't wrap around" {
  endless = Step { action: :dry, takes: Duration.from_ms(Int.max_value()) }
  cloth = Cloth.new(List.filled(20, endless), 300, next_week)
  expect Schedule.new().latest_start(cloth) < Moment.epoch()
}
