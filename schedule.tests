import ./samples {
  a_week, at, boil, dip, dry, eight_to_four, indigo, next_week, sat, tue, wax, wed, with_lunch,
}

test "the latest start leaves time for the steps that remain, including further dips" {
  schedule = Schedule.new()
  var cloth = Cloth.new([wax, indigo, dry, boil], 300, next_week)
  expect next_week - schedule.latest_start(cloth) == 2h + 15m + 1h + 30m
  cloth.finish(0)
  cloth.immerse()
  for step in 1..3 { cloth.finish(step) }
  expect next_week - schedule.latest_start(cloth) == 30m
  cloth.add_dips(2)
  expect next_week - schedule.latest_start(cloth) == (15m + 1h) * 2 + 30m
}

test "a recipe that's longer than the calendar is late, and doesn't wrap around" {
  endless = Step { action: :dry, takes: Duration.from_ms(Int.max_value()) }
  cloth = Cloth.new(List.filled(20, endless), 300, next_week)
  expect Schedule.new().latest_start(cloth) < Moment.epoch()
}

fn open_in(spells: [Spell], holidays: [Holiday] = []) -> Schedule {
  var schedule = Schedule.new()
  schedule.set_hours(at(0h), spells, holidays)
  schedule
}

test "with no hours, any dip is allowed for ever" {
  expect Schedule.new().allows_dip(dip(1000h), at(0h))
  expect Schedule.new().next_change_for([dip(1000h)], at(0h)) is none
}

test "a dip has to end less than 15 minutes after closing" {
  schedule = open_in(eight_to_four)
  (takes, too_late) = each((20m, 15h + 55m), (5m, 16h + 10m), (8h, 8h + 15m), (12h, 16h + 15m))
  expect not schedule.allows_dip(dip(takes), at(8h - 1us))
  expect schedule.allows_dip(dip(takes), at(each(8h, too_late - 1us)))
  expect schedule.next_change_for([dip(takes)], at(8h)) == at(too_late)
  expect not schedule.allows_dip(dip(takes), at(too_late))
  expect schedule.next_change_for([dip(takes)], at(too_late)) == at(tue + 8h)
}

test "a dip waits for a spell that it can overrun by less than 15 minutes" {
  schedule = open_in(with_lunch)
  expect schedule.next_change_for([dip(3h + 15m - 1us)], at(12h)) == at(13h)
  expect schedule.next_change_for([dip(3h + 15m)], at(12h)) == at(tue + 8h)
  expect schedule.next_change_for([dip(4h), dip(3h), dip(5m)], at(12h)) == at(12h + 10m)
  expect schedule.next_change_for([dip(4h), dip(3h), dip(5m)], at(12h + 10m)) == at(13h)
}

test "a spell that's canceled never opens" {
  schedule = open_in(eight_to_four, [Holiday { begins: at(tue), ends: at(wed) }])
  expect not schedule.allows_dip(dip(20m), at(tue + 9h))
  expect schedule.next_change_for([dip(20m)], at(tue)) == at(wed + 8h)
}

test "a short dip stays allowed over a brief break" {
  schedule = open_in([Spell { opens: 8h, closes: 12h }, Spell { opens: 12h + 5m, closes: 16h }])
  expect schedule.next_change_for([dip(10m)], at(9h)) == at(16h + 5m)
  expect schedule.next_change_for([dip(10m + 1us)], at(9h)) == at(12h + 5m - 1us)
}

test "if every break is brief, a short dip stays allowed until a holiday, however far off" {
  spells = [Spell { opens: 0s, closes: a_week - 5m }]
  expect open_in(spells).next_change_for([dip(10m)], at(0h)) is none

  far = a_week * 900_000
  cancels_nothing = Holiday { begins: at(tue), ends: at(sat) }
  schedule = open_in(spells, [cancels_nothing, Holiday { begins: at(far), ends: at(far + 1us) }])
  expect schedule.next_change_for([dip(10m)], at(0h)) == at(far)
}

test "nothing changes after the last moment" {
  last = at((1 << 59) * 1us)
  var schedule = Schedule.new()
  schedule.set_hours(last - each(9h, 7h), eight_to_four, [])
  expect schedule.next_change_for([dip(20m)], last) is none
}
