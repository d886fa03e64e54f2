import ./samples { a_week, at, eight_to_four, mon, sat, sun, tue, with_lunch }

fn span(opens: Duration, closes: Duration) -> Span {
  Span { opens: opens.micros(), closes: closes.micros() }
}

fn spell(opens: Duration, closes: Duration) -> Spell { Spell { opens, closes } }

expect Week.new(at(0h), []) fails :no_spells
expect Week.new(at(0h), [spell(8h, 8h)]) fails :empty_spell
expect Week.new(at(0h), [spell(8h, 12h), spell(12h, 16h)]) fails :spells_out_of_order
expect Week.new(at(0h), [eight_to_four[1], eight_to_four[0]]) fails :spells_out_of_order
expect Week.new(at(0h), [spell(sun, a_week)]) fails :spell_outside_week
expect Week.new(at(0h), [spell(-1us, 8h)]) fails :spell_outside_week

test "spells may fill the week, but for a microsecond between them" {
  full = Week.new(at(0h), [spell(0s, 1us), spell(2us, a_week - 1us)])
  expect full.longest == (a_week - 3us).micros()
}

test "the week repeats forward and back, from whichever week was given" {
  shop = Week.new(at(a_week * each(-1000, 0, 3)), eight_to_four)
  expect shop.last_spell((tue + 8h).micros()) == span(tue + 8h, tue + 16h)
  expect shop.last_spell((tue + 8h - 1us).micros()) == span(mon + 8h, mon + 16h)
  expect shop.last_spell(mon.micros()) == span(sat - a_week + 8h, sat - a_week + 16h)
  expect shop.next_spell((sat + 8h).micros()) == span(sat + 8h, sat + 16h)
  expect shop.next_spell((sat + 8h + 1us).micros()) == span(a_week + 8h, a_week + 16h)
}

test "spells that are too short are passed over" {
  shop = Week.new(at(0h), with_lunch)
  expect shop.last_spell((mon + 14h).micros(), 3h.micros()) == span(13h, 16h)
  expect shop.last_spell((mon + 14h).micros(), 3h.micros() + 1) == span(8h, 12h)
  expect shop.next_spell((mon + 9h).micros(), 3h.micros()) == span(13h, 16h)
  expect shop.next_spell((mon + 9h).micros(), 3h.micros() + 1) == span(tue + 8h, tue + 12h)
}
