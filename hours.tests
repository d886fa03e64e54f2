import ./samples { a_week, at, eight_to_four, fri, mon, sat, sun, tue, wed, with_lunch }

fn holiday(begins: Duration, ends: Duration) -> Holiday {
  Holiday { begins: at(begins), ends: at(ends) }
}

fn hours_with(holidays: [Holiday], spells: [Spell] = eight_to_four) -> Hours {
  Hours.new(Week.new(at(0h), spells), holidays)
}

fn opening(span: Span) -> Duration { span.opens * 1us }

expect hours_with([holiday(tue, wed), holiday(fri, fri)]) fails :empty_holiday
expect hours_with([holiday(wed, tue)]) fails :empty_holiday

test "a holiday cancels the whole of a spell that opens in it" {
  hours = hours_with([holiday(tue + 8h, tue + 8h + 1us)])
  expect opening(hours.last_spell(at(tue + 15h))) == mon + 8h
  expect opening(hours.next_spell(at(tue))) == wed + 8h
}

test "a holiday cancels no spell that opened before it, or opens as it ends" {
  hours = hours_with([holiday(sat + 8h + 1m, a_week + 8h)])
  expect hours.last_spell(at(sun)) == hours_with([]).last_spell(at(sun))
  expect opening(hours.next_spell(at(sun))) == a_week + 8h
}

test "holidays may come in any order, and may overlap" {
  hours = hours_with([holiday(fri, sat), holiday(wed, wed + 9h), holiday(tue, fri + 1h)])
  expect opening(hours.last_spell(at(sat))) == mon + 8h
  expect opening(hours.next_spell(at(tue))) == sat + 8h
}

test "a long enough spell is found beyond several holidays" {
  hours = hours_with([holiday(tue, tue + 9h), holiday(wed, wed + 9h)], with_lunch)
  expect opening(hours.last_spell(at(wed + 20h), 4h.micros())) == mon + 8h
  expect opening(hours.next_spell(at(tue), 4h.micros())) == wed + 24h + 8h
}

test "a holiday may last from the first moment to the last" {
  ages = (1 << 59) * 1us
  hours = hours_with([holiday(-ages, ages)])
  expect opening(hours.last_spell(at(0h))) < -ages
  expect opening(hours.next_spell(at(0h))) >= ages
}

test "the last moment from which the shop stays open may be a closing, or an opening" {
  hours = hours_with([], with_lunch)
  expect hours.last_open_for(0, at(sun)) == at(sat + 16h)
  expect hours.last_open_for(1h.micros(), at(tue + 11h + 30m)) == at(tue + 11h)
  expect hours.last_open_for(3h.micros(), at(tue + 13h)) == at(tue + 13h)
  expect hours.last_open_for(3h.micros() + 1, at(tue + 13h)) == at(tue + 9h - 1us)
}

test "open time is counted back over breaks, nights and holidays" {
  hours = hours_with([holiday(tue, wed)], with_lunch)
  expect hours.count_back(0s, at(wed + 8h)) == at(wed + 8h)
  expect hours.count_back(0s, at(wed + 8h - 1us)) == at(mon + 16h)
  expect hours.count_back(1h, at(wed + 9h)) == at(wed + 8h)
  expect hours.count_back(1h + 1us, at(wed + 9h)) == at(mon + 16h - 1us)
  expect hours.count_back(4h, at(tue + 10h)) == at(mon + 11h)
  expect hours.count_back(42h * 500_000, at(wed + 9h)) == at(tue + 9h - a_week * 500_000)
}

test "nothing is counted back to before the earliest moment" {
  brief = hours_with([], [Spell { opens: 0s, closes: 1us }])
  expect brief.count_back(1000us, at(0h)) == at(-a_week * 1000)
  expect brief.count_back(each(1s, (1 << 60) * 1us), at(0h)) == earliest

  // The earliest moment is at about 13:15, in a spell that opened before any holiday could begin.
  closed = hours_with([Holiday { begins: earliest, ends: at(0h) }])
  expect closed.count_back(0s, at(0h)) == earliest.round_up(24h) - 8h
  expect closed.count_back(3h, at(0h)) == earliest
}
