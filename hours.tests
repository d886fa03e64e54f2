import ./samples { a_week, at, eight_to_four, fri, mon, sat, sun, tue, wed, with_lunch }

fn holiday(begins: Duration, ends: Duration) -> Holiday {
  Holiday { begins: at(begins), ends: at(ends) }
}

fn hours_with(holidays: [Holiday], spells: [Spell] = eight_to_four) -> Hours {
  Hours.new(Week.new(at(0h), spells), holidays)
}

fn opening(span: Span) -> Duration { span.opens * 1us }

expect hours_with([holiday(tue, wed), holiday(fri, fri)]) fails :empty_holiday
expect hours_with([holiday(wed, tue)]) fails :empty_holiday

test "a holiday cancels the whole of a spell that opens in it" {
  hours = hours_with([holiday(tue + 8h, tue + 8h + 1us)])
  expect opening(hours.last_spell(at(tue + 15h))) == mon + 8h
  expect opening(hours.next_spell(at(tue))) == wed + 8h
}

test "a holiday cancels no spell that opened before it, or opens as it ends" {
  hours = hours_with([holiday(sat + 8h + 1m, a_week + 8h)])
  expect hours.last_spell(at(sun)) == hours_with([]).last_spell(at(sun))
  expect opening(hours.next_spell(at(sun))) == a_week + 8h
}

test "holidays may come in any order, and may overlap" {
  hours = hours_with([holiday(fri, sat), holiday(wed, wed + 9h), holiday(tue, fri + 1h)])
  expect opening(hours.last_spell(at(sat))) == mon + 8h
  expect opening(hours.next_spell(at(tue))) == sat + 8h
}

test "a long enough spell is found beyond several holidays" {
  hours = hours_with([holiday(tue, tue + 9h), holiday(wed, wed + 9h)], with_lunch)
  expect opening(hours.last_spell(at(wed + 20h), 4h.micros())) == mon + 8h
  expect opening(hours.next_spell(at(tue), 4h.micros())) == wed + 24h + 8h
}

test "a holiday may last from the first moment to the last" {
  ages = (1 << 59) * 1us
  hours = hours_with([holiday(-ages, ages)])
  expect opening(hours.last_spell(at(0h))) < -ages
  expect opening(hours.next_spell(at(0h))) >= ages
}
