// When the shop is open, which is in the week's spells unless a holiday cancels them.

import ./refusal { Refusal }
import ./week { Span, Spell, Time, Week }

// Cancels, whole, each spell that opens at or after `begins` and before `ends`.
pub data Holiday { begins: Moment, ends: Moment }

// About 18,000 years ago.
pub const earliest = Moment.epoch() - (1 << 59) * 1us

// What holidays come to: from the opening of the first spell that they cancel, until that of the
// next one that they leave.
data Closure { from: Time, until: Time }

pub type Hours {
  pub readonly week: Week,
  // These are in order, and don't touch.
  closures: List<Closure>,
  // The open time that's lost before each closure, and then to all of them.
  lost_before: List<Int>,
}

pub fn Hours.new(take week: Week, holidays: [Holiday]) -> Hours fails Refusal {
  if holidays.any(holiday => holiday.ends <= holiday.begins) { fail :empty_holiday }
  closures = merged(holidays.map(holiday => closure_for(holiday, week)))
  var lost_before: List<Int> = [0]
  for at, closure in closures {
    lost_before.push(lost_before[at] + week.clock_at(closure.until) - week.clock_at(closure.from))
  }

  Hours { week, closures, lost_before }
}

fn closure_for(holiday: Holiday, week: Week) -> Closure {
  Closure {
    from: week.next_spell(holiday.begins.micros()).opens,
    until: week.next_spell(holiday.ends.micros()).opens,
  }
}

fn merged(closures: [Closure]) -> List<Closure> {
  var apart = List<Closure>()
  for closure in closures.sorted_by(closure => closure.from) {
    if edit apart.last() is some(last) and closure.from <= last.until {
      last.until = max(last.until, closure.until)
    } else {
      apart.push(closure)
    }
  }

  apart
}

// Returns the last spell that opens at or before `moment`, of those that are at least so many
// microseconds long.
pub fn Hours.last_spell(self, moment: Moment, at_least: Int = 0) -> Span {
  var spell = @week.last_spell(moment.micros(), at_least)
  while @closure_at(spell.opens) is some(closure) {
    spell = @week.last_spell(closure.from - 1, at_least)
  }

  spell
}

// Returns the first spell that opens at or after `moment`, of those that are at least so many
// microseconds long.
pub fn Hours.next_spell(self, moment: Moment, at_least: Int = 0) -> Span {
  var spell = @week.next_spell(moment.micros(), at_least)
  while @closure_at(spell.opens) is some(closure) {
    spell = @week.next_spell(closure.until, at_least)
  }

  spell
}

// Returns the first moment, from `now` on, that's at least `margin` microseconds after the closing
// of the spell that has opened most recently. `margin` may be negative.
pub fn Hours.first_past_closing(self, margin: Int, now: Moment) -> Moment? {
  only_on_holidays = not @week.has_break_over(margin)
  var moment = now
  loop {
    spell = @last_spell(moment)
    var next = spell.closes + margin
    if next <= moment.micros() { return moment }

    // Another spell may have opened by then. If one always has, skip to the next holiday.
    if only_on_holidays {
      closure = try @closures.get(@closures_begun(spell.opens))
      next = max(next, closure.from)
    }

    moment = try Moment.checked_from_micros(next)
  }
}

// Returns the last moment, at or before `limit`, from which the shop stays open for `length`
// microseconds. If there's none, it returns the earliest Moment.
pub fn Hours.last_open_for(self, length: Int, limit: Moment) -> Moment {
  moment_at(min(@last_spell(limit, length).closes - length, limit.micros()))
}

// Returns the last open moment that has `open_time` between it and `end`. If there's none, it
// returns the earliest Moment.
pub fn Hours.count_back(self, open_time: Duration, end: Moment) -> Moment {
  if open_time == 0s { return @last_open_for(0, end) }
  reading = @clock_at(end.micros()) - open_time.micros()
  if reading < @clock_at(earliest.micros()) { earliest } else { moment_at(@time_at(reading)) }
}

// Reads a clock that runs only while the shop is open. With it, a step takes no longer to plan for
// crossing many weeks or holidays.
fn Hours.clock_at(self, time: Time) -> Int {
  begun = @closures_begun(time)
  resumed = if begun > 0 { max(time, @closures[begun - 1].until) } else { time }
  @week.clock_at(resumed) - @lost_before[begun]
}

// Returns the last time at which that clock shows `reading`.
fn Hours.time_at(self, reading: Int) -> Time {
  passed = @closures.partition_point(closure => @clock_at(closure.from) <= reading)
  @week.time_at(reading + @lost_before[passed])
}

fn Hours.closure_at(self, time: Int) -> Closure? {
  closure = try @closures[..@closures_begun(time)].last()
  if time < closure.until { closure } else { none }
}

fn Hours.closures_begun(self, time: Int) -> Int {
  @closures.partition_point(closure => closure.from <= time)
}

// A time before the earliest Moment becomes that.
fn moment_at(time: Int) -> Moment { Moment.epoch() + time * 1us }
