// When the shop is open, which is in the week's spells unless a holiday cancels them.

part proofs/hours

import ./refusal { Refusal }
import ./time_limits { Time, earliest, end_of_time, opening_limit, reading_limit, week_micros }
import ./week { Span, Spell, Week }

// Cancels, whole, each spell that opens at or after `begins` and before `ends`.
pub data Holiday { begins: Moment, ends: Moment }

// What holidays come to: from the opening of the first spell that they cancel, until that of the
// next one that they leave.
data Closure { from: Time, until: Time }

pub type Hours {
  pub readonly week: Week,
  // These are in order, and don't touch.
  closures: List<Closure>,
  // The open time that's lost before each closure, and then to all of them.
  lost_before: List<Int>,
}
  claim are_apart(@closures) and every closure in @closures { closure.suits(@week) }
  claim adds_up(@lost_before, @closures, @week)

pub fn Hours.new(take week: Week, holidays: [Holiday]) -> Hours fails Refusal {
  claim succeeds == every holiday in holidays { holiday.begins < holiday.ends }
  claim if succeeds { result.week == old week and result.observes(holidays) }

  if holidays.any(holiday => holiday.ends <= holiday.begins) { fail :empty_holiday }
  closures = merged(holidays.map(holiday => closure_for(holiday, week)))
  var lost_before: List<Int> = [0]
  for at, closure in closures {
    proof week.clock_runs_forward(closure.from, closure.until)
    lost_before.push(lost_before[at] + week.clock_at(closure.until) - week.clock_at(closure.from))
  }

  Hours { week, closures, lost_before }
}

fn closure_for(holiday: Holiday, week: Week) -> Closure {
  claim if holiday.begins < holiday.ends { result.suits(week) }
  claim every span: Span {
    if week.has(span) { result.covers(span.opens) == holiday.cancels(span) }
  }

  Closure {
    from: week.next_spell(holiday.begins.micros()).opens,
    until: week.next_spell(holiday.ends.micros()).opens,
  }
}

fn merged(closures: [Closure]) -> List<Closure> {
  proved require every closure in closures { closure.from <= closure.until }
  claim are_apart(result)
  claim every time: Int { is_covered(time, result) == is_covered(time, closures) }
  claim is_made_of(result, closures)

  sorted = closures.sorted_by(closure => closure.from)
  var apart = List<Closure>()
  for at, closure in sorted {
    invariant every time: Int { is_covered(time, apart) == is_covered(time, sorted[..at]) }
    invariant every other in apart {
      every later in sorted[at..] { other.from <= later.from }
    }

    if edit apart.last() is some(last) and closure.from <= last.until {
      last.until = max(last.until, closure.until)
    } else {
      apart.push(closure)
    }
  }

  apart
}

// Returns the last spell that opens at or before `moment`, of those that are at least so many
// microseconds long.
pub fn Hours.last_spell(self, moment: Moment, at_least: Int = 0) -> Span {
  proved require at_least <= @week.longest
  claim @has(result) and result.lasts(at_least) and result.opens <= moment.micros()
  claim -opening_limit <= result.opens < result.closes < result.opens + week_micros
  claim every other: Span {
    if @has(other) and other.lasts(at_least) and other.opens <= moment.micros() {
      other == result or other.closes < result.opens
    }
  }

  var spell = @week.last_spell(moment.micros(), at_least)
  while @closure_at(spell.opens) is some(closure) {
    decreases spell.opens + opening_limit

    spell = @week.last_spell(closure.from - 1, at_least)
  }

  spell
}

// Returns the first spell that opens at or after `moment`, of those that are at least so many
// microseconds long.
pub fn Hours.next_spell(self, moment: Moment, at_least: Int = 0) -> Span {
  proved require at_least <= @week.longest
  claim @has(result) and result.lasts(at_least) and result.opens >= moment.micros()
  claim every other: Span {
    if @has(other) and other.lasts(at_least) and other.opens >= moment.micros() {
      result.opens <= other.opens
    }
  }

  var spell = @week.next_spell(moment.micros(), at_least)
  while @closure_at(spell.opens) is some(closure) {
    decreases max(opening_limit - spell.opens, 0)

    spell = @week.next_spell(closure.until, at_least)
  }

  spell
}

// Returns the first moment, from `now` on, that's at least `margin` microseconds after the closing
// of the spell that has opened most recently. `margin` may be negative.
pub fn Hours.first_past_closing(self, margin: Int, now: Moment) -> Moment? {
  proved require -week_micros <= margin <= week_micros
  claim if result is some(first) { first >= now and @is_past_closing(margin, first) }
  claim every moment: Moment {
    if moment >= now and @is_past_closing(margin, moment) {
      result is some(first) and first <= moment
    }
  }

  only_on_holidays = not @week.has_break_over(margin)
  var moment = now
  loop {
    decreases opening_limit - moment.micros()

    spell = @last_spell(moment)
    var next = spell.closes + margin
    if next <= moment.micros() { return moment }

    // Another spell may have opened by then. If one always has, skip to the next holiday.
    if only_on_holidays {
      prove every later: Moment {
        if later >= moment and every closure in @closures {
          closure.from <= spell.opens or later.micros() < closure.from
        } {
          not @is_past_closing(margin, later)
        }
      } by {
        @week.reopens_in_time(margin, later.micros())
      }

      closure = try @closures.get(@closures_begun(spell.opens))
      next = max(next, closure.from)
    }

    moment = try Moment.checked_from_micros(next)
  }
}

// Returns the last moment, at or before `limit`, from which the shop stays open for `length`
// microseconds. If there's none, it returns the earliest Moment.
pub fn Hours.last_open_for(self, length: Int, limit: Moment) -> Moment {
  proved require 0 <= length <= @week.longest
  claim result <= limit and (result == earliest or @stays_open(result.micros(), length))
  claim every moment: Moment {
    if moment <= limit and @stays_open(moment.micros(), length) { moment <= result }
  }

  moment_at(min(@last_spell(limit, length).closes - length, limit.micros()))
}

// Returns the last open moment that has `open_time` between it and `end`. If there's none, it
// returns the earliest Moment.
pub fn Hours.count_back(self, open_time: Duration, end: Moment) -> Moment {
  proved require open_time >= 0s
  claim result <= end and (result == earliest or @has_time_for(open_time, result, end))
  claim every moment: Moment {
    if @has_time_for(open_time, moment, end) { moment <= result }
  }

  if open_time == 0s { return @last_open_for(0, end) }
  proof @counting_back_is_exact(open_time, end)
  time = @time_at(@clock_at(end.micros()) - open_time.micros()) else return earliest
  moment_at(time)
}

// Reads a clock that runs only while the shop is open. With it, a step takes no longer to plan for
// crossing many weeks or holidays.
fn Hours.clock_at(self, time: Time) -> Int {
  // It's the week's reading, less what holidays have taken, which can't be more than all of time.
  claim -2 * reading_limit <= result <= reading_limit

  begun = @closures_begun(time)
  resumed = if begun > 0 { max(time, @closures[begun - 1].until) } else { time }
  @week.clock_at(resumed) - @lost_before[begun]
}

// Returns the last time at which that clock shows `reading`, or none if that's too far off.
fn Hours.time_at(self, reading: Int) -> Time? {
  proved require reading <= reading_limit
  claim if reading < @clock_at(-end_of_time) { result is none }
  claim if @clock_at(-end_of_time) <= reading < @clock_at(end_of_time) {
    result is some(time)
      and time < end_of_time
      and @clock_at(time) == reading
      and @clock_at(time + 1) == reading + 1
  } by {
    @same_time_in_week(reading, @closures_passed(reading))
  }

  passed = @closures_passed(reading)
  prove if passed > 0 { reading >= @clock_at(-end_of_time) } by {
    @clock_shows_open_time(-end_of_time, @closures[passed - 1].from)
  }

  @week.time_at(reading + @lost_before[passed])
}

// Counts the closures that have begun by the time that the clock leaves `reading`.
fn Hours.closures_passed(self, reading: Int) -> Int {
  claim 0 <= result <= @closures.size
  claim result == 0 or @clock_at(@closures[result - 1].from) <= reading
  claim result == @closures.size or @clock_at(@closures[result].from) > reading

  @closures.partition_point(closure => @clock_at(closure.from) <= reading)
}

fn Hours.closure_at(self, time: Int) -> Closure? {
  claim (result is not none) == is_covered(time, @closures)
  claim if result is some(closure) { @closures.has(closure) and closure.covers(time) }

  closure = try @closures[..@closures_begun(time)].last()
  if time < closure.until { closure } else { none }
}

fn Hours.closures_begun(self, time: Int) -> Int {
  claim 0 <= result <= @closures.size
  claim every at, closure in @closures { (at < result) == (closure.from <= time) }

  @closures.partition_point(closure => closure.from <= time)
}

// A time before the earliest Moment becomes that.
fn moment_at(time: Int) -> Moment { Moment.epoch() + time * 1us }

// The rest of this file defines the terms that the claims use.

// Whether `span` is one of the week's spells, and isn't canceled.
pub spec fn Hours.has(self, span: Span) -> Bool {
  @week.has(span) and not is_covered(span.opens, @closures)
}

// Whether these hours have just the spells that the holidays leave.
pub spec fn Hours.observes(self, holidays: [Holiday]) -> Bool {
  every span: Span {
    @has(span) == (@week.has(span) and not any holiday in holidays { holiday.cancels(span) })
  }
}

spec fn Holiday.cancels(self, span: Span) -> Bool {
  @begins.micros() <= span.opens < @ends.micros()
}

// Whether one spell holds all of `length` microseconds from `time`.
pub spec fn Hours.stays_open(self, time: Int, length: Int) -> Bool {
  any span: Span {
    @has(span) and span.opens <= time and time + length <= span.closes
  }
}

// Counts the open microseconds, one by one.
pub spec fn Hours.open_time(self, from: Int, until: Int) -> Int {
  decreases until - from
  claim result >= 0

  if until <= from { return 0 }
  @open_time(from, until - 1) + if @stays_open(until - 1, 1) { 1 } else { 0 }
}

pub spec fn Hours.has_time_for(self, work: Duration, begin: Moment, end: Moment) -> Bool {
  begin <= end
    and @stays_open(begin.micros(), 0)
    and @open_time(begin.micros(), end.micros()) >= work.micros()
}

// Whether every spell that has opened by `moment` closed at least `margin` before it.
pub spec fn Hours.is_past_closing(self, margin: Int, moment: Moment) -> Bool {
  every span: Span {
    if @has(span) and span.opens <= moment.micros() { span.closes + margin <= moment.micros() }
  }
}

spec fn Closure.covers(self, time: Int) -> Bool { @from <= time < @until }

spec fn is_covered(time: Int, closures: [Closure]) -> Bool {
  any closure in closures { closure.covers(time) }
}

spec fn Closure.suits(self, week: Week) -> Bool {
  earliest.micros() <= @from <= @until <= opening_limit
    and week.next_spell(@from).opens == @from
    and week.next_spell(@until).opens == @until
}

spec fn are_apart(closures: [Closure]) -> Bool {
  every later, closure in closures {
    closure.from <= closure.until and every at in 0..later { closures[at].until < closure.from }
  }
}

spec fn is_made_of(joined: [Closure], parts: [Closure]) -> Bool {
  every closure in joined {
    (any part in parts { part.from == closure.from })
      and any part in parts { part.until == closure.until }
  }
}

spec fn adds_up(lost_before: [Int], closures: [Closure], week: Week) -> Bool {
  lost_before.size == closures.size + 1 and lost_before[0] == 0 and every at, closure in closures {
    lost_before[at + 1]
        == lost_before[at] + week.clock_at(closure.until) - week.clock_at(closure.from)
      and 0 <= lost_before[at + 1] <= closure.until - earliest.micros()
  }
}
