// The spells in which the shop is open, week after week, if it takes no holidays.

part proofs/week

import ./refusal { Refusal }
import ./time_limits { Time, end_of_time, reading_limit, week_micros }

// An opening and a closing time, counted from the week's beginning. Both instants count as open.
pub data Spell { opens: Duration, closes: Duration }

// A spell as it falls in one particular week.
pub data Span { opens: Int, closes: Int }

pub type Week {
  pub readonly begins: Moment,
  pub readonly spells: List<Spell>,
  // How long the longest spell is, in microseconds.
  pub readonly longest: Int,
  // The open time in a week before each spell, and then in the whole week.
  open_before: List<Int>,
}
  claim are_a_week(@spells)
  claim every spell in @spells { spell.length() <= @longest }
  claim any spell in @spells { spell.length() == @longest }
  claim adds_up(@open_before, @spells)

pub fn Week.new(begins: Moment, spells: [Spell]) -> Week fails Refusal {
  claim succeeds == are_a_week(spells)
  claim if succeeds { result.begins == begins and result.spells == spells }

  for at, spell in spells {
    invariant are_in_order(spells[..at])

    if spell.opens < 0s or spell.closes.micros() >= week_micros { fail :spell_outside_week }
    if spell.closes <= spell.opens { fail :empty_spell }
    if at > 0 and spell.opens <= spells[at - 1].closes { fail :spells_out_of_order }
  }

  longest = spells.map(spell => spell.length()).max() else fail :no_spells
  var open_before: List<Int> = [0]
  for at, spell in spells {
    invariant adds_up(open_before, spells[..at])

    open_before.push(open_before[at] + spell.length())
  }

  Week { begins, spells, longest, open_before }
}

// Returns the last spell that opens at or before `time`, of those that are at least so long.
pub fn Week.last_spell(self, time: Time, at_least: Int = 0) -> Span {
  proved require at_least <= @longest
  claim @has(result) and result.lasts(at_least) and time - week_micros < result.opens <= time
  claim result.opens < result.closes < result.opens + week_micros
  claim every other: Span {
    if @has(other) and other.lasts(at_least) and other.opens <= time {
      other == result or other.closes < result.opens
    }
  }

  start = @start_of(time)
  opened = @spells[..@opened_by(time - start)]
  if opened.last_where(spell => spell.length() >= at_least) is some(spell) {
    return spell.in_week(start)
  }

  spell = @spells.last_where(spell => spell.length() >= at_least) else never
  spell.in_week(start - week_micros)
}

// Returns the first spell that opens at or after `time`, of those that are at least so long.
pub fn Week.next_spell(self, time: Time, at_least: Int = 0) -> Span {
  proved require at_least <= @longest
  claim @has(result) and result.lasts(at_least) and time <= result.opens < time + week_micros
  claim every other: Span {
    if @has(other) and other.lasts(at_least) and other.opens >= time { result.opens <= other.opens }
  }

  start = @start_of(time)
  to_come = @spells[@opened_by(time - start - 1)..]
  if to_come.first_where(spell => spell.length() >= at_least) is some(spell) {
    return spell.in_week(start)
  }

  spell = @spells.first_where(spell => spell.length() >= at_least) else never
  spell.in_week(start + week_micros)
}

// Whether the shop ever stays closed for more than so many microseconds between two spells.
pub fn Week.has_break_over(self, length: Int) -> Bool {
  claim result == not @reopens_within(length)

  var closed = @spells[@spells.size - 1].closes.micros() - week_micros
  for at, spell in @spells {
    invariant closed == @closing_before(at)

    if spell.opens.micros() - closed > length { return true }
    closed = spell.closes.micros()
  }

  false
}

// Reads a clock that runs only during spells, and shows zero at `begins`.
pub fn Week.clock_at(self, time: Time) -> Int {
  claim -reading_limit <= result <= reading_limit

  weeks = (time - @begins.micros()).floor_div(week_micros)
  offset = time - @start_of(time)
  opened = @opened_by(offset)
  until_closing = if opened > 0 { max(@spells[opened - 1].closes.micros() - offset, 0) } else { 0 }
  weeks * @open_per_week() + @open_before[opened] - until_closing
}

// Returns the last time at which that clock shows `reading`, or none if that's too far off.
pub fn Week.time_at(self, reading: Int) -> Time? {
  claim if reading < @clock_at(-end_of_time) { result is none }
  claim if @clock_at(-end_of_time) <= reading < @clock_at(end_of_time) {
    result is some(time)
      and time < end_of_time
      and @clock_at(time) == reading
      and @clock_at(time + 1) == reading + 1
  }

  weeks = reading.floor_div(@open_per_week())
  rest = reading.floor_mod(@open_per_week())
  at = @open_before.partition_point(open => open <= rest) - 1
  prove 0 <= at < @spells.size and @open_before[at] <= rest < @open_before[at + 1]
  offset = @spells[at].opens.micros() + rest - @open_before[at]
  exact = i128(weeks) * week_micros + @begins.micros() + offset
  prove if -end_of_time <= exact < end_of_time {
    @clock_at(Time(exact)) == reading and @clock_at(Time(exact + 1)) == reading + 1
  }

  prove if -end_of_time <= exact <= end_of_time { reading >= @clock_at(-end_of_time) } by {
    @clock_runs_forward(-end_of_time, Time(exact))
  }

  // A reading between those at the two ends of time falls in a week between theirs.
  spec first_week = (-end_of_time - @begins.micros()).floor_div(week_micros)
  spec last_week = (end_of_time - @begins.micros()).floor_div(week_micros)
  prove if @clock_at(-end_of_time) <= reading { first_week <= weeks and -end_of_time <= exact }
  prove if reading < @clock_at(end_of_time) { weeks <= last_week and exact < end_of_time }
  Time.of(exact)
}

fn Week.open_per_week(self) -> Int {
  claim 0 < result < week_micros

  @open_before[@spells.size]
}

// Returns when the week that `time` is in began.
fn Week.start_of(self, time: Time) -> Int {
  time - (time - @begins.micros()).floor_mod(week_micros)
}

// Counts the spells that have opened so far into a week.
fn Week.opened_by(self, offset: Int) -> Int {
  claim 0 <= result <= @spells.size
  claim every at, spell in @spells { (at < result) == (spell.opens.micros() <= offset) }

  @spells.partition_point(spell => spell.opens.micros() <= offset)
}

fn Spell.length(self) -> Int { @closes.micros() - @opens.micros() }

fn Spell.in_week(self, start: Int) -> Span {
  // A week may begin a little beyond the end of time, and this leaves ample room for that.
  proved require -2 * end_of_time <= start <= 2 * end_of_time

  Span { opens: start + @opens.micros(), closes: start + @closes.micros() }
}

// The rest of this file defines the terms that the claims use. Those that say what a week is give
// its length as 168h, so that a slip in `week_micros` wouldn't change them too.

// Whether there's at least one spell, and they keep the rules for a week.
pub spec fn are_a_week(spells: [Spell]) -> Bool { spells.size > 0 and are_in_order(spells) }

spec fn are_in_order(spells: [Spell]) -> Bool {
  every later, spell in spells {
    0s <= spell.opens < spell.closes < 168h
      and every at in 0..later { spells[at].closes < spell.opens }
  }
}

// Whether `span` is one of the spells, a whole number of weeks before or after the given week.
pub spec fn Week.has(self, span: Span) -> Bool {
  any spell in @spells {
    (span.opens - @begins.micros()).floor_mod(168h.micros()) == spell.opens.micros()
      and span.closes - span.opens == spell.closes.micros() - spell.opens.micros()
  }
}

pub spec fn Span.lasts(self, length: Int) -> Bool { @closes - @opens >= length }

pub spec fn Week.reopens_within(self, length: Int) -> Bool {
  every at, spell in @spells { spell.opens.micros() - @closing_before(at) <= length }
}

spec fn Week.closing_before(self, at: Int) -> Int {
  if 0 < at <= @spells.size { return @spells[at - 1].closes.micros() }
  @spells[@spells.size - 1].closes.micros() - week_micros
}

spec fn adds_up(open_before: [Int], spells: [Spell]) -> Bool {
  open_before.size == spells.size + 1 and open_before[0] == 0 and every at, spell in spells {
    open_before[at + 1] == open_before[at] + spell.closes.micros() - spell.opens.micros()
      and 0 <= open_before[at] <= spell.opens.micros()
      and every earlier in 0..=at { open_before[earlier] <= open_before[at] }
  }
}
