// The spells in which the shop is open, week after week, if it takes no holidays.

import ./refusal { Refusal }

// An opening and a closing time, counted from the week's beginning. Both instants count as open.
pub data Spell { opens: Duration, closes: Duration }

// A Moment's microseconds. The weeks run on past the first and last Moment, where its own
// arithmetic would clamp.
pub type Time = Int where -(1 << 60) <= it <= 1 << 60

// A spell as it falls in one particular week.
pub data Span { opens: Int, closes: Int }

const week_micros = 7 * 24 * 3600 * 1_000_000

pub type Week {
  pub readonly begins: Moment,
  pub readonly spells: List<Spell>,
  // How long the longest spell is, in microseconds.
  pub readonly longest: Int,
  // The open time in a week before each spell, and then in the whole week.
  open_before: List<Int>,
}

pub fn Week.new(begins: Moment, spells: [Spell]) -> Week fails Refusal {
  for at, spell in spells {
    if spell.opens < 0s or spell.closes >= 7 * 24h { fail :spell_outside_week }
    if spell.closes <= spell.opens { fail :empty_spell }
    if at > 0 and spell.opens <= spells[at - 1].closes { fail :spells_out_of_order }
  }

  longest = spells.map(spell => spell.length()).max() else fail :no_spells
  var open_before: List<Int> = [0]
  for at, spell in spells { open_before.push(open_before[at] + spell.length()) }
  Week { begins, spells, longest, open_before }
}

// Returns the last spell that opens at or before `time`, of those that are at least so long.
pub fn Week.last_spell(self, time: Time, at_least: Int = 0) -> Span {
  start = @start_of(time)
  opened = @spells[..@opened_by(time - start)]
  if opened.last_where(spell => spell.length() >= at_least) is some(spell) {
    return spell.in_week(start)
  }

  spell = @spells.last_where(spell => spell.length() >= at_least) else never
  spell.in_week(start - week_micros)
}

// Returns the first spell that opens at or after `time`, of those that are at least so long.
pub fn Week.next_spell(self, time: Time, at_least: Int = 0) -> Span {
  start = @start_of(time)
  to_come = @spells[@opened_by(time - start - 1)..]
  if to_come.first_where(spell => spell.length() >= at_least) is some(spell) {
    return spell.in_week(start)
  }

  spell = @spells.first_where(spell => spell.length() >= at_least) else never
  spell.in_week(start + week_micros)
}

// Whether the shop ever stays closed for more than so many microseconds between two spells.
pub fn Week.has_break_over(self, length: Int) -> Bool {
  var closed = @spells[@spells.size - 1].closes.micros() - week_micros
  for spell in @spells {
    if spell.opens.micros() - closed > length { return true }
    closed = spell.closes.micros()
  }

  false
}

// Reads a clock that runs only during spells, and shows zero at `begins`.
pub fn Week.clock_at(self, time: Time) -> Int {
  weeks = (time - @begins.micros()).floor_div(week_micros)
  offset = time - @start_of(time)
  opened = @opened_by(offset)
  until_closing = if opened > 0 { max(@spells[opened - 1].closes.micros() - offset, 0) } else { 0 }
  weeks * @open_per_week() + @open_before[opened] - until_closing
}

// Returns the last time at which that clock shows `reading`.
pub fn Week.time_at(self, reading: Int) -> Time {
  weeks = reading.floor_div(@open_per_week())
  rest = reading.floor_mod(@open_per_week())
  at = @open_before.partition_point(open => open <= rest) - 1
  @begins.micros() + weeks * week_micros + @spells[at].opens.micros() + rest - @open_before[at]
}

fn Week.open_per_week(self) -> Int { @open_before[@spells.size] }

// Returns when the week that `time` is in began.
fn Week.start_of(self, time: Time) -> Int {
  time - (time - @begins.micros()).floor_mod(week_micros)
}

// Counts the spells that have opened so far into a week.
fn Week.opened_by(self, offset: Int) -> Int {
  @spells.partition_point(spell => spell.opens.micros() <= offset)
}

fn Spell.length(self) -> Int { @closes.micros() - @opens.micros() }

fn Spell.in_week(self, start: Int) -> Span {
  Span { opens: start + @opens.micros(), closes: start + @closes.micros() }
}
