// The spells in which the shop is open, week after week, if it takes no holidays.

import ./refusal { Refusal }

// An opening and a closing time, counted from the week's beginning. Both instants count as open.
pub data Spell { opens: Duration, closes: Duration }

// A Moment's microseconds. The weeks run on past the first and last Moment, where its own
// arithmetic would clamp.
pub type Time = Int where -(1 << 60) <= it <= 1 << 60

// A spell as it falls in one particular week.
pub data Span { opens: Int, closes: Int }

const week_micros = 7 * 24 * 3600 * 1_000_000

pub type Week {
  pub readonly begins: Moment,
  pub readonly spells: List<Spell>,
  // How long the longest spell is, in microseconds.
  pub readonly longest: Int,
}

pub fn Week.new(begins: Moment, spells: [Spell]) -> Week fails Refusal {
  for at, spell in spells {
    if spell.opens < 0s or spell.closes >= 7 * 24h { fail :spell_outside_week }
    if spell.closes <= spell.opens { fail :empty_spell }
    if at > 0 and spell.opens <= spells[at - 1].closes { fail :spells_out_of_order }
  }

  longest = spells.map(spell => spell.length()).max() else fail :no_spells
  Week { begins, spells, longest }
}

// Returns the last spell that opens at or before `time`, of those that are at least so long.
pub fn Week.last_spell(self, time: Time, at_least: Int = 0) -> Span {
  start = @start_of(time)
  opened = @spells[..@opened_by(time - start)]
  if opened.last_where(spell => spell.length() >= at_least) is some(spell) {
    return spell.in_week(start)
  }

  spell = @spells.last_where(spell => spell.length() >= at_least) else never
  spell.in_week(start - week_micros)
}

// Returns the first spell that opens at or after `time`, of those that are at least so long.
pub fn Week.next_spell(self, time: Time, at_least: Int = 0) -> Span {
  start = @start_of(time)
  to_come = @spells[@opened_by(time - start - 1)..]
  if to_come.first_where(spell => spell.length() >= at_least) is some(spell) {
    return spell.in_week(start)
  }

  spell = @spells.first_where(spell => spell.length() >= at_least) else never
  spell.in_week(start + week_micros)
}

// Returns when the week that `time` is in began.
fn Week.start_of(self, time: Time) -> Int {
  time - (time - @begins.micros()).floor_mod(week_micros)
}

// Counts the spells that have opened so far into a week.
fn Week.opened_by(self, offset: Int) -> Int {
  @spells.partition_point(spell => spell.opens.micros() <= offset)
}

fn Spell.length(self) -> Int { @closes.micros() - @opens.micros() }

fn Spell.in_week(self, start: Int) -> Span {
  Span { opens: start + @opens.micros(), closes: start + @closes.micros() }
}
