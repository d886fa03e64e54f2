// When the shop is open, which is in the week's spells unless a holiday cancels them.

import ./refusal { Refusal }
import ./week { Span, Spell, Time, Week }

// Cancels, whole, each spell that opens at or after `begins` and before `ends`.
pub data Holiday { begins: Moment, ends: Moment }

// What holidays come to: from the opening of the first spell that they cancel, until that of the
// next one that they leave.
data Closure { from: Time, until: Time }

pub type Hours {
  pub readonly week: Week,
  // These are in order, and don't touch.
  closures: List<Closure>,
}

pub fn Hours.new(take week: Week, holidays: [Holiday]) -> Hours fails Refusal {
  if holidays.any(holiday => holiday.ends <= holiday.begins) { fail :empty_holiday }
  closures = merged(holidays.map(holiday => closure_for(holiday, week)))
  Hours { week, closures }
}

fn closure_for(holiday: Holiday, week: Week) -> Closure {
  Closure {
    from: week.next_spell(holiday.begins.micros()).opens,
    until: week.next_spell(holiday.ends.micros()).opens,
  }
}

fn merged(closures: [Closure]) -> List<Closure> {
  var apart = List<Closure>()
  for closure in closures.sorted_by(closure => closure.from) {
    if edit apart.last() is some(last) and closure.from <= last.until {
      last.until = max(last.until, closure.until)
    } else {
      apart.push(closure)
    }
  }

  apart
}

// Returns the last spell that opens at or before `moment`, of those that are at least so many
// microseconds long.
pub fn Hours.last_spell(self, moment: Moment, at_least: Int = 0) -> Span {
  var spell = @week.last_spell(moment.micros(), at_least)
  while @closure_at(spell.opens) is some(closure) {
    spell = @week.last_spell(closure.from - 1, at_least)
  }

  spell
}

// Returns the first spell that opens at or after `moment`, of those that are at least so many
// microseconds long.
pub fn Hours.next_spell(self, moment: Moment, at_least: Int = 0) -> Span {
  var spell = @week.next_spell(moment.micros(), at_least)
  while @closure_at(spell.opens) is some(closure) {
    spell = @week.next_spell(closure.until, at_least)
  }

  spell
}

fn Hours.closure_at(self, time: Int) -> Closure? {
  closure = try @closures[..@closures_begun(time)].last()
  if time < closure.until { closure } else { none }
}

fn Hours.closures_begun(self, time: Int) -> Int {
  @closures.partition_point(closure => closure.from <= time)
}
