// A slow model of the rules for hours and latest starts, which are in README.md and NOTES.md. It
// only ever works forward, a spell at a time, and finds a latest start by trying. It calls none of
// the library's code.

import random
import ../cloth { Step, no_deadline }
import ../hours { Holiday }
import ../samples { a_week, at }
import ../week { Spell }

// With no spells, the shop is always open.
pub data Calendar {
  week_begins: Moment = at(0h),
  spells: List<Spell> = [],
  holidays: List<Holiday> = [],
  spare_time: Duration = 0s,
}

// Spells are numbered from the first one in the week that was given. One that's canceled is none.
fn Calendar.spell(self, number: Int) -> (Moment, Moment)? {
  begins = @week_begins + a_week * number.floor_div(@spells.size)
  spell = @spells[number.floor_mod(@spells.size)]
  opens = begins + spell.opens
  if @holidays.any(holiday => holiday.begins <= opens < holiday.ends) { return none }
  (opens, begins + spell.closes)
}

fn Calendar.first_number_in_week_of(self, moment: Moment) -> Int {
  (moment - @week_begins).micros().floor_div(a_week.micros()) * @spells.size
}

// Returns the first moment from `ready` on that has `length` left of its spell, and the closing.
fn Calendar.next_open(self, ready: Moment, length: Duration) -> (Moment, Moment) {
  var number = @first_number_in_week_of(ready)
  loop {
    if @spell(number) is some((opens, closes)) and max(opens, ready) + length <= closes {
      return (max(opens, ready), closes)
    }

    number += 1
  }
}

fn Calendar.is_overnight_job(self, step: Step) -> Bool {
  step.is_overnight or @spells.all(spell => step.takes > spell.closes - spell.opens)
}

// Returns the first moment from `ready` on at which a step may begin.
fn Calendar.begin_of(self, step: Step, ready: Moment) -> Moment {
  if @spells.is_empty() { return ready }
  is_in_one_spell = step.action is :dip(_) | :boil and not @is_overnight_job(step)
  @next_open(ready, if is_in_one_spell { step.takes } else { 0s }).0
}

// Returns when a step is over, if it's begun as soon after `ready` as the hours allow.
pub fn Calendar.end_of(self, step: Step, ready: Moment) -> Moment {
  if @spells.is_empty() or step.action is not :wax { return @begin_of(step, ready) + step.takes }

  var left = step.takes, from = ready
  loop {
    (begins, closes) = @next_open(from, 0s)
    if begins + left <= closes { return begins + left }
    left -= closes - begins
    from = closes + 1us
  }
}

// Returns when some steps, and then the spare time, are over at the soonest. Spare time passes only
// while the shop is open, so it's timed like a waxing.
pub fn Calendar.end_of_all(self, steps: [Step], ready: Moment) -> Moment {
  var now = ready
  for step in steps { now = @end_of(step, now) }
  @end_of(Step { action: :wax, takes: @spare_time }, now)
}

pub fn Calendar.latest_start(self, steps: [Step], due: Moment) -> Moment {
  if due == no_deadline { return no_deadline }
  with_spare = last_moment(due, ready => @end_of_all(steps, ready) <= due)
  next = steps.first() else return with_spare
  hurried = Calendar { ..self, spare_time: 0s }
  with_none = last_moment(due, ready => hurried.end_of_all(steps, ready) <= due)
  last_moment(with_spare, ready => {
    begins = @begin_of(next, ready)
    begins <= with_spare and @end_of_all([], begins) <= with_none
  })
}

// Returns the last moment, up to `limit`, that's early enough.
fn last_moment(limit: Moment, is_in_time: fn(Moment) -> Bool) -> Moment {
  var in_time = limit, too_late = limit + 1us
  while not is_in_time(in_time) { in_time -= max(limit - in_time, 24h) }
  while too_late - in_time > 1us {
    middle = in_time + (too_late - in_time) / 2
    if is_in_time(middle) { in_time = middle } else { too_late = middle }
  }

  in_time
}

pub fn Calendar.may_dip(self, dip: Step, now: Moment) -> Bool {
  if @spells.is_empty() { return true }
  ends = if @is_overnight_job(dip) { now } else { now + dip.takes }
  var number = @first_number_in_week_of(now) + @spells.size - 1
  loop {
    if @spell(number) is some((opens, closes)) and opens <= now { return ends - closes < 15m }
    number -= 1
  }
}

// Returns hours with no spare time. All of their times are multiples of 5 minutes, so that they
// often tie. Some shops have only brief breaks, and some only short spells.
pub fn random_hours(edit rng: random.Rng) -> Calendar {
  longest_spell = [18, 100, 1000][rng.below(3)]
  longest_break = [2, 30, 400][rng.below(3)]
  var spells = List<Spell>(), opens = 5m * rng.below(longest_break)
  while opens < a_week - 5m and spells.size < 20 {
    closes = min(opens + 5m * (1 + rng.below(longest_spell)), a_week - 5m)
    spells.push(Spell { opens, closes })
    opens = closes + 5m * (1 + rng.below(longest_break))
  }

  week_begins = at(5m * rng.below(2016) * rng.below(2) + a_week * (rng.below(7) - 3))
  var holidays = List<Holiday>()
  for _ in 0..rng.below(6) {
    near = at(a_week * (rng.below(3) - 1)) + (week_begins - at(0h)) % a_week
    begins = near + spells[rng.below(spells.size)].opens + 5m * (rng.below(3) - 1)
    longest = [2, 300, 4000][rng.below(3)]
    holidays.push(Holiday { begins, ends: begins + 5m * (1 + rng.below(longest)) })
  }

  Calendar { week_begins, spells, holidays }
}
