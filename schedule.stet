// When a cloth's steps can be done.

part proofs/schedule

import ./cloth { Cloth, Step, no_deadline }
import ./hours { Holiday, Hours }
import ./refusal { Refusal }
import ./time_limits { earliest }
import ./week { Span, Spell, Week, are_a_week }

// The crew stays for less than 15 minutes after closing, to lift cloth out.
const lifting_micros = 15m.micros()

pub type Schedule {
  // Until it has hours, the shop is always open.
  pub readonly hours: Hours? = none,
  // How much open time is kept in hand for every cloth.
  pub readonly spare_time: Duration = 0s,
}
  claim @spare_time >= 0s

pub fn Schedule.new() -> Schedule {
  claim result.hours is none and result.spare_time == 0s

  Schedule {}
}

pub fn Schedule.set_hours(edit self, week_begins: Moment, spells: [Spell], holidays: [Holiday])
    fails Refusal {
  claim succeeds == are_valid_hours(spells, holidays)
  claim if succeeds { @has_hours(week_begins, spells, holidays) } else { self == old self }
  claim @spare_time == old @spare_time

  @hours = Hours.new(Week.new(week_begins, spells), holidays)
}

pub fn Schedule.set_spare_time(edit self, spare_time: Duration) fails Refusal {
  claim succeeds == (spare_time >= 0s)
  claim self == if succeeds { Schedule { ..old self, spare_time } } else { old self }

  if spare_time < 0s { fail :negative_spare_time }
  @spare_time = spare_time
}

// Returns the last moment at which a cloth's next step can begin, for the cloth to be on time
// whether the spare time is used up before its steps or after them.
pub fn Schedule.latest_start(self, cloth: Cloth) -> Moment {
  spec has_deadline = cloth.due != no_deadline
  spec needed = micros_for(cloth.steps[cloth.done..]) + @spare_time.micros()

  claim if has_deadline { result <= cloth.due } else { result == no_deadline }
  claim if has_deadline and @hours is none {
    result.micros() == max(cloth.due.micros() - needed, earliest.micros())
  }

  claim if has_deadline {
    @is_latest_start(result, cloth.steps[cloth.done..], cloth.due)
  }

  // A crew that's behind by less than the spare time can still finish the cloth when it's due.
  claim if has_deadline and result != earliest {
    every late: Moment {
      if @open_time(result, late) < @spare_time.micros() {
        @can_be_on_time(cloth.steps[cloth.done..], late, cloth.due)
      }
    }
  }

  // A cloth that waits for company until then doesn't find the shop closed.
  claim if has_deadline and result != earliest { not @holds_back(cloth, result) }

  // These all tie, so that none is more urgent than an older one for having more to do.
  if cloth.due == no_deadline { return no_deadline }

  steps = cloth.steps[cloth.done..]

  // The first condition is that there's room for the steps, and then the spare time.
  spare_after = @plan_back(steps, @spare_time, cloth.due)
  proof @spare_time_can_come_first(steps, spare_after, cloth.due)
  if not @order_matters(steps) { return spare_after }

  // The second is that there's room for the spare time, and then the steps.
  last_chance = @plan_back(steps, 0s, cloth.due)
  spare_before = @count_back(@spare_time, last_chance)

  start = @last_begin_by(steps[0], min(spare_after, spare_before))
  proof @meets_both_conditions(start, steps, cloth.due, spare_after, last_chance)
  start
}

// Whether it can matter that the spare time comes before the steps, and not after them. It does
// when a drying runs on overnight, which leaves time at the end but none before closing. With no
// hours, no spare time or no steps it can't, so the cloth needn't be planned twice.
fn Schedule.order_matters(self, steps: [Step]) -> Bool {
  @hours is not none and @spare_time > 0s and not steps.is_empty()
}

// Returns the last moment at which some steps can begin, to be over with `spare` left at `due`.
fn Schedule.plan_back(self, steps: [Step], spare: Duration, due: Moment) -> Moment {
  proved require spare >= 0s and every step in steps { step.takes >= 0s }
  claim result <= due and @is_last_with_spare(result, steps, spare, due)
  claim if @hours is none {
    result.micros() == max(due.micros() - micros_for(steps) - spare.micros(), earliest.micros())
  }

  var start = @count_back(spare, due)
  for at, step in reverse steps {
    // A later start for the steps that follow never forces an earlier one for this step.
    invariant @is_last_with_spare(start, steps[at..], spare, due)

    start = @latest_begin(step, start)
  }

  start
}

// Returns the last moment at which a step can begin, to be over by `end`.
fn Schedule.latest_begin(self, step: Step, end: Moment) -> Moment {
  proved require step.takes >= 0s
  claim result <= end and (result == earliest or @fits(step, result, end))
  claim every begin: Moment {
    every sooner: Moment {
      if sooner <= end and @fits(step, begin, sooner) { begin <= result }
    }
  }

  // In a shop that never closes, the kind of step makes no difference.
  if @hours is none { return end - step.takes }

  match step.action {
    :wax => @count_back(step.takes, end)
    :dip(_) | :dry | :boil => @last_begin_by(step, end - step.takes)
  }
}

// Returns the last moment, at or before `limit`, at which the hours let a step begin.
fn Schedule.last_begin_by(self, step: Step, limit: Moment) -> Moment {
  proved require step.takes >= 0s

  hours = @hours else return limit
  hours.last_open_for(unbroken_micros(step, hours), limit)
}

// Returns the last open moment that has `open_time` between it and `end`. Waxing and spare time are
// both counted in this way, since neither goes on while the shop is closed.
fn Schedule.count_back(self, open_time: Duration, end: Moment) -> Moment {
  proved require open_time >= 0s
  claim result <= end and (result == earliest or @has_time_for(open_time, result, end))
  claim every begin: Moment {
    every sooner: Moment {
      if sooner <= end and @has_time_for(open_time, begin, sooner) { begin <= result }
    }
  }

  hours = @hours else return end - open_time

  hours.count_back(open_time, end)
}

// Whether a cloth is ready for a dip, but has to wait for the shop to open.
pub fn Schedule.holds_back(self, cloth: Cloth, now: Moment) -> Bool {
  claim result == (cloth.ready_dip() is some(dip) and not @is_out_in_time(dip, now))

  @hours is not none and cloth.ready_dip() is some(dip) and not @allows_dip(dip, now)
}

// Returns the next moment at which `holds_back` changes its answer for any of these cloths.
pub fn Schedule.next_hold_change(self, cloths: [Cloth], now: Moment) -> Moment? {
  claim if result is some(first) {
    first > now and any cloth in cloths { @holds_back(cloth, first) != @holds_back(cloth, now) }
  }

  claim every cloth in cloths {
    every later: Moment {
      if later > now and @holds_back(cloth, later) != @holds_back(cloth, now) {
        result is some(first) and first <= later
      }
    }
  }

  if @hours is none { return none }
  @next_change_for(cloths.filter_map(cloth => cloth.ready_dip()), now)
}

// Whether a dip may be listed at `now`.
fn Schedule.allows_dip(self, dip: Step, now: Moment) -> Bool {
  proved require dip.action is :dip(_)
  claim result == @is_out_in_time(dip, now)

  hours = @hours else return true
  now.micros() + unbroken_micros(dip, hours) < hours.last_spell(now).closes + lifting_micros
}

// Returns the next moment at which `allows_dip` changes its answer for any of these dips.
fn Schedule.next_change_for(self, dips: [Step], now: Moment) -> Moment? {
  proved require every dip in dips { dip.action is :dip(_) and dip.takes >= 0s }
  claim if result is some(first) {
    first > now and any dip in dips { @is_out_in_time(dip, first) != @is_out_in_time(dip, now) }
  }

  claim every dip in dips {
    every later: Moment {
      if later > now and @is_out_in_time(dip, later) != @is_out_in_time(dip, now) {
        result is some(first) and first <= later
      }
    }
  }

  hours = try @hours
  time_left = hours.last_spell(now).closes + lifting_micros - now.micros()
  lengths = dips.map(dip => unbroken_micros(dip, hours))

  // The longest dip that's allowed is the first to stop being so, and the shortest of the others is
  // the first to fit in a spell.
  var changes = List<Moment>()
  if lengths.filter(length => length < time_left).max() is some(longest)
      and hours.first_past_closing(lifting_micros - longest, now) is some(too_late) {
    changes.push(too_late)
  }

  if lengths.filter(length => length >= time_left).min() is some(shortest)
      and Moment.checked_from_micros(hours.next_spell(now, shortest - lifting_micros + 1).opens)
        is some(opening) {
    changes.push(opening)
  }

  changes.min()
}

// How many microseconds the shop has to stay open, without a break, once a step has begun.
fn unbroken_micros(step: Step, hours: Hours) -> Int {
  claim result
    == if step.action is :wax | :dry or is_overnight_job(step, hours) {
      0
    } else {
      step.takes.micros()
    }

  claim result <= hours.week.longest < 168h.micros()

  match step.action {
    // Waxing stops at closing and goes on at the next opening, and drying runs on by itself.
    :wax | :dry => 0
    // An overnight job, which is marked or is too long for any spell, only has to be begun.
    :dip(_) | :boil if step.is_overnight or step.takes.micros() > hours.week.longest => 0
    :dip(_) | :boil => step.takes.micros()
  }
}

// The rest of this file defines the terms that the claims use.

pub spec fn are_valid_hours(spells: [Spell], holidays: [Holiday]) -> Bool {
  are_a_week(spells) and every holiday in holidays { holiday.begins < holiday.ends }
}

pub spec fn Schedule.has_hours(
  self,
  week_begins: Moment,
  spells: [Spell],
  holidays: [Holiday],
) -> Bool {
  @hours is some(hours)
    and hours.week.begins == week_begins
    and hours.week.spells == spells
    and hours.observes(holidays)
}

// Whether `start` is the last moment that keeps the spare time, or else the earliest Moment, if
// there's no such time.
pub spec fn Schedule.is_latest_start(self, start: Moment, steps: [Step], due: Moment) -> Bool {
  opaque
  (start == earliest or @keeps_spare_time(steps, start, due)) and every begin: Moment {
    if @keeps_spare_time(steps, begin, due) { begin <= start }
  }
}

// Whether there's room from `begin` for the steps and then the spare time, and also for the spare
// time and then the steps.
spec fn Schedule.keeps_spare_time(self, steps: [Step], begin: Moment, due: Moment) -> Bool {
  @can_finish(steps, begin, @spare_time, due) and any later: Moment {
    @has_time_for(@spare_time, begin, later) and @can_finish(steps, later, 0s, due)
  }
}

// Whether `start` is the last moment from which the steps can be finished with `spare` left, or
// else the earliest Moment.
spec fn Schedule.is_last_with_spare(
  self,
  start: Moment,
  steps: [Step],
  spare: Duration,
  due: Moment,
) -> Bool {
  opaque
  (start == earliest or @can_finish(steps, start, spare, due)) and every begin: Moment {
    if @can_finish(steps, begin, spare, due) { begin <= start }
  }
}

// Whether a cloth that's ready for these steps at `ready` can be finished when it's due.
spec fn Schedule.can_be_on_time(self, steps: [Step], ready: Moment, due: Moment) -> Bool {
  any begin: Moment { begin >= ready and @can_finish(steps, begin, 0s, due) }
}

// Whether the steps can be done one after another from `begin`, with `spare` left at `due`.
spec fn Schedule.can_finish(
  self,
  steps: [Step],
  begin: Moment,
  spare: Duration,
  due: Moment,
) -> Bool {
  first = steps.first() else return @has_time_for(spare, begin, due)
  any next: Moment {
    @fits(first, begin, next) and @can_finish(steps[1..], next, spare, due)
  }
}

// For how many microseconds the shop is open between two moments.
spec fn Schedule.open_time(self, from: Moment, until: Moment) -> Int {
  hours = @hours else return max(until.micros() - from.micros(), 0)
  hours.open_time(from.micros(), until.micros())
}

// Whether the shop is open at `begin`, and then for at least `open_time` before `end`.
spec fn Schedule.has_time_for(self, open_time: Duration, begin: Moment, end: Moment) -> Bool {
  hours = @hours else return end - begin >= open_time
  hours.has_time_for(open_time, begin, end)
}

// Whether a step may begin at `begin`, and is then over by `end`.
spec fn Schedule.fits(self, step: Step, begin: Moment, end: Moment) -> Bool {
  has_run = end - begin >= step.takes
  hours = @hours else return has_run
  runs_on = has_run and hours.stays_open(begin.micros(), 0)
  match step.action {
    :wax => hours.has_time_for(step.takes, begin, end)
    :dry => runs_on
    :dip(_) | :boil if is_overnight_job(step, hours) => runs_on
    :dip(_) | :boil => has_run and hours.stays_open(begin.micros(), step.takes.micros())
  }
}

// Whether a dip that's begun at `now` ends less than 15 minutes after the closing of a spell that
// has opened. If any spell will do, so will the most recent one, since it closes last.
pub spec fn Schedule.is_out_in_time(self, dip: Step, now: Moment) -> Bool {
  opaque
  hours = @hours else return true
  ends = now.micros() + if is_overnight_job(dip, hours) { 0 } else { dip.takes.micros() }
  any span: Span {
    hours.has(span) and span.opens <= now.micros() and ends < span.closes + 15m.micros()
  }
}

// Whether a dip or a boil may run on after closing. The recipe's mark, `is_overnight`, is one of
// the two reasons why it might.
spec fn is_overnight_job(step: Step, hours: Hours) -> Bool {
  step.is_overnight or every spell in hours.week.spells { step.takes > spell.closes - spell.opens }
}

spec fn micros_for(steps: [Step]) -> Int { steps.sum(step => step.takes.micros()) }
