// When a cloth's steps can be done.

import ./cloth { Cloth, Step }
import ./hours { Holiday, Hours, earliest }
import ./refusal { Refusal }
import ./week { Spell, Week }

// The crew stays for less than 15 minutes after closing, to lift cloth out.
const lifting_micros = 15m.micros()

pub type Schedule {
  // Until it has hours, the shop is always open.
  pub readonly hours: Hours? = none,
  // How much open time is kept in hand before every cloth is due.
  pub readonly spare_time: Duration = 0s,
}
  claim @spare_time >= 0s

pub fn Schedule.new() -> Schedule {
  claim result.hours is none and result.spare_time == 0s

  Schedule {}
}

pub fn Schedule.set_hours(edit self, week_begins: Moment, spells: [Spell], holidays: [Holiday])
    fails Refusal {
  @hours = Hours.new(Week.new(week_begins, spells), holidays)
}

pub fn Schedule.set_spare_time(edit self, spare_time: Duration) fails Refusal {
  claim succeeds == (spare_time >= 0s)
  claim self == if succeeds { Schedule { ..old self, spare_time } } else { old self }

  if spare_time < 0s { fail :negative_spare_time }
  @spare_time = spare_time
}

// Returns the last moment at which a cloth's next step can begin, for its steps and then the spare
// time to be over when it's due.
pub fn Schedule.latest_start(self, cloth: Cloth) -> Moment {
  spec needed = micros_for(cloth.steps[cloth.done..]) + @spare_time.micros()

  claim if @hours is none {
    result.micros() == max(cloth.due.micros() - needed, earliest.micros())
  }

  var start = @latest_begin(Step { action: :wax, takes: @spare_time }, cloth.due)
  for step in reverse cloth.steps[cloth.done..] { start = @latest_begin(step, start) }
  start
}

// Returns the last moment at which a step can begin, to be over by `end`.
fn Schedule.latest_begin(self, step: Step, end: Moment) -> Moment {
  hours = @hours else return end - step.takes
  match step.action {
    :wax => hours.count_back(step.takes, end)
    :dry => hours.last_open_for(0, end - step.takes)
    :dip(_) | :boil => hours.last_open_for(attended(step.takes, hours), end - step.takes)
  }
}

// Whether a cloth is ready for a dip, but has to wait for the shop to open.
pub fn Schedule.holds_back(self, cloth: Cloth, now: Moment) -> Bool {
  @hours is not none and cloth.dip_time() is some(takes) and not @allows_dip(takes, now)
}

// Returns the next moment at which `holds_back` changes its answer for any of these cloths.
pub fn Schedule.next_change(self, cloths: [Cloth], now: Moment) -> Moment? {
  if @hours is none { return none }
  @next_change_for(cloths.filter_map(cloth => cloth.dip_time()), now)
}

// Whether a dip that takes so long may be listed at `now`.
fn Schedule.allows_dip(self, takes: Duration, now: Moment) -> Bool {
  hours = @hours else return true
  now.micros() + attended(takes, hours) < hours.last_spell(now).closes + lifting_micros
}

// Returns the next moment at which `allows_dip` changes its answer for any of these dips.
fn Schedule.next_change_for(self, dips: [Duration], now: Moment) -> Moment? {
  hours = try @hours
  time_left = hours.last_spell(now).closes + lifting_micros - now.micros()
  lengths = dips.map(takes => attended(takes, hours))

  // The longest dip that's allowed is the first to stop being so, and the shortest of the others is
  // the first to fit in a spell.
  var changes = List<Moment>()
  if lengths.filter(length => length < time_left).max() is some(longest)
      and hours.first_past_closing(lifting_micros - longest, now) is some(too_late) {
    changes.push(too_late)
  }

  if lengths.filter(length => length >= time_left).min() is some(shortest)
      and Moment.checked_from_micros(hours.next_spell(now, shortest - lifting_micros + 1).opens)
        is some(opening) {
    changes.push(opening)
  }

  changes.min()
}

// How many microseconds the shop has to stay open for a dip or a boil. One that's too long for any
// spell is an overnight job, and only has to be begun.
fn attended(takes: Duration, hours: Hours) -> Int {
  if takes.micros() > hours.week.longest { 0 } else { takes.micros() }
}

spec fn micros_for(steps: [Step]) -> Int { steps.sum(step => step.takes.micros()) }
