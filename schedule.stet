// When a cloth's steps can be done.

import ./cloth { Cloth, Step }
import ./refusal { Refusal }

pub type Schedule {
  // How much time is kept in hand before every cloth is due.
  pub readonly spare_time: Duration = 0s,
}
  claim @spare_time >= 0s

pub fn Schedule.new() -> Schedule {
  claim result.spare_time == 0s

  Schedule {}
}

pub fn Schedule.set_spare_time(edit self, spare_time: Duration) fails Refusal {
  claim succeeds == (spare_time >= 0s)
  claim self == if succeeds { Schedule { ..old self, spare_time } } else { old self }

  if spare_time < 0s { fail :negative_spare_time }
  @spare_time = spare_time
}

// Returns the last moment at which a cloth's next step can begin, for its steps and then the spare
// time to be over when it's due.
pub fn Schedule.latest_start(self, cloth: Cloth) -> Moment {
  spec needed = micros_for(cloth.steps[cloth.done..]) + @spare_time.micros()

  claim result.micros() == max(cloth.due.micros() - needed, earliest_micros)

  var start = cloth.due - @spare_time
  for step in cloth.steps[cloth.done..] { start -= step.takes }
  start
}

// The earliest Moment, which is about 18,000 years ago.
const earliest_micros = -(1 << 59)

spec fn micros_for(steps: [Step]) -> Int { steps.sum(step => step.takes.micros()) }
