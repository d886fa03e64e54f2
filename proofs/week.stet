// Lemmas about the week's clock and its breaks.

part of week

// The clock runs during spells, and at no other time.
pub proof fn Week.clock_ticks(self, time: Time) {
  require time < end_of_time
  claim @clock_at(time + 1) == @clock_at(time) + if time < @last_spell(time).closes { 1 } else { 0 }
}

pub proof fn Week.clock_runs_forward(self, from: Time, until: Time) {
  require from <= until
  claim 0 <= @clock_at(until) - @clock_at(from) <= until - from
  decreases until - from

  if from < until {
    @clock_runs_forward(from, until - 1)
    @clock_ticks(until - 1)
  }
}

// If no break is longer than `length`, no time is that long after the last closing.
pub proof fn Week.reopens_in_time(self, length: Int, time: Time) {
  require @reopens_within(length)
  claim time < @last_spell(time).closes + length
}
