// Lemmas about the clock of open time.

part of hours

// The clock runs while the shop is open, and at no other time.
proof fn Hours.clock_ticks(self, time: Time) {
  require time < end_of_time
  claim @clock_at(time + 1) == @clock_at(time) + if @stays_open(time, 1) { 1 } else { 0 }

  @week.clock_ticks(time)
  spell = @week.last_spell(time)
  if time < spell.closes {
    prove every closure in @closures { closure.covers(time) == closure.covers(spell.opens) }
  }
}

// Between two closures, this clock is the week's, less what has been lost.
proof fn Hours.same_time_in_week(self, reading: Int, passed: Int) {
  require @clock_at(-end_of_time) <= reading < @clock_at(end_of_time)
    and passed == @closures_passed(reading)
  claim @week.time_at(reading + @lost_before[passed]) is some(time)
    and time < end_of_time
    and @clock_at(time) == reading
    and @clock_at(time + 1) == reading + 1

  from = if passed > 0 { @closures[passed - 1].until } else { -end_of_time }
  until = if passed < @closures.size { @closures[passed].from } else { end_of_time }
  prove @week.clock_at(from) <= reading + @lost_before[passed] < @week.clock_at(until) by {
    @clock_between(passed, from)
    @clock_between(passed, until)
    if passed > 0 { @clock_between(passed - 1, @closures[passed - 1].from) }
  }

  @week.clock_runs_forward(-end_of_time, from)
  @week.clock_runs_forward(until, end_of_time)
  time = @week.time_at(reading + @lost_before[passed]) else never
  prove from <= time < until by {
    if time < from { @week.clock_runs_forward(time + 1, from) }
    if time >= until { @week.clock_runs_forward(until, time) }
  }
}

proof fn Hours.clock_between(self, passed: Int, time: Time) {
  require 0 <= passed <= @closures.size
  require passed == 0 or @closures[passed - 1].until <= time
  require passed == @closures.size or time <= @closures[passed].from
  claim @clock_at(time) == @week.clock_at(time) - @lost_before[passed]
}

proof fn Hours.clock_shows_open_time(self, from: Time, until: Time) {
  require from <= until
  claim @clock_at(until) - @clock_at(from) == @open_time(from, until)
  decreases until - from

  if from < until {
    @clock_shows_open_time(from, until - 1)
    @clock_ticks(until - 1)
  }
}

// Setting the clock back by some work finds the last moment that leaves time for it.
proof fn Hours.counting_back_is_exact(self, work: Duration, end: Moment) {
  require work > 0s

  spec reading = @clock_at(end.micros()) - work.micros()
  claim if @time_at(reading) is some(time) { time < end.micros() and @stays_open(time, 1) }
  claim every moment: Moment {
    (moment <= end and @open_time(moment.micros(), end.micros()) >= work.micros())
      == (@time_at(reading) is some(time) and moment.micros() <= time)
  }

  prove every moment: Moment { @clock_at(moment.micros()) >= @clock_at(-end_of_time) } by {
    @clock_shows_open_time(-end_of_time, moment.micros())
  }

  @clock_shows_open_time(end.micros(), end_of_time)
  if @time_at(reading) is some(time) {
    @clock_ticks(time)
    prove every moment: Moment {
      (moment.micros() <= time) == (@clock_at(moment.micros()) <= reading)
    } by {
      if moment.micros() <= time {
        @clock_shows_open_time(moment.micros(), time)
      } else {
        @clock_shows_open_time(time + 1, moment.micros())
      }
    }
  }
}

pub proof fn Hours.open_time_adds_up(self, from: Int, middle: Int, until: Int) {
  require from <= middle <= until
  claim @open_time(from, until) == @open_time(from, middle) + @open_time(middle, until)
  decreases until - middle

  if middle < until { @open_time_adds_up(from, middle, until - 1) }
}
