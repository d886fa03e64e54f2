// Lemmas about moving a cloth's steps and its spare time.

part of schedule

// The last moment that the next step may begin, of those that meet both conditions, is the latest
// start.
proof fn Schedule.meets_both_conditions(
  self,
  start: Moment,
  steps: [Step],
  due: Moment,
  spare_after: Moment,
  last_chance: Moment,
) {
  require @order_matters(steps) and every step in steps { step.takes >= 0s }
  require @is_last_with_spare(spare_after, steps, @spare_time, due)
  require @is_last_with_spare(last_chance, steps, 0s, due)
  require start == @last_begin_by(steps[0], min(spare_after, @count_back(@spare_time, last_chance)))
  claim if start != earliest { @keeps_spare_time(steps, start, due) } by {
    @can_begin_sooner(steps, start, spare_after, @spare_time, due)
  }

  claim every begin: Moment {
    if @keeps_spare_time(steps, begin, due) { begin <= start }
  }
}

// Where the order doesn't matter, room for the spare time after the steps is also room for it
// before them.
proof fn Schedule.spare_time_can_come_first(self, steps: [Step], begin: Moment, due: Moment) {
  require every step in steps { step.takes >= 0s }
  claim if not @order_matters(steps) {
    @keeps_spare_time(steps, begin, due) == @can_finish(steps, begin, @spare_time, due)
  }

  if @hours is none {
    @times_add_up(steps, begin, @spare_time, due)
    @times_add_up(steps, begin + @spare_time, 0s, due)
  }

  if @hours is some(hours) and steps.is_empty() and @can_finish(steps, begin, @spare_time, due) {
    later = hours.count_back(0s, due)
    hours.open_time_adds_up(begin.micros(), later.micros(), due.micros())
    prove every time: Moment {
      if later < time <= due { not hours.stays_open(time.micros() - 1, 1) }
    }
  }
}

proof fn Schedule.times_add_up(self, steps: [Step], begin: Moment, spare: Duration, due: Moment) {
  require @hours is none and spare >= 0s and every step in steps { step.takes >= 0s }
  claim @can_finish(steps, begin, spare, due)
    == (begin.micros() + micros_for(steps) + spare.micros() <= due.micros())
  decreases steps.size

  if steps.first() is some(first) {
    prove every next: Moment {
      @can_finish(steps[1..], next, spare, due)
        == (next.micros() + micros_for(steps[1..]) + spare.micros() <= due.micros())
    } by {
      @times_add_up(steps[1..], next, spare, due)
    }
  }
}

// Beginning sooner does no harm, as long as the first step may begin then.
proof fn Schedule.can_begin_sooner(
  self,
  steps: [Step],
  begin: Moment,
  later: Moment,
  spare: Duration,
  due: Moment,
) {
  require begin <= later and @can_finish(steps, later, spare, due)
  require @hours is some(hours)
    and steps.first() is some(first)
    and hours.stays_open(begin.micros(), unbroken_micros(first, hours))
  claim @can_finish(steps, begin, spare, due)
}
