// Lemmas about moving a cloth's steps and its spare time.

part of schedule

// In these cases, room for the spare time after the steps is also room for it before them.
proof fn Schedule.spare_time_can_come_first(self, steps: [Step], begin: Moment, due: Moment) {
  require every step in steps { step.takes >= 0s }
  claim if @hours is none or @spare_time == 0s or steps.is_empty() {
    @keeps_spare_time(steps, begin, due) == @can_finish(steps, begin, @spare_time, due)
  }

  if @hours is none {
    @times_add_up(steps, begin, @spare_time, due)
    @times_add_up(steps, begin + @spare_time, 0s, due)
  }

  if @hours is some(hours) and steps.is_empty() and @can_finish(steps, begin, @spare_time, due) {
    later = hours.count_back(0s, due)
    hours.open_time_adds_up(begin.micros(), later.micros(), due.micros())
    prove every time: Moment {
      if later < time <= due { not hours.stays_open(time.micros() - 1, 1) }
    }
  }
}

proof fn Schedule.times_add_up(self, steps: [Step], begin: Moment, spare: Duration, due: Moment) {
  require @hours is none and spare >= 0s and every step in steps { step.takes >= 0s }
  claim @can_finish(steps, begin, spare, due)
    == (begin.micros() + micros_for(steps) + spare.micros() <= due.micros())
  decreases steps.size

  if steps.first() is some(first) {
    prove every next: Moment {
      @can_finish(steps[1..], next, spare, due)
        == (next.micros() + micros_for(steps[1..]) + spare.micros() <= due.micros())
    } by {
      @times_add_up(steps[1..], next, spare, due)
    }
  }
}

// Beginning sooner does no harm, as long as the first step may begin then.
proof fn Schedule.can_begin_sooner(
  self,
  steps: [Step],
  begin: Moment,
  later: Moment,
  spare: Duration,
  due: Moment,
) {
  require begin <= later and @can_finish(steps, later, spare, due)
  require @hours is some(hours)
    and steps.first() is some(first)
    and hours.stays_open(
      begin.micros(),
      if first.action is :dip(_) | :boil { attended(first, hours) } else { 0 },
    )
  claim @can_finish(steps, begin, spare, due)
}
