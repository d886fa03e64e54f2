// The next piece of work on each cloth.

import ./cloth { Cloth, Need }
import ./schedule { Schedule }

pub data Job {
  cloth: Int,
  // The position of the cloth's next step, which is what `finish_step` takes.
  step: Int,
  need: Need,
  grams: u32,
  // When the step has to begin, for the cloth to be finished with the spare time in hand. It's
  // `no_deadline` for a cloth that has none.
  latest_start: Moment,
}

pub fn job_for(number: Int, cloth: Cloth, schedule: Schedule) -> Job {
  claim result.cloth == number and result.step == cloth.done and result.grams == cloth.grams
  claim result.need == cloth.need() and result.latest_start == schedule.latest_start(cloth)

  Job {
    cloth: number,
    step: cloth.done,
    need: cloth.need(),
    grams: cloth.grams,
    latest_start: schedule.latest_start(cloth),
  }
}

pub fn Job.cannot_wait(self, now: Moment) -> Bool { @latest_start <= now }

// A job for each unfinished cloth, at one moment. Both lists have the most urgent first.
pub data Agenda {
  // The jobs that the hours don't hold back.
  free: List<Job>,
  waiting_for_opening: List<Job>,
}

pub fn Agenda.new(cloths: [Cloth], schedule: Schedule, now: Moment) -> Agenda {
  claim are_jobs_for(result.free, cloths, schedule)
  claim are_jobs_for(result.waiting_for_opening, cloths, schedule)
  claim every job in result.free { not schedule.holds_back(cloths[job.cloth], now) }

  // Each unfinished cloth has one job, on one of the two lists.
  claim every number, cloth in cloths {
    result.waiting_for_opening.count_of(job_for(number, cloth, schedule))
      == if schedule.holds_back(cloth, now) { 1 } else { 0 }
  }

  claim every number, cloth in cloths {
    result.free.count_of(job_for(number, cloth, schedule))
      == if is_free(cloth, schedule, now) { 1 } else { 0 }
  }

  claim are_by_urgency(result.free) and are_by_urgency(result.waiting_for_opening)

  var free = by_urgency(cloths, schedule)
  waiting_for_opening = free.filter(job => schedule.holds_back(cloths[job.cloth], now))
  free.retain(job => not schedule.holds_back(cloths[job.cloth], now))
  Agenda { free, waiting_for_opening }
}

// Returns a job for each unfinished cloth, with the most urgent first. Ties go to the cloth that
// was added first.
fn by_urgency(cloths: [Cloth], schedule: Schedule) -> List<Job> {
  claim are_jobs_for(result, cloths, schedule)
  claim every number, cloth in cloths {
    result.count_of(job_for(number, cloth, schedule))
      == if cloth.need() is :nothing | :withdrawn { 0 } else { 1 }
  }

  claim are_by_urgency(result)

  var jobs = List<Job>()
  for number, cloth in cloths {
    invariant every later in 0..jobs.size {
      every at in 0..later { jobs[at].cloth < jobs[later].cloth }
    }

    if cloth.need() is not :nothing | :withdrawn { jobs.push(job_for(number, cloth, schedule)) }
  }

  jobs.sort_by(job => job.latest_start)
  jobs
}

pub fn needing(jobs: [Job], need: Need) -> List<Job> {
  claim every job: Job {
    result.count_of(job) == if job.need == need { jobs.count_of(job) } else { 0 }
  }

  claim if are_by_urgency(jobs) { are_by_urgency(result) }

  jobs.filter(job => job.need == need)
}

pub spec fn are_by_urgency(jobs: [Job]) -> Bool {
  every later in 0..jobs.size {
    every at in 0..later { jobs[at].is_ahead_of(jobs[later]) }
  }
}

pub spec fn Job.is_ahead_of(self, other: Job) -> Bool {
  @latest_start < other.latest_start
    or (@latest_start == other.latest_start and @cloth < other.cloth)
}

// Whether a cloth has work left, and isn't waiting for opening.
spec fn is_free(cloth: Cloth, schedule: Schedule, now: Moment) -> Bool {
  cloth.need() is not :nothing | :withdrawn and not schedule.holds_back(cloth, now)
}

// Whether each of the jobs is the next piece of work on one of the cloths.
spec fn are_jobs_for(jobs: [Job], cloths: [Cloth], schedule: Schedule) -> Bool {
  every job in jobs {
    0 <= job.cloth < cloths.size and job == job_for(job.cloth, cloths[job.cloth], schedule)
  }
}
