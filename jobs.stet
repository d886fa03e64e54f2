// The next piece of work on each cloth.

import ./cloth { Cloth, Need }
import ./schedule { Schedule }

pub data Job {
  cloth: Int,
  // The position of the cloth's next step, which is what `finish_step` takes.
  step: Int,
  need: Need,
  grams: u32,
  // When the step has to begin, for the cloth to be finished with the spare time in hand. It's
  // `no_deadline` for a cloth that has none.
  latest_start: Moment,
}

pub fn job_for(number: Int, cloth: Cloth, schedule: Schedule) -> Job {
  claim result.cloth == number and result.step == cloth.done and result.grams == cloth.grams
  claim result.need == cloth.need() and result.latest_start == schedule.latest_start(cloth)

  Job {
    cloth: number,
    step: cloth.done,
    need: cloth.need(),
    grams: cloth.grams,
    latest_start: schedule.latest_start(cloth),
  }
}

pub fn Job.cannot_wait(self, now: Moment) -> Bool { @latest_start <= now }

// Returns a job for each unfinished cloth, with the most urgent first. Ties go to the cloth that
// was added first.
pub fn by_urgency(cloths: [Cloth], schedule: Schedule) -> List<Job> {
  claim every job in result {
    0 <= job.cloth < cloths.size and job == job_for(job.cloth, cloths[job.cloth], schedule)
  }

  claim every number, cloth in cloths {
    result.count_of(job_for(number, cloth, schedule))
      == if cloth.need() is :nothing | :withdrawn { 0 } else { 1 }
  }

  claim are_by_urgency(result)

  var jobs = List<Job>()
  for number, cloth in cloths {
    invariant every job in jobs { job.cloth < number }
    invariant every later in 0..jobs.size {
      every at in 0..later { jobs[at].cloth < jobs[later].cloth }
    }

    if cloth.need() is not :nothing | :withdrawn { jobs.push(job_for(number, cloth, schedule)) }
  }

  jobs.sort_by(job => job.latest_start)
  jobs
}

pub fn needing(jobs: [Job], need: Need) -> List<Job> {
  claim every job: Job {
    result.count_of(job) == if job.need == need { jobs.count_of(job) } else { 0 }
  }

  claim if are_by_urgency(jobs) { are_by_urgency(result) }

  jobs.filter(job => job.need == need)
}

pub spec fn are_by_urgency(jobs: [Job]) -> Bool {
  every later in 0..jobs.size {
    every at in 0..later { jobs[at].is_ahead_of(jobs[later]) }
  }
}

pub spec fn Job.is_ahead_of(self, other: Job) -> Bool {
  @latest_start < other.latest_start
    or (@latest_start == other.latest_start and @cloth < other.cloth)
}
