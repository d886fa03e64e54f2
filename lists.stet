// Sorts the jobs into work lists.

import ./jobs { Job, needing }

// Each unfinished cloth is on exactly one list, and each list has the most urgent cloth first.
pub data WorkLists {
  wax: List<Job>,
  dip: List<Job>,
  // These are in a bath. Finish the step when one is lifted out.
  soak: List<Job>,
  dry: List<Job>,
  // These need `approve_shade` or `add_dips`.
  judge: List<Job>,
  boil: List<Job>,
  // These would be on `dry` if it weren't raining.
  waiting_for_sun: List<Job>,
}

pub fn WorkLists.new(jobs: [Job], is_raining: Bool) -> WorkLists {
  wet = needing(jobs, :dry)
  WorkLists {
    wax: needing(jobs, :wax),
    dip: jobs.filter(job => job.need is :dip(_)),
    soak: needing(jobs, :soak),
    dry: if is_raining { [] } else { wet },
    judge: needing(jobs, :judgment),
    boil: needing(jobs, :boil),
    waiting_for_sun: if is_raining { wet } else { [] },
  }
}
