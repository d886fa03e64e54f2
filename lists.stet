// Sorts the jobs into work lists.

import ./batching { Dips, gather }
import ./cloth { Cloth, Need }
import ./jobs { Job, are_by_urgency, needing }
import ./schedule { Schedule }
import ./vat { Vat, can_take }

// Each unfinished cloth is on exactly one list, and each list has the most urgent cloth first.
pub data WorkLists {
  wax: List<Job>,
  // One entry for each dye, at the position of its number.
  dips: List<Dips>,
  // These are in a bath. Finish the step when one is lifted out.
  soak: List<Job>,
  dry: List<Job>,
  // These need `approve_shade` or `add_dips`.
  judge: List<Job>,
  boil: List<Job>,
  // These would be on `dry` if it weren't raining.
  waiting_for_sun: List<Job>,
  // These are ready for a dip, in any dye, but the shop is closed or closes too soon for it.
  waiting_for_opening: List<Job>,
  // When these lists will change even if nothing is reported, so ask again then. That's when a
  // waiting cloth reaches its latest start, a bath that has cloths listed for it goes stale, a
  // dye's `reordered_until` comes, or a cloth joins or leaves `waiting_for_opening`.
  changes_at: Moment?,
}

// All the jobs on the list or lists for a need.
pub spec fn WorkLists.under(self, need: Need) -> [Job] {
  match need {
    :wax => @wax
    :dip(dye) => if 0 <= dye < @dips.size { @dips[dye].all_jobs() + @held_for(need) } else { [] }
    :soak => @soak
    :dry => @dry + @waiting_for_sun
    :judgment => @judge
    :boil => @boil
    :nothing | :withdrawn => []
  }
}

spec fn WorkLists.held_for(self, need: Need) -> [Job] {
  claim every job: Job {
    result.count_of(job) == if job.need == need { @waiting_for_opening.count_of(job) } else { 0 }
  }

  @waiting_for_opening.filter(job => job.need == need)
}

pub spec fn WorkLists.is_by_urgency(self) -> Bool {
  are_by_urgency(@wax)
    and are_by_urgency(@soak)
    and are_by_urgency(@dry)
    and are_by_urgency(@judge)
    and are_by_urgency(@boil)
    and are_by_urgency(@waiting_for_sun)
    and are_by_urgency(@waiting_for_opening)
    and every dips in @dips { dips.is_by_urgency() }
}

pub fn WorkLists.new(
  jobs: [Job],
  cloths: [Cloth],
  vats: [Vat],
  schedule: Schedule,
  is_raining: Bool,
  now: Moment,
) -> WorkLists {
  proved require every job in jobs {
    if job.need is :dip(dye) { can_take(vats, dye, job.grams) }
  }

  proved require every job in jobs {
    0 <= job.cloth < cloths.size and job.need == cloths[job.cloth].need()
  }

  proved require are_by_urgency(jobs)
  claim result.dips.size == vats.size
  claim result.is_by_urgency()
  claim is_first_change(
    result.changes_at,
    result.dips,
    vats,
    schedule.next_hold_change(cloths, now),
  )

  claim every need: Need {
    need is :nothing | :withdrawn or is_permutation(result.under(need), needing(jobs, need))
  }

  claim every job: Job {
    result.waiting_for_opening.has(job)
      == (jobs.has(job) and schedule.holds_back(cloths[job.cloth], now))
  }

  claim every dye, dips in result.dips {
    every job: Job {
      dips.all_jobs().has(job)
        == (jobs.has(job)
          and job.need == :dip(dye)
          and not schedule.holds_back(cloths[job.cloth], now))
    }
  }

  claim every dye, vat in vats { result.dips[dye].is_sound(vat, now) }
  claim if result.changes_at is some(change) { change > now }

  waiting_for_opening = held_back(jobs, cloths, schedule, now)
  dips = List.filled_by(
    vats.size,
    dye => gather(free_to_dip(jobs, dye, cloths, schedule, now), vats[dye], now),
  )
  prove every dye, planned in dips {
    every job: Job {
      planned.all_jobs().count_of(job)
        == if job.need == :dip(dye) {
          jobs.count_of(job) - waiting_for_opening.count_of(job)
        } else {
          0
        }
    }
  }

  prove every dye, planned in dips {
    every job: Job {
      planned.all_jobs().has(job)
        == (job.need == :dip(dye) and jobs.has(job) and not waiting_for_opening.has(job))
    }
  }

  // No dye's plan changes until after now.
  prove every dye, vat in vats {
    every moment: Moment {
      if dips[dye].has_change_at(vat, moment) { moment > now }
    }
  }

  changes_at = first_change(dips, vats, schedule.next_hold_change(cloths, now))
  wet = needing(jobs, :dry)
  WorkLists {
    wax: needing(jobs, :wax),
    dips,
    soak: needing(jobs, :soak),
    dry: if is_raining { [] } else { wet },
    judge: needing(jobs, :judgment),
    boil: needing(jobs, :boil),
    waiting_for_sun: if is_raining { wet } else { [] },
    waiting_for_opening,
    changes_at,
  }
}

fn held_back(jobs: [Job], cloths: [Cloth], schedule: Schedule, now: Moment) -> List<Job> {
  proved require every job in jobs { 0 <= job.cloth < cloths.size }
  claim if are_by_urgency(jobs) { are_by_urgency(result) }
  claim every job: Job {
    result.count_of(job)
      == if jobs.has(job) and schedule.holds_back(cloths[job.cloth], now) {
        jobs.count_of(job)
      } else {
        0
      }
  }

  jobs.filter(job => schedule.holds_back(cloths[job.cloth], now))
}

// Returns the jobs that are ready for a dye, and aren't held back.
fn free_to_dip(
  jobs: [Job],
  dye: Int,
  cloths: [Cloth],
  schedule: Schedule,
  now: Moment,
) -> List<Job> {
  proved require every job in jobs { 0 <= job.cloth < cloths.size }
  claim if are_by_urgency(jobs) { are_by_urgency(result) }
  claim every job: Job {
    result.count_of(job)
      == if jobs.has(job)
          and job.need == :dip(dye)
          and not schedule.holds_back(cloths[job.cloth], now) {
            jobs.count_of(job)
          } else {
            0
          }
  }

  jobs.filter(job => job.need == :dip(dye) and not schedule.holds_back(cloths[job.cloth], now))
}

fn first_change(dips: [Dips], vats: [Vat], by_hours: Moment?) -> Moment? {
  require dips.size == vats.size
  claim is_first_change(result, dips, vats, by_hours)

  var changes = List<Moment>()
  for dye, vat in vats {
    invariant every moment: Moment {
      changes.has(moment) == any done in 0..dye { dips[done].has_change_at(vats[done], moment) }
    }

    spec earlier = changes
    for at, job in dips[dye].waiting {
      invariant every moment: Moment {
        changes.has(moment)
          == (earlier.has(moment)
            or any seen in dips[dye].waiting[..at] { seen.latest_start == moment })
      }

      changes.push(job.latest_start)
    }

    if vat.bath is some(bath) and not dips[dye].into_fresh_bath.is_empty() {
      changes.push(bath.stale_at)
    }

    if dips[dye].reordered_until is some(until) { changes.push(until) }
  }

  if by_hours is some(change) { changes.push(change) }
  changes.min()
}

// Whether `change` is the first time at which any dye's plan changes or the hours change the lists,
// or none if there's no such time.
pub spec fn is_first_change(change: Moment?, dips: [Dips], vats: [Vat], by_hours: Moment?) -> Bool {
  dips.size == vats.size
    and (every dye, vat in vats {
      every moment: Moment {
        if dips[dye].has_change_at(vat, moment) { change is some(first) and first <= moment }
      }
    })
    and (if by_hours is some(moment) { change is some(first) and first <= moment })
    and if change is some(first) {
      by_hours == first or any dye, vat in vats { dips[dye].has_change_at(vat, first) }
    }
}
