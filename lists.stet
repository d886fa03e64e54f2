// Sorts the jobs into work lists.

import ./batching { Dips, gather }
import ./cloth { Need }
import ./jobs { Agenda, Job, are_by_urgency, needing }
import ./vat { Vat, can_take }

// Each unfinished cloth is on exactly one list, and each list has the most urgent cloth first.
pub data WorkLists {
  wax: List<Job>,
  // One entry for each dye, at the position of its number.
  dips: List<Dips>,
  // These are in a bath. Finish the step when one is lifted out.
  soak: List<Job>,
  dry: List<Job>,
  // These need `approve_shade` or `add_dips`.
  judge: List<Job>,
  boil: List<Job>,
  // These would be on `dry` if it weren't raining.
  waiting_for_sun: List<Job>,
  // These are ready for a dip, in any dye, but the shop is closed or closes too soon for it.
  waiting_for_opening: List<Job>,
  // When these lists will change even if nothing is reported, so ask again then. That's when a
  // waiting cloth reaches its latest start, a bath that has cloths listed for it goes stale, a
  // dye's `reordered_until` comes, or a cloth joins or leaves `waiting_for_opening`.
  changes_at: Moment?,
}

// All the jobs on the list or lists for a need.
pub spec fn WorkLists.under(self, need: Need) -> [Job] {
  match need {
    :wax => @wax
    :dip(dye) => if 0 <= dye < @dips.size { @dips[dye].all_jobs() + @held_for(need) } else { [] }
    :soak => @soak
    :dry => @dry + @waiting_for_sun
    :judgment => @judge
    :boil => @boil
    :nothing | :withdrawn => []
  }
}

spec fn WorkLists.held_for(self, need: Need) -> [Job] {
  claim every job: Job {
    result.count_of(job) == if job.need == need { @waiting_for_opening.count_of(job) } else { 0 }
  }

  @waiting_for_opening.filter(job => job.need == need)
}

pub spec fn WorkLists.is_by_urgency(self) -> Bool {
  are_by_urgency(@wax)
    and are_by_urgency(@soak)
    and are_by_urgency(@dry)
    and are_by_urgency(@judge)
    and are_by_urgency(@boil)
    and are_by_urgency(@waiting_for_sun)
    and are_by_urgency(@waiting_for_opening)
    and every dips in @dips { dips.is_by_urgency() }
}

// `hold_change` is when a cloth next joins or leaves those that are waiting for opening.
pub fn WorkLists.new(
  take agenda: Agenda,
  hold_change: Moment?,
  vats: [Vat],
  is_raining: Bool,
  now: Moment,
) -> WorkLists {
  proved require are_by_urgency(agenda.free) and are_by_urgency(agenda.waiting_for_opening)
  proved require every job in agenda.free {
    if job.need is :dip(dye) { can_take(vats, dye, job.grams) }
  }

  proved require every job in agenda.waiting_for_opening {
    job.need is :dip(dye) and 0 <= dye < vats.size
  }

  proved require if hold_change is some(change) { change > now }
  spec free = (old agenda).free
  spec held = (old agenda).waiting_for_opening

  claim result.dips.size == vats.size and result.is_by_urgency()
  claim result.waiting_for_opening == held
  claim every need: Need {
    need is :nothing | :withdrawn
      or is_permutation(result.under(need), needing(free, need) + needing(held, need))
  }

  claim every dye, dips in result.dips {
    every job: Job {
      dips.all_jobs().has(job) == (free.has(job) and job.need == :dip(dye))
    }
  }

  claim every dye, vat in vats { result.dips[dye].is_sound(vat, now) }
  claim is_first_change(result.changes_at, result.dips, vats, hold_change)
  claim if result.changes_at is some(change) { change > now }

  dips = List.filled_by(vats.size, dye => gather(needing(agenda.free, :dip(dye)), vats[dye], now))

  // No dye's plan changes until after now.
  prove every dye, vat in vats {
    every moment: Moment {
      if dips[dye].has_change_at(vat, moment) { moment > now }
    }
  }

  changes_at = first_change(dips, vats, hold_change)
  wet = needing(agenda.free, :dry)
  WorkLists {
    wax: needing(agenda.free, :wax),
    dips,
    soak: needing(agenda.free, :soak),
    dry: if is_raining { [] } else { wet },
    judge: needing(agenda.free, :judgment),
    boil: needing(agenda.free, :boil),
    waiting_for_sun: if is_raining { wet } else { [] },
    waiting_for_opening: take agenda.waiting_for_opening,
    changes_at,
  }
}

fn first_change(dips: [Dips], vats: [Vat], hold_change: Moment?) -> Moment? {
  require dips.size == vats.size
  claim is_first_change(result, dips, vats, hold_change)

  var changes = List<Moment>()
  for dye, vat in vats {
    invariant every moment: Moment {
      changes.has(moment) == any done in 0..dye { dips[done].has_change_at(vats[done], moment) }
    }

    spec earlier = changes
    for at, job in dips[dye].waiting {
      invariant every moment: Moment {
        changes.has(moment)
          == (earlier.has(moment)
            or any seen in dips[dye].waiting[..at] { seen.latest_start == moment })
      }

      changes.push(job.latest_start)
    }

    if vat.bath is some(bath) and not dips[dye].into_fresh_bath.is_empty() {
      changes.push(bath.stale_at)
    }

    if dips[dye].reordered_until is some(until) { changes.push(until) }
  }

  if hold_change is some(change) { changes.push(change) }
  changes.min()
}

// Whether `change` is the first time at which any dye's plan changes or the hours change the lists,
// or none if there's no such time.
pub spec fn is_first_change(
  change: Moment?,
  dips: [Dips],
  vats: [Vat],
  hold_change: Moment?,
) -> Bool {
  dips.size == vats.size
    and (every dye, vat in vats {
      every moment: Moment {
        if dips[dye].has_change_at(vat, moment) { change is some(first) and first <= moment }
      }
    })
    and (if hold_change is some(moment) { change is some(first) and first <= moment })
    and if change is some(first) {
      hold_change == first or any dye, vat in vats { dips[dye].has_change_at(vat, first) }
    }
}
