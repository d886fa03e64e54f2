// Gathers the cloths that are ready for one dye into baths.

import ./jobs { Job, are_by_urgency }
import ./vat { Dye, Vat }

// What to do with the cloths that are ready for one dye. Go through the fields in order, since
// mixing a bath ends the one before it.
pub data Dips {
  // Put these in the bath that's already mixed.
  into_fresh_bath: List<Job>,
  // For each of these batches, mix a bath and put the batch in.
  new_baths: List<List<Job>>,
  // These are waiting for a fuller batch.
  waiting: List<Job>,
}

pub fn gather(ready: [Job], vat: Vat, now: Moment) -> Dips {
  proved require every job in ready { job.grams <= vat.dye.strength }
  proved require are_by_urgency(ready)
  claim terminates
  claim is_permutation(result.all_jobs(), ready)
  claim result.overloads_no_bath(vat, now)
  claim result.keeps_nobody_waiting(vat, now)
  claim result.wastes_no_dye(vat, now)
  claim result.mixes_no_scant_bath(vat.dye, now)
  claim result.is_by_urgency()
  claim result.passes_nobody_over(vat, now)

  var waiting = copy ready, into_fresh_bath = List<Job>(), new_baths = List<List<Job>>()
  if vat.fresh_bath(now) is some(bath) {
    (into_fresh_bath, waiting) = fill(waiting, bath.strength_left)
  }

  spec beyond_fresh_bath = waiting
  while justifies_mixing(waiting, vat.dye, now) {
    invariant is_permutation(joined(new_baths) + waiting, beyond_fresh_bath)
    invariant every job in waiting { job.grams <= vat.dye.strength }
    invariant are_called_for(new_baths, demand_of(waiting, now), vat.dye, now)
    invariant are_filled_in_turn(new_baths, waiting, vat.dye)
    decreases waiting.size

    (batch, left_out) = fill(waiting, vat.dye.strength)
    new_baths.push(batch)
    waiting = left_out
  }

  Dips { into_fresh_bath, new_baths, waiting }
}

fn justifies_mixing(ready: [Job], dye: Dye, now: Moment) -> Bool {
  claim result == calls_for_a_bath(ready, dye, now)

  if ready.is_empty() { return false }
  ready.any(job => job.latest_start <= now) or ready.sum(job => i128(job.grams)) >= dye.worth_mixing
}

// Takes each cloth that still fits, in order, and returns those and the ones that were left out.
// A tighter packing could save some dye, but only by passing over a cloth that's more urgent.
fn fill(ready: [Job], strength: u32) -> (List<Job>, List<Job>) {
  proved require are_by_urgency(ready)
  claim is_permutation(result.0 + result.1, ready)
  claim are_by_urgency(result.0) and are_by_urgency(result.1)
  claim weight(result.0) <= strength
  claim every job in result.1 { weight(result.0) + job.grams > strength }
  claim is_filled_in_turn(result.0, result.1, strength)

  var batch = List<Job>(), left_out = List<Job>(), strength_left = strength
  for at, job in ready {
    invariant is_permutation(batch + left_out, ready[..at])
    invariant are_by_urgency(batch) and are_by_urgency(left_out)
    invariant is_filled_in_turn(batch, left_out, strength)

    if job.grams <= strength_left {
      strength_left -= job.grams
      batch.push(job)
    } else {
      left_out.push(job)
    }
  }

  (batch, left_out)
}

// The rest of this file defines the terms that the claims use.

pub spec fn Dips.all_jobs(self) -> [Job] { @into_fresh_bath + joined(@new_baths) + @waiting }

pub spec fn Dips.is_by_urgency(self) -> Bool {
  are_by_urgency(@into_fresh_bath)
    and are_by_urgency(@waiting)
    and every batch in @new_baths { are_by_urgency(batch) }
}

pub spec fn Dips.has_a_bath_for(self, job: Job) -> Bool {
  @into_fresh_bath.has(job) or @new_baths.any(batch => batch.has(job))
}

// Whether a waiting cloth reaches its latest start at `moment`, or a bath that has cloths listed
// for it goes stale then.
pub spec fn Dips.changes_at(self, vat: Vat, moment: Moment) -> Bool {
  (any job in @waiting { job.latest_start == moment })
    or (vat.bath is some(bath) and bath.stale_at == moment and @into_fresh_bath.size > 0)
}

pub spec fn Dips.overloads_no_bath(self, vat: Vat, now: Moment) -> Bool {
  fresh_bath_holds = if vat.bath is some(bath) and now < bath.stale_at {
    weight(@into_fresh_bath) <= bath.strength_left
  } else {
    @into_fresh_bath.is_empty()
  }

  fresh_bath_holds and every batch in @new_baths { weight(batch) <= vat.dye.strength }
}

// No waiting cloth has reached its latest start, and together they're too little for a bath.
pub spec fn Dips.keeps_nobody_waiting(self, vat: Vat, now: Moment) -> Bool {
  not calls_for_a_bath(@waiting, vat.dye, now)
}

// Only a cloth that the fresh bath has no strength for is left out of it. Each new bath has cloth
// in it, and is called for by the cloth that the earlier baths don't take.
pub spec fn Dips.wastes_no_dye(self, vat: Vat, now: Moment) -> Bool {
  fresh_bath_is_full = if vat.bath is some(bath) and now < bath.stale_at {
    every job in joined(@new_baths) + @waiting {
      weight(@into_fresh_bath) + job.grams > bath.strength_left
    }
  } else {
    true
  }

  fresh_bath_is_full and are_called_for(@new_baths, demand_of(@waiting, now), vat.dye, now)
}

// What goes into each new bath is worth mixing for, or includes a cloth that can't wait, or at
// least uses most of its strength. Cloths that are too heavy to share a bath can do no better.
pub spec fn Dips.mixes_no_scant_bath(self, dye: Dye, now: Moment) -> Bool {
  every batch in @new_baths {
    weight(batch) >= dye.worth_mixing or has_late(batch, now) or 2 * weight(batch) > dye.strength
  }
}

// No cloth loses its place in a bath to one that's less urgent.
pub spec fn Dips.passes_nobody_over(self, vat: Vat, now: Moment) -> Bool {
  fresh_bath_is_fair = if vat.bath is some(bath) and now < bath.stale_at {
    is_filled_in_turn(@into_fresh_bath, joined(@new_baths) + @waiting, bath.strength_left)
  } else {
    true
  }

  fresh_bath_is_fair and are_filled_in_turn(@new_baths, @waiting, vat.dye)
}

spec fn are_filled_in_turn(batches: [List<Job>], waiting: [Job], dye: Dye) -> Bool {
  every at, batch in batches {
    is_filled_in_turn(batch, waiting, dye.strength) and every later in at + 1..batches.size {
      is_filled_in_turn(batch, batches[later], dye.strength)
    }
  }
}

// Each cloth that's left out wouldn't fit even beside just the more urgent cloths of the batch.
spec fn is_filled_in_turn(batch: [Job], left_out: [Job], strength: Int) -> Bool {
  every job in left_out { weight_ahead_of(job, batch) + job.grams > strength }
}

spec fn weight_ahead_of(job: Job, batch: [Job]) -> Int {
  batch.sum(other => if other.is_ahead_of(job) { other.grams } else { 0 })
}

// `later` stands for the cloth that's in none of `batches`.
spec fn are_called_for(batches: [List<Job>], later: Demand, dye: Dye, now: Moment) -> Bool {
  last = batches.last() else return true
  demand = Demand {
    grams: weight(last) + later.grams,
    is_late: has_late(last, now) or later.is_late,
  }

  not last.is_empty()
    and (demand.is_late or demand.grams >= dye.worth_mixing)
    and are_called_for(batches[..batches.size - 1], demand, dye, now)
}

spec data Demand { grams: Int, is_late: Bool }

spec fn demand_of(jobs: [Job], now: Moment) -> Demand {
  Demand { grams: weight(jobs), is_late: has_late(jobs, now) }
}

spec fn calls_for_a_bath(jobs: [Job], dye: Dye, now: Moment) -> Bool {
  has_late(jobs, now) or (jobs.size > 0 and weight(jobs) >= dye.worth_mixing)
}

spec fn has_late(jobs: [Job], now: Moment) -> Bool {
  any job in jobs { job.latest_start <= now }
}

spec fn weight(jobs: [Job]) -> Int { jobs.sum(job => job.grams) }

spec fn joined(batches: [List<Job>]) -> [Job] { batches.flat_map(batch => batch) }
