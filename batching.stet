// Gathers the cloths that are ready for one dye into baths.

import ./jobs { Job }
import ./vat { Dye, Vat }

// What to do with the cloths that are ready for one dye. Go through the fields in order, since
// mixing a bath ends the one before it.
pub data Dips {
  // Put these in the bath that's already mixed.
  into_fresh_bath: List<Job>,
  // For each of these batches, mix a bath and put the batch in.
  new_baths: List<List<Job>>,
  // These are waiting for a fuller batch.
  waiting: List<Job>,
}

// `ready` has the most urgent cloth first.
pub fn gather(ready: [Job], vat: Vat, now: Moment) -> Dips {
  proved require every job in ready { job.grams <= vat.dye.strength }

  var waiting = copy ready, into_fresh_bath = List<Job>(), new_baths = List<List<Job>>()
  if vat.fresh_bath(now) is some(bath) {
    (into_fresh_bath, waiting) = fill(waiting, bath.strength_left)
  }

  while justifies_mixing(waiting, vat.dye, now) {
    (batch, left_out) = fill(waiting, vat.dye.strength)
    new_baths.push(batch)
    waiting = left_out
  }

  Dips { into_fresh_bath, new_baths, waiting }
}

fn justifies_mixing(ready: [Job], dye: Dye, now: Moment) -> Bool {
  if ready.is_empty() { return false }
  ready.any(job => job.latest_start <= now) or ready.sum(job => i128(job.grams)) >= dye.worth_mixing
}

// Takes each cloth that still fits, in order, and returns those and the ones that were left out.
// A tighter packing could save some dye, but only by passing over a cloth that's more urgent.
fn fill(ready: [Job], strength: u32) -> (List<Job>, List<Job>) {
  var batch = List<Job>(), left_out = List<Job>(), strength_left = strength
  for job in ready {
    if job.grams <= strength_left {
      strength_left -= job.grams
      batch.push(job)
    } else {
      left_out.push(job)
    }
  }

  (batch, left_out)
}
