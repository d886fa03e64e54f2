// Gathers the cloths that are ready for one dye into baths.

part proofs/batching

import ./jobs { Job, are_by_urgency }
import ./vat { Dye, Vat }

// What to do with the cloths that are ready for one dye. Go through the fields in order, since
// mixing a bath ends the one before it.
pub data Dips {
  // Put these in the bath that's already mixed.
  into_fresh_bath: List<Job>,
  // For each of these batches, mix a bath and put the batch in.
  new_baths: List<List<Job>>,
  // These are waiting for a fuller batch.
  waiting: List<Job>,
  // If a heavy cloth has been put ahead of more urgent ones, so as not to waste a bath, this is
  // when it loses that place. The lists' `changes_at` allows for it.
  reordered_until: Moment?,
}

// How the ready cloths are divided for one bath. Both lists have the most urgent cloth first.
data Load {
  batch: List<Job>,
  left_out: List<Job>,
  // If light cloths gave way to a heavy one, this is when the first of them can no longer wait.
  reordered_until: Moment? = none,
}

pub fn gather(ready: [Job], vat: Vat, now: Moment) -> Dips {
  proved require every job in ready { job.grams <= vat.dye.strength }
  proved require are_by_urgency(ready)
  claim terminates
  claim is_permutation(result.all_jobs(), ready)
  claim result.overloads_no_bath(vat, now)
  claim result.keeps_nobody_waiting(vat, now)
  claim result.wastes_no_dye(vat, now)
  claim result.mixes_no_scant_bath(vat.dye, now)
  claim result.uses_the_fresh_bath(vat, now)
  claim result.is_by_urgency()
  claim result.passes_nobody_over(vat, now)
  claim if result.reordered_until is some(until) { until > now }

  var waiting = copy ready, into_fresh_bath = List<Job>(), new_baths = List<List<Job>>()
  var reordered_until: Moment? = none
  if vat.fresh_bath(now) is some(bath) {
    fresh = load(waiting, bath.strength_left, vat.dye, now)
    into_fresh_bath = take fresh.batch
    waiting = take fresh.left_out
    reordered_until = fresh.reordered_until
  }

  spec beyond_fresh_bath = waiting
  while justifies_mixing(waiting, vat.dye, now) {
    invariant is_permutation(joined(new_baths) + waiting, beyond_fresh_bath)
    invariant every job in waiting { job.grams <= vat.dye.strength }
    invariant are_called_for(new_baths, demand_of(waiting, now), vat.dye, now)
    invariant are_filled_fairly(new_baths, waiting, vat.dye, now)
    decreases waiting.size

    next = load(waiting, vat.dye.strength, vat.dye, now)
    new_baths.push(take next.batch)
    waiting = take next.left_out

    // Each time is that of the most urgent light cloth that's left out. Each bath leaves out fewer
    // than the last, so the first of these times is the earliest.
    reordered_until = reordered_until else next.reordered_until
  }

  Dips { into_fresh_bath, new_baths, waiting, reordered_until }
}

fn justifies_mixing(ready: [Job], dye: Dye, now: Moment) -> Bool {
  claim result == calls_for_a_bath(ready, dye, now)

  if ready.is_empty() { return false }
  ready.any(job => job.cannot_wait(now)) or ready.sum(job => i128(job.grams)) >= dye.worth_mixing
}

// Chooses the cloths for a bath that has `room` grams of strength left.
//
// Going by urgency, a few light cloths could take the bath and shut out all the heavy ones. If that
// would leave it scant, a heavy cloth goes first, as long as those that lose their place can wait.
fn load(ready: [Job], room: u32, dye: Dye, now: Moment) -> Load {
  proved require are_by_urgency(ready) and room <= dye.strength
  claim is_permutation(result.batch + result.left_out, ready)
  claim are_by_urgency(result.batch) and are_by_urgency(result.left_out)
  claim weight(result.batch) <= room
  claim every job in result.left_out { weight(result.batch) + job.grams > room }
  claim is_filled_fairly(result.batch, result.left_out, room, dye, now)
  claim is_well_used(result.batch, result.left_out, room, dye, now)
  claim if result.reordered_until is some(until) { until > now }

  // Nobody gives way unless all the light cloths together would leave the bath scant.
  claim (every job in result.left_out { is_shut_out(job, result.batch, room) })
    or is_too_little(dye.strength - room + light_weight(ready, dye), dye)

  claim if room == dye.strength
      and result.left_out.size > 0
      and every job in ready { job.grams <= room } {
    is_worth_a_bath(result.batch, dye, now)
  }

  in_order = fill(ready, room)
  if not leaves_scant(in_order.batch, room, dye) { return in_order }
  heavy = ready.find_where(job => dye.strength / 2 < job.grams <= room) else return in_order
  proof scant_batch_has_every_light_cloth(ready, in_order, room, dye)

  // A cloth that's too heavy for this bath loses nothing, since it's left out either way.
  heavy_first = fill(ready, room, reserved: heavy)
  first_to_give_way = heavy_first.left_out.first_where(job => job.grams <= room)
  if first_to_give_way is some(job) and job.cannot_wait(now) {
    // The bath stays scant, but it has a cloth that can't wait.
    prove has_late(in_order.batch, now)
    return in_order
  }

  reordered_until = first_to_give_way?.latest_start
  Load { ..heavy_first, reordered_until }
}

// Whether a bath would be at most half used, and with less than it's worth mixing for. What it has
// already taken counts too, so that asking again doesn't undo a choice.
fn leaves_scant(batch: [Job], room: u32, dye: Dye) -> Bool {
  proved require weight(batch) <= room <= dye.strength
  claim result == is_too_little(dye.strength - room + weight(batch), dye)

  used = dye.strength - room + batch.sum(job => i128(job.grams))
  used < dye.worth_mixing and 2 * used <= dye.strength
}

// Takes each cloth that still fits in `room`, in order. A place is kept for the cloth at position
// `reserved`. A tighter packing could save some dye, but only by passing over more of the urgent
// cloths.
fn fill(ready: [Job], room: u32, reserved: Int? = none) -> Load {
  proved require are_by_urgency(ready)
  proved require if reserved is some(at) { 0 <= at < ready.size and ready[at].grams <= room }
  claim is_permutation(result.batch + result.left_out, ready)
  claim are_by_urgency(result.batch) and are_by_urgency(result.left_out)
  claim weight(result.batch) <= room and result.reordered_until is none
  claim every job in result.left_out { weight(result.batch) + job.grams > room }
  claim if reserved is some(at) { result.batch.has(ready[at]) }
  claim if reserved is none and ready.first_where(job => job.grams <= room) is some(first) {
    result.batch.has(first)
  }

  claim every job in result.left_out {
    is_shut_out(job, result.batch, room) or (reserved is some(at) and job.is_ahead_of(ready[at]))
  }

  var batch = List<Job>(), left_out = List<Job>(), room_left = room
  if reserved is some(at) { room_left -= ready[at].grams }
  for at, job in ready {
    invariant is_permutation(batch + left_out, ready[..at])
    invariant are_by_urgency(batch) and are_by_urgency(left_out)
    invariant weight(batch) + room_left
      == room - if reserved is some(kept) and kept >= at { ready[kept].grams } else { 0 }
    invariant every other in left_out { other.grams > room_left }
    invariant if reserved is none {
      if ready[..at].first_where(other => other.grams <= room) is some(first) {
        batch.has(first)
      } else {
        batch.is_empty()
      }
    }

    invariant if reserved is some(kept) and kept < at { batch.has(ready[kept]) }
    invariant every other in left_out {
      is_shut_out(other, batch, room) or (reserved is some(kept) and other.is_ahead_of(ready[kept]))
    }

    if reserved == at {
      batch.push(job)
    } else if job.grams <= room_left {
      room_left -= job.grams
      batch.push(job)
    } else {
      left_out.push(job)
    }
  }

  Load { batch, left_out }
}

// The rest of this file defines the terms that the claims use.

pub spec fn Dips.all_jobs(self) -> [Job] { @into_fresh_bath + joined(@new_baths) + @waiting }

pub spec fn Dips.is_by_urgency(self) -> Bool {
  are_by_urgency(@into_fresh_bath)
    and are_by_urgency(@waiting)
    and every batch in @new_baths { are_by_urgency(batch) }
}

pub spec fn Dips.has_a_bath_for(self, job: Job) -> Bool {
  @into_fresh_bath.has(job) or @new_baths.any(batch => batch.has(job))
}

// Whether a waiting cloth reaches its latest start at `moment`, a bath that has cloths listed for
// it goes stale then, or a heavy cloth loses its place.
pub spec fn Dips.has_change_at(self, vat: Vat, moment: Moment) -> Bool {
  (any job in @waiting { job.latest_start == moment })
    or (vat.bath is some(bath) and bath.stale_at == moment and @into_fresh_bath.size > 0)
    or @reordered_until == moment
}

// All that `gather` promises about the baths.
pub spec fn Dips.is_sound(self, vat: Vat, now: Moment) -> Bool {
  @overloads_no_bath(vat, now)
    and @keeps_nobody_waiting(vat, now)
    and @wastes_no_dye(vat, now)
    and @mixes_no_scant_bath(vat.dye, now)
    and @uses_the_fresh_bath(vat, now)
    and @passes_nobody_over(vat, now)
}

// The strength that a vat's bath has left, or none if it has no fresh one.
spec fn fresh_room(vat: Vat, now: Moment) -> Int? {
  if vat.bath is some(bath) and now < bath.stale_at { bath.strength_left } else { none }
}

spec fn Dips.left_out_of_fresh_bath(self) -> [Job] { joined(@new_baths) + @waiting }

pub spec fn Dips.overloads_no_bath(self, vat: Vat, now: Moment) -> Bool {
  fresh_bath_holds = match fresh_room(vat, now) {
    some(room) => weight(@into_fresh_bath) <= room
    none => @into_fresh_bath.is_empty()
  }

  fresh_bath_holds and every batch in @new_baths { weight(batch) <= vat.dye.strength }
}

// No waiting cloth has reached its latest start, and together they're too little for a bath.
pub spec fn Dips.keeps_nobody_waiting(self, vat: Vat, now: Moment) -> Bool {
  not calls_for_a_bath(@waiting, vat.dye, now)
}

// Only a cloth that the fresh bath has no strength for is left out of it. Each new bath has cloth
// in it, and is called for by the cloth that the earlier baths don't take.
pub spec fn Dips.wastes_no_dye(self, vat: Vat, now: Moment) -> Bool {
  fresh_bath_is_full = if fresh_room(vat, now) is some(room) {
    every job in @left_out_of_fresh_bath() { weight(@into_fresh_bath) + job.grams > room }
  }

  fresh_bath_is_full and are_called_for(@new_baths, demand_of(@waiting, now), vat.dye, now)
}

// What goes into each new bath is worth mixing for, or includes a cloth that can't wait, or at
// least uses most of its strength. Cloths that are too heavy to share a bath can do no better.
pub spec fn Dips.mixes_no_scant_bath(self, dye: Dye, now: Moment) -> Bool {
  every batch in @new_baths { is_worth_a_bath(batch, dye, now) }
}

spec fn is_worth_a_bath(batch: [Job], dye: Dye, now: Moment) -> Bool {
  weight(batch) >= dye.worth_mixing or has_late(batch, now) or 2 * weight(batch) > dye.strength
}

// The fresh bath isn't left scant while a cloth that it has the strength for goes elsewhere, unless
// it's taking a cloth that can't wait.
pub spec fn Dips.uses_the_fresh_bath(self, vat: Vat, now: Moment) -> Bool {
  room = fresh_room(vat, now) else return true
  is_well_used(@into_fresh_bath, @left_out_of_fresh_bath(), room, vat.dye, now)
}

spec fn is_well_used(batch: [Job], left_out: [Job], room: Int, dye: Dye, now: Moment) -> Bool {
  not is_too_little(dye.strength - room + weight(batch), dye)
    or has_late(batch, now)
    or every job in left_out { job.grams > room }
}

// No cloth loses its place in a bath to one that's less urgent, unless it gives way to a heavy one.
pub spec fn Dips.passes_nobody_over(self, vat: Vat, now: Moment) -> Bool {
  fresh_bath_is_fair = if fresh_room(vat, now) is some(room) {
    is_filled_fairly(@into_fresh_bath, @left_out_of_fresh_bath(), room, vat.dye, now)
  }

  fresh_bath_is_fair and are_filled_fairly(@new_baths, @waiting, vat.dye, now)
}

spec fn are_filled_fairly(batches: [List<Job>], waiting: [Job], dye: Dye, now: Moment) -> Bool {
  every at, batch in batches {
    is_filled_fairly(batch, waiting, dye.strength, dye, now)
      and every later in at + 1..batches.size {
        is_filled_fairly(batch, batches[later], dye.strength, dye, now)
      }
  }
}

spec fn is_filled_fairly(batch: [Job], left_out: [Job], room: Int, dye: Dye, now: Moment) -> Bool {
  every job in left_out {
    is_shut_out(job, batch, room)
      or (may_give_way(job, dye, now)
        and weight(batch) + job.grams > room
        and any heavy in batch { 2 * heavy.grams > dye.strength })
  }
}

// Whether a cloth can still wait, and would make a scant bath by itself.
spec fn may_give_way(job: Job, dye: Dye, now: Moment) -> Bool {
  job.latest_start > now and is_too_little(job.grams, dye)
}

spec fn is_too_little(grams: Int, dye: Dye) -> Bool {
  grams < dye.worth_mixing and 2 * grams <= dye.strength
}

// The weight of the cloths that each take at most half of a bath.
spec fn light_weight(jobs: [Job], dye: Dye) -> Int {
  jobs.sum(job => if 2 * job.grams <= dye.strength { job.grams } else { 0 })
}

// Whether a cloth wouldn't fit even beside just the more urgent cloths of the batch.
spec fn is_shut_out(job: Job, batch: [Job], room: Int) -> Bool {
  weight_ahead_of(job, batch) + job.grams > room
}

spec fn weight_ahead_of(job: Job, batch: [Job]) -> Int {
  batch.sum(other => if other.is_ahead_of(job) { other.grams } else { 0 })
}

// `later` stands for the cloth that's in none of `batches`.
spec fn are_called_for(batches: [List<Job>], later: Demand, dye: Dye, now: Moment) -> Bool {
  last = batches.last() else return true
  demand = Demand {
    grams: weight(last) + later.grams,
    is_late: has_late(last, now) or later.is_late,
  }

  not last.is_empty()
    and (demand.is_late or demand.grams >= dye.worth_mixing)
    and are_called_for(batches[..batches.size - 1], demand, dye, now)
}

spec data Demand { grams: Int, is_late: Bool }

spec fn demand_of(jobs: [Job], now: Moment) -> Demand {
  Demand { grams: weight(jobs), is_late: has_late(jobs, now) }
}

spec fn calls_for_a_bath(jobs: [Job], dye: Dye, now: Moment) -> Bool {
  has_late(jobs, now) or (jobs.size > 0 and weight(jobs) >= dye.worth_mixing)
}

spec fn has_late(jobs: [Job], now: Moment) -> Bool {
  any job in jobs { job.latest_start <= now }
}

spec fn weight(jobs: [Job]) -> Int { jobs.sum(job => job.grams) }

spec fn joined(batches: [List<Job>]) -> [Job] { batches.flat_map(batch => batch) }
