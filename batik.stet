// Plans a batik workshop's day. The shop's program reports what happens and asks for work lists,
// and keeps the screen and the clock itself.

// A panic would abort the shop's program.
must not panic

import ./cloth { Cloth, Need, Step, is_workable, no_deadline }
import ./hours { Holiday }
import ./jobs { Agenda, job_for }
import ./lists { WorkLists, is_first_change }
import ./refusal { Refusal }
import ./schedule { Schedule, are_valid_hours }
import ./time_limits { earliest }
import ./vat { Bath, Dye, Vat, can_take }
import ./week { Spell }

// All that's known about the workshop. Cloths and dyes are each numbered from 0, in the order
// they're added.
pub type Workshop {
  cloths: List<Cloth> = [],
  vats: List<Vat> = [],
  is_raining: Bool = false,
  schedule: Schedule,
}
  // No cloth is taken on that could never be dipped.
  claim every cloth in @cloths {
    every step in cloth.steps {
      if step.action is :dip(dye) { can_take(@vats, dye, cloth.grams) }
    }
  }
  // A bath is only ever charged a cloth's own weight.
  claim every vat in @vats {
    every cloth, grams in vat.charges {
      0 <= cloth < @cloths.size and @cloths[cloth].grams == grams
    }
  }
  // No other call adds a step to a cloth, finishes one or undoes one.
  claim every method except [finish_step, add_dips] {
    every at, cloth in old @cloths {
      at < @cloths.size and @cloths[at].steps == cloth.steps and @cloths[at].done == cloth.done
    }
  }
  // A cloth only gets into a bath by `immerse`, which charges the bath for it.
  claim every method except [immerse] {
    every at, cloth in @cloths {
      if cloth.is_soaking { at < old @cloths.size and (old @cloths)[at].is_soaking }
    }
  }
  // Nothing else changes a bath, apart from mixing a new one or withdrawing a cloth.
  claim every method except [immerse, mix_bath, withdraw] { (old @vats).is_prefix_of(@vats) }
  // Nothing else adds a cloth or a dye, and each stays as it was described.
  claim every method except [add_cloth] { @cloths.size == old @cloths.size }
  claim every method except [add_dye] { @vats.size == old @vats.size }
  claim every method {
    every at, cloth in old @cloths {
      at < @cloths.size and @cloths[at].grams == cloth.grams and @cloths[at].due == cloth.due
    }
  }
  claim every method {
    every at, vat in old @vats { at < @vats.size and @vats[at].dye == vat.dye }
  }
  // Reports about dyes, baths, rain, hours and spare time leave every cloth alone.
  claim every method except [add_cloth, immerse, finish_step, approve_shade, add_dips, withdraw] {
    @cloths == old @cloths
  }
  // Only the shop says when rain begins or ends.
  claim every method except [set_raining] { @is_raining == old @is_raining }
  // The hours and the spare time each stay in force until they're replaced.
  claim every method except [set_hours] { @schedule.hours == old @schedule.hours }
  claim every method except [set_spare_time] { @schedule.spare_time == old @schedule.spare_time }
  // Only the dyer approves a shade.
  claim every method except [approve_shade] {
    every at, cloth in @cloths {
      if cloth.is_approved { at < old @cloths.size and (old @cloths)[at].is_approved }
    }
  }
  // Only the shop withdraws a cloth, and nothing about it changes after that.
  claim every method except [withdraw] {
    every at, cloth in @cloths {
      if cloth.is_withdrawn { at < old @cloths.size and (old @cloths)[at].is_withdrawn }
    }
  }
  claim every method {
    every at, cloth in old @cloths {
      if cloth.is_withdrawn { at < @cloths.size and @cloths[at] == cloth }
    }
  }

// How far a cloth has come. Its first `done` steps are finished.
pub data Progress { steps: List<Step>, done: Int, need: Need }

export fn Workshop.new() -> Workshop {
  claim result.cloths.is_empty() and result.vats.is_empty() and not result.is_raining
  claim result.schedule.hours is none and result.schedule.spare_time == 0s

  Workshop { schedule: Schedule.new() }
}

// Adds a dye that recipes can use, and returns its number.
export fn Workshop.add_dye(edit self, dye: Dye) -> Int fails Refusal {
  claim succeeds == dye.is_usable()
  claim if fails { self == old self }
  claim if succeeds {
    result == old @vats.size and @vats == old @vats + [Vat.new(dye)]
  }

  @vats.push(Vat.new(dye))
  @vats.size - 1
}

// Takes on a cloth, and returns its number. `grams` is its dry weight, and `due` is when it should
// be finished.
export fn Workshop.add_cloth(edit self, recipe: [Step], grams: u32, due: Moment) -> Int
    fails Refusal {
  claim succeeds
    == (is_workable(recipe, grams) and every step in recipe {
      if step.action is :dip(dye) { can_take(old @vats, dye, grams) }
    })

  claim if fails { self == old self }

  claim if succeeds {
    result == old @cloths.size and @cloths == old @cloths + [Cloth.new(recipe, grams, due)]
  }

  for step in recipe {
    :dip(dye) = step.action else continue
    vat = @vats.get(dye) else fail :unknown_dye
    if grams > vat.dye.strength { fail :too_heavy }
  }

  @cloths.push(Cloth.new(recipe, grams, due))
  @cloths.size - 1
}

// Reports that a bath was mixed at `now`. It replaces any earlier bath of that dye.
export fn Workshop.mix_bath(edit self, dye: Int, now: Moment) fails Refusal {
  claim succeeds == (0 <= dye < old @vats.size)
  claim if fails { self == old self }

  claim if succeeds {
    @vats[dye].bath is some(bath)
      and bath.strength_left == old @vats[dye].dye.strength
      and bath.stale_at == now + old @vats[dye].dye.stays_fresh
      and @vats[dye].charges.is_empty()
      and only_changed(@vats, old @vats, dye)
  }

  if not 0 <= dye < @vats.size { fail :unknown_dye }
  @vats[dye].mix(now)
}

// Asks to put a cloth in the bath for its next step, and takes its weight off the bath's strength.
// Call this before the cloth goes in, and `finish_step` when it comes out.
export fn Workshop.immerse(edit self, cloth: Int, now: Moment) fails Refusal {
  claim succeeds
    == old (@cloths.get(cloth) is some(found)
      and found.need() is :dip(dye)
      and @vats[dye].bath is some(bath)
      and now < bath.stale_at
      and found.grams <= bath.strength_left)

  claim if fails { self == old self }
  claim (fails :already_withdrawn) == old @has_withdrawn(cloth)

  claim if succeeds {
    old @cloths[cloth].next_action() is some(:dip(dye))
      and @vats[dye].has_admitted(old @vats[dye], cloth, old @cloths[cloth].grams, now)
      and only_changed(@vats, old @vats, dye)
  }

  claim if succeeds {
    @cloths[cloth].is_soaking
      and @cloths[cloth].done == old @cloths[cloth].done
      and @cloths[cloth].steps == old @cloths[cloth].steps
      and only_changed(@cloths, old @cloths, cloth)
  }

  @check_cloth(cloth)
  dye = @cloths[cloth].dye_wanted()
  @vats[dye].admit(cloth, @cloths[cloth].grams, now)
  @cloths[cloth].immerse()
}

// Reports that a step is finished. `step` is its position among the cloth's steps, so a report
// that's sent twice is refused, and doesn't finish the following step as well.
export fn Workshop.finish_step(edit self, cloth: Int, step: Int) fails Refusal {
  claim succeeds
    == old (@cloths.get(cloth) is some(found)
      and step == found.done
      and found.need() is :wax | :soak | :dry | :boil)

  claim if fails { self == old self }
  claim (fails :already_withdrawn) == old @has_withdrawn(cloth)

  claim if succeeds {
    step == old @cloths[cloth].done
      and @cloths[cloth].done == step + 1
      and @cloths[cloth].steps == old @cloths[cloth].steps
      and only_changed(@cloths, old @cloths, cloth)
  }

  // A boil needs an approval and a dip needs a bath, and no approval outlasts either. Waxing and
  // drying don't change a shade, so the dyer isn't asked about it again.
  claim if succeeds {
    match @cloths[cloth].steps[step].action {
      :boil => old @cloths[cloth].is_approved and not @cloths[cloth].is_approved
      :dip(_) => old @cloths[cloth].is_soaking
        and not @cloths[cloth].is_soaking
        and not @cloths[cloth].is_approved
      :wax | :dry => @cloths[cloth].is_approved == old @cloths[cloth].is_approved
    }
  }

  @check_cloth(cloth)
  @cloths[cloth].finish(step)
}

// Reports that the dyer is content with the shade of a cloth that's waiting for judgment.
export fn Workshop.approve_shade(edit self, cloth: Int) fails Refusal {
  claim succeeds == old (@cloths.get(cloth)?.need() == :judgment)
  claim if fails { self == old self }
  claim (fails :already_withdrawn) == old @has_withdrawn(cloth)
  claim if succeeds {
    @cloths[cloth].is_approved and only_changed(@cloths, old @cloths, cloth)
  }

  @check_cloth(cloth)
  @cloths[cloth].approve()
}

// Reports that a shade is too pale. The cloth's latest dip, with the drying after it, is repeated
// `count` times, and then the shade is judged again. This also takes back an approval, as long as
// the cloth hasn't gone on to another step.
export fn Workshop.add_dips(edit self, cloth: Int, count: u8) fails Refusal {
  claim succeeds
    == old (count > 0
      and @cloths.get(cloth) is some(found)
      and not found.is_withdrawn
      and found.is_ready_to_judge())
  claim if fails { self == old self }
  claim (fails :already_withdrawn) == old @has_withdrawn(cloth)

  claim if succeeds {
    @cloths[cloth].is_deepened(old @cloths[cloth], count)
      and only_changed(@cloths, old @cloths, cloth)
  }

  @check_cloth(cloth)
  @cloths[cloth].add_dips(count)
}

// Reports that a cloth is spoiled or canceled, which takes it off the lists for good. If it's
// listed as being in a bath but `was_kept_out` of the dye, the bath gets back the strength that
// `immerse` took, unless a new one has been mixed since.
export fn Workshop.withdraw(edit self, cloth: Int, was_kept_out: Bool) fails Refusal {
  claim match old @cloths.get(cloth)?.need() {
    none => fails :unknown_cloth
    some(:withdrawn) => fails :already_withdrawn
    some(:nothing) => fails :already_finished
    some(_) => succeeds
  }

  claim if fails { self == old self }

  claim if succeeds {
    @cloths[cloth].is_withdrawn and only_changed(@cloths, old @cloths, cloth)
  }

  claim if succeeds {
    if was_kept_out
        and old @cloths[cloth].need() is :soak
        and old @cloths[cloth].next_action() is some(:dip(dye))
        and (old @vats)[dye].charges.has(cloth) {
      @vats[dye].has_refunded(old @vats[dye], cloth, @cloths[cloth].grams)
        and only_changed(@vats, old @vats, dye)
    } else {
      @vats == old @vats
    }
  }

  @check_cloth(cloth)
  soaking_in = @cloths[cloth].soaking_in()
  @cloths[cloth].withdraw()
  if was_kept_out and soaking_in is some(dye) { @vats[dye].refund(cloth) }
}

// Reports that rain has begun or ended. Nothing is listed for drying while it rains.
export fn Workshop.set_raining(edit self, is_raining: Bool) {
  claim self == Workshop { ..old self, is_raining }

  @is_raining = is_raining
}

// Gives the shop's hours, in place of any earlier ones, for all cloths. `spells` are in order, and
// counted from `week_begins`. That week repeats every seven days, forward and back, apart from the
// spells that `holidays` cancel. Until this is called, the shop is always open.
export fn Workshop.set_hours(edit self, week_begins: Moment, spells: [Spell], holidays: [Holiday])
    fails Refusal {
  claim succeeds == are_valid_hours(spells, holidays)
  claim if succeeds { @schedule.has_hours(week_begins, spells, holidays) } else { self == old self }

  @schedule.set_hours(week_begins, spells, holidays)
}

// Says how much open time to keep in hand for every cloth, including those that are already taken
// on. A shorter delay at a cloth's latest start doesn't make it late. It starts at zero.
export fn Workshop.set_spare_time(edit self, spare_time: Duration) fails Refusal {
  claim succeeds == (spare_time >= 0s)
  claim if succeeds { @schedule.spare_time == spare_time } else { self == old self }

  @schedule.set_spare_time(spare_time)
}

// Returns what to do next. Asking changes nothing.
export fn Workshop.work_lists(self, now: Moment) -> WorkLists {
  claim terminates

  // Each unfinished cloth is listed once, under what it needs, and nothing else is listed.
  claim every number, cloth in @cloths {
    cloth.need() is :nothing | :withdrawn
      or result.under(cloth.need()).count_of(job_for(number, cloth, @schedule)) == 1
  }

  claim every need: Need {
    every job in result.under(need) {
      job.need == need and job == job_for(job.cloth, @cloths[job.cloth], @schedule)
    }
  }

  // No list has a withdrawn cloth, so the rules below about batches and baths never count one.
  claim every need: Need {
    every job in result.under(need) { not @cloths[job.cloth].is_withdrawn }
  }

  claim every job in result.boil { @cloths[job.cloth].is_approved }
  claim if @is_raining { result.dry.is_empty() } else { result.waiting_for_sun.is_empty() }
  claim result.is_by_urgency()

  // On every list and for every bath, a cloth with no deadline comes after those that have one, and
  // after those that were added before it.
  claim every need: Need {
    every job in result.under(need) {
      every at, other in @cloths {
        if @cloths[job.cloth].due == no_deadline and (other.due != no_deadline or at < job.cloth) {
          job_for(at, other, @schedule).is_ahead_of(job)
        }
      }
    }
  }

  // Each dye's baths keep the rules in batching.stet.
  claim every dye, vat in @vats {
    result.dips[dye].overloads_no_bath(vat, now)
      and result.dips[dye].keeps_nobody_waiting(vat, now)
      and result.dips[dye].wastes_no_dye(vat, now)
      and result.dips[dye].mixes_no_scant_bath(vat.dye, now)
      and result.dips[dye].uses_the_fresh_bath(vat, now)
      and result.dips[dye].passes_nobody_over(vat, now)
  }

  // A cloth whose latest start has come gets a bath, unless it's waiting for opening.
  claim every number, cloth in @cloths {
    if cloth.need() is :dip(dye)
        and @schedule.latest_start(cloth) <= now
        and not @schedule.holds_back(cloth, now) {
      result.dips[dye].has_a_bath_for(job_for(number, cloth, @schedule))
    }
  }

  // A shop that sleeps until `changes_at` misses no cloth's latest start, and doesn't spin.
  claim every number, cloth in @cloths {
    if cloth.need() is :dip(dye)
        and (now < @schedule.latest_start(cloth) < no_deadline
          or not @schedule.holds_back(cloth, now))
        and not result.dips[dye].has_a_bath_for(job_for(number, cloth, @schedule)) {
      result.changes_at is some(change) and change <= @schedule.latest_start(cloth)
    }
  }

  claim if result.changes_at is some(change) { change > now }
  claim is_first_change(
    result.changes_at,
    result.dips,
    @vats,
    @schedule.next_hold_change(@cloths, now),
  )

  // The rest are about closing. Just the ready cloths that wouldn't be out in time are waiting for
  // opening. Each of those needs a dip, so none is withdrawn.
  claim every number, cloth in @cloths {
    result.waiting_for_opening.has(job_for(number, cloth, @schedule))
      == @schedule.holds_back(cloth, now)
  }

  claim every job in result.waiting_for_opening {
    job.need is :dip(_) and job == job_for(job.cloth, @cloths[job.cloth], @schedule)
  }

  // So none of those goes into a bath, or counts toward a batch.
  claim every dips in result.dips {
    every job in dips.all_jobs() {
      @schedule.is_out_in_time(@cloths[job.cloth].steps[job.step], now)
    }
  }

  // No cloth that's ready for a dip is made late by waiting for company. When its latest start
  // comes, the shop is open for its dip, unless it has no deadline, or that's so long ago that
  // there's no such Moment.
  claim every number, cloth in @cloths {
    if cloth.need() is :dip(dye)
        and @schedule.latest_start(cloth) == now
        and earliest < now < no_deadline {
      result.dips[dye].has_a_bath_for(job_for(number, cloth, @schedule))
    }
  }

  // `changes_at` misses no cloth's joining or leaving those that are waiting for opening.
  claim every cloth in @cloths {
    every later: Moment {
      if later > now and @schedule.holds_back(cloth, later) != @schedule.holds_back(cloth, now) {
        result.changes_at is some(change) and change <= later
      }
    }
  }

  agenda = Agenda.new(@cloths, @schedule, now)
  lists = WorkLists.new(agenda, @schedule.next_hold_change(@cloths, now), @vats, @is_raining, now)

  // Whatever is listed comes from the agenda, so it's for one of the workshop's cloths.
  prove every need: Need {
    every job in lists.under(need) {
      0 <= job.cloth < @cloths.size and job == job_for(job.cloth, @cloths[job.cloth], @schedule)
    }
  }

  lists
}

// Returns a copy of a cloth's steps, and where it is in them.
export fn Workshop.progress(self, cloth: Int) -> Progress fails Refusal {
  claim if @cloths.get(cloth) is some(found) {
    succeeds
      and result.steps == found.steps
      and result.done == found.done
      and result.need == found.need()
  } else {
    fails :unknown_cloth
  }

  found = @cloths.get(cloth) else fail :unknown_cloth
  Progress { steps: found.steps, done: found.done, need: found.need() }
}

// Returns a dye's bath, or none if it has no fresh one.
export fn Workshop.fresh_bath(self, dye: Int, now: Moment) -> Bath? fails Refusal {
  claim if @vats.get(dye) is some(vat) {
    succeeds
      and result == if vat.bath is some(bath) and now < bath.stale_at { vat.bath } else { none }
  } else {
    fails :unknown_dye
  }

  found = @vats.get(dye) else fail :unknown_dye
  found.fresh_bath(now)
}

// Every report about a cloth begins here, so these reasons come before any other.
fn Workshop.check_cloth(self, cloth: Int) fails Refusal {
  claim succeeds == (0 <= cloth < @cloths.size and not @cloths[cloth].is_withdrawn)

  if not 0 <= cloth < @cloths.size { fail :unknown_cloth }
  if @cloths[cloth].is_withdrawn { fail :already_withdrawn }
}

spec fn Workshop.has_withdrawn(self, cloth: Int) -> Bool {
  @cloths.get(cloth) is some(found) and found.is_withdrawn
}

spec fn only_changed<T: Exact>(after: [T], before: [T], changed: Int) -> Bool {
  after.size == before.size
    and every at in 0..after.size { at == changed or identical(after[at], before[at]) }
}
