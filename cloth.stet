// One cloth's way through its recipe.

import ./refusal { Refusal }
import ./time_limits { latest }

// A dip names its dye by number.
pub type Action = wax | dip(Int) | dry | boil

// One step of a recipe, and about how long it takes.
pub data Step {
  action: Action,
  takes: Duration,
  // Marks a dip or a boil that can be left overnight. On waxing or drying, it changes nothing.
  is_overnight: Bool = false,
}

// What a cloth needs next. One that needs to `soak` is in a bath now. One that needs `nothing` is
// finished, and one that's `withdrawn` never will be.
pub type Need = wax | dip(Int) | soak | dry | judgment | boil | nothing | withdrawn

// The `due` for a cloth that can wait as long as it has to. It's the latest Moment that there is,
// and a larger number, such as INT64_MAX, would stop the call.
export const no_deadline: Moment = latest

pub type Cloth {
  pub readonly grams: u32,
  pub readonly due: Moment,
  pub readonly steps: List<Step>,
  // How many steps are finished, which is also the position of the next one.
  pub readonly done: Size = 0,
  // Whether it's in a bath, for a dip that isn't finished yet.
  pub readonly is_soaking: Bool = false,
  // The position of the latest finished dip, until the cloth is waxed, boiled or immersed again.
  pub readonly last_dip: Size? = none,
  // Whether the dyer has approved the shade since the last dip or boil.
  pub readonly is_approved: Bool = false,
  // Once it's withdrawn, the other fields stay as they were at that moment.
  pub readonly is_withdrawn: Bool = false,
}
  claim @done <= @steps.size
  claim every step in @steps { step.takes >= 0s }
  claim if @last_dip is some(at) { at < @done and @steps[at].action is :dip(_) }
  claim if @last_dip is some(at) {
    every later in at + 1..@done { @steps[later].action is :dry }
  }
  // `last_dip` is kept for just as long as its color is on show.
  claim if @last_dip is some(at) {
    at < @steps.size and @steps[at].action is :dip(dye) and @top_dye() == dye
  } else {
    @top_dye() is none
  }
  claim if @is_soaking {
    @done < @steps.size
      and @steps[@done].action is :dip(_)
      and @last_dip is none
      and not @is_approved
  }
  // The dyer never approves a color that more drying or dips are about to change.
  claim if @is_approved and @top_dye() is not none { @is_ready_to_judge() }
  claim every method { @grams == old @grams and @due == old @due }
  // What has been done stays done.
  claim every method { (old @steps)[..old @done].is_prefix_of(@steps[..@done]) }

pub fn Cloth.new(recipe: [Step], grams: u32, due: Moment) -> Cloth fails Refusal {
  claim succeeds == is_workable(recipe, grams)

  claim if succeeds {
    result.steps == recipe and result.grams == grams and result.due == due and result.done == 0
  }

  claim if succeeds {
    not result.is_approved and not result.is_soaking and not result.is_withdrawn
  }

  if grams == 0 { fail :no_weight }
  if recipe.is_empty() { fail :empty_recipe }
  if recipe.any(step => step.takes < 0s) { fail :negative_time }
  Cloth { grams, due, steps: recipe }
}

// Any order of steps will do, and a step may take no time.
pub spec fn is_workable(recipe: [Step], grams: Int) -> Bool {
  grams > 0 and recipe.size > 0 and every step in recipe { step.takes >= 0s }
}

pub fn Cloth.next_action(self) -> Action? {
  claim result == if @done < @steps.size { some(@steps[@done].action) } else { none }

  @steps.get(@done)?.action
}

pub fn Cloth.need(self) -> Need {
  claim (result is :withdrawn) == @is_withdrawn
  claim @is_withdrawn
    or (result is :nothing) == (@done == @steps.size and (@top_dye() is none or @is_approved))
  claim @is_withdrawn or (result is :soak) == @is_soaking
  claim @is_withdrawn
    or (result is :judgment)
      == (not @is_approved and (@is_ready_to_judge() or @next_action() == :boil))

  // No color is covered, or leaves the workshop, without the dyer's approval.
  claim if @top_dye() is some(dye) and not @is_approved {
    result is :judgment | :dry | :withdrawn or result == :dip(dye)
  }

  claim if result is :dip(dye) { @next_action() == :dip(dye) }
  claim if result is :wax { @next_action() == :wax }
  claim if result is :dry { @next_action() == :dry }
  claim @is_withdrawn or (result is :boil) == (@next_action() == :boil and @is_approved)

  if @is_withdrawn { return :withdrawn }
  if @is_soaking { return :soak }
  if @awaits_judgment() { return :judgment }
  action = @next_action() else return :nothing
  match action {
    :wax => :wax
    :dip(dye) => :dip(dye)
    :dry => :dry
    :boil => :boil
  }
}

// Every boil waits for the dyer, even if the cloth was never dipped.
fn Cloth.awaits_judgment(self) -> Bool {
  claim result == (not @is_approved and (@is_ready_to_judge() or @next_action() == :boil))

  not @is_approved and (@has_complete_shade() or @next_action() == :boil)
}

// A shade is complete when the recipe has no more drying or dips in the same dye to add to it.
fn Cloth.has_complete_shade(self) -> Bool {
  claim result == @is_ready_to_judge()

  at = @last_dip else return false
  @next_action() != :dry and @next_action() != @steps[at].action
}

// Whether a color is on show that the next step won't add to. This goes by the steps themselves,
// and not by `last_dip`, and how long they take makes no difference.
pub spec fn Cloth.is_ready_to_judge(self) -> Bool {
  dye = @top_dye() else return false
  next = @steps.get(@done) else return true
  match next.action {
    :wax | :boil => true
    :dip(next_dye) => next_dye != dye
    :dry => false
  }
}

// The dye that the cloth last came out of, if it has at most been dried since.
pub spec fn Cloth.top_dye(self) -> Int? {
  if @is_soaking or @done > @steps.size { none } else { top_dye_after(@steps[..@done]) }
}

spec fn top_dye_after(finished: [Step]) -> Int? {
  last = try finished.last()
  match last.action {
    :dip(dye) => dye
    :dry => top_dye_after(finished[..finished.size - 1])
    :wax | :boil => none
  }
}

// Returns the dip that the cloth is ready for, if it's ready for one.
pub fn Cloth.ready_dip(self) -> Step? {
  claim result == if @need() is :dip(_) { some(@steps[@done]) } else { none }

  if @need() is :dip(_) { @steps[@done] } else { none }
}

// Returns the dye that the cloth is in, if it's listed as being in a bath.
pub fn Cloth.soaking_in(self) -> Int? {
  if @need() is :soak and @next_action() is some(:dip(dye)) { dye } else { none }
}

// Returns the dye that the cloth is ready to go into.
pub fn Cloth.dye_wanted(self) -> Int fails Refusal {
  match @need() {
    :dip(dye) => dye
    :judgment => fail :not_approved
    :wax | :soak | :dry | :boil | :nothing | :withdrawn => fail :out_of_order
  }
}

// The shade begins to change here, so no earlier approval counts any more.
pub fn Cloth.immerse(edit self) {
  proved require @need() is :dip(_)

  (@is_soaking, @last_dip, @is_approved) = (true, none, false)
}

pub fn Cloth.finish(edit self, step: Int) fails Refusal {
  proved require not @is_withdrawn
  claim succeeds == old (step == @done and @need() is :wax | :soak | :dry | :boil)
  claim if succeeds { @done == step + 1 and @steps == old @steps } else { self == old self }

  if step != @done or @done == @steps.size { fail :out_of_order }
  if @awaits_judgment() { fail :not_approved }

  match @steps[@done].action {
    :wax => @last_dip = none
    :dip(_) if not @is_soaking => fail :not_immersed
    :dip(_) => (@is_soaking, @last_dip) = (false, @done)
    :dry => {}
    :boil => (@last_dip, @is_approved) = (none, false)
  }

  @done += 1
}

pub fn Cloth.approve(edit self) fails Refusal {
  proved require not @is_withdrawn
  claim succeeds == old (@need() is :judgment)
  claim self == if succeeds { Cloth { ..old self, is_approved: true } } else { old self }

  if not @awaits_judgment() { fail :nothing_to_judge }
  @is_approved = true
}

// Repeats the latest dip, with the drying that followed it, before the rest of the recipe.
pub fn Cloth.add_dips(edit self, count: u8) fails Refusal {
  proved require not @is_withdrawn
  claim succeeds == (count > 0 and (old self).is_ready_to_judge())
  claim if succeeds { @is_deepened(old self, count) } else { self == old self }

  if count == 0 { fail :no_dips }
  at = @last_dip else fail :nothing_to_judge
  if not @has_complete_shade() { fail :nothing_to_judge }

  var further = List<Step>()
  for made in 0..count {
    invariant further == repeated(@steps[at..@done], made)

    further.extend(@steps[at..@done])
  }

  @steps = @steps[..@done] + further + @steps[@done..]
  @is_approved = false
}

pub fn Cloth.withdraw(edit self) fails Refusal {
  claim succeeds == old (@need() is not :nothing)
  claim self == if succeeds { Cloth { ..old self, is_withdrawn: true } } else { old self }

  if @need() is :nothing { fail :already_finished }
  @is_withdrawn = true
}

// Whether this is `before` with `count` repeats of its latest dip to do next, and no approval.
pub spec fn Cloth.is_deepened(self, before: Cloth, count: Int) -> Bool {
  at = before.last_dip else return false
  if not at < before.done <= before.steps.size { return false }
  further = repeated(before.steps[at..before.done], count)
  @steps == before.steps[..before.done] + further + before.steps[before.done..]
    and @done == before.done
    and not @is_approved
}

spec fn repeated(steps: [Step], count: Int) -> [Step] {
  claim every step in result { steps.has(step) }

  if count <= 0 { [] } else { repeated(steps, count - 1) + steps }
}
