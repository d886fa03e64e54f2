// One cloth's way through its recipe.

import ./refusal { Refusal }

// A dip names its dye by number.
pub type Action = wax | dip(Int) | dry | boil

// One step of a recipe, and about how long it takes.
pub data Step { action: Action, takes: Duration }

// What a cloth needs next.
pub type Need = wax | dip(Int) | dry | boil | nothing

pub type Cloth {
  pub readonly steps: List<Step>,
  // How many steps are finished, which is also the position of the next one.
  pub readonly done: Size = 0,
}
  claim @done <= @steps.size
  // What has been done stays done.
  claim every method { (old @steps)[..old @done].is_prefix_of(@steps[..@done]) }

pub fn Cloth.new(recipe: [Step]) -> Cloth fails Refusal {
  claim if succeeds { result.steps == recipe and result.done == 0 }

  if recipe.is_empty() { fail :empty_recipe }
  if recipe.any(step => step.takes < 0s) { fail :negative_time }
  Cloth { steps: recipe }
}

pub fn Cloth.need(self) -> Need {
  next = @steps.get(@done) else return :nothing
  match next.action {
    :wax => :wax
    :dip(dye) => :dip(dye)
    :dry => :dry
    :boil => :boil
  }
}

pub fn Cloth.finish(edit self, step: Int) fails Refusal {
  claim succeeds == old (step == @done and @done < @steps.size)
  claim if succeeds { @done == step + 1 and @steps == old @steps } else { self == old self }

  if step != @done or @need() is :nothing { fail :out_of_order }
  @done += 1
}
