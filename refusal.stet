// Why a report was refused. A refused report changes nothing.
pub table Refusal     | sentence: Str {
  unknown_cloth       | "there's no cloth with that number"
  empty_recipe        | "the recipe has no steps"
  negative_time       | "a step can't take less than no time"
  out_of_order        | "that isn't the cloth's next step"
  not_approved        | "the dyer has to approve the shade first"
  nothing_to_judge    | "the cloth has no shade that's ready to be judged"
  no_dips             | "at least one further dip has to be asked for"
  unknown_dye         | "there's no dye with that number"
  unusable_dye        | "a dye needs some strength, some time to stay fresh, and a batch that fits in a bath"
  no_fresh_bath       | "there's no fresh bath of that dye"
  bath_too_weak       | "the bath hasn't enough strength left for the cloth"
  no_weight           | "a cloth has to weigh something"
  too_heavy           | "the cloth is more than even a new bath can dye"
  not_immersed        | "the cloth hasn't been put in a bath"
  negative_spare_time | "the spare time can't be less than no time"
  no_spells           | "the shop has to be open for at least one spell a week"
  empty_spell         | "a spell has to close after it opens"
  spells_out_of_order | "each spell has to close before the next one opens"
  spell_outside_week  | "a spell can't open before its week begins, and has to close before that ends"
  empty_holiday       | "a holiday has to end after it begins"
  already_finished    | "the cloth is finished, so it can't be withdrawn"
  already_withdrawn   | "the cloth has been withdrawn"
}

Refusal is Shown {
  fn text(self) -> Text { @sentence }
}

// Returns a sentence for the shop's screen. It's a constant, so there's nothing to free.
export fn message(refusal: Refusal) -> Str { refusal.sentence }
