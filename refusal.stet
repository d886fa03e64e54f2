// Why a report was refused. A refused report changes nothing.
pub type Refusal = unknown_cloth | empty_recipe | negative_time | out_of_order

Refusal is Shown {
  fn text(self) -> Text { message(self) }
}

// Returns a sentence for the shop's screen. It's a constant, so there's nothing to free.
export fn message(refusal: Refusal) -> Str {
  match refusal {
    :unknown_cloth => "there's no cloth with that number"
    :empty_recipe => "the recipe has no steps"
    :negative_time => "a step can't take less than no time"
    :out_of_order => "that isn't the cloth's next step"
  }
}
