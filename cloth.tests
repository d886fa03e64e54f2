import ./samples { boil, dip, dry, indigo, marked, next_week, soga, wax }

// Meets the cloth's next need, with a dyer who approves of everything.
fn Cloth.advance(edit self) {
  if @need() is :dip(_) { @immerse() }
  if @need() is :judgment { @approve() } else { @finish(@done) }
}

// Works the cloth to its end, and returns what it needed on the way.
fn Cloth.work_through(edit self) -> List<Need> {
  var needs = List<Need>()
  while @need() is not :nothing {
    needs.push(@need())
    @advance()
  }

  needs
}

fn needs_of(recipe: [Step]) -> List<Need> {
  var cloth = Cloth.new(recipe, 300, next_week)
  cloth.work_through()
}

// Returns a cloth that has come as far as its first judgment.
fn before_the_dyer(recipe: [Step]) -> Cloth {
  var cloth = Cloth.new(recipe, 300, next_week)
  while cloth.need() is not :judgment { cloth.advance() }
  cloth
}

test "a cloth follows its recipe" {
  var cloth = Cloth.new([wax, indigo, dry, boil], 300, next_week)
  expect cloth.work_through() == [:wax, :dip(0), :dry, :judgment, :boil]
  expect cloth.finish(4) fails :out_of_order
}

test "a shade is judged once, after all of its dips" {
  expect needs_of([indigo, dry, indigo, dry, boil])
    == [:dip(0), :dry, :dip(0), :dry, :judgment, :boil]
}

test "dips in one dye make one shade, however long each of them takes" {
  longer = dip(indigo.takes * 2)
  expect needs_of([indigo, longer]) == [:dip(0), :dip(0), :judgment]
  expect needs_of([longer, dry, indigo]) == [:dip(0), :dry, :dip(0), :judgment]
}

test "the overnight mark has no bearing on which dips make one shade" {
  expect needs_of([indigo, marked(indigo)]) == [:dip(0), :dip(0), :judgment]
  expect needs_of([marked(indigo), dry, indigo]) == [:dip(0), :dry, :dip(0), :judgment]
}

test "dips in two dyes make two shades, even if they take the same time" {
  expect needs_of([indigo, Step { ..soga, takes: indigo.takes }])
    == [:dip(0), :judgment, :dip(1), :judgment]
}

test "a shade is judged before wax or another color covers it, and at the recipe's end" {
  expect needs_of([indigo, dry, wax, indigo])
    == [:dip(0), :dry, :judgment, :wax, :dip(0), :judgment]
  expect needs_of([indigo, soga, dry]) == [:dip(0), :judgment, :dip(1), :dry, :judgment]
}

test "each boil needs an approval of its own, even with no dip before it" {
  expect needs_of([boil, wax, boil]) == [:judgment, :boil, :wax, :judgment, :boil]
}

test "wax doesn't change a shade that's approved" {
  expect needs_of([soga, wax, boil]) == [:dip(1), :judgment, :wax, :boil]
}

test "a boil is refused until the shade is approved" {
  var cloth = before_the_dyer([wax, indigo, dry, boil])
  expect cloth.finish(3) fails :not_approved
  cloth.approve()
  cloth.finish(3)
}

test "a shade can't be approved ahead of time" {
  var cloth = Cloth.new([wax, indigo, dry, boil], 300, next_week)
  for _ in 0..3 {
    expect cloth.approve() fails :nothing_to_judge
    cloth.advance()
  }
}

test "a step can't be skipped or reported twice" {
  var cloth = Cloth.new([wax, wax, dry], 300, next_week)
  cloth.finish(0)
  expect cloth.finish(each(-1, 0, 2, 3)) fails :out_of_order
  expect cloth.done == 1
}

expect Cloth.new([wax], 0, next_week) fails :no_weight
expect Cloth.new([], 300, next_week) fails :empty_recipe
expect Cloth.new([wax, Step { action: :dry, takes: -1us }], 300, next_week) fails :negative_time

test "further dips repeat the last dip and its drying, and are then judged" {
  var cloth = before_the_dyer([wax, indigo, dry, boil])
  cloth.add_dips(2)
  expect cloth.steps == [wax, indigo, dry, indigo, dry, indigo, dry, boil]
  expect cloth.work_through() == [:dip(0), :dry, :dip(0), :dry, :judgment, :boil]
}

test "only the latest color is deepened, and only by as many dips as were asked for" {
  var cloth = before_the_dyer([indigo, dry, soga, dry, soga, dry])
  cloth.approve()
  for _ in 0..4 { cloth.advance() }
  cloth.add_dips(1)
  expect cloth.work_through() == [:dip(1), :dry, :judgment]
}

test "further dips take back an approval" {
  var cloth = before_the_dyer([wax, indigo, boil])
  cloth.approve()
  cloth.add_dips(1)
  expect cloth.work_through() == [:dip(0), :judgment, :boil]
}

test "a request for dips that's sent twice counts once" {
  var cloth = before_the_dyer([indigo, dry])
  expect cloth.add_dips(0) fails :no_dips
  cloth.add_dips(255)
  expect cloth.add_dips(255) fails :nothing_to_judge
  expect cloth.steps.size == 2 * 256
}

test "a cloth that's undyed, or has been waxed since its dip, can't be deepened" {
  var undyed = before_the_dyer([wax, boil])
  expect undyed.add_dips(1) fails :nothing_to_judge

  var waxed = before_the_dyer([indigo, dry, wax, boil])
  for _ in 0..2 { waxed.advance() }
  expect waxed.add_dips(1) fails :nothing_to_judge
}

test "a dip is finished only after the cloth has gone in, and it goes in once" {
  var cloth = Cloth.new([soga], 300, next_week)
  expect cloth.finish(0) fails :not_immersed
  expect cloth.dye_wanted() == 1
  cloth.immerse()
  expect cloth.need() == :soak
  expect cloth.dye_wanted() fails :out_of_order
  cloth.finish(0)
}

test "a cloth can't go into its next color unjudged, or go back to the last one once it's in" {
  var cloth = before_the_dyer([indigo, soga])
  expect cloth.dye_wanted() fails :not_approved
  cloth.approve()
  cloth.immerse()
  expect cloth.add_dips(1) fails :nothing_to_judge
  expect cloth.approve() fails :nothing_to_judge
}
