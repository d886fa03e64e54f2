import ./samples { boil, dry, indigo, wax }

test "a cloth follows its recipe" {
  var cloth = Cloth.new([wax, indigo, dry, boil])
  needs: List<Need> = [:wax, :dip(0), :dry, :boil]
  for step, need in needs {
    expect cloth.need() == need
    cloth.finish(step)
  }

  expect cloth.need() == :nothing
  expect cloth.finish(4) fails :out_of_order
}

test "a step can't be skipped or reported twice" {
  var cloth = Cloth.new([wax, wax, dry])
  cloth.finish(0)
  expect cloth.finish(each(-1, 0, 2, 3)) fails :out_of_order
  expect cloth.done == 1
}

expect Cloth.new([]) fails :empty_recipe
expect Cloth.new([wax, Step { action: :dry, takes: -1us }]) fails :negative_time
