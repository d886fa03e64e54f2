import ./samples { at, boil, dry, indigo_dye, soga_dye, wax }

test "each cloth has its own number and its own progress" {
  var shop = Workshop.new()
  expect shop.add_cloth([wax, dry]) == 0
  expect shop.add_cloth([]) fails :empty_recipe
  expect shop.add_cloth([wax]) == 1
  shop.finish_step(0, 0)
  expect shop.progress(0) == Progress { steps: [wax, dry], done: 1, need: :dry }
  expect shop.progress(1) == Progress { steps: [wax], done: 0, need: :wax }
}

test "a number that isn't a cloth's is refused" {
  var shop = Workshop.new()
  _ = shop.add_cloth([wax])
  stranger = each(-1, 1, Int.max_value())
  expect shop.finish_step(stranger, 0) fails :unknown_cloth
  expect shop.approve_shade(stranger) fails :unknown_cloth
  expect shop.add_dips(stranger, 1) fails :unknown_cloth
  expect shop.progress(stranger) fails :unknown_cloth
}

test "an approval is for one cloth" {
  var shop = Workshop.new()
  for _ in 0..2 { _ = shop.add_cloth([boil]) }
  shop.approve_shade(1)
  expect shop.finish_step(0, 0) fails :not_approved
  shop.finish_step(1, 0)
}

test "each dye has a bath of its own" {
  var shop = Workshop.new()
  expect shop.add_dye(indigo_dye) == 0
  expect shop.add_dye(soga_dye) == 1
  shop.mix_bath(1, at(1h))
  expect shop.fresh_bath(0, at(1h)) is none
  expect shop.fresh_bath(1, at(1h)) == Bath { strength_left: 800, stale_at: at(7h) }
  expect shop.fresh_bath(1, at(7h)) is none

  stranger = each(-1, 2)
  expect shop.mix_bath(stranger, at(1h)) fails :unknown_dye
  expect shop.fresh_bath(stranger, at(1h)) fails :unknown_dye
}
