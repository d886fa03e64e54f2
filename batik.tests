import ./samples { at, boil, dry, indigo, indigo_dye, soga, soga_dye, wax }

test "each cloth has its own number and its own progress" {
  var shop = Workshop.new()
  expect shop.add_cloth([wax, dry], 300) == 0
  expect shop.add_cloth([], 300) fails :empty_recipe
  expect shop.add_cloth([wax], 300) == 1
  shop.finish_step(0, 0)
  expect shop.progress(0) == Progress { steps: [wax, dry], done: 1, need: :dry }
  expect shop.progress(1) == Progress { steps: [wax], done: 0, need: :wax }
}

test "a number that isn't a cloth's is refused" {
  var shop = Workshop.new()
  _ = shop.add_cloth([wax], 300)
  stranger = each(-1, 1, Int.max_value())
  expect shop.finish_step(stranger, 0) fails :unknown_cloth
  expect shop.approve_shade(stranger) fails :unknown_cloth
  expect shop.add_dips(stranger, 1) fails :unknown_cloth
  expect shop.immerse(stranger, at(0h)) fails :unknown_cloth
  expect shop.progress(stranger) fails :unknown_cloth
}

test "an approval is for one cloth" {
  var shop = Workshop.new()
  for _ in 0..2 { _ = shop.add_cloth([boil], 300) }
  shop.approve_shade(1)
  expect shop.finish_step(0, 0) fails :not_approved
  shop.finish_step(1, 0)
}

test "each dye has a bath of its own" {
  var shop = Workshop.new()
  expect shop.add_dye(indigo_dye) == 0
  expect shop.add_dye(soga_dye) == 1
  shop.mix_bath(1, at(1h))
  expect shop.fresh_bath(0, at(1h)) is none
  expect shop.fresh_bath(1, at(1h)) == Bath { strength_left: 800, stale_at: at(7h) }
  expect shop.fresh_bath(1, at(7h)) is none

  stranger = each(-1, 2)
  expect shop.mix_bath(stranger, at(1h)) fails :unknown_dye
  expect shop.fresh_bath(stranger, at(1h)) fails :unknown_dye
}

test "a cloth that could never be dipped isn't taken on" {
  var shop = Workshop.new()
  _ = shop.add_dye(indigo_dye)
  expect shop.add_cloth([indigo, soga], 300) fails :unknown_dye
  expect shop.add_cloth([wax, indigo], 1001) fails :too_heavy
  expect shop.add_cloth([wax, indigo], 1000) == 0
}

test "a cloth uses up strength as it goes in, and again for each further dip" {
  var shop = Workshop.new()
  _ = shop.add_dye(indigo_dye)
  for grams in [u32(400), 700] { _ = shop.add_cloth([indigo], grams) }
  expect shop.immerse(0, at(0h)) fails :no_fresh_bath

  shop.mix_bath(0, at(0h))
  shop.immerse(0, at(0h))
  expect shop.immerse(1, at(0h)) fails :bath_too_weak
  expect shop.progress(1).need == :dip(0)

  shop.finish_step(0, 0)
  shop.add_dips(0, 1)
  shop.immerse(0, at(1h))
  expect shop.fresh_bath(0, at(1h))?.strength_left == 200
}

test "a dip that began in a fresh bath can be finished after the bath is replaced" {
  var shop = Workshop.new()
  _ = shop.add_dye(indigo_dye)
  _ = shop.add_cloth([indigo], 400)
  shop.mix_bath(0, at(0h))
  shop.immerse(0, at(4h - 1s))
  shop.mix_bath(0, at(4h))
  shop.finish_step(0, 0)
  expect shop.fresh_bath(0, at(4h))?.strength_left == 1000
}
