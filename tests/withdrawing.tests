// Withdrawing a cloth that's spoiled or canceled.

import ./shops { batches, indigo_shop, numbers, open_shop }
import ../batik { Progress, Workshop }
import ../cloth { no_deadline }
import ../lists { WorkLists }
import ../samples { a_week, at, boil, dry, indigo, soga, soga_dye, sun, wax }
import ../vat { Bath }

// Returns a shop with a cloth of each weight, to be dipped and then dried.
fn shop_with_weights(weights: [u32], due: Moment = no_deadline) -> Workshop {
  var shop = indigo_shop()
  for grams in weights { _ = shop.add_cloth([indigo, dry], grams, due) }
  shop
}

// Cloth 0 has taken 700 g of a bath, so cloth 1, of 500 g, is waiting.
fn shop_with_one_immersed() -> Workshop {
  var shop = shop_with_weights([700, 500])
  shop.mix_bath(0, at(8h))
  shop.immerse(0, at(8h + 10m))
  shop
}

// Every list is empty, and there's no time at which they change.
fn empty_lists() -> WorkLists { indigo_shop().work_lists(at(0h)) }

test "a withdrawn cloth counts toward no batch, and its number isn't used again" {
  var shop = shop_with_weights([400, 300])
  expect batches(shop.work_lists(at(9h)).dips[0]) == [[0, 1]]
  other = shop.progress(1)

  shop.withdraw(0, was_kept_out: false)
  dips = shop.work_lists(at(9h)).dips[0]
  expect numbers(dips.waiting) == [1] and dips.new_baths.is_empty()
  expect shop.progress(1) == other
  expect shop.add_cloth([indigo, dry], 300, no_deadline) == 2
}

test "a withdrawn cloth calls for no bath at its latest start" {
  var shop = shop_with_weights([300], due: at(12h))
  lists = shop.work_lists(at(9h))
  expect numbers(lists.dips[0].waiting) == [0] and lists.changes_at == at(10h + 45m)

  shop.withdraw(0, was_kept_out: false)
  expect shop.work_lists(at(each(9h, 11h))) == empty_lists()
}

test "a cloth that's withdrawn from any list stays off, when the rain ends or the shop opens" {
  var shop = open_shop()
  for step in [wax, dry, dry, boil, boil, indigo] { _ = shop.add_cloth([step], 700, at(a_week)) }
  shop.approve_shade(4)

  sunny = shop.work_lists(at(sun))
  expect numbers(sunny.wax) == [0] and numbers(sunny.dry) == [1, 2]
  for cloth in [0, 1] { shop.withdraw(cloth, was_kept_out: false) }

  shop.set_raining(true)
  rainy = shop.work_lists(at(sun))
  expect numbers(rainy.waiting_for_sun) == [2] and numbers(rainy.judge) == [3]
  expect numbers(rainy.boil) == [4] and numbers(rainy.waiting_for_opening) == [5]
  for cloth in 2..=5 { shop.withdraw(cloth, was_kept_out: false) }

  shop.set_raining(each(true, false))
  expect shop.work_lists(at(each(sun, a_week + 8h))) == empty_lists()
}

test "every report about a withdrawn cloth is refused for that reason, and changes nothing" {
  var shop = shop_with_one_immersed()
  shop.withdraw(0, was_kept_out: each(true, false))
  before = shop
  expect shop.withdraw(0, was_kept_out: each(false, true)) fails :already_withdrawn
  expect shop.immerse(0, at(8h + 11m)) fails :already_withdrawn
  expect shop.finish_step(0, each(0, 1)) fails :already_withdrawn
  expect shop.approve_shade(0) fails :already_withdrawn
  expect shop.add_dips(0, each(u8(1), 0)) fails :already_withdrawn
  expect shop.withdraw(2, was_kept_out: each(false, true)) fails :unknown_cloth
  expect shop == before
}

fn shop_with_one_to_judge() -> Workshop {
  var shop = shop_with_one_immersed()
  for step in 0..2 { shop.finish_step(0, step) }
  shop
}

test "a cloth that only needs its last judgment can be withdrawn, and is then never judged" {
  var shop = shop_with_one_to_judge()
  expect numbers(shop.work_lists(at(10h)).judge) == [0]
  shop.withdraw(0, was_kept_out: false)
  expect shop.approve_shade(0) fails :already_withdrawn
  expect shop.add_dips(0, 1) fails :already_withdrawn
  expect shop.progress(0) == Progress { steps: [indigo, dry], done: 2, need: :withdrawn }
}

test "a finished cloth can't be withdrawn, unless further dips reopen it" {
  var shop = shop_with_one_to_judge()
  shop.approve_shade(0)
  expect shop.withdraw(0, was_kept_out: each(false, true)) fails :already_finished
  expect shop.progress(0).need == :nothing

  shop.add_dips(0, 1)
  shop.withdraw(0, was_kept_out: false)
  expect shop.progress(0)
    == Progress { steps: [indigo, dry, indigo, dry], done: 2, need: :withdrawn }
}

test "a cloth that was kept out of the dye gives its place in the bath to another" {
  var shop = shop_with_one_immersed()
  expect shop.fresh_bath(0, at(8h + 10m))?.strength_left == 300
  expect numbers(shop.work_lists(at(8h + 10m)).dips[0].waiting) == [1]

  shop.withdraw(0, was_kept_out: true)
  expect shop.fresh_bath(0, at(8h + 11m)) == Bath { strength_left: 1000, stale_at: at(12h) }
  expect numbers(shop.work_lists(at(8h + 11m)).dips[0].into_fresh_bath) == [1]
}

test "a cloth that did go in gives nothing back" {
  var shop = shop_with_one_immersed()
  shop.withdraw(0, was_kept_out: false)
  expect shop.fresh_bath(0, at(8h + 11m))?.strength_left == 300
  lists = shop.work_lists(at(8h + 11m))
  expect numbers(lists.dips[0].waiting) == [1] and lists.soak.is_empty()
}

test "a cloth that isn't listed as being in a bath gives nothing back, even as kept out" {
  var shop = shop_with_one_immersed()
  shop.finish_step(0, 0)
  for cloth in 0..2 { shop.withdraw(cloth, was_kept_out: true) }
  expect shop.fresh_bath(0, at(8h + 31m))?.strength_left == 300
  expect shop.progress(0) == Progress { steps: [indigo, dry], done: 1, need: :withdrawn }
}

test "a new bath gains nothing from a cloth that was kept out of the one before it" {
  var shop = shop_with_one_immersed()

  // A bath that's reported twice goes stale at the same time, but is still another bath.
  shop.mix_bath(0, at(each(8h, 9h)))
  if each(false, true) { shop.immerse(1, at(9h)) }
  before = shop.fresh_bath(0, at(9h))
  shop.withdraw(0, was_kept_out: true)
  expect shop.fresh_bath(0, at(9h)) == before
}

test "only the dip that's under way is given back" {
  var shop = indigo_shop()
  _ = shop.add_cloth([indigo, indigo], 400, no_deadline)
  shop.mix_bath(0, at(8h))
  shop.immerse(0, at(8h))
  shop.finish_step(0, 0)
  shop.immerse(0, at(9h))
  shop.withdraw(0, was_kept_out: true)
  expect shop.fresh_bath(0, at(9h))?.strength_left == 600
}

test "only the dye that the cloth is in gets its weight back" {
  var shop = indigo_shop()
  _ = shop.add_dye(soga_dye)
  _ = shop.add_cloth([indigo, soga], 400, no_deadline)
  for dye in 0..2 { shop.mix_bath(dye, at(8h)) }
  shop.immerse(0, at(8h))
  shop.finish_step(0, 0)
  shop.approve_shade(0)
  shop.immerse(0, at(9h))
  shop.withdraw(0, was_kept_out: true)
  expect shop.fresh_bath(0, at(9h))?.strength_left == 600
  expect shop.fresh_bath(1, at(9h))?.strength_left == 800
}

test "a stale bath stays stale when it gets strength back" {
  var shop = shop_with_one_immersed()
  shop.withdraw(0, was_kept_out: true)
  expect shop.immerse(1, at(12h)) fails :no_fresh_bath
}
