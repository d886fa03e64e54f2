import ./jobs { Job }
import ./samples {
  at, boil, dip, dry, indigo, indigo_dye, marked, next_week, soga, soga_dye, thu, wax, wed,
}
import ./tests/shops { batches, indigo_shop, numbers }

test "each cloth has its own number and its own progress" {
  var shop = Workshop.new()
  expect shop.add_cloth([wax, dry], 300, next_week) == 0
  expect shop.add_cloth([], 300, next_week) fails :empty_recipe
  expect shop.add_cloth([wax], 300, next_week) == 1
  shop.finish_step(0, 0)
  expect shop.progress(0) == Progress { steps: [wax, dry], done: 1, need: :dry }
  expect shop.progress(1) == Progress { steps: [wax], done: 0, need: :wax }
}

test "a cloth's progress says that it's soaking from when it goes in until it comes out" {
  var shop = indigo_shop()
  _ = shop.add_cloth([indigo, dry], 300, next_week)
  shop.mix_bath(0, at(0h))
  shop.immerse(0, at(0h))
  expect shop.progress(0) == Progress { steps: [indigo, dry], done: 0, need: :soak }
  shop.finish_step(0, 0)
  expect shop.progress(0) == Progress { steps: [indigo, dry], done: 1, need: :dry }
}

test "a number that isn't a cloth's is refused" {
  var shop = Workshop.new()
  _ = shop.add_cloth([wax], 300, next_week)
  stranger = each(-1, 1, Int.max_value())
  expect shop.finish_step(stranger, 0) fails :unknown_cloth
  expect shop.approve_shade(stranger) fails :unknown_cloth
  expect shop.add_dips(stranger, 1) fails :unknown_cloth
  expect shop.immerse(stranger, at(0h)) fails :unknown_cloth
  expect shop.withdraw(stranger, each(false, true)) fails :unknown_cloth
  expect shop.progress(stranger) fails :unknown_cloth
}

test "an approval is for one cloth" {
  var shop = Workshop.new()
  for _ in 0..2 { _ = shop.add_cloth([boil], 300, next_week) }
  shop.approve_shade(1)
  expect shop.finish_step(0, 0) fails :not_approved
  shop.finish_step(1, 0)
}

test "each dye has a bath of its own" {
  var shop = Workshop.new()
  expect shop.add_dye(indigo_dye) == 0
  expect shop.add_dye(soga_dye) == 1
  shop.mix_bath(1, at(1h))
  expect shop.fresh_bath(0, at(1h)) is none
  expect shop.fresh_bath(1, at(1h)) == Bath { strength_left: 800, stale_at: at(7h) }
  expect shop.fresh_bath(1, at(7h)) is none

  stranger = each(-1, 2)
  expect shop.mix_bath(stranger, at(1h)) fails :unknown_dye
  expect shop.fresh_bath(stranger, at(1h)) fails :unknown_dye
}

test "a cloth that could never be dipped isn't taken on" {
  var shop = indigo_shop()
  expect shop.add_cloth([indigo, soga], 300, next_week) fails :unknown_dye
  expect shop.add_cloth([wax, indigo], 1001, next_week) fails :too_heavy
  expect shop.add_cloth([wax, indigo], 1000, next_week) == 0
}

test "a step may take no time, so its latest start is when the cloth is due" {
  var shop = indigo_shop()
  step = Step { ..each(wax, indigo, dry, boil), takes: 0s }
  expect shop.add_cloth([step], 1, at(9h)) == 0
  expect shop.schedule.latest_start(shop.cloths[0]) == at(9h)
}

test "a shop can have many dyes, and each can be mixed and dipped in" {
  var shop = Workshop.new()
  for dye in 0..300 {
    expect shop.add_dye(indigo_dye) == dye
    cloth = shop.add_cloth([Step { action: :dip(dye), takes: 15m }], 400, next_week)
    shop.mix_bath(dye, at(0h))
    shop.immerse(cloth, at(0h))
    expect shop.fresh_bath(dye, at(0h))?.strength_left == 600
  }
}

test "mixing a bath doesn't end the rain" {
  var shop = Workshop.new()
  for _ in 0..5 { _ = shop.add_dye(indigo_dye) }
  _ = shop.add_cloth([dry], 300, next_week)
  shop.set_raining(true)
  shop.mix_bath(each(0..5), at(0h))
  expect numbers(shop.work_lists(at(0h)).waiting_for_sun) == [0]
}

test "a cloth uses up strength as it goes in, and again for each further dip" {
  var shop = indigo_shop()
  for grams in [u32(400), 700] { _ = shop.add_cloth([indigo], grams, next_week) }
  expect shop.immerse(0, at(0h)) fails :no_fresh_bath

  shop.mix_bath(0, at(0h))
  shop.immerse(0, at(0h))
  expect shop.immerse(1, at(0h)) fails :bath_too_weak
  expect shop.progress(1).need == :dip(0)

  shop.finish_step(0, 0)
  shop.add_dips(0, 1)
  shop.immerse(0, at(1h))
  expect shop.fresh_bath(0, at(1h))?.strength_left == 200
}

test "progress shows the overnight mark, and further dips repeat it" {
  var shop = indigo_shop()
  soak = marked(dip(2h))
  _ = shop.add_cloth([soak], 700, no_deadline)
  shop.mix_bath(0, at(8h))
  shop.immerse(0, at(8h))
  shop.finish_step(0, 0)
  shop.add_dips(0, 1)
  expect shop.progress(0) == Progress { steps: [soak, soak], done: 1, need: :dip(0) }
}

test "a dip that began in a fresh bath can be finished after the bath is replaced" {
  var shop = indigo_shop()
  _ = shop.add_cloth([indigo], 400, next_week)
  shop.mix_bath(0, at(0h))
  shop.immerse(0, at(4h - 1s))
  shop.mix_bath(0, at(4h))
  shop.finish_step(0, 0)
  expect shop.fresh_bath(0, at(4h))?.strength_left == 1000
}

test "a cloth is listed under its next step until it's finished" {
  var shop = Workshop.new()
  _ = shop.add_cloth([wax, boil], 300, at(10h))
  expect shop.work_lists(at(0h)).wax
    == [Job { cloth: 0, step: 0, need: :wax, grams: 300, latest_start: at(7h + 30m) }]

  shop.finish_step(0, 0)
  expect numbers(shop.work_lists(at(0h)).judge) == [0] and shop.work_lists(at(0h)).boil.is_empty()
  shop.approve_shade(0)
  expect numbers(shop.work_lists(at(0h)).boil) == [0] and shop.work_lists(at(0h)).judge.is_empty()
  shop.finish_step(0, 1)
  expect shop.work_lists(at(0h)) == Workshop.new().work_lists(at(0h))
}

test "the earliest latest start comes first, and a tie goes to the older cloth" {
  var shop = Workshop.new()
  _ = shop.add_cloth([wax], 300, at(9h))
  _ = shop.add_cloth([wax, wax], 300, at(10h))
  _ = shop.add_cloth([wax], 300, at(9h))
  expect numbers(shop.work_lists(at(0h)).wax) == [1, 0, 2]
}

test "rain holds up drying, even for a late cloth, and nothing else" {
  var shop = Workshop.new()
  _ = shop.add_cloth([dry], 300, at(0h))
  _ = shop.add_cloth([wax], 300, at(0h))
  sunny = shop.work_lists(at(0h))
  expect numbers(sunny.dry) == [0]

  shop.set_raining(true)
  expect shop.work_lists(at(0h)) == WorkLists { ..sunny, dry: [], waiting_for_sun: sunny.dry }
  shop.set_raining(false)
  expect shop.work_lists(at(0h)) == sunny
}

test "a cloth that dried under a roof can be reported in the rain" {
  var shop = Workshop.new()
  _ = shop.add_cloth([dry], 300, next_week)
  shop.set_raining(true)
  shop.finish_step(0, 0)
}

test "cloths share a bath only with those that need the same dye now" {
  var shop = Workshop.new()
  for dye in [indigo_dye, soga_dye] { _ = shop.add_dye(dye) }
  for first in [indigo, soga, wax, indigo] { _ = shop.add_cloth([first, soga], 300, next_week) }

  dips = shop.work_lists(at(0h)).dips
  expect batches(dips[0]) == [[0, 3]]
  expect dips[1].new_baths.is_empty() and numbers(dips[1].waiting) == [1]
}

test "a scarf that can wait gets no bath of its own because a heavy kain is ready" {
  var shop = indigo_shop()
  scarf = shop.add_cloth([indigo], 100, next_week)
  kain = shop.add_cloth([indigo], 950, next_week)
  planned = shop.work_lists(at(0h)).dips[0]
  expect batches(planned) == [[kain]]
  expect numbers(planned.waiting) == [scarf]

  // Nor does it take the kain's bath once that's mixed.
  shop.mix_bath(0, at(0h))
  mixed = shop.work_lists(at(0h)).dips[0]
  expect numbers(mixed.into_fresh_bath) == [kain] and mixed.new_baths.is_empty()
}

test "the lists say when a waiting cloth will stop waiting" {
  var shop = indigo_shop()
  _ = shop.add_cloth([indigo, dry], 100, at(10h))
  latest_start = at(8h + 45m)
  expect shop.work_lists(latest_start - 1us).changes_at == latest_start

  lists = shop.work_lists(latest_start)
  expect lists.dips[0].new_baths.size == 1 and lists.changes_at is none
}

test "the lists say when a cloth that gave way takes its place back, even if it isn't waiting" {
  var shop = indigo_shop()
  _ = shop.add_cloth([indigo], 200, at(2h + 15m))
  for grams in [u32(200), 900, 700] { _ = shop.add_cloth([indigo], grams, next_week) }

  lists = shop.work_lists(at(0h))
  expect batches(lists.dips[0]) == [[2], [0, 3]]
  expect lists.changes_at == at(2h)
  expect numbers(shop.work_lists(at(2h)).dips[0].new_baths[0]) == [0, 1]
}

// A bath has 700 g left. Cloth 1 weighs 800 g and is late, cloth 2 weighs 150 g, and cloth 3 650 g.
fn shop_with_a_late_heavy_cloth(light_due: Duration) -> Workshop {
  var shop = indigo_shop()
  for (grams, due) in [(300, 9h), (800, 9h), (150, light_due), (650, thu + 16h)] {
    _ = shop.add_cloth([dip(1h)], u32(grams), at(due))
  }

  shop.mix_bath(0, at(8h))
  shop.immerse(0, at(8h))
  shop
}

test "a late cloth that's too heavy for the fresh bath doesn't cost an extra one" {
  (light_due, change) = each((wed + 16h, 12h), (10h, 9h))
  lists = shop_with_a_late_heavy_cloth(light_due).work_lists(at(8h + 30m))
  expect numbers(lists.dips[0].into_fresh_bath) == [3]
  expect batches(lists.dips[0]) == [[1, 2]]
  expect lists.changes_at == at(change)
}

test "the light cloth still takes the fresh bath back at its own latest start" {
  dips = shop_with_a_late_heavy_cloth(light_due: 10h).work_lists(at(9h)).dips[0]
  expect numbers(dips.into_fresh_bath) == [2]
  expect batches(dips) == [[1], [3]]
}

test "the lists say when a bath goes stale, if any cloth is listed for it" {
  var shop = indigo_shop()
  shop.mix_bath(0, at(0h))
  expect shop.work_lists(at(1h)).changes_at is none
  _ = shop.add_cloth([indigo], 100, next_week)
  expect shop.work_lists(at(1h)).changes_at == at(4h)
}

test "the lists give the first change of any dye, however many there are" {
  var shop = Workshop.new()
  first = each(0..5)
  for dye in 0..5 {
    _ = shop.add_dye(indigo_dye)
    due = if dye == first { at(9h) } else { at(10h) }
    _ = shop.add_cloth([Step { action: :dip(dye), takes: 1h }], 100, due)
  }

  expect shop.work_lists(at(0h)).changes_at == at(8h)
  shop.mix_bath(each(0..5), at(0h))
  expect shop.work_lists(at(0h)).changes_at == at(4h)
}

test "spare time applies at once, and stays in force until other spare time is accepted" {
  var shop = Workshop.new()
  _ = shop.add_cloth([wax], 300, at(10h))
  shop.set_spare_time(4h)
  expect shop.work_lists(at(0h)).wax[0].latest_start == at(4h)
  expect shop.set_spare_time(-1us) fails :negative_spare_time
  expect shop.work_lists(at(0h)).wax[0].latest_start == at(4h)
  shop.set_spare_time(0s)
  expect shop.work_lists(at(0h)).wax[0].latest_start == at(8h)
}
