// Latest starts in a shop that has hours, which are 08:00 to 16:00 from Monday to Saturday.

import ./shops { indigo_shop, listed_start, open_shop }
import ../batik { Workshop }
import ../cloth { Action, Step, no_deadline }
import ../hours { Holiday }
import ../samples {
  a_week, at, boiling, dip, drying, eight_to_four, fri, longer_saturday, marked, sat, sun, thu, tue,
  waxing, wed, with_lunch,
}
import ../week { Spell }

// Returns a shop with one cloth, and no hours yet.
fn shop_with_cloth(recipe: [Step], due: Moment) -> Workshop {
  var shop = indigo_shop()
  _ = shop.add_cloth(recipe, 300, due)
  shop
}

fn start_for(
  recipe: [Step],
  due: Duration,
  holidays: [Holiday] = [],
  spells: [Spell] = eight_to_four,
  spare_time: Duration = 0s,
) -> Duration {
  var shop = shop_with_cloth(recipe, at(due))
  shop.set_hours(at(0h), spells, holidays)
  shop.set_spare_time(spare_time)
  listed_start(shop) - at(0h)
}

test "drying runs on at night, and a boil has to fit in a spell" {
  recipe = [waxing(3h), dip(20m), drying(90m), boiling(40m)]
  expect listed_start(shop_with_cloth(recipe, at(wed + 9h))) == at(wed + 3h + 30m)
  expect start_for(recipe, wed + 9h) == tue + 12h + 40m
  expect start_for(recipe[1..], wed + 9h) == tue + 15h + 40m
  expect start_for(recipe[2..], wed + 9h) == tue + 16h
  expect start_for(recipe[3..], wed + 9h) == wed + 8h + 20m
  expect start_for(recipe, wed + 8h + 30m) == tue + 10h + 30m
  expect start_for(recipe[3..], wed + 8h + 30m) == tue + 15h + 20m
}

test "waxing stops at closing, and goes on at the next opening" {
  due = a_week + 10h
  expect start_for([waxing(10h)], due) == sat + 8h
  expect start_for([waxing(11h)], due) == fri + 15h
  expect start_for([waxing(10h)], due, [Holiday { begins: at(sat), ends: at(sun) }]) == fri + 8h

  between_openings = Holiday { begins: at(sat + 8h + 1m), ends: at(a_week + 8h) }
  expect start_for([waxing(10h)], due, [between_openings]) == sat + 8h
}

test "spare time is open time" {
  var shop = shop_with_cloth([dip(20m)], at(wed + 10h))
  shop.set_spare_time(4h)
  expect listed_start(shop) == at(wed + 5h + 40m)
  shop.set_hours(at(0h), eight_to_four, [])
  expect listed_start(shop) == at(tue + 13h + 40m)
}

test "spare time is kept before closing, even if drying overnight leaves some at the end" {
  recipe = [dip(20m), drying(12h)]
  expect start_for(recipe, wed + 10h) == tue + 15h + 40m
  expect start_for(recipe, wed + 10h, spare_time: 2h) == tue + 13h + 40m
  expect start_for(recipe[1..], wed + 10h, spare_time: 2h) == tue + 14h
  expect start_for([boiling(40m), recipe[1]], wed + 10h, spare_time: 2h) == tue + 13h + 20m

  var always_open = shop_with_cloth(recipe, at(wed + 10h))
  always_open.set_spare_time(2h)
  expect listed_start(always_open) == at(tue + 19h + 40m)
}

test "a latest start that spare time moves to the day before still leaves room for the dip" {
  var shop = shop_with_cloth([dip(20m), waxing(7h), drying(12h)], at(thu + 12h))
  shop.set_hours(at(0h), eight_to_four, [])
  shop.set_spare_time(50m)
  expect listed_start(shop) == at(tue + 15h + 40m)

  shop.mix_bath(0, at(tue + 15h))
  shop.immerse(0, at(tue + 15h))
  shop.finish_step(0, 0)
  shop.approve_shade(0)
  expect shop.work_lists(at(tue + 16h)).wax[0].latest_start == at(wed + 8h + 10m)
}

test "the spare time is still left at the end, where that takes an earlier start" {
  recipe = [dip(20m), drying(90m)]
  expect start_for(recipe, wed + 8h + 30m, spare_time: 2h) == tue + 12h + 40m
}

test "spare time that's longer than a day's hours reaches back over nights and holidays" {
  recipe = [dip(20m), drying(12h)]
  tuesday = Holiday { begins: at(tue), ends: at(wed) }
  expect start_for(recipe, thu + 10h, spare_time: 10h) == tue + 13h + 40m
  expect start_for(recipe, thu + 10h, [tuesday], spare_time: 10h) == 13h + 40m
}

test "spare time is kept before a marked dip, and before the further dips that repeat it" {
  var shop = open_shop()
  shop.set_spare_time(2h)
  _ = shop.add_cloth([marked(dip(9h))], 700, at(fri + 16h))
  expect listed_start(shop) == at(thu + 14h)

  shop.mix_bath(0, at(8h))
  shop.immerse(0, at(8h))
  shop.finish_step(0, 0)
  shop.add_dips(0, 2)
  expect listed_start(shop) == at(wed + 14h)
}

test "a cloth that only needs the dyer has a latest start, which doesn't change the lists" {
  var shop = shop_with_cloth([dip(20m)], at(sun + 12h))
  shop.set_hours(at(0h), eight_to_four, [])
  shop.mix_bath(0, at(8h))
  shop.immerse(0, at(8h))
  shop.finish_step(0, 0)
  expect listed_start(shop) == at(sat + 16h)
  expect shop.work_lists(at(9h)).changes_at is none

  shop.set_spare_time(2h)
  expect listed_start(shop) == at(sat + 14h)
}

test "even with no spare time, the last step has to be over while the shop is open" {
  expect start_for([dip(20m)], sun + 12h) == sat + 15h + 40m
  expect start_for([drying(2h)], sun + 12h) == sat + 14h
}

test "a dip or a boil that's longer than any spell runs on like drying" {
  action = each(Action.dip(0), :boil)
  expect start_for([Step { action, takes: 12h }], wed + 12h) == tue + 16h
  expect start_for([Step { action, takes: 8h + 1us }], wed + 12h) == tue + 16h
  expect start_for([Step { action, takes: 8h }], wed + 12h) == tue + 8h
}

test "a marked dip or boil runs on like drying, whatever its length and the hours" {
  spells = each(eight_to_four, longer_saturday)
  expect start_for([marked(dip(9h))], fri + 16h, spells: spells) == thu + 16h
  expect start_for([marked(boiling(40m))], tue + 8h, spells: spells) == 16h
  expect start_for([boiling(40m)], tue + 8h, spells: spells) == 15h + 20m
}

test "on waxing or drying, the mark changes nothing" {
  expect start_for([marked(waxing(3h))], tue + 9h) == 14h
  expect start_for([marked(drying(3h))], tue + 9h) == 16h
}

test "a dip goes back to a spell that's long enough for it" {
  expect start_for([dip(3h + 30m)], wed + 16h, spells: with_lunch) == wed + 8h + 30m
}

test "hours that are refused leave the earlier hours and spare time in force" {
  var shop = shop_with_cloth([dip(20m)], at(wed + 10h))
  shop.set_hours(at(0h), eight_to_four, [])
  shop.set_spare_time(4h)

  touching = [Spell { opens: 8h, closes: 12h }, Spell { opens: 12h, closes: 16h }]
  expect shop.set_hours(at(0h), [], []) fails :no_spells
  expect shop.set_hours(at(0h), [Spell { opens: 8h, closes: 8h }], []) fails :empty_spell
  expect shop.set_hours(at(0h), touching, []) fails :spells_out_of_order
  expect shop.set_hours(at(0h), eight_to_four[..2].reversed(), []) fails :spells_out_of_order
  expect shop.set_hours(
    at(0h),
    [Spell { opens: sun, closes: a_week }],
    [],
  ) fails :spell_outside_week
  expect shop.set_hours(at(0h), with_lunch, [
    Holiday { begins: at(tue), ends: at(tue) },
  ]) fails :empty_holiday
  expect shop.set_spare_time(-1us) fails :negative_spare_time
  expect listed_start(shop) == at(tue + 13h + 40m)
}

test "new hours replace the old ones, holidays and all" {
  var shop = shop_with_cloth([waxing(4h)], at(wed))
  shop.set_hours(at(0h), with_lunch, [Holiday { begins: at(tue), ends: at(wed) }])
  expect listed_start(shop) == at(11h)
  shop.set_hours(at(1h), eight_to_four, [])
  expect listed_start(shop) == at(tue + 13h)
}

test "the longest steps and holidays are planned at once" {
  ages = no_deadline - at(0h)
  action = each(Action.wax, :dip(0), :dry, :boil)
  endless = Holiday { begins: at(sun), ends: no_deadline }
  expect start_for([Step { action, takes: ages * 2 }], ages - 1us) == -ages
  expect start_for([Step { action, takes: 1h }], ages - 1us, [endless]) == sat + 15h

  // With no deadline, neither makes any difference.
  expect start_for([Step { action, takes: ages * 2 }], ages) == ages
  expect start_for([Step { action, takes: 1h }], ages, [endless]) == ages
}
