// The lists near closing, in a shop that's open from 08:00 to 16:00, Monday to Saturday.

import ./shops { batches, numbers, open_shop }
import ../batik { Workshop }
import ../cloth { no_deadline }
import ../samples {
  a_week, at, boil, dip, dry, drying, fri, longer_saturday, marked, sat, soga, soga_dye, sun, tue,
  wax, wed, with_lunch,
}
import ../vat { Bath }

// Writes the cloths' numbers as "fresh bath | new baths | waiting | waiting for opening", and says
// when the lists next change.
fn outline(shop: Workshop, now: Duration) -> (Text, Duration?) {
  lists = shop.work_lists(at(now))
  dips = lists.dips[0]
  columns = [
    spaced(numbers(dips.into_fresh_bath)),
    batches(dips).map(batch => spaced(batch)).join(", "),
    spaced(numbers(dips.waiting)),
    spaced(numbers(lists.waiting_for_opening)),
  ]

  (columns.join("|"), lists.changes_at.map(change => change - at(0h)))
}

fn spaced(cloths: [Int]) -> Text { cloths.map(cloth => "{cloth}").join(" ") }

test "a cloth waits for company, then gets a bath, and then waits for opening" {
  var shop = open_shop()
  _ = shop.add_cloth([dip(20m), drying(90m)], 300, at(wed + 8h))
  expect outline(shop, tue + 15h) == ("||0|", tue + 15h + 40m)
  expect outline(shop, tue + 15h + 41m) == ("|0||", tue + 15h + 55m)
  expect outline(shop, tue + 15h + 55m) == ("|||0", wed + 8h)

  // The shop may work late all the same.
  shop.mix_bath(0, at(tue + 20h))
  shop.immerse(0, at(tue + 20h))
}

test "a cloth stops waiting for company while there's spare time before closing" {
  var shop = open_shop()
  shop.set_spare_time(2h)
  _ = shop.add_cloth([dip(20m), drying(12h)], 300, at(wed + 10h))
  expect outline(shop, tue + 13h + 39m) == ("||0|", tue + 13h + 40m)
  expect outline(shop, tue + 13h + 40m) == ("|0||", tue + 15h + 55m)
}

test "a cloth that's waiting for opening counts toward no batch" {
  var shop = open_shop()
  for takes in [20m, 2h] { _ = shop.add_cloth([dip(takes)], 400, no_deadline) }
  expect outline(shop, sat + 14h) == ("|0 1||", sat + 14h + 15m)
  expect outline(shop, sat + 14h + 15m) == ("||0|1", sat + 15h + 55m)
  expect outline(shop, sat + 15h + 55m) == ("|||0 1", a_week + 8h)
  expect outline(shop, a_week + 8h).0 == "|0 1||"
}

test "an overnight dip may go in until 15 minutes after closing" {
  var shop = open_shop()
  _ = shop.add_cloth([dip(12h)], 700, at(wed + 12h))
  expect outline(shop, tue + 16h + 14m) == ("|0||", tue + 16h + 15m)
  expect outline(shop, tue + 16h + 15m) == ("|||0", wed + 8h)
}

test "a marked soak is still listed on Monday when Saturday becomes long enough for it" {
  var shop = open_shop(longer_saturday)
  _ = shop.add_cloth([marked(dip(9h))], 700, at(fri + 16h))
  expect outline(shop, 8h) == ("|0||", 16h + 15m)
}

test "an unmarked soak waits for the one spell that's long enough for it" {
  var shop = open_shop(longer_saturday)
  _ = shop.add_cloth([dip(9h)], 700, at(fri + 16h))
  expect outline(shop, 8h) == ("|||0", sat + 8h)
}

test "a marked dip may go in until 15 minutes after closing, however short it is" {
  var shop = open_shop()
  _ = shop.add_cloth([marked(dip(2h))], 700, no_deadline)
  expect outline(shop, 16h + 14m) == ("|0||", 16h + 15m)
  expect outline(shop, 16h + 15m) == ("|||0", tue + 8h)
}

test "the lists don't change for a spell that's too short for the dip" {
  var shop = open_shop(with_lunch)
  _ = shop.add_cloth([dip(3h + 30m)], 700, at(wed + 16h))
  expect outline(shop, tue + 8h + 45m) == ("|||0", wed + 8h)
}

test "a cloth that's waiting for opening stays out of a fresh bath, which goes stale overnight" {
  var shop = open_shop()
  _ = shop.add_cloth([dip(20m)], 100, no_deadline)
  shop.mix_bath(0, at(15h))
  expect outline(shop, 15h) == ("0|||", 15h + 55m)
  expect outline(shop, 16h) == ("|||0", tue + 8h)
  expect outline(shop, tue + 8h).0 == "||0|"
}

// Cloth 0 is a light scarf, and cloth 1 a heavy kain that's less urgent and has a longer dip.
fn shop_with_scarf_and_kain() -> Workshop {
  var shop = open_shop()
  _ = shop.add_cloth([dip(20m)], 100, at(wed + 16h))
  _ = shop.add_cloth([dip(2h)], 950, at(fri + 16h))
  shop.mix_bath(0, at(14h))
  shop
}

test "a light cloth that gave way gets the bath once the heavy one is waiting for opening" {
  shop = shop_with_scarf_and_kain()
  expect outline(shop, 14h + 14m) == ("1||0|", 14h + 15m)
  expect outline(shop, 14h + 15m) == ("0|||1", 15h + 55m)
}

test "it also gets the bath if the heavy one is withdrawn as kept out" {
  var shop = shop_with_scarf_and_kain()
  shop.immerse(1, at(14h + 5m))
  expect shop.fresh_bath(0, at(14h + 5m))?.strength_left == 50
  expect outline(shop, 14h + 5m).0 == "||0|"

  shop.withdraw(1, was_kept_out: true)
  expect shop.fresh_bath(0, at(14h + 6m)) == Bath { strength_left: 1000, stale_at: at(18h) }
  expect outline(shop, 14h + 6m) == ("0|||", 15h + 55m)
}

test "a bath that's mixed too late for its dips has no cloth listed, but still accepts one" {
  var shop = open_shop()
  for _ in 0..2 { _ = shop.add_cloth([dip(2h)], 400, no_deadline) }
  expect outline(shop, 14h + 14m).0 == "|0 1||"

  shop.mix_bath(0, at(14h + 16m))
  expect outline(shop, 14h + 16m) == ("|||0 1", tue + 8h)
  shop.immerse(0, at(14h + 16m))
  expect outline(shop, tue + 8h).0 == "||1|"
}

test "all dyes share the list, with the most urgent cloth first" {
  var shop = open_shop()
  _ = shop.add_dye(soga_dye)
  for (step, due) in [(dip(20m), sat), (soga, wed), (dip(20m), tue), (soga, sat)] {
    _ = shop.add_cloth([step], 100, at(due))
  }

  expect outline(shop, sun) == ("|||2 1 0 3", a_week + 8h)
}

test "the other lists keep their cloths at any hour" {
  var shop = open_shop()
  for step in [wax, dry, boil, boil, dip(20m)] { _ = shop.add_cloth([step], 100, at(wed)) }
  shop.approve_shade(3)
  shop.mix_bath(0, at(9h))
  shop.immerse(4, at(9h))
  expect shop.work_lists(at(sun)) == shop.work_lists(at(9h))
  expect shop.work_lists(at(sun)).changes_at is none
}
