// Compares the library with the slow calendar, for one cloth and for every few minutes of a
// fortnight. The full model seldom gets as far as a week's end or a holiday.

import random
import ./calendar { Calendar, random_hours }
import ./shops { indigo_shop, listed_start }
import ../batik { Workshop }
import ../cloth { Action, Step, no_deadline }
import ../samples { a_week, at, marked, waxing }

fn shop_keeping(calendar: Calendar) -> Workshop {
  var shop = indigo_shop()
  shop.set_hours(calendar.week_begins, calendar.spells, calendar.holidays)
  shop.set_spare_time(calendar.spare_time)
  shop
}

// Returns a multiple of 5 minutes, or now and then a microsecond more or less.
fn random_time(edit rng: random.Rng, most: Duration) -> Duration {
  (5m * rng.below(most / 5m + 1) + [0us, 0us, 0us, 1us, -1us][rng.below(5)]).abs()
}

fn random_step(edit rng: random.Rng) -> Step {
  action = [Action.wax, :dip(0), :dry, :boil][rng.below(4)]
  most = [10m, 2h, 12h, 100h][rng.below(4)]
  Step { action, takes: random_time(edit rng, most), is_overnight: rng.below(4) == 0 }
}

// Returns a recipe and when it's due.
fn random_order(edit rng: random.Rng) -> (List<Step>, Moment) {
  recipe = List.filled_by(1 + rng.below(4), _ => random_step(edit rng))
  (recipe, at(random_time(edit rng, a_week * 4) - a_week))
}

// Returns the latest start that the library lists.
fn start_under(calendar: Calendar, recipe: [Step], due: Moment) -> Moment {
  var shop = shop_keeping(calendar)
  _ = shop.add_cloth(recipe, 1000, due)
  expect shop.work_lists(due).dips[0].waiting.is_empty()
  listed_start(shop, now: due)
}

test "a latest start is the last moment from which the slow calendar is in time" (seed: u64) {
  var rng = random.new(seed), calendar = random_hours(edit rng)
  calendar.spare_time = random_time(edit rng, 10h) * rng.below(2)
  for _ in 0..20 {
    (recipe, due) = random_order(edit rng)
    expect start_under(calendar, recipe, due) == calendar.latest_start(recipe, due)
  }
}

test "a crew that's behind by less than the spare time is still on time" (seed: u64) {
  var rng = random.new(seed)
  hours = random_hours(edit rng)
  for _ in 0..20 {
    spare_time = 1us + random_time(edit rng, 10h)
    (recipe, due) = random_order(edit rng)
    start = start_under(Calendar { ..hours, spare_time }, recipe, due)
    used_up = hours.end_of(waxing(spare_time), start)
    expect hours.end_of_all(recipe, used_up - 1us) <= due
  }
}

// Returns the same hours, but with some of the spells closing later.
fn lengthened(edit rng: random.Rng, calendar: Calendar) -> Calendar {
  var spells = copy calendar.spells
  for number, edit spell in spells {
    next_opening = calendar.spells.get(number + 1)?.opens else a_week
    if rng.below(3) == 0 {
      spell.closes += 5m * rng.below((next_opening - spell.closes) / 5m)
    }
  }

  Calendar { ..calendar, spells }
}

test "opening for longer never costs time to a cloth whose steps are marked" (seed: u64) {
  var rng = random.new(seed), shorter = random_hours(edit rng)
  shorter.spare_time = random_time(edit rng, 10h) * rng.below(2)
  longer = lengthened(edit rng, shorter)
  for _ in 0..20 {
    (steps, due) = random_order(edit rng)
    recipe = steps.map(marked)
    start = start_under(shorter, recipe, due)
    expect start_under(longer, recipe, due) >= start

    var shop = shop_keeping(longer)
    _ = shop.add_cloth(recipe, 1000, due)
    expect shop.work_lists(start).waiting_for_opening.is_empty()
  }
}

test "the lists change exactly when a cloth joins or leaves those waiting for opening" (seed: u64) {
  var rng = random.new(seed)
  calendar = random_hours(edit rng)
  var shop = shop_keeping(calendar), dips = List<Step>()
  for _ in 0..=rng.below(3) {
    takes = 5m * rng.below([3, 30, 200][rng.below(3)])
    dips.push(Step { action: :dip(0), takes, is_overnight: rng.below(4) == 0 })
    _ = shop.add_cloth(dips.last_items(1), 1000, no_deadline)
  }

  var lists = shop.work_lists(at(-a_week))
  for tick in 0..2 * (a_week / 5m) {
    now = at(5m * tick - a_week)
    if lists.changes_at is some(change) and change <= now {
      expect change == now and shop.work_lists(now - 1us) == lists
      expect shop.work_lists(now).waiting_for_opening != lists.waiting_for_opening
      lists = shop.work_lists(now)
    }

    for cloth, dip in dips {
      expect lists.waiting_for_opening.any(job => job.cloth == cloth) != calendar.may_dip(dip, now)
    }
  }
}
