// Cloths that have no deadline.

import ../batik { Workshop }
import ../cloth { Step, no_deadline }
import ../jobs { Job }
import ../samples { at, dry, eight_to_four, fri, indigo_dye }

const dip = Step { action: :dip(0), takes: 20m }

fn open_shop() -> Workshop {
  var shop = Workshop.new()
  _ = shop.add_dye(indigo_dye)
  shop.set_hours(at(0h), eight_to_four, [])
  shop
}

fn numbers(jobs: [Job]) -> List<Int> { jobs.map(job => job.cloth) }

test "the cloth that came first gets the bath, after any that has a deadline" {
  var shop = open_shop()
  shop.set_spare_time(each(0s, 2h))
  _ = shop.add_cloth([dip], 550, no_deadline)
  _ = shop.add_cloth([dip, dry], 550, no_deadline)
  dips = shop.work_lists(at(9h)).dips[0]
  expect dips.new_baths.map(batch => numbers(batch)) == [[0]] and numbers(dips.waiting) == [1]
  expect dips.new_baths[0][0].latest_start == no_deadline
  expect dips.waiting[0].latest_start == no_deadline

  _ = shop.add_cloth([dip], 550, at(fri + 16h))
  later = shop.work_lists(at(9h)).dips[0]
  expect later.new_baths.map(batch => numbers(batch)) == [[2], [0]]
  expect numbers(later.waiting) == [1]
}

test "a cloth that's due a microsecond sooner comes first, however little it has to do" {
  var shop = Workshop.new()
  _ = shop.add_cloth([dry, dry], 300, no_deadline)
  _ = shop.add_cloth([Step { ..dry, takes: 0s }], 300, no_deadline - 1us)
  expect numbers(shop.work_lists(at(9h)).dry) == [1, 0]
}

test "a light one still gives way to a heavy one that came later" {
  var shop = open_shop()
  for grams in [u32(100), 950] { _ = shop.add_cloth([dip], grams, no_deadline) }
  dips = shop.work_lists(at(9h)).dips[0]
  expect dips.new_baths.map(batch => numbers(batch)) == [[1]] and numbers(dips.waiting) == [0]
}
