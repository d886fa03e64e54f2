// Cloths that have no deadline.

import ./shops { batches, indigo_shop, numbers, open_shop }
import ../batik { Workshop }
import ../cloth { no_deadline }
import ../samples { at, dip, dry, drying, fri, indigo }

test "the cloth that came first gets the bath, after any that has a deadline" {
  var shop = open_shop()
  shop.set_spare_time(each(0s, 2h))
  _ = shop.add_cloth([dip(20m)], 550, no_deadline)
  _ = shop.add_cloth([dip(20m), dry], 550, no_deadline)
  dips = shop.work_lists(at(9h)).dips[0]
  expect batches(dips) == [[0]] and numbers(dips.waiting) == [1]
  expect dips.new_baths[0][0].latest_start == no_deadline
  expect dips.waiting[0].latest_start == no_deadline

  _ = shop.add_cloth([dip(20m)], 550, at(fri + 16h))
  later = shop.work_lists(at(9h)).dips[0]
  expect batches(later) == [[2], [0]]
  expect numbers(later.waiting) == [1]
}

test "a cloth that's due a microsecond sooner comes first, however little it has to do" {
  var shop = Workshop.new()
  _ = shop.add_cloth([dry, dry], 300, no_deadline)
  _ = shop.add_cloth([drying(0s)], 300, no_deadline - 1us)
  expect numbers(shop.work_lists(at(9h)).dry) == [1, 0]
}

test "a light one still gives way to a heavy one that came later" {
  var shop = open_shop()
  for grams in [u32(100), 950] { _ = shop.add_cloth([dip(20m)], grams, no_deadline) }
  dips = shop.work_lists(at(9h)).dips[0]
  expect batches(dips) == [[1]] and numbers(dips.waiting) == [0]
}

test "a cloth with no deadline waits for company however long that takes" {
  var shop = indigo_shop()
  _ = shop.add_cloth([indigo], 300, no_deadline)
  in_a_century = at(24h * 365 * 100)
  expect shop.work_lists(in_a_century).dips[0].waiting.size == 1
  _ = shop.add_cloth([indigo], 300, no_deadline)
  expect shop.work_lists(in_a_century).dips[0].waiting.is_empty()
}
