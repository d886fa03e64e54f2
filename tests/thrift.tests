// The claims are about one set of lists. A shop asks again after each report, so this looks at what
// has really gone into each bath by the time that the lists have nothing more for it.

import random
import ../batik { Workshop }
import ../jobs { Job }
import ../samples { at, indigo }
import ../vat { Dye }

// Puts in one cloth at a time, in any order, for as long as the lists have one for the fresh bath.
fn use_the_bath(edit shop: Workshop, edit rng: random.Rng, now: Moment) -> List<Job> {
  var contents = List<Job>()
  while rng.choice(shop.work_lists(now).dips[0].into_fresh_bath) is some(job) {
    shop.immerse(job.cloth, now)
    contents.push(job)
  }

  contents
}

test "a shop that follows the lists mixes no bath for a little cloth that could wait" (seed: u64) {
  var rng = random.new(seed), shop = Workshop.new(), now = at(0h)
  dye = Dye { strength: 1000, worth_mixing: u32(50 * rng.below(21)), stays_fresh: 1h }
  _ = shop.add_dye(dye)

  for _ in 0..30 {
    for _ in 0..rng.below(5) {
      _ = shop.add_cloth([indigo], u32(50 + 50 * rng.below(20)), now + 15m * rng.below(20))
    }

    _ = use_the_bath(edit shop, edit rng, now)
    while not shop.work_lists(now).dips[0].new_baths.is_empty() {
      shop.mix_bath(0, now)
      contents = use_the_bath(edit shop, edit rng, now)
      grams = contents.sum(job => Int(job.grams))
      expect grams >= dye.worth_mixing
        or grams > 500
        or contents.any(job => job.latest_start <= now)
    }

    now += 15m * rng.below(6)
  }
}
