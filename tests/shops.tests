// The workshops that the other tests begin with, and ways to read their lists.

import ../batching { Dips }
import ../batik { Workshop }
import ../jobs { Job }
import ../samples { at, eight_to_four, indigo_dye }
import ../time_limits { earliest }
import ../week { Spell }

// Returns a shop whose dye 0 is indigo. It has no cloths, and no hours yet.
pub fn indigo_shop() -> Workshop {
  var shop = Workshop.new()
  _ = shop.add_dye(indigo_dye)
  shop
}

// Returns the same shop, with hours.
pub fn open_shop(spells: [Spell] = eight_to_four) -> Workshop {
  var shop = indigo_shop()
  shop.set_hours(at(0h), spells, [])
  shop
}

pub fn numbers(jobs: [Job]) -> List<Int> { jobs.map(job => job.cloth) }

// Returns the numbers of the cloths for each new bath.
pub fn batches(dips: Dips) -> List<List<Int>> { dips.new_baths.map(batch => numbers(batch)) }

// Returns the latest start that's listed for a shop's only cloth. The cloth has to need waxing,
// drying, the dyer, or a dip in dye 0 while that has no fresh bath.
pub fn listed_start(shop: Workshop, now: Moment = earliest) -> Moment {
  lists = shop.work_lists(now)
  ready = lists.dips[0].new_baths.join([]) + lists.dips[0].waiting + lists.waiting_for_opening
  jobs = lists.wax + lists.dry + lists.judge + ready
  expect jobs.size == 1
  jobs[0].latest_start
}
