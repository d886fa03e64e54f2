// The workshops that the other tests begin with, and ways to read their lists.

import ../batching { Dips }
import ../batik { Workshop }
import ../jobs { Job }
import ../lists { WorkLists }
import ../samples { at, eight_to_four, indigo_dye }
import ../week { Spell }

// Returns a shop whose dye 0 is indigo. It has no cloths, and no hours yet.
pub fn indigo_shop() -> Workshop {
  var shop = Workshop.new()
  _ = shop.add_dye(indigo_dye)
  shop
}

// Returns the same shop, with hours.
pub fn open_shop(spells: [Spell] = eight_to_four) -> Workshop {
  var shop = indigo_shop()
  shop.set_hours(at(0h), spells, [])
  shop
}

pub fn numbers(jobs: [Job]) -> List<Int> { jobs.map(job => job.cloth) }

// Returns the numbers of the cloths for each new bath.
pub fn batches(dips: Dips) -> List<List<Int>> { dips.new_baths.map(batch => numbers(batch)) }
