// A dye, and the bath that was last mixed from it.

import ./refusal { Refusal }

// How a dye's baths behave. Weights are in grams of dry cloth.
pub data Dye {
  // How much cloth one bath can dye.
  strength: u32,
  // How much cloth has to be ready to justify mixing a bath. It's at most `strength`.
  worth_mixing: u32,
  // How long after it's mixed a bath goes stale.
  stays_fresh: Duration,
}

pub data Bath { strength_left: u32, stale_at: Moment }

pub type Vat {
  pub readonly dye: Dye,
  pub readonly bath: Bath? = none,
  // What this bath was charged for each cloth's latest dip in it, by the cloth's number.
  pub readonly charges: Map<Int, u32> = Map(),
}
  claim if @bath is some(bath) { bath.strength_left <= @dye.strength }
  claim @bath is not none or @charges.is_empty()
  // Even if every charge were given back, the bath would be no stronger than when it was mixed.
  claim if @bath is some(bath) {
    bath.strength_left + @charges.values().sum() <= @dye.strength
  }
  claim every method { @dye == old @dye }

pub fn Vat.new(dye: Dye) -> Vat fails Refusal {
  claim succeeds == dye.is_usable()
  claim if succeeds {
    result.dye == dye and result.bath is none and result.charges.is_empty()
  }

  if dye.strength == 0 or dye.worth_mixing > dye.strength or dye.stays_fresh <= 0s {
    fail :unusable_dye
  }

  Vat { dye }
}

pub fn Vat.fresh_bath(self, now: Moment) -> Bath? {
  claim result == if @bath is some(bath) and now < bath.stale_at { @bath } else { none }

  bath = try @bath
  if now >= bath.stale_at { none } else { bath }
}

// Pours away whatever is left of the last bath.
pub fn Vat.mix(edit self, now: Moment) {
  @bath = Bath { strength_left: @dye.strength, stale_at: now + @dye.stays_fresh }
  @charges.clear()
}

pub fn Vat.admit(edit self, cloth: Int, grams: u32, now: Moment) fails Refusal {
  claim succeeds
    == (old @bath is some(bath) and now < bath.stale_at and grams <= bath.strength_left)

  claim if succeeds {
    @has_admitted(old self, cloth, grams, now)
  } else {
    identical(self, old self)
  }

  bath = @fresh_bath(now) else fail :no_fresh_bath
  if grams > bath.strength_left { fail :bath_too_weak }
  @bath = Bath { ..bath, strength_left: bath.strength_left - grams }
  @charges[cloth] = grams
}

// Gives back what a cloth's latest dip took from the bath. A bath that was mixed since then lost
// nothing to it, and so gains nothing.
pub fn Vat.refund(edit self, cloth: Int) {
  claim if (old @charges).get(cloth) is some(grams) {
    @has_refunded(old self, cloth, grams)
  } else {
    identical(self, old self)
  }

  if @bath is some(bath) and @charges.swap_remove(cloth) is some(grams) {
    @bath = Bath { ..bath, strength_left: bath.strength_left + grams }
  }
}

// Whether `before` had a fresh bath, and this is that bath with exactly `grams` less strength.
pub spec fn Vat.has_admitted(self, before: Vat, cloth: Int, grams: Int, now: Moment) -> Bool {
  before.bath is some(was)
    and @bath is some(bath)
    and now < was.stale_at
    and bath.stale_at == was.stale_at
    and bath.strength_left + grams == was.strength_left
    and @dye == before.dye
    and @charges.get(cloth) is some(charge)
    and charge == grams
    and every other: Int {
      other == cloth or @charges.get(other) == before.charges.get(other)
    }
}

// Whether this is the bath that `before` had, with exactly `grams` more strength.
pub spec fn Vat.has_refunded(self, before: Vat, cloth: Int, grams: Int) -> Bool {
  before.bath is some(was)
    and @bath is some(bath)
    and bath.stale_at == was.stale_at
    and bath.strength_left == was.strength_left + grams
    and @dye == before.dye
    and not @charges.has(cloth)
    and every other: Int {
      other == cloth or @charges.get(other) == before.charges.get(other)
    }
}

// Whether a bath of this dye could take some cloth, and a full one would be worth mixing.
pub spec fn Dye.is_usable(self) -> Bool {
  @strength > 0 and @stays_fresh > 0s and @worth_mixing <= @strength
}

// Whether there's such a dye, and a new bath of it could take the cloth.
pub spec fn can_take(vats: [Vat], dye: Int, grams: Int) -> Bool {
  0 <= dye < vats.size and grams <= vats[dye].dye.strength
}
