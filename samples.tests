// The steps, dyes and times that the other tests share.

import ./cloth { Step }
import ./vat { Dye }
import ./week { Spell }

pub const wax = Step { action: :wax, takes: 2h }
pub const dry = Step { action: :dry, takes: 1h }
pub const boil = Step { action: :boil, takes: 30m }
pub const indigo = Step { action: :dip(0), takes: 15m }
pub const soga = Step { action: :dip(1), takes: 20m }

// Returns a dip in dye 0, which is indigo.
pub fn dip(takes: Duration) -> Step { Step { action: :dip(0), takes } }

pub fn waxing(takes: Duration) -> Step { Step { ..wax, takes } }

pub fn drying(takes: Duration) -> Step { Step { ..dry, takes } }

pub fn boiling(takes: Duration) -> Step { Step { ..boil, takes } }

pub fn marked(step: Step) -> Step { Step { ..step, is_overnight: true } }

pub const indigo_dye = Dye { strength: 1000, worth_mixing: 600, stays_fresh: 4h }
pub const soga_dye = Dye { strength: 800, worth_mixing: 500, stays_fresh: 6h }

pub fn at(since_opening: Duration) -> Moment { Moment.epoch() + since_opening }

pub const next_week = at(168h)

// The days of a week that begins on Monday at 00:00, which is `at(0h)`.
pub const mon = 0h
pub const tue = 24h
pub const wed = 48h
pub const thu = 72h
pub const fri = 96h
pub const sat = 120h
pub const sun = 144h
pub const a_week = 168h

// These shops are all closed on Sundays.
pub const eight_to_four = List.filled_by(6, day => spell_on(day, 8h, 16h))

pub const longer_saturday = eight_to_four[..5] + [spell_on(5, 8h, 18h)]

pub const with_lunch =
  [0, 1, 2, 3, 4, 5].flat_map(day => [spell_on(day, 8h, 12h), spell_on(day, 13h, 16h)])

fn spell_on(day: Int, opens: Duration, closes: Duration) -> Spell {
  Spell { opens: 24h * day + opens, closes: 24h * day + closes }
}
