// The steps, dyes and times that the other tests share.

import ./cloth { Step }
import ./vat { Dye }

pub const wax = Step { action: :wax, takes: 2h }
pub const dry = Step { action: :dry, takes: 1h }
pub const boil = Step { action: :boil, takes: 30m }
pub const indigo = Step { action: :dip(0), takes: 15m }
pub const soga = Step { action: :dip(1), takes: 20m }

pub const indigo_dye = Dye { strength: 1000, worth_mixing: 600, stays_fresh: 4h }
pub const soga_dye = Dye { strength: 800, worth_mixing: 500, stays_fresh: 6h }

pub fn at(since_opening: Duration) -> Moment { Moment.epoch() + since_opening }

pub const next_week = at(168h)
