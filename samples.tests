// Steps that the other tests build their recipes from.

import ./cloth { Step }

pub const wax = Step { action: :wax, takes: 2h }
pub const dry = Step { action: :dry, takes: 1h }
pub const boil = Step { action: :boil, takes: 30m }
pub const indigo = Step { action: :dip(0), takes: 15m }
pub const soga = Step { action: :dip(1), takes: 20m }
