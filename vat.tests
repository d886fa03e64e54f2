import ./samples { at, indigo_dye }

test "a bath takes cloth until its strength is used up" {
  var vat = Vat.new(indigo_dye)
  vat.mix(at(0h))
  vat.admit(0, 600, at(0h))
  expect vat.admit(1, 401, at(0h)) fails :bath_too_weak
  vat.admit(2, 400, at(0h))
  expect vat.admit(3, 1, at(0h)) fails :bath_too_weak
}

test "a bath is fresh from when it's mixed until its time is up" {
  var vat = Vat.new(indigo_dye)
  expect vat.admit(0, 1, at(0h)) fails :no_fresh_bath
  vat.mix(at(1h))
  vat.admit(0, 1, at(5h - 1us))
  expect vat.admit(1, 1, at(5h)) fails :no_fresh_bath
}

test "a new bath gains nothing from the old one" {
  var vat = Vat.new(indigo_dye)
  vat.mix(at(0h))
  vat.admit(0, 100, at(0h))
  vat.mix(at(1h))
  expect vat.bath == Bath { strength_left: 1000, stale_at: at(5h) }
}

expect Vat.new(Dye { ..indigo_dye, strength: 0, worth_mixing: 0 }) fails :unusable_dye
expect Vat.new(Dye { ..indigo_dye, worth_mixing: 1001 }) fails :unusable_dye
expect Vat.new(Dye { ..indigo_dye, stays_fresh: 0s }) fails :unusable_dye
expect Vat.new(Dye { strength: 1, worth_mixing: 1, stays_fresh: 1us }) succeeds
