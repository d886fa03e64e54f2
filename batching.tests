import ./samples { at, indigo_dye, next_week }

// A bath of indigo takes 1000 g, is worth mixing for 600 g, and stays fresh for 4 hours.

fn job(grams: u32, latest_start: Moment = next_week) -> Job {
  Job { cloth: 0, step: 0, need: :dip(0), grams, latest_start }
}

fn empty_vat() -> Vat { Vat.new(indigo_dye) }

fn vat_with(strength_left: u32) -> Vat {
  var vat = empty_vat()
  vat.mix(at(0h))
  vat.admit(0, 1000 - strength_left, at(0h))
  vat
}

// Writes a plan by weights, as "fresh bath | new baths | waiting". The cloths are numbered in the
// order given, so that ties are by urgency too.
fn outline(ready: [Job], vat: Vat, now: Moment = at(1h)) -> Text {
  numbered = List.filled_by(ready.size, cloth => Job { ..ready[cloth], cloth })
  dips = gather(numbered, vat, now)
  new_baths = dips.new_baths.map(batch => weights(batch)).join(", ")
  "{weights(dips.into_fresh_bath)} | {new_baths} | {weights(dips.waiting)}"
}

fn weights(jobs: [Job]) -> Text { jobs.map(each => "{each.grams}").join(" ") }

test "a bath is mixed once enough cloth is ready" {
  expect outline([job(300), job(299)], empty_vat()) == " |  | 300 299"
  expect outline([job(300), job(300)], empty_vat()) == " | 300 300 | "
}

test "a cloth at its latest start gets a bath, and the others go in with it" {
  ready = [job(100, at(1h)), job(200)]
  expect outline(ready, empty_vat(), at(1h - 1us)) == " |  | 100 200"
  expect outline(ready, empty_vat(), at(1h)) == " | 100 200 | "
}

test "a fresh bath takes even one small cloth, and a stale one takes none" {
  expect outline([job(50)], vat_with(400), at(4h - 1us)) == "50 |  | "
  expect outline([job(50)], vat_with(400), at(4h)) == " |  | 50"
}

test "a light cloth uses the strength that's too little for a heavy one" {
  expect outline([job(500), job(300), job(100), job(1)], vat_with(400)) == "300 100 |  | 500 1"
}

test "an urgent cloth keeps its place, even if two others would fill the bath better" {
  expect outline([job(700), job(500), job(500)], empty_vat()) == " | 700, 500 500 | "
  expect outline([job(300), job(200), job(200)], vat_with(400)) == "300 |  | 200 200"
}

test "a late cloth that's too heavy for the fresh bath gets a new one" {
  expect outline([job(500, at(0h)), job(300)], vat_with(400)) == "300 | 500 | "
}

test "what doesn't fit in one bath has to justify the next" {
  expect outline(List.filled(3, job(400)), empty_vat()) == " | 400 400 | 400"
  expect outline(List.filled(4, job(400)), empty_vat()) == " | 400 400, 400 400 | "
  expect outline(List.filled(3, job(400, at(0h))), empty_vat()) == " | 400 400, 400 | "
}

test "cloths that can't share a bath don't wait for it to be fuller" {
  expect outline([job(550), job(551)], empty_vat()) == " | 550 | 551"
}

test "a heavy cloth goes first where light ones would leave a bath scant" {
  expect outline([job(1), job(1000)], empty_vat()) == " | 1000 | 1"
  expect outline([job(50), job(100), job(920)], empty_vat()) == " | 50 920 | 100"
  expect outline([job(100), job(960), job(950)], empty_vat()) == " | 960, 950 | 100"
  expect outline([job(100), job(950), job(850)], vat_with(900)) == "850 | 950 | 100"
}

test "light cloths keep a bath that they make worth mixing, or more than half fill" {
  expect outline([job(500), job(950)], empty_vat()) == " | 950 | 500"
  expect outline([job(250), job(251), job(950)], empty_vat()) == " | 250 251, 950 | "
  expect outline([job(101), job(550)], vat_with(600)) == "101 |  | 550"

  cheap = Vat.new(Dye { ..indigo_dye, worth_mixing: 100 })
  expect outline([job(99), job(950)], cheap) == " | 950 | 99"
  expect outline([job(100), job(950)], cheap) == " | 100, 950 | "
}

test "a light cloth takes its place back at its latest start" {
  ready = [job(100, at(2h)), job(950)]
  expect outline(ready, vat_with(1000), at(2h - 1us)) == "950 |  | 100"
  expect outline(ready, vat_with(1000), at(2h)) == "100 | 950 | "
  expect outline([job(50, at(0h)), job(100), job(920)], empty_vat()) == " | 50 920 | 100"
}

test "only a late cloth that the bath could take stops light ones giving way" {
  expect outline([job(701, at(0h)), job(150), job(650)], vat_with(700)) == "650 | 701 150 | "
  expect outline([job(700, at(0h)), job(150), job(650)], vat_with(700)) == "700 | 150 650 | "

  ready = [job(800, at(0h)), job(150, at(0h)), job(650)]
  expect outline(ready, vat_with(700)) == "150 | 800, 650 | "
}

test "a heavy cloth keeps its place past the latest start of one that the bath can't take" {
  ready = [job(800, at(2h)), job(150, at(3h)), job(650)]
  expect gather(ready, vat_with(700), at(1h)).reordered_until == at(3h)
}

test "a dye that's always worth mixing still isn't mixed for nothing" {
  vat = Vat.new(Dye { ..indigo_dye, worth_mixing: 0 })
  expect outline([], vat) == " |  | "
  expect outline([job(1)], vat) == " | 1 | "
}

test "the heaviest cloths don't overflow a total" {
  most = u32.max_value()
  vat = Vat.new(Dye { ..indigo_dye, strength: most, worth_mixing: most })
  expect outline([job(most - 1), job(most), job(1)], vat) == " | {most - 1} 1, {most} | "
}
