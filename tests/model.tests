// Compares the library with a slow model. The model keeps a diary for each cloth and reads its
// answers out of that, and it calls none of the library's code.

import random
import ./calendar { Calendar, random_hours }
import ../batik { Progress, Workshop }
import ../batching { Dips }
import ../cloth { Action, Need, Step, no_deadline }
import ../jobs { Job }
import ../lists { WorkLists }
import ../refusal { Refusal }
import ../samples { at }
import ../vat { Bath, Dye }

type Entry = went_in | finished(Step) | approved | too_pale | withdrawn

// `latest_start` is slow to find, so it's only found again when the steps or the calendar change.
type Piece {
  grams: u32,
  due: Moment,
  to_do: List<Step>,
  latest_start: Moment,
  diary: List<Entry> = [],
  last_tub: Int? = none,
}

// Each bath that's mixed has a `serial` number of its own.
type Tub { serial: Int, mixed_at: Moment, contents: List<u32> = [] }

type Model {
  pieces: List<Piece> = [],
  dyes: List<Dye> = [],
  tubs: Map<Int, Tub> = Map(),
  is_raining: Bool = false,
  calendar: Calendar = Calendar {},
}

fn Piece.finished(self) -> List<Step> {
  @diary.filter_map(entry => if entry is :finished(step) { some(step) } else { none })
}

fn Piece.steps_done(self) -> Int { @diary.count(entry => entry is :finished(_)) }

fn Piece.is_next(self, action: Action) -> Bool { @to_do.first()?.action == action }

fn Piece.is_approved(self) -> Bool {
  for entry in reverse @diary {
    if entry is :approved { return true }
    if entry is :went_in | :too_pale { return false }
    if entry is :finished(step) and step.action is :boil { return false }
  }

  false
}

// The last dip and its drying, if the dyer can now see what they made of the shade.
fn Piece.round_to_judge(self) -> List<Step>? {
  var round = List<Step>()
  for entry in reverse @diary {
    if entry is :went_in { return none }
    :finished(step) = entry else continue
    round.insert(0, step)
    if step.action is :wax | :boil { return none }
    if step.action is :dry { continue }
    return if @is_next(:dry) or @is_next(step.action) { none } else { round }
  }

  none
}

fn Piece.need(self) -> Need {
  if @diary.has(:withdrawn) { return :withdrawn }
  if @diary.last() == :went_in { return :soak }
  must_be_seen = @round_to_judge() is not none or @is_next(:boil)
  if must_be_seen and not @is_approved() { return :judgment }
  next = @to_do.first() else return :nothing
  match next.action {
    :wax => :wax
    :dip(dye) => :dip(dye)
    :dry => :dry
    :boil => :boil
  }
}

fn Piece.progress(self) -> Progress {
  Progress { steps: @finished() + @to_do, done: @steps_done(), need: @need() }
}

fn Model.fresh_bath(self, dye: Int, now: Moment) -> Bath? {
  tub = try @tubs.get(dye)
  if now - tub.mixed_at >= @dyes[dye].stays_fresh { return none }
  Bath {
    strength_left: u32(@dyes[dye].strength - tub.contents.sum()),
    stale_at: tub.mixed_at + @dyes[dye].stays_fresh,
  }
}

// How many grams a dye's bath can still take.
fn Model.room(self, dye: Int, now: Moment) -> Int { @fresh_bath(dye, now)?.strength_left else 0 }

fn Model.jobs(self, need: Need) -> List<Job> { @all_jobs().filter(job => job.need == need) }

fn Model.all_jobs(self) -> List<Job> {
  var jobs = List<Job>()
  for cloth, piece in @pieces {
    (need, latest_start) = (piece.need(), piece.latest_start)
    job = Job { cloth, step: piece.steps_done(), need, grams: piece.grams, latest_start }
    jobs.insert(jobs.count(earlier => earlier.latest_start <= latest_start), job)
  }

  jobs
}

fn Model.waits_for_opening(self, job: Job, now: Moment) -> Bool {
  job.need is :dip(_) and not @calendar.may_dip(@pieces[job.cloth].to_do[0], now)
}

fn Model.set_calendar(edit self, take calendar: Calendar) {
  for edit piece in @pieces {
    piece.latest_start = calendar.latest_start(piece.to_do, piece.due)
  }

  @calendar = calendar
}

fn total(jobs: [Job]) -> Int { jobs.sum(job => Int(job.grams)) }

fn load(edit ready: List<Job>, room: Int) -> List<Job> {
  var batch = List<Job>()
  while ready.find_where(job => total(batch) + job.grams <= room) is some(position) {
    batch.push(ready.remove(position))
  }

  batch
}

// Loads a bath by urgency, unless that leaves it scant and a cloth that was shut out can go first.
// In that case it notes when each cloth that's left out, and would fit by itself, would object.
fn load_well(
  edit ready: List<Job>,
  edit objections: List<Moment>,
  room: Int,
  dye: Dye,
  now: Moment,
) -> List<Job> {
  var shut_out = copy ready
  dyed = dye.strength - room + total(load(edit shut_out, room))
  if dyed >= dye.worth_mixing or dyed > dye.strength - dyed { return load(edit ready, room) }
  first = shut_out.first_where(job => job.grams <= room) else return load(edit ready, room)

  var others = ready.filter(job => job != first)
  _ = load(edit others, room - first.grams)
  objectors = others.filter(job => job.grams <= room)
  if objectors.any(job => now >= job.latest_start) { return load(edit ready, room) }

  objections.extend(objectors.map(job => job.latest_start))
  batch = ready.filter(job => not others.has(job))
  ready = others
  batch
}

fn Model.dips(self, dye: Int, now: Moment) -> Dips {
  var waiting = @jobs(:dip(dye)).filter(job => not @waits_for_opening(job, now))
  var new_baths = List<List<Job>>(), objections = List<Moment>()
  into_fresh_bath = load_well(edit waiting, edit objections, @room(dye, now), @dyes[dye], now)
  while not waiting.is_empty() {
    is_late = waiting.any(job => now >= job.latest_start)
    if not is_late and total(waiting) < @dyes[dye].worth_mixing { break }
    new_baths.push(load_well(edit waiting, edit objections, @dyes[dye].strength, @dyes[dye], now))
  }

  Dips { into_fresh_bath, new_baths, waiting, reordered_until: objections.min() }
}

// This leaves out `changes_at`, which the test checks by asking again at that time.
fn Model.lists(self, now: Moment) -> WorkLists {
  WorkLists {
    wax: @jobs(:wax),
    dips: List.filled_by(@dyes.size, dye => @dips(dye, now)),
    soak: @jobs(:soak),
    dry: if @is_raining { [] } else { @jobs(:dry) },
    judge: @jobs(:judgment),
    boil: @jobs(:boil),
    waiting_for_sun: if @is_raining { @jobs(:dry) } else { [] },
    waiting_for_opening: @all_jobs().filter(job => @waits_for_opening(job, now)),
    changes_at: none,
  }
}

// A bath that has been poured away is no longer among the tubs.
fn Model.take_out(edit self, piece: Piece) {
  for _, edit tub in @tubs {
    if piece.last_tub != tub.serial { continue }
    position = tub.contents.find(piece.grams) else panic("the piece went into this tub")
    _ = tub.contents.remove(position)
  }
}

type Report = immerse | finish(Int) | approve | add_dips(u8) | withdraw(Bool)

// Returns why the report is refused, or none if it's accepted.
fn Model.hear(edit self, cloth: Int, report: Report, now: Moment) -> Refusal? {
  var piece = @pieces[cloth]
  if piece.need() is :withdrawn { return :already_withdrawn }
  match report {
    :immerse => {
      if piece.need() is :judgment { return :not_approved }
      :dip(dye) = piece.need() else return :out_of_order
      if @fresh_bath(dye, now) is none { return :no_fresh_bath }
      if piece.grams > @room(dye, now) { return :bath_too_weak }
      if edit @tubs.get(dye) is some(tub) { tub.contents.push(piece.grams) }
      piece.last_tub = @tubs[dye].serial
      piece.diary.push(:went_in)
    }
    :finish(step) => {
      if step != piece.steps_done() or piece.to_do.is_empty() { return :out_of_order }
      if piece.need() is :judgment { return :not_approved }
      if piece.need() is :dip(_) { return :not_immersed }
      piece.diary.push(:finished(piece.to_do.remove(0)))
    }
    :approve => {
      if piece.need() is not :judgment { return :nothing_to_judge }
      piece.diary.push(:approved)
    }
    :add_dips(count) => {
      if count == 0 { return :no_dips }
      round = piece.round_to_judge() else return :nothing_to_judge
      for _ in 0..count { piece.to_do = round + piece.to_do }
      piece.diary.push(:too_pale)
    }
    :withdraw(was_kept_out) => {
      if piece.need() is :nothing { return :already_finished }
      if was_kept_out and piece.need() is :soak { @take_out(piece) }
      piece.diary.push(:withdrawn)
    }
  }

  piece.latest_start = @calendar.latest_start(piece.to_do, piece.due)
  @pieces[cloth] = piece
  none
}

fn refusal_of(edit shop: Workshop, cloth: Int, report: Report, now: Moment) -> Refusal? {
  {
    match report {
      :immerse => shop.immerse(cloth, now)
      :finish(step) => shop.finish_step(cloth, step)
      :approve => shop.approve_shade(cloth)
      :add_dips(count) => shop.add_dips(cloth, count)
      :withdraw(was_kept_out) => shop.withdraw(cloth, was_kept_out)
    }
  } catch refusal {
    return refusal
  }

  none
}

// Weights and times are round numbers, so that they often tie or land exactly on a limit.
fn random_dye(edit rng: random.Rng) -> Dye {
  hundreds = 8 + rng.below(5)
  Dye {
    strength: u32(100 * hundreds),
    worth_mixing: u32(100 * rng.below(hundreds + 1)),
    stays_fresh: 2h * (1 + rng.below(4)),
  }
}

// A recipe favors one dye, so that it often has several dips in it that take different times.
fn random_piece(edit rng: random.Rng, model: Model, now: Moment) -> Piece {
  main = Action.dip(rng.below(model.dyes.size))
  var to_do = List<Step>()
  for _ in 0..=rng.below(6) {
    actions = [Action.wax, main, main, :dip(rng.below(model.dyes.size)), :dry, :dry, :boil]
    takes = [15m, 15m, 5m][rng.below(3)] * rng.below(9)
    is_overnight = rng.below(4) == 0
    to_do.push(Step { action: actions[rng.below(actions.size)], takes, is_overnight })
  }

  due = if rng.below(5) == 0 { no_deadline } else { now + 15m * rng.below(100) }
  latest_start = model.calendar.latest_start(to_do, due)
  Piece { grams: u32(100 + 100 * rng.below(8)), due, to_do, latest_start }
}

fn random_report(edit rng: random.Rng, piece: Piece, withdraws: Bool) -> Report {
  if withdraws and rng.below(if piece.need() is :soak { 4 } else { 30 }) == 0 {
    return :withdraw(rng.below(3) > 0)
  }

  match rng.below(8) {
    0 | 1 => :immerse
    2 | 3 | 4 => :finish(piece.steps_done())
    5 => :finish(piece.steps_done() + rng.below(7) - 3)
    6 => :approve
    else => :add_dips(u8(rng.below(3)))
  }
}

fn expect_agreement(shop: Workshop, model: Model, now: Moment) {
  for cloth, piece in model.pieces { expect shop.progress(cloth) == piece.progress() }
  for dye in 0..model.dyes.size {
    expect shop.fresh_bath(dye, now) == model.fresh_bath(dye, now)
  }

  lists = shop.work_lists(now)
  expected = model.lists(now)
  expect WorkLists { ..lists, changes_at: none } == expected
  if lists.changes_at is some(change) {
    expect change > now
    expect model.lists(change - 1us) == expected
    expect model.lists(change) != expected
  } else {
    expect model.lists(now + 1000h) == expected
  }
}

test "the library agrees with the model, through days of right and wrong reports" (seed: u64) {
  var rng = random.new(seed), shop = Workshop.new(), model = Model {}, now = at(0h)
  dyes_wanted = 1 + rng.below(6)
  gives_hours = rng.below(2) == 0

  // Withdrawals cut recipes short, so each day is played both with and without them.
  withdraws = each(false, true)

  for turn in 0..300 {
    // Some of the dyes arrive when the work is under way.
    if model.dyes.is_empty() or (model.dyes.size < dyes_wanted and rng.below(8) == 0) {
      dye = random_dye(edit rng)
      expect shop.add_dye(dye) == model.dyes.size
      model.dyes.push(dye)
    }

    match rng.below(16) {
      0 => {
        piece = random_piece(edit rng, model, now)
        expect shop.add_cloth(piece.to_do, piece.grams, piece.due) == model.pieces.size
        model.pieces.push(piece)
      }
      1 => {
        dye = rng.below(model.dyes.size)
        shop.mix_bath(dye, now)
        model.tubs[dye] = Tub { serial: turn, mixed_at: now }
      }
      2 => {
        model.is_raining = not model.is_raining
        shop.set_raining(model.is_raining)
      }
      3 | 4 => now += 15m * (rng.below(12) - 1)  // Now and then the clock is set back.
      5 if rng.below(4) == 0 => {
        spare_time = 15m * rng.below(12)
        shop.set_spare_time(spare_time)
        model.set_calendar(Calendar { ..model.calendar, spare_time })
      }
      6 if gives_hours and rng.below(4) == 0 => {
        hours = random_hours(edit rng)
        shop.set_hours(hours.week_begins, hours.spells, hours.holidays)
        model.set_calendar(Calendar { ..hours, spare_time: model.calendar.spare_time })
      }
      else => {
        if model.pieces.is_empty() { continue }
        cloth = rng.below(model.pieces.size)
        report = random_report(edit rng, model.pieces[cloth], withdraws)
        expect refusal_of(edit shop, cloth, report, now) == model.hear(cloth, report, now)
      }
    }

    expect_agreement(shop, model, now)
  }
}

// Those days seldom have many cloths ready at once beside a bath that's only a little used.
test "it agrees on who gives way in a bath that's partly used" (seed: u64) {
  var rng = random.new(seed)
  for _ in 0..20 {
    var shop = Workshop.new(), model = Model { dyes: [random_dye(edit rng)] }
    _ = shop.add_dye(model.dyes[0])
    for _ in 0..2 + rng.below(6) {
      grams = u32(50 + 50 * rng.below(16))
      due = if rng.below(5) == 0 { no_deadline } else { at(15m * rng.below(8)) }
      to_do = [Step { action: :dip(0), takes: 0s }]
      _ = shop.add_cloth(to_do, grams, due)
      model.pieces.push(Piece { grams, due, to_do, latest_start: due })
    }

    shop.mix_bath(0, at(0h))
    model.tubs[0] = Tub { serial: 0, mixed_at: at(0h) }
    expect refusal_of(edit shop, 0, :immerse, at(0h)) == model.hear(0, :immerse, at(0h))
    for quarter in 0..8 { expect_agreement(shop, model, at(15m * quarter)) }
  }
}
