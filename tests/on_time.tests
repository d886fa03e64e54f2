// Waiting for a fuller batch must never be what makes a cloth late.

import random
import ./calendar { Calendar, random_hours }
import ../batik { Workshop }
import ../cloth { Action, Step }
import ../jobs { Job }
import ../samples { at, eight_to_four, indigo_dye, soga_dye }
import ../vat { Dye }

// The third dye is only mixed for a full bath, and barely lasts. The fourth is mixed for anything.
const dyes = [
  indigo_dye,
  soga_dye,
  Dye { strength: 800, worth_mixing: 800, stays_fresh: 1us },
  Dye { strength: 2000, worth_mixing: 0, stays_fresh: 1h },
]

type Grams = u32 where 1 <= it <= 800
type Kind = waxing | blue | brown | red | yellow | drying | boiling
type Task { kind: Kind, minutes: u8, is_overnight: Bool }

// `spare_minutes` is how much longer the cloth is given than its steps take.
type Order { first: Task, rest: List<Task>, grams: Grams, spare_minutes: u8 }

table action_of(kind: Kind) -> Action {
  :waxing  => :wax
  :blue    => :dip(0)
  :brown   => :dip(1)
  :red     => :dip(2)
  :yellow  => :dip(3)
  :drying  => :dry
  :boiling => :boil
}

fn step_of(task: Task) -> Step {
  Step {
    action: action_of(task.kind),
    takes: Int(task.minutes) * 1m,
    is_overnight: task.is_overnight,
  }
}

// A workshop with hands enough to begin all that's listed at once, and a dyer who's easy to please.
// It keeps the calendar's hours, but one that `lingers` dips whenever the lists say so.
type Crew {
  shop: Workshop,
  calendar: Calendar,
  lingers: Bool,
  now: Moment,
  busy: Map<Int, Work> = Map(),
}

type Work { step: Int, ends: Moment }

fn Crew.begin(edit self, job: Job) {
  if @busy.has(job.cloth) { return }
  step = @shop.progress(job.cloth).steps[job.step]
  if job.need is :dip(_) { @shop.immerse(job.cloth, @now) }
  ends = if job.need is :dip(_) { @now + step.takes } else { @calendar.end_of(step, @now) }
  @busy[job.cloth] = Work { step: job.step, ends }
}

fn Crew.begin_what_is_listed(edit self) {
  for job in @shop.work_lists(@now).judge { @shop.approve_shade(job.cloth) }

  lists = @shop.work_lists(@now)
  for job in lists.wax + lists.dry + lists.boil { @begin(job) }
  for dye, dips in lists.dips {
    for job in dips.into_fresh_bath { @begin(job) }
    for batch in dips.new_baths {
      @shop.mix_bath(dye, @now)
      for job in batch { @begin(job) }
    }
  }
}

// Returns the next time at which there's something to do, if there is one.
fn Crew.next_event(self) -> Moment? {
  var times = @busy.map((_, work) => work.ends)
  if @shop.work_lists(@now).changes_at is some(change) { times.push(change) }
  event = try times.min()
  if @lingers { event } else { @calendar.end_of(Step { action: :wax, takes: 0s }, event) }
}

// Each of an order's spare minutes lasts for `stretch`, so that its slack can span nights.
fn expect_on_time(
  orders: [Order],
  calendar: Calendar,
  lingers: Bool = false,
  stretch: Duration = 1m,
) {
  opening = calendar.end_of(Step { action: :wax, takes: 0s }, at(0h))
  var crew = Crew { shop: Workshop.new(), calendar, lingers, now: opening }, dues = List<Moment>()
  if not calendar.spells.is_empty() {
    crew.shop.set_hours(calendar.week_begins, calendar.spells, calendar.holidays)
  }

  crew.shop.set_spare_time(calendar.spare_time)
  for dye in dyes { _ = crew.shop.add_dye(dye) }
  for order in orders {
    recipe = [step_of(order.first)] + order.rest.map(step_of)
    due = calendar.end_of_all(recipe, at(0h)) + Int(order.spare_minutes) * stretch
    _ = crew.shop.add_cloth(recipe, order.grams, due)
    dues.push(due)
  }

  loop {
    crew.begin_what_is_listed()
    crew.now = crew.next_event() else break
    for cloth, work in crew.busy {
      if work.ends > crew.now { continue }
      crew.shop.finish_step(cloth, work.step)
      expect calendar.end_of_all([], crew.now) <= dues[cloth]
    }

    now = crew.now
    crew.busy.retain((_, work) => work.ends > now)
  }

  for cloth in 0..orders.size { expect crew.shop.progress(cloth).need == :nothing }
}

test "a crew that follows the lists is never refused, and is never late" (orders: List<Order>) {
  expect_on_time(orders, Calendar {})
}

test "nor is one that keeps hours, and it has the spare time left" (
  orders: List<Order>,
  seed: u64,
) {
  var rng = random.new(seed), calendar = random_hours(edit rng)
  calendar.spare_time = 1h * rng.below(3)
  expect_on_time(orders, calendar, lingers: each(false, true), stretch: each(1m, 25m))
}

test "300 cloths are on time from 8 to 16, though they have days in which to wait for company" {
  var rng = random.new(each(1, 2, 3)), orders = List<Order>()
  for _ in 0..300 {
    tasks = List.filled_by(7, _ => Task {
      kind: Kind.all[rng.below(7)],
      minutes: u8(rng.below(240)),
      is_overnight: rng.below(4) == 0,
    })

    grams = Grams(1 + rng.below(200))
    orders.push(Order {
      first: tasks[0],
      rest: tasks[1..],
      grams,
      spare_minutes: u8(rng.below(256)),
    })
  }

  expect_on_time(orders, Calendar { spells: eight_to_four }, stretch: 75m)
}
