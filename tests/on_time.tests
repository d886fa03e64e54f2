// Waiting for a fuller batch must never be what makes a cloth late.

import ../batik { Workshop, no_deadline }
import ../cloth { Action, Step }
import ../jobs { Job }
import ../samples { at, indigo, indigo_dye, soga_dye }
import ../vat { Dye }

// The third dye is only mixed for a full bath, and barely lasts. The fourth is mixed for anything.
const dyes = [
  indigo_dye,
  soga_dye,
  Dye { strength: 800, worth_mixing: 800, stays_fresh: 1us },
  Dye { strength: 2000, worth_mixing: 0, stays_fresh: 1h },
]

type Grams = u32 where 1 <= it <= 800
type Kind = waxing | blue | brown | red | yellow | drying | boiling
type Task { kind: Kind, minutes: u8 }

// `spare_minutes` is how much longer the cloth is given than its steps take.
type Order { first: Task, rest: List<Task>, grams: Grams, spare_minutes: u8 }

table action_of(kind: Kind) -> Action {
  :waxing  => :wax
  :blue    => :dip(0)
  :brown   => :dip(1)
  :red     => :dip(2)
  :yellow  => :dip(3)
  :drying  => :dry
  :boiling => :boil
}

fn step_of(task: Task) -> Step {
  Step { action: action_of(task.kind), takes: Int(task.minutes) * 1m }
}

// A workshop with hands enough to begin all that's listed at once, and a dyer who's easy to please.
type Crew { shop: Workshop, now: Moment, busy: Map<Int, Work> = Map() }
type Work { step: Int, ends: Moment }

fn Crew.begin(edit self, job: Job) {
  if @busy.has(job.cloth) { return }
  if job.need is :dip(_) { @shop.immerse(job.cloth, @now) }
  takes = @shop.progress(job.cloth).steps[job.step].takes
  @busy[job.cloth] = Work { step: job.step, ends: @now + takes }
}

fn Crew.begin_what_is_listed(edit self) {
  for job in @shop.work_lists(@now).judge { @shop.approve_shade(job.cloth) }

  lists = @shop.work_lists(@now)
  for job in lists.wax + lists.dry + lists.boil { @begin(job) }
  for dye, dips in lists.dips {
    for job in dips.into_fresh_bath { @begin(job) }
    for batch in dips.new_baths {
      @shop.mix_bath(dye, @now)
      for job in batch { @begin(job) }
    }
  }
}

// Returns the next time at which there's something to do, if there is one.
fn Crew.next_event(self) -> Moment? {
  var times = @busy.map((_, work) => work.ends)
  if @shop.work_lists(@now).changes_at is some(change) { times.push(change) }
  times.min()
}

test "a crew that follows the lists is never refused, and is never late" (orders: List<Order>) {
  var crew = Crew { shop: Workshop.new(), now: at(0h) }, dues = List<Moment>()
  for dye in dyes { _ = crew.shop.add_dye(dye) }
  for order in orders {
    recipe = [step_of(order.first)] + order.rest.map(step_of)
    due = at(recipe.sum(step => step.takes.seconds()) * 1s + Int(order.spare_minutes) * 1m)
    _ = crew.shop.add_cloth(recipe, order.grams, due)
    dues.push(due)
  }

  loop {
    crew.begin_what_is_listed()
    crew.now = crew.next_event() else break
    for cloth, work in crew.busy {
      if work.ends > crew.now { continue }
      crew.shop.finish_step(cloth, work.step)
      expect crew.now <= dues[cloth]
    }

    now = crew.now
    crew.busy.retain((_, work) => work.ends > now)
  }

  for cloth in 0..orders.size { expect crew.shop.progress(cloth).need == :nothing }
}

test "a cloth with no deadline waits for company however long that takes" {
  var shop = Workshop.new()
  _ = shop.add_dye(indigo_dye)
  _ = shop.add_cloth([indigo], 300, no_deadline)
  in_a_century = at(24h * 365 * 100)
  expect shop.work_lists(in_a_century).dips[0].waiting.size == 1
  _ = shop.add_cloth([indigo], 300, no_deadline)
  expect shop.work_lists(in_a_century).dips[0].waiting.is_empty()
}
