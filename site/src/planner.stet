// The search for a way to the lamp, by simulated annealing. It revises a design over and over. It
// keeps each change that helps and, less and less often, one that doesn't. It isn't proved to
// find anything, but only to keep plans that can be built from the spare books.
import random { Rng }
import ./book { Book, Placement }
import ./design { Design }
import ./goal { Goal }
import ./laws { was_built_safely }
import ./revise { revise }
import ./tower { Tower }

pub const trials_per_plan = 30_000

// How bad a change is still likely to be kept, in millimeters, at the start and at the end.
const first_heat = 22.0
const last_heat = 0.5

data Candidate { design: Design, plan: List<Placement>, cost: F64 }

// The plan's books are spare ones, keep out of the lamp, and can be put on the tower in this order.
pub spec fn is_workable(plan: [Placement], placed: [Placement], spare: [Book], goal: Goal) -> Bool {
  was_built_safely(placed + plan)
    and every next in plan { spare.has(next.book) and goal.leaves_room_for(next) }
}

// `tower` is the planner's own copy, on which it tries plans out.
pub type Planner {
  pub readonly tower: Tower,
  pub readonly spare: List<Book>,
  pub readonly goal: Goal,
  rng: Rng,
  current: Candidate,
  best: Candidate,
  trials: Int = 0,
}
  claim is_workable(@best.plan, @tower.placed, @spare, @goal)
  claim @best.design.is_made_of(@spare) and @current.design.is_made_of(@spare)
  claim every method {
    @tower.placed == old @tower.placed and @spare == old @spare and @goal == old @goal
  }

pub fn Planner.new(tower: Tower, spare: List<Book>, goal: Goal, seed: Int) -> Planner {
  claim result.tower.placed == tower.placed and result.spare == spare and result.goal == goal

  design = Design { base: tower.placed.size }
  current = Candidate { design, plan: [], cost: cost([], goal) }

  // A plan is only worth building if it gets nearer than the tower already is.
  best = Candidate { ..current, cost: least_shortfall(tower.placed, goal) }
  Planner { tower, spare, goal, rng: random.new(seed), current, best }
}

pub fn Planner.is_done(self) -> Bool { @trials == trials_per_plan }

// The best plan so far. It's empty if nothing has been found that gets any nearer.
pub fn Planner.plan(self) -> List<Placement> {
  claim is_workable(result, @tower.placed, @spare, @goal)

  @best.plan
}

// The search is done a little at a time, so that the page can go on drawing.
pub fn Planner.think(edit self, trials: Int) {
  for _ in 0..min(trials, trials_per_plan - @trials) {
    @try_revision()
    @trials += 1
    if @is_done() { @put_off_counterweights() }
  }
}

fn Planner.try_revision(edit self) {
  var design = copy @current.design
  revise(edit design, @spare, edit @rng)
  revised = @assess(design)
  heat = first_heat * (last_heat / first_heat).pow(F64(@trials) / F64(trials_per_plan))
  tolerance = -heat * (1.0 - @rng.float()).ln()
  if revised.cost > @current.cost + tolerance or not @can_build(revised.plan) { return }
  if revised.cost < @best.cost { @best = revised }
  @current = revised
}

// Builds each book of the arm as soon as it can be, so that a counterweight comes just before the
// reach that needs it.
fn Planner.put_off_counterweights(edit self) {
  for start in @goal.arm(@best.plan, @best.design.base) {
    for at in reverse 1..=start {
      var design = copy @best.design
      if not design.hasten(at) { break }
      sooner = @assess(design)
      if sooner.cost > @best.cost + 0.01 or not @can_build(sooner.plan) { break }
      @best = sooner
    }
  }
}

fn Planner.assess(self, take design: Design) -> Candidate {
  claim if (old design).is_made_of(@spare) {
    result.design.is_made_of(@spare) and every next in result.plan { @spare.has(next.book) }
  }

  plan = design.lay_out(@tower)
  Candidate { cost: cost(plan, @goal), design, plan }
}

fn Planner.can_build(edit self, plan: [Placement]) -> Bool {
  claim if result {
    was_built_safely(@tower.placed + plan) and every next in plan { @goal.leaves_room_for(next) }
  }

  plan.all(placed => @goal.leaves_room_for(placed)) and try_out(edit @tower, plan)
}

// Builds as much of the plan as the tower accepts, and takes it down again.
fn try_out(edit tower: Tower, plan: [Placement]) -> Bool {
  claim tower.placed == old tower.placed
  claim if result { was_built_safely(tower.placed + plan) }

  var count = 0
  while count < plan.size and tower.place(plan[count]) is none {
    invariant 0 <= count <= plan.size and tower.placed == old tower.placed + plan[..count]

    count += 1
  }

  prove if count == plan.size { was_built_safely(old tower.placed + plan) }
  for taken in 0..count {
    invariant tower.placed == old tower.placed + plan[..count - taken]

    _ = tower.take_back()
  }

  count == plan.size
}

// How far a plan falls short, with a little added for each book that it spends. What's already
// built is left out, so that a new branch is rewarded for growing even before it passes an old one.
fn cost(plan: [Placement], goal: Goal) -> F64 { least_shortfall(plan, goal) + plan.sum(price) }

fn least_shortfall(books: [Placement], goal: Goal) -> F64 {
  var least = 1e9
  for placed in books { least = min(least, shortfall(placed, goal)) }
  least
}

// A thin book on end is dear, or every tower would be a few bare stilts.
fn price(placed: Placement) -> F64 {
  if placed.pose == :flat {
    0.6
  } else {
    0.22 * F64(placed.book.length) / F64(placed.book.thickness)
  }
}

// Height that's still to be gained counts for less than reach, since it's far easier to come by.
// Otherwise the search would rush upward on stilts that can't carry an arm. Height above the lamp
// counts in full, since no later book can undo it.
fn shortfall(placed: Placement, goal: Goal) -> F64 {
  if goal.is_touched_by(placed) { return 0.0 }
  (across, up) = goal.offset_from(placed)
  discount = if up > 0 { 0.12 } else { 1.0 }
  (F64(across * across) + discount * F64(up) * F64(up)).sqrt()
}
