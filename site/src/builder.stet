// The builder, who plans, builds and knows when to stop. It has no clock, so the world sets its
// pace.
import ./book { Book, Placement }
import ./goal { Goal }
import ./limit { Limit, last_look }
import ./planner { Planner }
import ./tower { Tower }

pub type Purpose = reach | rise | counterweight
pub data Step { placement: Placement, purpose: Purpose }

pub type Phase = thinking(Planner) | building(List<Step>) | clearing | reached | stopped(Limit)

// `is_inherited` is true while the tower is one that was built for some earlier lamp.
pub type Builder {
  pub readonly books: List<Book>,
  pub readonly tower: Tower,
  pub readonly goal: Goal,
  pub readonly phase: Phase,
  is_inherited: Bool = false,
  seed: Int,
}

pub fn Builder.new(books: List<Book>, goal: Goal, seed: Int) -> Builder {
  Builder {
    books,
    tower: Tower(),
    goal,
    phase: :thinking(Planner(Tower(), books, goal, seed)),
    seed,
  }
}

pub fn Builder.spare(self) -> List<Book> {
  @books.filter(book => not @tower.placed.any(placed => placed.book.id == book.id))
}

pub fn Builder.is_finished(self) -> Bool { @phase is :reached | :stopped(_) }

// The steps that are still to come, in order.
pub fn Builder.steps(self) -> List<Step> {
  if @phase is :building(steps) { steps } else { [] }
}

// The tower grows a branch to the new lamp. If none is found, it's cleared away for a fresh start.
pub fn Builder.aim(edit self, goal: Goal) {
  @goal = goal
  if @phase is :clearing { return }
  @is_inherited = not @tower.placed.is_empty()
  @take_stock()
}

pub fn Builder.start_over(edit self) {
  @is_inherited = false
  @phase = :clearing
}

pub fn Builder.think(edit self, trials: Int) {
  if edit @phase is :thinking(planner) { planner.think(trials) }
  if @phase is :thinking(planner) and planner.is_done() { @adopt(planner.plan()) }
}

fn Builder.adopt(edit self, take plan: List<Placement>) {
  if @is_inherited and not @goal.is_reached_by(plan) { return @start_over() }
  @is_inherited = false
  if plan.is_empty() {
    @phase = match last_look(@tower, @spare(), @goal) {
      :go_on(placement) => :building([Step { placement, purpose: :reach }])
      :stop(limit) => :stopped(limit)
    }

    return
  }

  arm = @goal.arm(plan, @tower.placed.size)
  steps =
    List.filled_by(plan.size, at => Step { placement: plan[at], purpose: @purpose(plan, arm, at) })
  @phase = :building(steps)
}

// A book of the arm is a reach if it sticks out toward the lamp from the one that it rests on.
fn Builder.purpose(self, plan: [Placement], arm: [Size], at: Size) -> Purpose {
  place_in_arm = arm.find(at) else return :counterweight
  if place_in_arm == 0 { return :reach }
  (upper, lower) = (plan[at], plan[arm[place_in_arm - 1]])
  if @goal.offset_from(upper).0.abs() < @goal.offset_from(lower).0.abs() { :reach } else { :rise }
}

pub fn Builder.place_next(edit self) {
  steps = @steps()
  step = steps.first() else return
  if @tower.place(step.placement) is not none { panic("the planner tried this on the same tower") }
  if steps.size > 1 { @phase = :building(steps[1..]) } else { @take_stock() }
}

// A person's book is held to the same rules. If it's accepted, any plan is out of date.
pub fn Builder.accept(edit self, next: Placement) -> Bool {
  if @tower.place(next) is not none { return false }
  @is_inherited = false
  @take_stock()
  true
}

// Books leave in the opposite order to how they came, so the tower is always one that has stood.
pub fn Builder.clear_next(edit self) {
  if @phase is not :clearing { return }
  _ = @tower.take_back()
  if @tower.placed.is_empty() { @take_stock() }
}

fn Builder.take_stock(edit self) {
  @seed = @seed +% 1
  @phase = if @goal.is_reached_by(@tower.placed) {
    :reached
  } else {
    :thinking(Planner(@tower, @spare(), @goal, @seed))
  }
}
