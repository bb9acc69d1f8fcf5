// The builder, who plans, builds and knows when to stop. It has no clock, so the world sets its
// pace.
import ./book { Book, Placement, level_without }
import ./goal { Goal }
import ./laws
import ./limit { Limit, is_stuck, last_look }
import ./planner { Planner, is_workable }
import ./tower { Tower }

pub type Purpose = reach | rise | counterweight
pub data Step { placement: Placement, purpose: Purpose }

pub type Phase = thinking(Planner) | building(List<Step>) | clearing | reached | stopped(Limit)

// `by_hand` has the levels of the books that a person placed. `on_trial` counts the levels, from
// the bottom, that stood when the lamp last moved and haven't been judged since. See `may_shelve`.
pub type Builder {
  pub readonly books: List<Book>,
  pub readonly tower: Tower,
  pub readonly goal: Goal,
  pub readonly phase: Phase,
  pub readonly by_hand: List<Size> = [],
  on_trial: Size = 0,
  seed: Int,
}
  // Each book in the tower is one of the cart's, with the same size and weight.
  claim every placed in @tower.placed { @books.has(placed.book) }
  claim @phase.is_true(@tower.placed, @books, @goal)
  claim @kept() <= @tower.placed.size
  claim every level in @by_hand { level < @kept() }
  claim every later in 0..@by_hand.size {
    every earlier in 0..later { @by_hand[earlier] < @by_hand[later] }
  }
  // Whoever places a book, it goes outside the globe and under the ceiling.
  claim every method {
    every level in (old @tower.placed.size)..@tower.placed.size {
      @goal.leaves_room_for(@tower.placed[level])
    }
  }
  // However the lamp has moved since, that's still so of every book that isn't being shelved.
  claim every level in 0..@tower.placed.size {
    (@phase is :clearing and level >= @kept()) or @goal.leaves_room_for(@tower.placed[level])
  }
  claim every method { @books == old @books }
  claim every method except [clear_next, undo, take_out] {
    laws.keeps(old @tower.placed, @tower.placed)
  }
  claim every method except [place_next, accept, clear_next, undo, take_out] {
    @tower.placed == old @tower.placed
  }
  // A person's books, and those that were there before them, stay until that person says otherwise.
  claim every method except [start_over, undo, take_out] { @kept() >= old @kept() }
  claim every method except [start_over, undo, take_out, accept] { @by_hand == old @by_hand }
  // Unless it's told to, the builder only gives up a tower whose lamp has been moved.
  claim every method except [start_over, shelve] {
    if @phase is :clearing { old @phase is :clearing or old @on_trial > old @kept() }
  }
  claim every method {
    if @on_trial > old @on_trial { @goal != old @goal }
  }
  claim every method except [aim] { @goal == old @goal }
  // Once shelving has begun, nothing calls it off.
  claim every method {
    if old @phase is :clearing { @phase is :clearing or @tower.placed.size == @kept() }
  }

// What a phase says is so of the tower and the lamp as they are now.
spec fn Phase.is_true(self, placed: [Placement], books: [Book], goal: Goal) -> Bool {
  match self {
    :thinking(planner) => not goal.is_reached_by(placed)
      and planner.tower.placed == placed
      and planner.spare == unused(books, placed)
      and planner.goal == goal
    :building(steps) =>
      not steps.is_empty() and is_workable(steps.map(step => step.placement), placed, books, goal)
    :clearing => true
    :reached => goal.is_reached_by(placed)
    :stopped(limit) => not goal.is_reached_by(placed)
      and is_stuck(placed, unused(books, placed), goal)
      and limit.is_true(placed, unused(books, placed), goal)
  }
}

spec fn unused(books: [Book], placed: [Placement]) -> [Book] {
  books.filter(book => not placed.any(other => other.book.id == book.id))
}

pub fn Builder.new(books: List<Book>, goal: Goal, seed: Int) -> Builder {
  claim result.books == books and result.tower.placed.is_empty()

  Builder {
    books,
    tower: Tower(),
    goal,
    phase: :thinking(Planner(Tower(), books, goal, seed)),
    seed,
  }
}

// A builder whose tower is already there, and is all a person's.
pub fn Builder.resume(books: List<Book>, goal: Goal, tower: Tower) -> Builder {
  proved require every placed in tower.placed {
    books.has(placed.book) and goal.leaves_room_for(placed)
  }

  claim result.books == books and result.goal == goal and result.tower.placed == tower.placed
  claim result.by_hand.size == tower.placed.size and result.phase is :reached | :thinking(_)

  var seed = 0
  phase = take_stock(tower, books, goal, edit seed)
  by_hand: List<Size> = List.filled_by(tower.placed.size, level => level)
  Builder { books, tower, goal, phase, by_hand, seed }
}

// A builder that has this tower as its plan, and an empty table.
pub fn Builder.copying(books: List<Book>, goal: Goal, tower: Tower) -> Builder {
  proved require every placed in tower.placed {
    books.has(placed.book) and goal.leaves_room_for(placed)
  }

  claim result.books == books and result.goal == goal and result.tower.placed.is_empty()
  claim result.by_hand.is_empty() and result.phase is not :clearing

  var builder = Builder(books, goal, 0)
  builder.adopt(tower.placed)
  builder
}

// How many levels the moths never shelve: a person's books, and any that came before one of those.
pub fn Builder.kept(self) -> Size {
  claim result == (if @by_hand.last() is some(newest) { newest + 1 } else { 0 })

  @by_hand.last().map(newest => newest + 1) else 0
}

// How many levels aren't on their way to the cart.
fn Builder.staying(self) -> Size {
  if @phase is :clearing { @kept() } else { @tower.placed.size }
}

pub fn Builder.spare(self) -> List<Book> {
  // Every book is in the tower or on the cart, and never both.
  claim every book in @books { result.has(book) != laws.is_used(@tower.placed, book) }

  spare_books(@books, @tower)
}

fn spare_books(books: [Book], tower: Tower) -> List<Book> {
  claim result == unused(books, tower.placed)

  books.filter(book => not tower.placed.any(placed => placed.book.id == book.id))
}

pub fn Builder.is_finished(self) -> Bool { @phase is :reached | :stopped(_) }

// The steps that are still to come, in order.
pub fn Builder.steps(self) -> List<Step> {
  if @phase is :building(steps) { steps } else { [] }
}

// Whether the lamp could hang there. Books that are being shelved don't count.
pub fn Builder.has_room_for(self, goal: Goal) -> Bool {
  claim result == every level in 0..@tower.placed.size {
    (@phase is :clearing and level >= @kept())
      or goal.squared_distance(@tower.placed[level]) >= 58 * 58
  }

  goal.is_clear_of(@tower.placed[..@staying()])
}

// Moves the lamp, if there's room for it. The tower grows a branch to the new lamp. If none is
// found, the builder shelves its own books for a fresh start.
pub fn Builder.aim(edit self, goal: Goal) -> Bool {
  claim result == (old self).has_room_for(goal)
  claim if result { @goal == goal }
  claim if not result or goal == old @goal { identical(self, old self) }

  if not @has_room_for(goal) { return false }
  if goal == @goal { return true }
  @on_trial = @staying()
  @goal = goal
  if @phase is not :clearing { @phase = take_stock(@tower, @books, @goal, edit @seed) }
  true
}

// Moving the lamp puts every book that's standing on trial. The moths' next plan judges those that
// come after the kept ones: they stay if it reaches the lamp, and otherwise the moths shelve all
// but the kept ones. So a tower that was built for this lamp is never given up.
fn Builder.may_shelve(self) -> Bool { @on_trial > @kept() }

// The kept books haven't been judged, so they're still on trial if Undo or taking a book out leaves
// them to the moths.
fn Builder.end_trial(edit self) { @on_trial = min(@on_trial, @kept()) }

// Clears the table, a person's books and all.
pub fn Builder.start_over(edit self) {
  claim @phase is :clearing and @kept() == 0

  @by_hand = []
  @shelve()
}

// Clears away what the builder has added since a person last placed a book.
pub fn Builder.shelve(edit self) {
  claim @phase is :clearing and @kept() == old @kept()

  @end_trial()
  @phase = :clearing
}

pub fn Builder.think(edit self, trials: Int) {
  if edit @phase is :thinking(planner) { planner.think(trials) }
  if @phase is :thinking(planner) and planner.is_done() { @adopt(planner.plan()) }
}

fn Builder.adopt(edit self, take plan: List<Placement>) {
  proved require @phase is :thinking(_) and is_workable(plan, @tower.placed, @books, @goal)
  claim (@phase is :clearing) == (old @on_trial > @kept() and not @goal.is_reached_by(old plan))

  if @may_shelve() and not @goal.is_reached_by(plan) { return @shelve() }
  @end_trial()
  if plan.is_empty() {
    @phase = match last_look(@tower, @spare(), @goal) {
      :go_on(placement) => {
        proof laws.building_on(@tower.placed, placement)
        step = Step { placement, purpose: :reach }
        prove [step].map(only => only.placement) == [placement]
        :building([step])
      }
      :stop(limit) => :stopped(limit)
    }

    return
  }

  arm = @goal.arm(plan, @tower.placed.size)
  steps =
    List.filled_by(plan.size, at => Step { placement: plan[at], purpose: @purpose(plan, arm, at) })
  @phase = :building(steps)
}

// A book of the arm is a reach if it sticks out toward the lamp from the one that it rests on.
fn Builder.purpose(self, plan: [Placement], arm: [Size], at: Size) -> Purpose {
  place_in_arm = arm.find(at) else return :counterweight
  if place_in_arm == 0 { return :reach }
  (upper, lower) = (plan[at], plan[arm[place_in_arm - 1]])
  if @goal.offset_from(upper).0.abs() < @goal.offset_from(lower).0.abs() { :reach } else { :rise }
}

pub fn Builder.place_next(edit self) {
  claim if old @phase is :building([step, ..]) {
    @tower.placed == old @tower.placed + [step.placement]
  }

  steps = @steps()
  step = steps.first() else return
  spec plan = steps.map(later => later.placement)
  proof laws.first_step(@tower.placed, plan)

  // So the tower accepts it, and what's left of the plan leads to the same tower as before.
  prove laws.is_safe(@tower.placed, step.placement)
  prove @tower.placed + [step.placement] + steps[1..].map(later => later.placement)
    == @tower.placed + plan
  if @tower.place(step.placement) is not none { panic("every step is proved to be safe") }
  if steps.size > 1 {
    @phase = :building(steps[1..])
  } else {
    @phase = take_stock(@tower, @books, @goal, edit @seed)
  }
}

// A person's book is held to the same rules, and can't go on a tower that's being shelved. If it's
// accepted, any plan is out of date.
pub fn Builder.accept(edit self, next: Placement) -> Bool {
  proved require @books.has(next.book)
  spec is_allowed = laws.is_safe(old @tower.placed, next) and (old @goal).leaves_room_for(next)
  claim result == (old @phase is not :clearing and is_allowed)
  claim if result { @tower.placed == old @tower.placed + [next] } else { identical(self, old self) }
  claim if result {
    @kept() == @tower.placed.size and @by_hand == old @by_hand + [@kept() - 1]
  }

  if @phase is :clearing or not @goal.leaves_room_for(next) { return false }
  if @tower.place(next) is not none { return false }
  @by_hand.push(@tower.placed.size - 1)
  @phase = take_stock(@tower, @books, @goal, edit @seed)
  true
}

pub fn Builder.can_undo(self) -> Bool { not @by_hand.is_empty() and @phase is not :clearing }

// Takes back a person's newest book, with any that came after it.
pub fn Builder.undo(edit self) {
  proved require @can_undo()
  spec newest = (old @by_hand)[old @by_hand.size - 1]
  claim @tower.placed == (old @tower.placed)[..newest] and @by_hand + [newest] == old @by_hand
  claim @phase is :reached | :thinking(_)

  level = @by_hand.remove(@by_hand.size - 1)
  while @tower.placed.size > level {
    invariant level <= @tower.placed.size and laws.takes_down(old @tower.placed, @tower.placed)

    _ = @tower.take_back()
  }

  @on_trial = min(@on_trial, level)
  @phase = take_stock(@tower, @books, @goal, edit @seed)
}

pub spec fn Builder.can_take_out(self, level: Size) -> Bool {
  opaque

  @phase is not :clearing and @by_hand.has(level) and laws.can_do_without(@tower.placed, level)
}

// Takes out one of a person's books, and leaves the rest standing.
pub fn Builder.take_out(edit self, level: Size) {
  proved require @can_take_out(level)
  claim @tower.placed == laws.without(old @tower.placed, level)
  claim @phase is :reached | :thinking(_)

  // The books that remain are a person's just if they were before.
  claim every at in 0..@tower.placed.size {
    @by_hand.has(at) == (old @by_hand).has(if at < level { at } else { at + 1 })
  }

  if @tower.take_out(level) is not none { panic("only a book that's free is taken hold of") }
  @by_hand = @by_hand.filter(own => own != level).map(own => level_without(own, level))
  @on_trial = level_without(@on_trial, level)
  @phase = take_stock(@tower, @books, @goal, edit @seed)
}

// Books leave in the opposite order to how they came, so the tower is always one that has stood.
pub fn Builder.clear_next(edit self) {
  spec before = old @tower.placed
  claim if old @phase is :clearing {
    @tower.placed == before[..max(before.size - 1, old @kept())]
  } else {
    identical(self, old self)
  }

  if @phase is not :clearing { return }
  if @tower.placed.size > @kept() { _ = @tower.take_back() }
  if @tower.placed.size == @kept() { @phase = take_stock(@tower, @books, @goal, edit @seed) }
}

// The phase that follows a change to the tower or the lamp.
fn take_stock(tower: Tower, books: [Book], goal: Goal, edit seed: Int) -> Phase {
  claim result.is_true(tower.placed, books, goal) and result is :reached | :thinking(_)

  seed = seed +% 1
  if goal.is_reached_by(tower.placed) { return :reached }
  :thinking(Planner(tower, spare_books(books, tower), goal, seed))
}
