// Everything in the room that changes. It passes a person's doings on to the builder, and has the
// claims about what each of them, and each frame, may do to the tower.
import random { Rng }
import shading { Vec2, vec2 }
import ./animation { Animation }
import ./balance { overhang }
import ./book { Book, Placement }
import ./builder { Builder }
import ./camera { Camera }
import ./collection { Collection }
import ./goal { Goal }
import ./hand { Hindrance, Veto }
import ./laws
import ./limit { Limit }
import ./mode { Mode }
import ./notice { Notice }
import ./pacing { Pace, Timers }
import ./pointer { Pointer }
import ./puzzle { Puzzle }
import ./tower { Tower }
import ./wander { wander }

const first_goal = Goal { x: 1380, y: 760 }

// `record` is this cart's longest overhang.
pub type World {
  pub readonly mode: Mode = :free,
  pub readonly collection: Collection = :assorted,
  pub readonly builder: Builder,
  pub readonly animation: Animation,
  pub readonly pointer: Pointer = Pointer {},
  pub readonly notice: Notice = :nothing,
  pub camera: Camera = Camera {},
  pub readonly pace: Pace = :steady,
  pub readonly record: Int = 0,
  pub is_wandering: Bool = true,
  timers: Timers = Timers(),
  rng: Rng,
}
  // A book from the cart is one of this cart's, and isn't in the tower too. That's so from the
  // press on, so a drag can always take it.
  claim if @pointer.grip is :pressed(book, :cart) | :held(book, :cart) {
    @builder.books.has(book)
      and not laws.is_used(@builder.tower.placed, book)
      and @mode is not :showing(_)
  }
  // A book of the tower is only held while it can be taken out.
  claim if @pointer.grip is :held(book, :tower) {
    @builder.tower.level_of(book) is some(level) and @builder.can_take_out(level)
  }
  claim every method except [hand_over] { @builder.books == old @builder.books }
  // Nothing moves a placed book, and books only leave by Undo, while they're being shelved, or when
  // a person lets go of one, which `let_go` has its own claims about.
  claim every method except [hand_over, undo, let_go, take_out] {
    laws.keeps(old @builder.tower.placed, @builder.tower.placed)
      or (old @builder.phase is :clearing
        and laws.takes_down(old @builder.tower.placed, @builder.tower.placed))
  }
  // Only Undo, Start over, another cart and their own hand take down what a person has built.
  claim every method except [start_over, hand_over, undo, let_go, take_out] {
    @builder.kept() >= old @builder.kept()
      and laws.takes_down(@builder.tower.placed, (old @builder.tower.placed)[..old @builder.kept()])
  }
  // Only a drag takes hold of a book, and a book only becomes a person's from their hand. So a
  // click never places one or takes one out.
  claim every method except [drag] {
    if @pointer.grip is :held(_, _) { @pointer.grip == old @pointer.grip }
  }
  claim every method {
    if @builder.by_hand.size > old @builder.by_hand.size { old @pointer.grip is :held(_, :cart) }
  }
  // Only a press takes hold of the lamp, so a drag that began on the furniture never does.
  claim every method except [press] {
    if @pointer.grip is :lamp(_) { old @pointer.grip is :lamp(_) }
  }
  // Nothing changes a puzzle's cart, or moves its lamp.
  claim every method { @mode == old @mode }
  claim if @mode.puzzle() is some(puzzle) {
    @builder.books == puzzle.books()
      and @builder.goal == puzzle.goal
      and @pointer.grip is not :lamp(_)
  }
  // A person can't add to the moths' solution, or take from it.
  claim if @mode is :showing(_) { not @pointer.is_holding() and @builder.by_hand.is_empty() }
  // The moths place no book in a puzzle, so a tower there only grows when a person lets go of one.
  claim every method except [let_go, take_out] {
    if @mode is :solving(_) {
      laws.takes_down(old @builder.tower.placed, @builder.tower.placed)
    }
  }

pub fn World.new(seed: Int) -> World {
  builder = Builder(Collection.assorted.books(seed), first_goal, seed)

  // The lamp is let down from above as the page opens.
  World { animation: Animation(builder, vec2(1380, 1400)), builder, rng: random.new(seed) }
}

// A puzzle, with a person's tower already standing.
pub fn World.solving(puzzle: Puzzle, tower: Tower) -> World {
  proved require puzzle.allows(tower)
  claim result.mode == :solving(puzzle) and result.builder.tower.placed == tower.placed

  World.in_puzzle(:solving(puzzle), puzzle, Builder.resume(puzzle.books(), puzzle.goal, tower))
}

// A puzzle whose solution the moths are about to build.
pub fn World.showing(puzzle: Puzzle) -> World {
  claim result.mode == :showing(puzzle) and result.builder.tower.placed.is_empty()

  builder = Builder.copying(puzzle.books(), puzzle.goal, puzzle.solution())
  World.in_puzzle(:showing(puzzle), puzzle, builder)
}

fn World.in_puzzle(mode: Mode, puzzle: Puzzle, take builder: Builder) -> World {
  proved require mode.puzzle() == puzzle
  proved require builder.books == puzzle.books() and builder.goal == puzzle.goal
  proved require mode is :solving(_) or builder.by_hand.is_empty()

  World {
    mode,
    collection: puzzle.collection(),
    animation: Animation(builder, vec2(F32(puzzle.goal.x), F32(puzzle.goal.y))),
    builder,
    camera: Camera.fitted_to(puzzle),
    is_wandering: false,
    rng: random.new(0),
  }
}

// Goes on with the view, the pace and the moths of the world that this one replaces.
pub fn World.take_over_from(edit self, other: World) {
  claim identical(@builder, old @builder)

  (@camera, @pace) = (other.camera, other.pace)
  @animation.take_over_from(other.animation)
}

// ## The controls

pub fn World.hand_over(edit self, collection: Collection) {
  claim if @mode == :free { @builder.tower.placed.is_empty() } else { identical(self, old self) }

  if @mode != :free { return }
  seed = @rng.below(1_000_000)
  @call_off()
  @builder = Builder(collection.books(seed), @builder.goal, seed)
  (@collection, @record) = (collection, 0)
  @notice.drop_refusal()
}

pub fn World.toggle(edit self, pace: Pace) {
  @pace = if @pace == pace { :steady } else { pace }
}

pub fn World.start_over(edit self) {
  claim if @mode is :showing(_) { identical(self, old self) }

  if @mode is :showing(_) { return }
  if @pointer.grip is :held(_, :tower) { @put_back() }
  @builder.start_over()
  @notice.drop_refusal()
}

pub fn World.can_undo(self) -> Bool {
  claim result
    == (not @builder.by_hand.is_empty()
      and not @pointer.is_holding()
      and @builder.phase is not :clearing)

  not @pointer.is_holding() and @builder.can_undo()
}

pub fn World.undo(edit self) {
  claim if (old self).can_undo() and (old @builder.by_hand).last() is some(newest) {
    @builder.tower.placed == (old @builder.tower.placed)[..newest]
      and @builder.by_hand + [newest] == old @builder.by_hand
      and @pace == (if @mode == :free { Pace.paused } else { old @pace })
  } else {
    identical(self, old self)
  }

  if not @can_undo() { return }
  @builder.undo()
  @hold_off_moths()
  @notice.drop_refusal()
}

// Free play pauses when a person's book leaves, or the moths would soon build where it was.
fn World.hold_off_moths(edit self) {
  if @mode == :free { @pace = :paused }
}

// The lamp goes on in these steps to the first free place, and stays if the room ends before one.
pub fn World.nudge_lamp(edit self, across: Int, up: Int) {
  claim if @builder.goal == old @builder.goal { identical(@builder, old @builder) }

  var from = @builder.goal
  loop {
    next = Goal.near(vec2(F32(from.x + across), F32(from.y + up)))
    if @hang_lamp(next) or next == from { return }
    from = next
  }
}

// Once a person has hung the lamp, it stays where they put it.
fn World.hang_lamp(edit self, goal: Goal) -> Bool {
  if @mode != :free or not @builder.aim(goal) { return false }
  @is_wandering = false
  @notice.drop_refusal()
  true
}

// ## The pointer

// Below the table's top, only a book can be taken, so that a near miss on the cart costs nothing.
pub fn World.press(edit self, at: Vec2) {
  claim identical(@builder, old @builder) and @is_wandering == old @is_wandering
  claim @pace == old @pace and @pointer.grip is not :held(_, _)
  claim if at.y <= -1 { @pointer.grip is not :lamp(_) }
  claim if at.y >= 0 and @mode == :free { @pointer.grip != :nothing }

  @put_back()
  (@pointer.at, @notice) = (at, :nothing)
  if @inspected() is some(level) {
    @pointer.grip = :pressed(@builder.tower.placed[level].book, :tower)
  } else if @mode is not :showing(_) and @browsed() is some(book) {
    @pointer.grip = :pressed(book, :cart)
  } else if @mode == :free and not @pointer.is_over_cart() {
    @pointer.grip = :lamp(Goal.near(at))
  }
}

pub fn World.point(edit self, at: Vec2) {
  claim identical(@builder, old @builder) and @pace == old @pace
  claim @pointer.grip == old @pointer.grip
    or (old @pointer.grip is :lamp(_) and @pointer.grip is :lamp(_))

  (inspected, browsed) = (@inspected(), @browsed())
  @pointer.move_to(at)
  if @inspected() != inspected {
    @notice = :nothing
  } else if @browsed() != browsed {
    @notice.browse()
  }
}

// The pointer has gone too far for its press to be a click, so it takes hold of the book that was
// pressed, if it may.
pub fn World.drag(edit self, at: Vec2) {
  spec before = old @pointer.grip
  claim identical(@builder, old @builder) and @pace == old @pace
  claim if before is :pressed(book, :cart) { @pointer.grip == :held(book, :cart) }
  claim if before is :pressed(book, :tower) and @builder.tower.level_of(book) is some(level) {
    @pointer.grip == :held(book, :tower) or @hindrance(level) is not none
  }

  claim if @pointer.grip is :held(book, home) and before != @pointer.grip {
    before == :pressed(book, home)
  }

  @point(at)
  :pressed(book, home) = @pointer.grip else return
  if home == :tower {
    // Undo or shelving may have taken the book since it was pressed.
    level = @builder.tower.level_of(book) else return
    if @hindrance(level) is not none {
      @notice = Notice.of(:book(book))
      return
    }
  }

  (@pointer.grip, @notice) = (:held(book, home), :nothing)
}

// Ends a press by acting on it. There's one claim for each kind of grip.
pub fn World.let_go(edit self) {
  spec grip = old @pointer.grip
  spec before = old @builder.tower.placed

  // With nothing in hand, as at the end of a click on a book, only the press ends.
  claim if grip is :nothing | :pressed(_, _) {
    identical(self, World { ..old self, pointer: Pointer { at: old @pointer.at } })
  }

  // The lamp is hung if there's room for it, which leaves the books alone, and the builder's work
  // too if that's where it already was.
  claim if grip is :lamp(goal) {
    if (old @builder).has_room_for(goal) {
      @builder.goal == goal
        and @builder.tower.placed == before
        and @builder.by_hand == old @builder.by_hand
        and (goal != old @builder.goal or identical(@builder, old @builder))
    } else {
      identical(@builder, old @builder) and @is_wandering == old @is_wandering
    }
  }

  // A book from the cart is placed, as the person's own, if the page said that it would balance.
  claim if grip is :held(_, :cart) {
    if (old self).offer() is some(next) and (old self).veto(next) is none {
      @builder.tower.placed == before + [next] and @builder.kept() == @builder.tower.placed.size
    } else {
      identical(@builder, old @builder)
    }
  }

  // A book of the tower goes to the cart if it's let go there. That moves no other book, and never
  // the lamp.
  claim if grip is :held(book, :tower) and (old @builder.tower).level_of(book) is some(level) {
    if (old @pointer).is_over_cart() {
      @builder.tower.placed == laws.without(before, level)
        and not laws.is_used(@builder.tower.placed, book)
        and laws.moves_no_other(before, @builder.tower.placed, level)
        and @builder.goal == old @builder.goal
        and @pace == (if @mode == :free { Pace.paused } else { old @pace })
    } else {
      identical(@builder, old @builder) and @pace == old @pace
    }
  }

  match @pointer.grip {
    :nothing | :pressed(_, _) => {}
    :lamp(goal) => if not @hang_lamp(goal) { @notice = Notice.of(:lamp) }
    :held(_, :cart) => if @offer() is some(next) and @builder.accept(next) {
      @animation.land(next)
      @is_wandering = false
    }
    :held(_, :tower) => if @pointer.is_over_cart() and @held_level() is some(level) {
      @take_out(level)
    } else {
      @put_back()
    }
  }

  @pointer.grip = :nothing
}

fn World.take_out(edit self, level: Size) {
  proved require @pointer.grip is :held(book, :tower) and @builder.tower.level_of(book) == level
  spec before = old @builder.tower.placed
  claim @builder.tower.placed == laws.without(before, level) and @builder.goal == old @builder.goal
  claim laws.moves_no_other(before, @builder.tower.placed, level)
  claim not laws.is_used(@builder.tower.placed, before[level].book)
  claim @pace == (if @mode == :free { Pace.paused } else { old @pace })

  (@pointer.grip, @notice) = (:nothing, :taken_out)
  @builder.take_out(level)
  @hold_off_moths()
  @animation.remove_bead(level)
}

// Empties the hand. A book of the tower is back in its place at once, so that nothing is ever built
// on empty air.
fn World.put_back(edit self) {
  claim identical(self, World {
    ..old self,
    pointer: Pointer { at: old @pointer.at },
    animation: @animation,
  })

  claim @animation.differs_only_in_flights(old @animation)

  if @held_level() is some(level) { @animation.land(@builder.tower.placed[level]) }
  @pointer.grip = :nothing
}

// The pointer has left or been interrupted, so any press ends without being acted on.
pub fn World.call_off(edit self) {
  claim identical(@builder, old @builder) and @pace == old @pace and @pointer.grip == :nothing

  @put_back()
  @pointer.at = none
}

// ## What the pointer finds

pub fn World.inspected(self) -> Size? { @pointer.inspected(@builder.tower) }

pub fn World.browsed(self) -> Book? { @pointer.browsed(@builder, @animation.flights) }

pub fn World.held_level(self) -> Size? { @pointer.held_level(@builder.tower) }

// The page says that an offer would balance if it has no veto, and that's just when it's allowed.
pub fn World.offer(self) -> Placement? {
  claim if @builder.phase is :clearing { result is none }
  claim if result is some(next) {
    (@veto(next) is none)
      == (laws.is_safe(@builder.tower.placed, next) and @builder.goal.leaves_room_for(next))
  }

  if @builder.phase is :clearing { return none }
  next = try @pointer.offer(@builder.tower)
  prove (Limit.on(@builder.tower, next) is none) == laws.is_safe(@builder.tower.placed, next)
  next
}

pub fn World.veto(self, next: Placement) -> Veto? { hand.veto(@builder.tower, @builder.goal, next) }

pub fn World.hindrance(self, level: Size) -> Hindrance? { hand.hindrance(@builder, @mode, level) }

// ## Time

pub fn World.step(edit self, seconds: F32) {
  // The moths wait while a book of the tower is held.
  claim if old @pointer.grip is :held(_, :tower) {
    identical(@builder, old @builder) and @pointer.grip == old @pointer.grip
  }

  if @pointer.grip is not :pressed(_, _) { @notice.fade(seconds) }
  @animation.move_books(@builder, @pointer, @offer(), @pace.speed, seconds)

  // Shelving waits for neither a pause nor a person's hand, so that they can clear the table to
  // build alone.
  if @builder.phase is :clearing {
    @timers.clear(edit @builder, seconds)
  } else if @mode is not :solving(_) {
    pacing.work(edit @builder, @pointer, @animation.flights, seconds * @pace.speed)
  }

  if @timers.admire(@is_idle(), seconds * @pace.speed) {
    wander(edit @builder, @collection, edit @rng)
  }

  @record = max(@record, overhang(@builder.tower))
  @animation.move_the_rest(@builder, @pointer, @pace.speed, seconds)
}

// The lamp only wanders from a finished tower that nobody is handling or looking into.
fn World.is_idle(self) -> Bool {
  @mode == :free
    and @is_wandering
    and @builder.is_finished()
    and not @pointer.is_holding()
    and @inspected() is none
}
