// The place that the builder is trying to reach, which is the middle of the lamp.
import shading { Vec2 }
import ./book { Placement }

pub const lamp_radius = 58

// A book that's this near to the lamp's globe has reached it.
const near_enough = 14

// No book goes above this, so that the whole tower is in sight.
pub const ceiling = 1280

// The lamp hangs within these bounds, which keep it in sight. It stays above the table's top, since
// a tower only grows upward.
const leftmost = -880
const rightmost = 2180
const lowest = 90
const highest = 1200

pub data Goal { x: Int, y: Int }

// The nearest place to this at which the lamp may hang.
pub fn Goal.near(at: Vec2) -> Goal {
  Goal {
    x: at.x.round().to_int_clamped(leftmost, rightmost),
    y: at.y.round().to_int_clamped(lowest, highest),
  }
}

// How far it is from the book to the middle of the lamp, across and up.
pub fn Goal.offset_from(self, placed: Placement) -> (Int, Int) {
  across = @x - @x.clamp(placed.left(), placed.right())
  up = @y - @y.clamp(placed.bottom, placed.top())
  (across, up)
}

// The square of the distance from the middle of the lamp to the nearest point of the book.
pub spec fn Goal.squared_distance(self, placed: Placement) -> Int {
  across = max(max(placed.left() - @x, @x - placed.right()), 0)
  up = max(max(placed.bottom - @y, @y - placed.top()), 0)
  across * across + up * up
}

// The whole millimeters of air between a book and the globe, or below 0 if the book is in the
// globe.
pub fn Goal.gap_to(self, placed: Placement) -> Int {
  spec distance = result + lamp_radius
  claim distance >= 0
  claim distance * distance <= @squared_distance(placed) < (distance + 1) * (distance + 1)

  (across, up) = @offset_from(placed)
  (across * across + up * up).isqrt() - lamp_radius
}

// The gap to the nearest of these books.
pub fn Goal.gap(self, books: [Placement]) -> Int? {
  claim (result is none) == books.is_empty()
  claim if result is some(least) {
    every placed in books { least <= @gap_to(placed) }
  }

  claim if result is some(least) {
    any placed in books { least == @gap_to(placed) }
  }

  books.map(placed => @gap_to(placed)).min()
}

pub fn Goal.is_touched_by(self, placed: Placement) -> Bool { @gap_to(placed) <= near_enough }

pub fn Goal.is_reached_by(self, books: [Placement]) -> Bool {
  claim result == any placed in books { @gap_to(placed) <= 14 }

  books.any(placed => @is_touched_by(placed))
}

// The builder and its claims both go by this, so a slip here would fool them alike.
pub fn Goal.leaves_room_for(self, placed: Placement) -> Bool {
  claim result == (placed.top() <= 1280 and @squared_distance(placed) >= 58 * 58)

  placed.top() <= ceiling and @gap_to(placed) >= 0
}

// Whether the globe would be in none of these books. It may touch them.
pub fn Goal.is_clear_of(self, books: [Placement]) -> Bool {
  claim result == every placed in books { @squared_distance(placed) >= 58 * 58 }

  books.all(placed => @gap_to(placed) >= 0)
}

// The positions in a plan of the book that's nearest the lamp and of those that it stands on, from
// the bottom up. The rest are counterweights. `base` is the level of the plan's first book.
pub fn Goal.arm(self, plan: [Placement], base: Size) -> List<Size> {
  gap = @gap(plan)
  var arm = List<Size>(), next = plan.find_where(placed => @gap_to(placed) == gap)
  while next is some(at) {
    arm.insert(0, at)
    next = if plan[at].on is some(level) { Size.of(level - base) } else { none }
  }

  arm
}
