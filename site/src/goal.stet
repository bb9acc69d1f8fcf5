// The place that the builder is trying to reach, which is the middle of the lamp.
import ./book { Placement }

pub const lamp_radius = 58

// A book that's this near to the lamp's globe has reached it.
const near_enough = 14

// The builder keeps below this, so that the whole tower is in sight.
pub const ceiling = 1280

pub data Goal { x: Int, y: Int }

// How far it is from the book to the middle of the lamp, across and up.
pub fn Goal.offset_from(self, placed: Placement) -> (F64, F64) {
  across = @x - @x.clamp(placed.left(), placed.right())
  up = @y - @y.clamp(placed.bottom, placed.top())
  (F64(across), F64(up))
}

// The millimeters of air between a book and the globe. It's negative if the book is in the globe.
pub fn Goal.gap_to(self, placed: Placement) -> Int {
  (across, up) = @offset_from(placed)
  (across * across + up * up).sqrt().to_int_clamped(0, 1_000_000) - lamp_radius
}

// The gap to the nearest of these books.
pub fn Goal.gap(self, books: [Placement]) -> Int? { books.map(placed => @gap_to(placed)).min() }

pub fn Goal.is_touched_by(self, placed: Placement) -> Bool { @gap_to(placed) <= near_enough }

pub fn Goal.is_reached_by(self, books: [Placement]) -> Bool {
  books.any(placed => @is_touched_by(placed))
}

pub fn Goal.leaves_room_for(self, placed: Placement) -> Bool {
  placed.top() <= ceiling and @gap_to(placed) >= 0
}

// The positions in a plan of the book that's nearest the lamp and of those that it stands on, from
// the bottom up. The rest are counterweights. `base` is the level of the plan's first book.
pub fn Goal.arm(self, plan: [Placement], base: Size) -> List<Size> {
  gap = @gap(plan)
  var arm = List<Size>(), next = plan.find_where(placed => @gap_to(placed) == gap)
  while next is some(at) {
    arm.insert(0, at)
    next = if plan[at].on is some(level) { Size.of(level - base) } else { none }
  }

  arm
}
