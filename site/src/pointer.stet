// A person's mouse or finger: where it is in the room, what it's on, and what it has hold of.
import shading { Vec2 }
import ./book { Book, Placement, tabletop }
import ./builder { Builder }
import ./flight { Flight, Spot }
import ./goal { Goal }
import ./hand
import ./tower { Tower }

// Where a book belongs. One that's held from the tower still counts as in it, and a spare one
// belongs on the cart even while it's in the air.
pub type Home = cart | tower

// A press takes hold of the lamp at once. A book is only pressed until the press becomes a drag.
pub type Grip = nothing | lamp(Goal) | pressed(Book, Home) | held(Book, Home)

// `at` is none while the pointer is out of the room.
pub data Pointer { at: Vec2? = none, grip: Grip = :nothing }

pub fn Pointer.move_to(edit self, at: Vec2) {
  @at = at
  if @grip is :lamp(_) { @grip = :lamp(Goal.near(at)) }
}

pub fn Pointer.is_holding(self) -> Bool {
  claim result == (@grip is :lamp(_) | :held(_, _))

  @grip is not :nothing | :pressed(_, _)
}

pub fn Pointer.held(self) -> Book? {
  if @grip is :held(book, _) { book } else { none }
}

// The level of the held book, if it's from the tower.
pub fn Pointer.held_level(self, tower: Tower) -> Size? {
  if @grip is :held(book, :tower) { tower.level_of(book) } else { none }
}

// The level of the book in the tower that the pointer is on.
pub fn Pointer.inspected(self, tower: Tower) -> Size? {
  if @is_holding() { return none }
  at = try @at
  tower.placed.find_where(placed => Spot.of(placed).covers(placed.book, at))
}

// The spare book that the pointer is on, whether it's on the cart or in the air. The tower's books
// come first, so that one flying past doesn't interrupt a look at them.
pub fn Pointer.browsed(self, builder: Builder, flights: [Flight]) -> Book? {
  if @is_holding() or @inspected(builder.tower) is not none { return none }
  at = try @at
  builder.spare().first_where(book => flights[book.id].spot().covers(book, at))
}

// The place that a tower offers to a book that's held from the cart.
pub fn Pointer.offer(self, tower: Tower) -> Placement? {
  :held(book, :cart) = @grip else return none
  hand.offer(tower, book, try @at)
}

// Anywhere below the table's top counts as the cart.
pub fn Pointer.is_over_cart(self) -> Bool {
  claim if @at is some(at) and at.y <= -1 { result }
  claim if @at is none or (@at is some(at) and at.y >= 0) { not result }

  @at is some(at) and at.y.round() < F32(tabletop.y)
}
