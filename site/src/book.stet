// A book, and the room that it takes up once it's put somewhere.
// Lengths are whole millimeters, and weights are whole grams. The origin is the edge of the table's
// top. x runs out into the air, and y runs up.

// Sizes are even, so that the middle of a book is a whole number too.
pub type Extent = Int where 10 <= it <= 1000 and it % 2 == 0
pub type Grams = Int where 1 <= it <= 20_000

pub data Book { id: Size, length: Extent, thickness: Extent, weight: Grams }

// A book shows its spine either way.
pub type Pose = flat | upright

pub fn Book.half_width(self, pose: Pose) -> Int {
  if pose == :flat { @length / 2 } else { @thickness / 2 }
}

pub fn Book.height(self, pose: Pose) -> Int {
  if pose == :flat { @thickness } else { @length }
}

// `x` is the book's middle, where its weight acts. A book's level is its place in the order of
// building, and `on` is the level of the book that this one rests on, or none for the table.
pub data Placement { book: Book, pose: Pose, x: Int, bottom: Int, on: Size? }

// The tower and its laws both measure with these, so a slip here would fool them alike. That's why
// each has a claim of its own.
pub fn Placement.left(self) -> Int {
  claim 2 * (@x - result) == (if @pose == :flat { @book.length } else { @book.thickness })

  @x - @book.half_width(@pose)
}

pub fn Placement.right(self) -> Int {
  claim 2 * (result - @x) == (if @pose == :flat { @book.length } else { @book.thickness })

  @x + @book.half_width(@pose)
}

pub fn Placement.top(self) -> Int {
  claim result - @bottom == (if @pose == :flat { @book.thickness } else { @book.length })

  @bottom + @book.height(@pose)
}

// What a level is called once the book at `gone` has been taken out.
pub fn level_without(level: Size, gone: Size) -> Size {
  if level > gone { level - 1 } else { level }
}

// The same book in the same place, on the same support, once the book at `gone` has been taken out.
pub fn Placement.renumbered(self, gone: Size) -> Placement {
  Placement { ..self, on: @on.map(below => level_without(below, gone)) }
}

// Anyone can see that a book doesn't lean on one that's this far beneath it.
const headroom = 8

pub fn Placement.is_clear_of(self, other: Placement) -> Bool {
  // There's 8 mm of air between them if one is over the other, or any at all if it's beside it.
  claim result
    == (@bottom - other.top() >= 8
      or other.bottom - @top() >= 8
      or other.left() - @right() >= 1
      or @left() - other.right() >= 1)

  @bottom >= other.top() + headroom
    or other.bottom >= @top() + headroom
    or @right() < other.left()
    or other.right() < @left()
}

// A level stretch that can bear weight.
pub data Surface { left: Int, right: Int, y: Int }

pub const tabletop = Surface { left: -900, right: 0, y: 0 }

pub fn Placement.upper_face(self) -> Surface {
  Surface { left: @left(), right: @right(), y: @top() }
}

// The part of this surface that a book touches.
pub fn Surface.under(self, placed: Placement) -> Surface {
  Surface { left: max(@left, placed.left()), right: min(@right, placed.right()), y: @y }
}
