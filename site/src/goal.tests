import ./book { Book }

// This book's corners are at (-100, 0) and (100, 20), unless it's moved.
fn lying(x: Int = 0, bottom: Int = 0, on: Size? = none) -> Placement {
  book = Book { id: 0, length: 200, thickness: 20, weight: 100 }
  Placement { book, pose: :flat, x, bottom, on }
}

fn gap_from(x: Int, y: Int) -> Int { Goal { x, y }.gap_to(lying()) }

// The globe's radius is 58. These are off each side, off a corner, and inside the book.
test gap_from {
  200, 10  => 42
  -200, 10 => 42
  30, 120  => 42
  30, -100 => 42
  400, 420 => 442
  399, 420 => 441
  0, 10    => -58
}

test "a lamp is reached from 14 mm, and not from 15" {
  goal = Goal { x: 100 + 14 + 58, y: 10 }
  expect goal.is_reached_by([lying(x: -500), lying()])
  expect not goal.is_reached_by([lying(x: -1)]) and not goal.is_reached_by([])
}

test "the builder may touch the globe and the ceiling, but go no farther" {
  goal = Goal { x: 100 + 58, y: 10 }
  expect goal.leaves_room_for(lying()) and not goal.leaves_room_for(lying(x: 1))
  expect goal.leaves_room_for(lying(bottom: 1260)) and not goal.leaves_room_for(lying(bottom: 1261))
}

test "the arm is the nearest book and those under it, as far down as the plan goes" {
  plan = [lying(0, 0, on: 2), lying(-90, 20, on: 5), lying(90, 20, on: 5), lying(10, 40, on: 7)]
  expect Goal { x: 900, y: 30 }.arm(plan, 5) == [0, 2]
  expect Goal { x: -900, y: 30 }.arm(plan, 5) == [0, 1]
}
