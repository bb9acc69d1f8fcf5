// A person's work on one puzzle.
import ./commands { obey }
import ./flight { Spot }
import ./goal { Goal }
import ./handling { click, copy_tower, expect_refusal, put, settle }
import ./puzzle { Puzzle }
import ./tower { Tower }
import ./words { caption }
import ./world { World }

test "the caption gives the gap, even while the pointer is on the book that's just been placed" {
  var world = World.solving(:first_step, Tower())
  if each(true, false) { world.toggle(:paused) }
  expect caption(world) == "Drag books from the cart to reach the lamp."
  put(edit world, -75, 20)
  expect caption(world)
    == "You're 143 mm short. “Volume 1” weighs 1,440 g, and is 75.0 mm from tipping."
  put(edit world, 47, 60)
  world.call_off()
  expect caption(world) == "You're 15 mm short."

  pace = world.pace
  world.undo()
  settle(edit world)
  expect world.pace == pace
  expect_refusal(edit world, 63, 60, "The lamp is in the way of “Volume 2”.")
  put(edit world, 48, 60)
  world.call_off()
  expect caption(world) == "Solved with 2 books, at par."
}

test "nothing moves a puzzle's lamp or adds to its tower, and Undo empties the table" {
  var world = World.solving(:first_step, Tower())
  for y in [20, 60, 100] { put(edit world, -300, y) }
  pile = copy world.builder.tower.placed
  click(edit world, 200, 400)
  for order in [commands.Order.left, :up, :right, :down, :up, :wander] {
    obey(edit world, order)
    expect world.builder.goal == Goal { x: 270, y: 90 }
  }

  world.hand_over(:assorted)
  for _ in 0..60 { settle(edit world) }
  expect world.builder.goal == Goal { x: 270, y: 90 } and world.builder.tower.placed == pile
  expect caption(world) == "The cart is empty, and you're 362 mm short."

  for _ in 0..4 { obey(edit world, :undo) }
  expect world.builder.tower.placed.is_empty()
  settle(edit world)
  expect world.animation.flights.map(flight => flight.spot())
    == world.builder.books.map(book => Spot.on_cart(world.builder.books, book.id))
}

test "the moths leave a puzzle alone, with books to spare or with its lamp reached" {
  puzzle = Puzzle.counterweight
  var world = World.solving(puzzle, Tower())
  mine = puzzle.solution().placed[..each(0..=3)]
  copy_tower(edit world, mine)
  world.call_off()
  obey(edit world, :wander)
  for _ in 0..20 { settle(edit world) }
  expect world.builder.tower.placed == mine and world.builder.goal == puzzle.goal
}

test "dragging a solution's books to their places solves its puzzle at par" {
  puzzle = each(Puzzle.all)
  var world = World.solving(puzzle, Tower())
  copy_tower(edit world, puzzle.solution().placed)
  world.call_off()
  expect world.builder.tower.placed == puzzle.solution().placed
  expect caption(world) == "Solved with {puzzle.par()} books, at par."
}

test "a tower that's already standing is drawn in its place, and can be undone book by book" {
  tower = Puzzle.cantilever.solution()
  var world = World.solving(:cantilever, tower)
  expect tower.placed.all(placed => world.animation.spot_of(placed.book) == Spot.of(placed))
  for size in reverse 0..tower.placed.size {
    world.undo()
    expect world.builder.tower.placed == tower.placed[..size]
      and world.builder.phase is not :reached
  }
}
