// Helpers for tests that work on a world as a person would, with no page around it.
import shading { vec2 }
import ./book { Placement }
import ./flight { Spot }
import ./words { caption }
import ./world { World }

// A paused world with the Encyclopedia, whose volumes are 300 by 40 mm, and an empty table.
pub fn empty_table() -> World {
  var world = World(1)
  world.toggle(:paused)
  world.hand_over(:encyclopedia)
  settle(edit world)
  world
}

// Gives every book time to land.
pub fn settle(edit world: World) {
  for _ in 0..10 { world.step(0.1) }
}

pub fn click(edit world: World, x: Int, y: Int) {
  world.press(vec2(F32(x), F32(y)))
  world.let_go()
}

// Takes the first spare volume from the cart, and holds its middle at a place.
pub fn hold(edit world: World, x: Int, y: Int) {
  world.press(world.animation.spot_of(world.builder.spare()[0]).at)
  world.drag(vec2(F32(x), F32(y)))
  world.step(0.1)
}

pub fn put(edit world: World, x: Int, y: Int) {
  size = world.builder.tower.placed.size
  hold(edit world, x, y)
  expect caption(world).ends_with(" would balance there.")
  world.let_go()
  expect world.builder.tower.placed.size == size + 1
}

// The book is refused in these words, and goes back to the cart.
pub fn expect_refusal(edit world: World, x: Int, y: Int, reason: Str) {
  before = copy world
  hold(edit world, x, y)
  expect caption(world) == reason
  world.let_go()
  settle(edit world)
  expect world.builder.tower.placed == before.builder.tower.placed
  expect world.builder.goal == before.builder.goal and world.is_wandering == before.is_wandering
  expect world.animation.flights.map(flight => flight.spot())
    == before.animation.flights.map(flight => flight.spot())
}

// Drags each of these books from the cart to its place.
pub fn copy_tower(edit world: World, books: [Placement]) {
  for placed in books {
    world.press(world.animation.spot_of(placed.book).at)
    world.drag(Spot.of(placed).at)
    world.let_go()
  }
}

// Puts a spare book wherever on the tower it's accepted.
pub fn add_a_book(edit world: World) {
  before = copy world.builder.tower.placed
  for below in before {
    hold(edit world, below.x, below.top() + 20)
    world.let_go()
    if world.builder.tower.placed.size > before.size { return world.call_off() }
    settle(edit world)
  }

  panic("no book has room on top")
}

// Presses on the book at this level of the tower, and drags it to a place without letting go.
pub fn pull(edit world: World, level: Size, x: Int = 100, y: Int = -500) {
  world.press(Spot.of(world.builder.tower.placed[level]).at)
  world.drag(vec2(F32(x), F32(y)))
  world.step(0.1)
}

pub fn take_out(edit world: World, level: Size) {
  size = world.builder.tower.placed.size
  pull(edit world, level)
  world.let_go()
  expect world.builder.tower.placed.size == size - 1
}
