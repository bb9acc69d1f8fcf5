// Helpers for tests that work on a world as a person would, with no page around it.
import shading { vec2 }
import ./book { Placement }
import ./flight { Spot }
import ./words { caption }
import ./world { World }

// A paused world with the Encyclopedia, whose volumes are 300 by 40 mm, and an empty table.
pub fn empty_table() -> World {
  var world = World(1)
  world.toggle(:paused)
  world.hand_over(:encyclopedia)
  settle(edit world)
  world
}

// How many books are in the tower.
pub fn size(world: World) -> Size { world.builder.tower.placed.size }

pub fn run_until(edit world: World, is_done: fn(World) -> Bool) {
  for _ in 0..3000 {
    if is_done(world) { return }
    world.step(0.1)
  }

  panic("it didn't happen within five minutes")
}

// Gives every book time to land.
pub fn settle(edit world: World) {
  for _ in 0..10 { world.step(0.1) }
}

pub fn click(edit world: World, x: Int, y: Int) {
  world.press(vec2(F32(x), F32(y)))
  world.let_go()
}

// Presses on a book, wherever it's drawn.
pub fn press_book(edit world: World, id: Size) {
  world.press(world.animation.flights[id].spot().at)
}

// Takes the first spare volume from the cart, and holds its middle at a place.
pub fn hold(edit world: World, x: Int, y: Int) {
  press_book(edit world, world.builder.spare()[0].id)
  world.drag(vec2(F32(x), F32(y)))
  world.step(0.1)
}

pub fn put(edit world: World, x: Int, y: Int) {
  before = size(world)
  hold(edit world, x, y)
  expect caption(world).ends_with(" would balance there.")
  world.let_go()
  expect size(world) == before + 1
}

// The book is refused in these words, and goes back to the cart.
pub fn expect_refusal(edit world: World, x: Int, y: Int, reason: Str) {
  before = copy world
  hold(edit world, x, y)
  expect caption(world) == reason
  world.let_go()
  settle(edit world)
  expect world.builder.tower.placed == before.builder.tower.placed
  expect world.builder.goal == before.builder.goal and world.is_wandering == before.is_wandering
  expect world.animation.flights.map(flight => flight.spot())
    == before.animation.flights.map(flight => flight.spot())
}

// Drags each of these books from the cart to its place.
pub fn copy_tower(edit world: World, books: [Placement]) {
  for placed in books {
    press_book(edit world, placed.book.id)
    world.drag(Spot.of(placed).at)
    world.let_go()
  }
}

// Puts a spare book wherever on the tower it's accepted.
pub fn add_a_book(edit world: World) {
  before = copy world.builder.tower.placed
  for below in before {
    hold(edit world, below.x, below.top() + 20)
    world.let_go()
    if size(world) > before.size { return world.call_off() }
    settle(edit world)
  }

  panic("no book has room on top")
}

// Presses on the book at this level of the tower, and drags it to a place without letting go.
pub fn pull(edit world: World, level: Size, x: Int = 100, y: Int = -500) {
  world.press(Spot.of(world.builder.tower.placed[level]).at)
  world.drag(vec2(F32(x), F32(y)))
  world.step(0.1)
}

pub fn take_out(edit world: World, level: Size) {
  before = size(world)
  pull(edit world, level)
  world.let_go()
  expect size(world) == before - 1
}
