// Dragging a book of the tower back to the cart.
import shading { vec2 }
import ./flight { Spot }
import ./goal { Goal }
import ./handling { add_a_book, click, empty_table, pull, put, settle, take_out }
import ./tower { Tower }
import ./words { caption }
import ./world { World, run_until }

fn xs(world: World) -> List<Int> { world.builder.tower.placed.map(placed => placed.x) }

fn size(world: World) -> Size { world.builder.tower.placed.size }

// Each book is drawn at its place in the tower, or else at its place on the cart.
fn is_at_rest(world: World) -> Bool {
  world.builder.books.all(book => {
    placed = world.builder.tower.placed.first_where(other => other.book == book)
    home = placed.map(found => Spot.of(found)) else Spot.on_cart(world.builder.books, book.id)
    world.flights[book.id].spot() == home
  })
}

// A flat volume, with two on end on it.
fn goalposts() -> World {
  var world = World.solving(:counterweight, Tower())
  for (x, y) in [(-200, 20), (-320, 190), (-80, 190)] { put(edit world, x, y) }
  world
}

test "an earlier book goes to the cart, and Undo goes on with those that remain" {
  var world = goalposts()
  before = copy world.builder.tower.placed
  take_out(edit world, 1)
  settle(edit world)
  expect world.builder.tower.placed == [before[0], before[2]] and is_at_rest(world)
  expect world.pace == :steady and world.builder.spare()[0] == before[1].book
  world.undo()
  expect xs(world) == [-200]
  world.undo()
  expect xs(world).is_empty() and not world.can_undo()
}

test "a held book follows the pointer, and only goes to the cart from below the table's top" {
  (x, y, goes) = each((-400, 200, false), (-400, 0, false), (-400, -1, true), (2100, -900, true))
  var world = goalposts()
  pull(edit world, 1, 100, -500)
  world.drag(vec2(F32(x), F32(y)))
  settle(edit world)
  expect size(world) == 3 and world.flights[1].spot().at == vec2(F32(x), F32(y))
  expect caption(world)
    == if goes {
      "Let go to send “Volume 2” back to the cart."
    } else {
      "Let go to leave “Volume 2” in the tower, or drag it down to the cart."
    }

  world.release()
  if goes { settle(edit world) }
  expect xs(world) == (if goes { [-200, -80] } else { [-200, -320, -80] }) and is_at_rest(world)
}

test "a click only inspects, even if it slips below the table's top" {
  var world = World.solving(:first_step, Tower())
  put(edit world, -75, 20)
  world.press(vec2(-75, 1))
  expect caption(world).ends_with("“Volume 1” weighs 1,440 g, and is 75.0 mm from tipping.")
  world.point(vec2(-75, -2))
  world.release()
  expect xs(world) == [-75]
}

test "a drag that's cut short leaves the book in its place, and Undo waits until then" {
  var world = goalposts()
  pull(edit world, 1)
  world.undo()
  world.let_go()
  world.drag(vec2(100, -500))
  world.release()
  expect xs(world) == [-200, -320, -80] and is_at_rest(world)
}

test "Start over takes a held book too" {
  var world = goalposts()
  pull(edit world, 1)
  world.start_over()
  expect is_at_rest(world)
  world.drag(vec2(100, -400))
  if each(true, false) { settle(edit world) }
  world.release()
  for _ in 0..2 { settle(edit world) }
  expect size(world) == 0 and is_at_rest(world)
}

test "the other books' beads stay under their own books" {
  var world = goalposts()
  settle(edit world)
  take_out(edit world, 1)
  world.step(0.01)
  expect world.beads.size == 2 and (world.beads[1].at - vec2(-80, 40)).length() < 0.1
}

test "in free play, taking a book out pauses, and leaves the lamp reached where it was" {
  var world = empty_table()
  click(edit world, 270, 90)
  for (x, y) in [(-75, 20), (-200, 190), (48, 60)] { put(edit world, x, y) }
  world.toggle(:paused)
  pull(edit world, 1, -400, 200)
  world.release()
  expect world.pace == :steady
  take_out(edit world, 1)
  expect world.pace == :paused and xs(world) == [-75, 48]
  expect world.builder.phase is :reached and world.builder.goal == Goal { x: 270, y: 90 }
}

test "the moths wait while I hold a book, which still keeps the lamp out of its place" {
  var world = empty_table()
  click(edit world, -200, 150)
  put(edit world, -300, 150)
  click(edit world, -200, 650)
  world.toggle(:paused)
  run_until(edit world, now => now.builder.phase is :building(_))
  pull(edit world, 0)
  for _ in 0..5 { settle(edit world) }
  expect size(world) == 1
  world.nudge_lamp(0, -500)
  world.nudge_lamp(-100, 0)
  expect world.builder.goal == Goal { x: -400, y: 150 }

  world.nudge_lamp(0, 500)
  world.let_go()
  run_until(edit world, now => size(now) == 2)
}

test "once my book is out, the moths may shelve theirs, if those were for another lamp" {
  set_time_limit(120s)
  var world = empty_table()
  has_moved = each(true, false)
  click(edit world, if has_moved { 300 } else { 2100 }, 500)
  put(edit world, -100, 20)
  world.toggle(:paused)
  run_until(edit world, now => size(now) == 4)
  theirs = copy world.builder.tower.placed
  world.toggle(:paused)
  add_a_book(edit world)
  click(edit world, 2100, 500)
  take_out(edit world, 4)
  expect world.builder.tower.placed == theirs

  world.toggle(:paused)
  run_until(edit world, now => now.builder.phase is :clearing or now.builder.is_finished())
  run_until(edit world, now => now.builder.phase is not :clearing)
  expect if has_moved { size(world) == 1 } else { world.builder.tower.placed[..4] == theirs }
}
