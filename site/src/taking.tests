// Dragging a book of the tower back to the cart.
import random
import shading { vec2 }
import ./flight { Spot }
import ./goal { Goal }
import ./handling {
  add_a_book, click, empty_table, hold, pull, put, run_until, settle, size, take_out,
}
import ./model
import ./places { counterweight_at_par, first_step_over_par, goalposts }
import ./tower { Tower }
import ./words { caption }
import ./world { World }

fn xs(world: World) -> List<Int> { world.builder.tower.placed.map(placed => placed.x) }

// Each book is drawn at its place in the tower, or else at its place on the cart.
fn is_at_rest(world: World) -> Bool {
  world.builder.books.all(book => {
    placed = world.builder.tower.placed.first_where(other => other.book == book)
    home = placed.map(found => Spot.of(found)) else Spot.on_cart(world.builder.books, book.id)
    world.animation.spot_of(book) == home
  })
}

fn with_goalposts() -> World {
  var world = World.solving(:counterweight, Tower())
  for (x, y) in goalposts { put(edit world, x, y) }
  world
}

test "an earlier book goes to the cart, and Undo goes on with those that remain" {
  var world = with_goalposts()
  before = copy world.builder.tower.placed
  take_out(edit world, 1)
  settle(edit world)
  expect world.builder.tower.placed == [before[0], before[2]] and is_at_rest(world)
  expect world.pace == :steady and world.builder.spare()[0] == before[1].book
  world.undo()
  expect xs(world) == [-200]
  world.undo()
  expect xs(world).is_empty() and not world.can_undo()
}

test "a held book follows the pointer, and only goes to the cart from below the table's top" {
  (x, y, goes) = each((-400, 200, false), (-400, 0, false), (-400, -1, true), (2100, -900, true))
  var world = with_goalposts()
  pull(edit world, 1, 100, -500)
  world.drag(vec2(F32(x), F32(y)))
  settle(edit world)
  expect size(world) == 3 and world.animation.flights[1].spot().at == vec2(F32(x), F32(y))
  expect caption(world)
    == if goes {
      "Let go to send “Volume 2” back to the cart."
    } else {
      "Let go to leave “Volume 2” in the tower, or drag it down to the cart."
    }

  world.let_go()
  if goes { settle(edit world) }
  expect xs(world) == (if goes { [-200, -80] } else { [-200, -320, -80] }) and is_at_rest(world)
}

test "a click only inspects, even if it slips below the table's top" {
  var world = World.solving(:first_step, Tower())
  put(edit world, -75, 20)
  world.press(vec2(-75, 1))
  expect caption(world).ends_with("“Volume 1” weighs 1,440 g, and is 75.0 mm from tipping.")
  world.point(vec2(-75, -2))
  world.let_go()
  expect xs(world) == [-75]
}

test "a drag that's cut short leaves the book in its place, and Undo waits until then" {
  var world = with_goalposts()
  pull(edit world, 1)
  world.undo()
  world.call_off()
  world.drag(vec2(100, -500))
  world.let_go()
  expect xs(world) == [-200, -320, -80] and is_at_rest(world)
}

test "Start over takes a held book too" {
  var world = with_goalposts()
  pull(edit world, 1)
  world.start_over()
  expect is_at_rest(world)
  world.drag(vec2(100, -400))
  if each(true, false) { settle(edit world) }
  world.let_go()
  for _ in 0..2 { settle(edit world) }
  expect size(world) == 0 and is_at_rest(world)
}

test "the other books' beads stay under their own books" {
  var world = with_goalposts()
  settle(edit world)
  take_out(edit world, 1)
  world.step(0.01)
  expect world.animation.beads.size == 2
    and (world.animation.beads[1].at - vec2(-80, 40)).length() < 0.1
}

test "in free play, taking a book out pauses, and leaves the lamp reached where it was" {
  var world = empty_table()
  click(edit world, 270, 90)
  for (x, y) in first_step_over_par { put(edit world, x, y) }
  world.toggle(:paused)
  pull(edit world, 1, -400, 200)
  world.let_go()
  expect world.pace == :steady
  take_out(edit world, 1)
  expect world.pace == :paused and xs(world) == [-75, 48]
  expect world.builder.phase is :reached and world.builder.goal == Goal { x: 270, y: 90 }
}

test "the moths wait while I hold a book, which still keeps the lamp out of its place" {
  var world = empty_table()
  click(edit world, -200, 150)
  put(edit world, -300, 150)
  click(edit world, -200, 650)
  world.toggle(:paused)
  run_until(edit world, now => now.builder.phase is :building(_))
  pull(edit world, 0)
  for _ in 0..5 { settle(edit world) }
  expect size(world) == 1
  world.nudge_lamp(0, -500)
  world.nudge_lamp(-100, 0)
  expect world.builder.goal == Goal { x: -400, y: 150 }

  world.nudge_lamp(0, 500)
  world.call_off()
  run_until(edit world, now => size(now) == 2)
}

test "once my book is out, the moths may shelve theirs, if those were for another lamp" {
  set_time_limit(120s)
  var world = empty_table()
  has_moved = each(true, false)
  click(edit world, if has_moved { 300 } else { 2100 }, 500)
  put(edit world, -100, 20)
  world.toggle(:paused)
  run_until(edit world, now => size(now) == 4)
  theirs = copy world.builder.tower.placed
  world.toggle(:paused)
  add_a_book(edit world)
  click(edit world, 2100, 500)
  take_out(edit world, 4)
  expect world.builder.tower.placed == theirs

  world.toggle(:paused)
  run_until(edit world, now => now.builder.phase is :clearing or now.builder.is_finished())
  run_until(edit world, now => now.builder.phase is not :clearing)
  expect if has_moved { size(world) == 1 } else { world.builder.tower.placed[..4] == theirs }
}

// The book stays where it is, and the caption gives this reason, before and after letting go.
fn expect_it_stays(edit world: World, level: Size, reason: Str) {
  before = copy world
  pull(edit world, level)
  expect caption(world) == reason and world.pointer.held() is none
  world.let_go()
  expect caption(world) == reason and world.pace == before.pace
  expect world.builder.tower == before.builder.tower and world.builder.goal == before.builder.goal
}

test "a book with others on it stays" {
  var world = with_goalposts()
  expect_it_stays(edit world, 0, "“Volume 1” has to stay, since it has books on it.")
  expect is_at_rest(world)
  take_out(edit world, 1)
  expect_it_stays(edit world, 0, "“Volume 1” has to stay, since it has a book on it.")
}

test "a counterweight stays while the tower needs it, or would as later books are undone" {
  var world = World.solving(:counterweight, Tower())
  for (x, y) in counterweight_at_par { put(edit world, x, y) }
  expect_it_stays(edit world, 1, "“Volume 2” has to stay, or “Volume 1” would tip.")
  for (x, y) in [(-100, 190), (-100, 490)] { put(edit world, x, y) }
  expect model.stands(world.builder.tower.placed.filter(placed => placed.x != -145))
  reason = "“Volume 2” has to stay, or “Volume 1” would tip as later books are undone or shelved."
  expect_it_stays(edit world, 1, reason)
  take_out(edit world, 2)
  take_out(edit world, 1)
  expect xs(world) == [-5, -100, -100]
}

test "a book that the moths placed stays, even if it came before one of mine" {
  var world = empty_table()
  world.toggle(:paused)
  run_until(edit world, now => size(now) == 3)
  world.toggle(:paused)
  add_a_book(edit world)
  for level in 0..3 {
    title = "“Volume {world.builder.tower.placed[level].book.id + 1}”"
    expect_it_stays(edit world, level, "{title} has to stay, since the moths placed it.")
  }
}

test "no book can be taken while books are being shelved, and the shelving doesn't wait" {
  var world = with_goalposts()
  world.start_over()
  world.press(vec2(-320, 190))
  world.drag(vec2(100, -500))
  expect caption(world) == "No book can be taken while books are being shelved."
  world.step(0.06)
  world.let_go()
  expect xs(world) == [-200, -320]
  for _ in 0..2 { settle(edit world) }
  expect size(world) == 0 and is_at_rest(world)
}

test "the reason lasts through the drag, and then for a few seconds or until I move on" {
  var world = with_goalposts()
  pull(edit world, 0)
  for _ in 0..9 { settle(edit world) }
  world.let_go()

  // A hand drifts over the cart's books, and a finger leaves the screen.
  for x in [150, 190] { world.point(vec2(F32(x), -500)) }
  world.call_off()
  for _ in 0..3 { settle(edit world) }
  expect caption(world).ends_with("has books on it.")
  match each(0..4) {
    0 => for _ in 0..2 { settle(edit world) }
    1 => world.point(vec2(-320, 190))
    2 => world.press(vec2(900, -605))
    else => world.undo()
  }

  expect caption(world).starts_with("You're ")
}

test "the caption follows the tower, though the pointer is left on the cart's books" {
  var world = World.solving(:first_step, Tower())
  for (x, y) in first_step_over_par { put(edit world, x, y) }
  pull(edit world, 1, 70, -500)
  world.let_go()
  expect caption(world) == "Solved with 2 books, at par."
  for _ in 0..9 { settle(edit world) }
  world.point(vec2(72, -500))
  expect caption(world) == "Solved with 2 books, at par."
  for x in [200, 70] { world.point(vec2(F32(x), -500)) }
  expect caption(world) == "“Volume 2” weighs 1,440 g. Drag it up to place it yourself."
}

test "while the moths and I take turns, books come out and are undone as a slow model says" {
  set_time_limit(120s)
  var rng = random.new(each(0..3)), world = World(1), mine = List<Size>(), taken = 0, refused = 0
  for _ in 0..120 {
    (before, goal) = (copy world.builder.tower.placed, copy world.builder.goal)
    wanted = if rng.chance(0.8) { rng.choice(mine) } else { rng.choice(before)?.book.id }
    level = before.find_where(placed => placed.book.id == wanted) else 0
    choice = rng.below(10)
    if choice < 4 and not before.is_empty() {
      gone = before[level]
      rest = before.filter(placed => placed != gone)
      pull(edit world, level)
      world.let_go()
      if mine.has(gone.book.id)
          and not model.is_covered(gone, before)
          and model.comes_down_safely(rest) {
        expect model.places(world.builder.tower.placed) == model.places(rest)
        mine.retain(id => id != gone.book.id)
        if level < rest.size { taken += 1 }
      } else {
        expect world.builder.tower.placed[..before.size] == before
        refused += 1
      }
    } else if choice == 4 {
      world.undo()
      newest = mine.pop()
      left = before.find_where(placed => placed.book.id == newest) else before.size
      expect world.builder.tower.placed == before[..left]
    } else {
      // Books on end, on flat ones, make for a tower with many tips to take.
      below = rng.choice(before.filter(placed => placed.pose == :flat))
      (x, y) = below.map(flat => (flat.x, flat.top() + rng.between(0, 250))) else (-200, 20)
      hold(edit world, x + rng.between(-150, 150), y)
      world.let_go()
      if size(world) > before.size { mine.push(world.builder.tower.placed[before.size].book.id) }
    }

    placed = copy world.builder.tower.placed
    expect model.stands(placed) and world.builder.goal == goal
    spare = world.builder.spare()
    expect world.builder.books.all(
      book => spare.has(book) != placed.any(other => other.book == book)
    )
    expect placed.all(other => world.animation.spot_of(other.book) == Spot.of(other))
    if world.pace == :paused and rng.chance(0.3) { world.toggle(:steady) }
    for _ in 0..rng.between(1, 10) { world.step(0.1) }
  }

  expect taken >= 2 and refused >= 2
}

test "a tower of all 48 books can be taken apart by hand, earliest free book first" {
  set_time_limit(120s)
  var world = empty_table()

  // One flat volume bears four columns of volumes on end, and a pile up to the ceiling.
  put(edit world, -450, 20)
  for x in [-428, -387, -346, -305] {
    for row in 0..4 { put(edit world, x, 190 + 300 * row) }
  }

  for row in 0..31 { put(edit world, -599, 60 + 40 * row) }
  expect world.builder.spare().is_empty()
  for left in reverse 0..48 {
    for level in 0..=left {
      pull(edit world, level)
      world.let_go()
      if size(world) == left { break }
    }

    expect size(world) == left and model.stands(world.builder.tower.placed)
  }

  settle(edit world)
  expect is_at_rest(world)
}
