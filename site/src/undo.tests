// Undo in free play, where a person's books are mixed with the moths'.
import random
import shading { vec2 }
import ./book { Placement }
import ./flight { Spot }
import ./handling { add_a_book, click, empty_table, hold, put, run_until, settle, size }
import ./model { is_in_globe, stands }
import ./world { World }

test "Undo takes back a person's newest book with the moths' later ones, and pauses" {
  var world = empty_table()
  click(edit world, 300, 500)
  for y in [20, 60] { put(edit world, -100, y) }
  first = copy world.builder.tower.placed[0]
  world.toggle(:paused)
  run_until(edit world, now => size(now) > 2)
  world.step(0.3)
  world.undo()
  expect world.builder.tower.placed == [first] and world.pace == :paused
  world.undo()
  expect size(world) == 0

  settle(edit world)
  books = world.builder.books
  expect books.all(book => world.animation.spot_of(book) == Spot.on_cart(books, book.id))
}

test "Undo does nothing if no book is mine, while I hold something, or during shelving" {
  set_time_limit(120s)
  var world = empty_table()
  put(edit world, -100, 20)
  world.toggle(:paused)
  match each(0..5) {
    0 => {
      world = World(1)
      run_until(edit world, now => now.builder.is_finished())
    }
    1 => hold(edit world, -100, 60)
    2 => world.press(vec2(500, 500))
    3 => world.start_over()
    else => {
      world.call_off()
      world.is_wandering = true
      run_until(edit world, now => now.builder.phase is :clearing)
    }
  }

  before = copy world
  world.undo()
  expect world.builder.tower == before.builder.tower
    and world.builder.kept() == before.builder.kept()
  expect world.pace == :steady and world.pointer.grip == before.pointer.grip
}

test "after Undo the moths may shelve their books again, if those were for another lamp" {
  set_time_limit(120s)
  var world = empty_table()
  click(edit world, 300, 500)
  put(edit world, -100, 20)
  world.toggle(:paused)
  run_until(edit world, now => now.builder.is_finished())
  theirs = size(world)
  add_a_book(edit world)
  click(edit world, 2100, 500)
  if each(true, false) { run_until(edit world, now => now.builder.is_finished()) }
  world.undo()
  expect size(world) == theirs

  world.toggle(:paused)
  run_until(edit world, now => now.builder.phase is :clearing)
  run_until(edit world, now => now.builder.phase is not :clearing)
  expect size(world) == 1
}

test "after Undo the moths don't give up a tower whose lamp hasn't moved" {
  set_time_limit(120s)
  var world = empty_table()
  click(edit world, 2100, 500)
  world.toggle(:paused)
  run_until(edit world, now => size(now) == 3)
  theirs = copy world.builder.tower.placed
  add_a_book(edit world)
  world.undo()
  world.toggle(:paused)
  run_until(edit world, now => {
    expect now.builder.phase is not :clearing
    now.builder.is_finished()
  })

  expect world.builder.tower.placed[..3] == theirs
}

test "while a person and the moths take turns, each Undo gives the tower as it was before" {
  set_time_limit(120s)
  var rng = random.new(each(0..3)), world = World(1), history = List<List<Placement>>(), undone = 0
  for _ in 0..40 {
    before = copy world.builder.tower.placed
    if rng.chance(0.3) {
      world.undo()
      if not history.is_empty() { undone += 1 }
      expect world.builder.tower.placed == (history.pop() else before)
      if world.pace == :paused { world.toggle(:hurried) }
    } else {
      (x, y) = if rng.choice(before) is some(below) { (below.x, below.top()) } else { (-100, 0) }
      hold(edit world, x + rng.between(-60, 60), y + rng.between(0, 150))
      world.let_go()
      if size(world) > before.size { history.push(before) }
    }

    placed = copy world.builder.tower.placed
    expect stands(placed) and not placed.any(book => is_in_globe(book, world.builder.goal))
    for _ in 0..rng.between(1, 15) { world.step(0.1) }
  }

  expect undone >= 3
}
