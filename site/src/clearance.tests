// The books and the lamp keep out of each other, and the tower keeps under the ceiling.
import random
import shading { vec2 }
import ./commands { Order, obey }
import ./goal { Goal }
import ./handling { click, empty_table, expect_refusal, put, run_until, settle }
import ./model { is_in_globe }
import ./wander { wander }
import ./words { caption }
import ./world { World }

const no_room = "There's no room for the lamp there."

fn tops(world: World) -> List<Int> { world.builder.tower.placed.map(placed => placed.top()) }

test "a person's book may touch the globe, but not go into it" {
  var world = empty_table()
  click(edit world, -300, 150)
  for x in [-300, -377] {
    expect_refusal(edit world, x, 150, "The lamp is in the way of “Volume 1”.")
    expect world.builder.phase is not :reached
  }

  put(edit world, -378, 150)
  expect tops(world) == [300] and world.builder.phase is :reached
}

test "a person's book may touch the ceiling, but not go above it" {
  var world = empty_table()
  for y in [150, 450, 750, 1050] { put(edit world, -300, y) }
  expect_refusal(edit world, -300, 1350, "“Volume 5” would go above the ceiling.")
  for y in [1220, 1260] { put(edit world, -300, y) }
  expect tops(world) == [300, 600, 900, 1200, 1240, 1280]
  expect_refusal(edit world, -300, 1300, "“Volume 7” would go above the ceiling.")
}

test "the tower's reason comes before the ceiling, and the ceiling before the globe" {
  var world = empty_table()
  for y in [150, 450, 750, 1050] { put(edit world, -10, y) }
  click(edit world, 100, 1200)
  expect_refusal(edit world, -10, 1220, "The lamp is in the way of “Volume 5”.")
  click(edit world, 68, 1200)
  expect_refusal(edit world, 9, 1350, "“Volume 5” would go above the ceiling.")

  // The book that would tip this one would be in the globe too.
  world = empty_table()
  put(edit world, -10, 20)
  click(edit world, 100, 110)
  expect_refusal(edit world, 100, 60, "“Volume 2” would tip “Volume 1”.")
}

// One volume stands on end at `x`, with the lamp beside it at half its height.
fn one_volume(x: Int, lamp_x: Int) -> World {
  var world = empty_table()
  click(edit world, lamp_x, 150)
  put(edit world, x, 150)
  world
}

test "a click may hang the globe against a book, but not in it" {
  var world = one_volume(-300, -200)
  click(edit world, -223, 150)
  expect world.builder.goal == Goal { x: -200, y: 150 } and world.builder.phase is not :reached
  expect caption(world) == no_room
  click(edit world, -222, 150)
  expect world.builder.goal == Goal { x: -222, y: 150 } and world.builder.phase is :reached
  expect caption(world).starts_with("The lamp is reached.")
}

test "a drag may pass over a book, but not end in it" {
  var world = one_volume(-300, -200)
  world.press(vec2(-200, 150))
  world.point(vec2(-300, 150))
  expect caption(world) == no_room
  world.point(vec2(-500, 150))
  expect caption(world) == "Let go to hang the lamp here."
  world.let_go()

  // The second of these would hang at 90, which is in the book too.
  for at in [vec2(-300, 150), vec2(-300, -300)] {
    world.press(vec2(-200, 150))
    world.point(at)
    world.let_go()
    settle(edit world)
    expect world.builder.goal == Goal { x: -500, y: 150 } and caption(world) == no_room
    expect (world.animation.lamp.at - vec2(-500, 150)).length() < 1
  }
}

test "the caption says that there's no room for a few seconds, or until the person moves on" {
  var world = one_volume(-300, -200)
  click(edit world, -223, 150)

  // A hand trembles, and a finger leaves the screen.
  world.point(vec2(-220, 152))
  world.call_off()
  for _ in 0..3 { settle(edit world) }
  expect caption(world) == no_room
  match each(0..5) {
    0 => for _ in 0..2 { settle(edit world) }
    1 => world.point(vec2(-300, 150))
    2 => world.press(vec2(900, -605))
    3 => world.start_over()
    else => world.hand_over(:assorted)
  }

  expect caption(world) != no_room
}

test "a click that's refused leaves the builder to finish the tower that it had planned" {
  var world = World(1)
  run_until(edit world, now => now.builder.tower.placed.size == 3)
  planned = world.builder.tower.placed + world.builder.steps().map(step => step.placement)
  click(edit world, planned[2].x, planned[2].top() + 30)
  expect caption(world) == no_room and world.is_wandering
  run_until(edit world, now => now.builder.is_finished())
  expect world.builder.tower.placed == planned and world.builder.goal == Goal { x: 1380, y: 760 }
}

test "the lamp can hang in a book that's being shelved, but not in one that's staying" {
  var world = one_volume(-300, -200)
  click(edit world, -600, 900)
  world.toggle(:paused)
  run_until(edit world, now => now.builder.is_finished())
  last = copy world.builder.tower.placed[world.builder.tower.placed.size - 1]
  click(edit world, 2100, 500)
  run_until(edit world, now => now.builder.phase is :clearing)
  click(edit world, -223, 150)
  expect world.builder.goal == Goal { x: 2100, y: 500 }
  world.press(vec2(2100, 500))
  world.point(vec2(F32(last.x), F32(last.top())))
  world.let_go()
  expect world.builder.goal == Goal { x: last.x, y: last.top() }

  world.start_over()
  click(edit world, -223, 150)
  expect world.builder.goal == Goal { x: -223, y: 150 }
  settle(edit world)
  expect world.builder.tower.placed.is_empty() and world.builder.phase is not :reached
}

test "an arrow key carries the lamp past a book" {
  var world = one_volume(-300, -200)
  click(edit world, -223, 150)
  obey(edit world, :left)
  expect world.builder.goal == Goal { x: -400, y: 150 } and caption(world) != no_room
}

test "an arrow key leaves the lamp where it is if the room ends inside a book" {
  var world = one_volume(-860, -780)
  obey(edit world, :left)
  expect world.builder.goal == Goal { x: -780, y: 150 }
}

// Sixteen volumes, each a little farther out than the last, as in the classic puzzle.
fn long_arm() -> World {
  var world = empty_table(), x = -150
  for level in 0..16 {
    x += 149 / (16 - level)
    put(edit world, x, 40 * level + 20)
  }

  world.call_off()
  expect world.builder.tower.placed.any(placed => placed.right() >= 400 and placed.bottom >= 200)
  world
}

test "a lamp that wanders for ten minutes keeps out of a person's arm, and leaves it standing" {
  set_time_limit(240s)
  var world = long_arm(), places = Set<Goal>()
  theirs = copy world.builder.tower.placed
  world.toggle(:paused)
  world.is_wandering = true
  for _ in 0..6000 {
    world.step(0.1)
    places.add(world.builder.goal)
    expect world.builder.tower.placed[..16] == theirs
    expect not theirs.any(placed => is_in_globe(placed, world.builder.goal))
  }

  expect places.size >= 15
}

test "wherever the lamp wanders next, it's a new place that's free" {
  world = long_arm()
  for seed in 0..300 {
    var builder = copy world.builder, rng = random.new(seed)
    wander(edit builder, :encyclopedia, edit rng)
    expect builder.goal != world.builder.goal
    expect not builder.tower.placed.any(placed => is_in_globe(placed, builder.goal))
  }
}

test "among a tower's books, each arrow key finds the first free place that way, if there is one" {
  var first = World(1), rng = random.new(1), skips = 0, stays = 0
  run_until(edit first, now => now.builder.is_finished())
  var worlds = [first, long_arm()]
  arrows = [(Order.left, -100, 0), (:right, 100, 0), (:up, 0, 100), (:down, 0, -100)]
  for turn in 0..600 {
    edit world = worlds[turn % 2]
    for (order, across, up) in arrows {
      click(edit world, rng.between(-880, 1400), rng.between(90, 1200))
      from = copy world.builder.goal
      stops = List.filled_by(40, k => Goal {
        x: (from.x + (k + 1) * across).clamp(-880, 2180),
        y: (from.y + (k + 1) * up).clamp(90, 1200),
      })

      books = copy world.builder.tower.placed
      free = stops.first_where(stop => not books.any(placed => is_in_globe(placed, stop)))
      obey(edit world, order)
      expect world.builder.goal == (free else from)
      if free is none { stays += 1 } else if free != stops[0] { skips += 1 }
    }
  }

  expect skips >= 10 and stays >= 3
}
