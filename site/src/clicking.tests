// A click or a tap on a spare book, which may be on the cart, carried or flying home.
import random
import shading { vec2 }
import ./book { Placement }
import ./handling { hold, press_book, put, run_until, settle }
import ./tower { Tower }
import ./world { World }

fn expect_same_work(world: World, twin: World) {
  expect world.builder.tower == twin.builder.tower and world.builder.by_hand == twin.builder.by_hand
  expect world.builder.goal == twin.builder.goal and world.builder.steps() == twin.builder.steps()
  expect world.pace == twin.pace and world.is_wandering == twin.is_wandering
  expect world.animation.flights == twin.animation.flights
}

test "after a click on any spare book, the world goes on just as it would have" {
  set_time_limit(120s)
  var rng = random.new(each(0..2)), in_the_air = 0
  var world = if each(true, false) { World(1) } else { World.solving(:cantilever, Tower()) }
  for _ in 0..120 {
    match rng.below(10) {
      0..=2 => {
        top = world.builder.tower.placed.last()
        hold(edit world, top?.x else -200, (top?.top() else 0) + 20)
        world.let_go()
      }
      3 | 4 => world.undo()
      5 | 6 => world.toggle(:paused)
      else => if world.pace != :paused {
        run_until(edit world, now => now.mode != :free or now.builder.phase is not :thinking(_))
      }
    }

    world.call_off()
    for _ in 0..rng.between(1, 7) { world.step(0.1) }
    spare = world.builder.spare()
    flying = spare.filter(book => not world.animation.flights[book.id].has_landed())
    in_the_air += flying.size
    for book in flying + spare[..min(spare.size, 1)] {
      at = world.animation.spot_of(book).at
      var clicked = copy world, twin = copy world
      clicked.press(at)
      clicked.point(at + vec2(F32(rng.between(-9, 9)), F32(rng.between(-9, 9))))

      // Frames go by while the button is down, though too few for the book to land.
      seconds = (1 - world.animation.flights[book.id].progress) / 2
      clicked.step(seconds)
      twin.step(seconds)
      clicked.let_go()
      expect_same_work(clicked, twin)
    }
  }

  expect in_the_air >= 10
}

test "however long a carried book is pressed, a drag takes it, and a click leaves it to the moths" {
  var world = World(1)
  run_until(edit world, now => now.animation.flights.any(flight => 0.5 < flight.progress < 1))
  plan = world.builder.steps()
  carried = plan[0].placement
  press_book(edit world, carried.book.id)
  settle(edit world)
  if each(true, false) {
    world.drag(vec2(-300, 20))
    world.let_go()
    expect world.builder.tower.placed is [Placement { x: -300, .. }] and world.can_undo()
    expect world.builder.tower.placed[0].book == carried.book
  } else {
    world.let_go()
    run_until(edit world, now => now.builder.is_finished())
    expect world.builder.tower.placed == plan.map(step => step.placement) and not world.can_undo()
  }
}

test "a book that was pressed in the tower isn't taken once it has left" {
  var world = World.solving(:first_step, Tower())
  put(edit world, -75, 20)
  world.press(vec2(-75, 20))
  world.undo()
  world.drag(vec2(-150, 20))
  world.let_go()
  expect world.builder.tower.placed.is_empty()
}
