// A click or a tap on a spare book, which may be on the cart, carried or flying home.
import random
import shading { vec2 }
import ./handling { hold }
import ./tower { Tower }
import ./world { World }

fn expect_same_work(world: World, twin: World) {
  expect world.builder.tower == twin.builder.tower and world.builder.by_hand == twin.builder.by_hand
  expect world.builder.goal == twin.builder.goal and world.builder.steps() == twin.builder.steps()
  expect world.pace == twin.pace and world.is_wandering == twin.is_wandering
  expect world.flights == twin.flights
}

test "after a click on any spare book, the world goes on just as it would have" {
  set_time_limit(120s)
  var rng = random.new(each(0..2)), in_the_air = 0
  var world = if each(true, false) { World(1) } else { World.solving(:cantilever, Tower()) }
  for _ in 0..80 {
    match rng.below(10) {
      0 | 1 => {
        top = world.builder.tower.placed.last()
        hold(edit world, top?.x else -200, (top?.top() else 0) + 20)
        world.release()
      }
      2 => world.undo()
      3 => world.toggle(if world.pace == :paused { :steady } else { :paused })
      else => for _ in 0..rng.between(1, 12) { world.step(0.1) }
    }

    world.let_go()
    spare = world.builder.spare()
    flying = spare.filter(book => not world.flights[book.id].has_landed())
    in_the_air += flying.size
    for book in flying + spare[..min(spare.size, 1)] {
      at = world.flights[book.id].spot().at
      var clicked = copy world, twin = copy world
      clicked.press(at)
      clicked.point(at + vec2(F32(rng.between(-9, 9)), F32(rng.between(-9, 9))))

      // Frames go by while the button is down, though too few for the book to land.
      seconds = (1 - world.flights[book.id].progress) / 2
      clicked.step(seconds)
      twin.step(seconds)
      clicked.release()
      expect_same_work(clicked, twin)
    }
  }

  expect in_the_air >= 5
}
