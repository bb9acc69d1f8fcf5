import ./flight { Spot }
import ./handling { press_book, run_until }
import ./model

// One thing that a person might do with the pointer, the arrow keys or the pace.
fn fiddle(edit world: World, edit rng: Rng) {
  tip = world.builder.tower.placed.last().map(placed => Spot.of(placed).at) else vec2(-200, 0)
  match rng.below(8) {
    0 | 1 => press_book(edit world, rng.below(48))
    2 | 3 => world.drag(tip + vec2(F32(rng.between(-60, 60)), F32(rng.between(20, 150))))
    4 | 5 => world.let_go()
    6 => world.nudge_lamp(100 * rng.between(-9, 9), 100 * rng.between(-9, 9))
    else => world.toggle(Pace.all[rng.below(3)])
  }
}

test "books arrive one at a time, and each is drawn exactly where it was placed" {
  var world = World(1)
  run_until(edit world, now => {
    expect now.animation.flights.count(flight => not flight.has_landed()) <= 1
    expect now.builder.tower.placed.all(
      placed => now.animation.spot_of(placed.book) == Spot.of(placed)
    )
    now.builder.phase is :reached
  })
}

test "a book that's in the air when the lamp moves goes back to the cart" {
  var world = World(1)
  run_until(edit world, now => now.animation.flights.any(flight => 0.5 < flight.progress < 1))
  world.press(vec2(500, 30))
  world.let_go()
  expect world.builder.goal == Goal { x: 500, y: 90 }
  for _ in 0..10 { world.step(0.1) }
  expect world.animation.flights.map(flight => flight.spot())
    == World(1).animation.flights.map(flight => flight.spot())
}

test "the builder goes on from a book that a person has placed" {
  var world = World(1)
  run_until(edit world, now => now.builder.tower.placed.size == 1)
  first = world.builder.tower.placed[0]
  press_book(edit world, 0)
  world.drag(vec2(F32(first.x), F32(first.top() + 20)))
  world.let_go()
  run_until(edit world, now => now.builder.is_finished())
  expect world.builder.phase is :reached
  expect world.builder.tower.placed[0] == first and world.builder.tower.placed[1].book.id == 0
}

test "left alone, the lamp leads to branches and to new towers" {
  set_time_limit(120s)
  var world = World(1)
  run_until(edit world, now => now.builder.is_finished())
  first = copy world.builder.tower.placed
  run_until(edit world, now => now.builder.tower.placed.size != first.size)
  expect world.builder.tower.placed.size > first.size
  run_until(edit world, now => now.builder.tower.placed.is_empty())
  run_until(edit world, now => now.builder.is_finished())
}

test "a lamp that a person has hung is left alone" {
  var world = World(1)
  world.press(vec2(500, 500))
  world.let_go()
  run_until(edit world, now => now.animation.time > 60.0)
  expect world.builder.goal == Goal { x: 500, y: 500 } and world.builder.phase is :reached
}

test "a held book is dropped when the cart is changed" {
  var world = World(1)
  press_book(edit world, 0)
  if each(true, false) { world.drag(vec2(-300, 100)) }
  world.hand_over(:encyclopedia)
  world.drag(vec2(-300, 20))
  world.let_go()
  expect world.builder.tower.placed.is_empty()
}

test "the lamp can't be nudged out of sight" {
  var world = World(1)
  for _ in 0..30 { world.nudge_lamp(100, 100) }
  expect world.builder.goal == Goal { x: 2180, y: 1200 }
}

test "an arrow key that can't move the lamp leaves the tower standing" {
  set_time_limit(120s)
  var world = World(1)
  world.press(vec2(2180, 500))
  world.let_go()
  run_until(edit world, now => now.builder.is_finished())
  before = copy world.builder.tower.placed
  world.nudge_lamp(100, 0)
  for _ in 0..50 { world.step(0.1) }
  expect world.builder.tower.placed.size == before.size and world.builder.phase is :stopped(_)
}

test "starting over clears the table, even if a person is quick to bring a book" {
  var world = World(1)
  run_until(edit world, now => now.builder.tower.placed.size == 1)
  first = copy world.builder.tower.placed[0]
  world.toggle(:paused)
  world.start_over()
  press_book(edit world, 0)
  world.drag(vec2(F32(first.x), F32(first.top() + 20)))
  lets_go = each(true, false)
  if lets_go { world.let_go() }
  for _ in 0..50 { world.step(0.1) }
  expect world.builder.tower.placed.is_empty()
}

test "a person who meddles at random never makes a placed book move" {
  set_time_limit(120s)
  var rng = random.new(each(0..6)), world = World(1)
  for _ in 0..300 {
    at = vec2(F32(rng.between(-600, 1500)), F32(rng.between(-600, 700)))
    match rng.below(40) {
      0..=3 => world.press(at)
      4..=11 => world.drag(at * vec2(0.2, 0.5))
      12..=19 => world.let_go()
      20 => world.toggle(Pace.all[rng.below(3)])
      21 if rng.chance(0.2) => world.start_over()
      22 if rng.chance(0.2) => world.hand_over(Collection.all[rng.below(3)])
      else => for _ in 0..5 { world.step(0.1) }
    }

    for placed in world.builder.tower.placed {
      expect placed.book == world.builder.books[placed.book.id]
      expect world.animation.spot_of(placed.book) == Spot.of(placed)
    }
  }
}

test "while a person and the builder take turns, each placed book is drawn just where it is" {
  set_time_limit(120s)
  var rng = random.new(each(0..3)), world = World(1), accepted = 0, refused = 0
  world.toggle(:hurried)
  for _ in 0..25 {
    before = copy world.builder.tower.placed
    spare = world.builder.spare()
    book = rng.choice(spare) else break
    (x, y) = if rng.choice(before) is some(below) { (below.x, below.top()) } else { (-100, 0) }
    press_book(edit world, book.id)
    world.drag(vec2(F32(x + rng.between(-150, 150)), F32(y + rng.between(0, 150))))
    world.step(0.1)
    offered = world.offer()
    world.let_go()
    if offered is some(next) and model.is_allowed(before, next, world.builder.goal) {
      expect next.book == book and world.builder.tower.placed == before + [next]
      accepted += 1
    } else {
      expect world.builder.tower.placed == before
      if offered is not none { refused += 1 }
    }

    for _ in 0..rng.between(1, 15) {
      expect world.builder.tower.placed.all(
        placed => world.animation.spot_of(placed.book) == Spot.of(placed)
      )
      world.step(0.1)
    }

    if accepted == 2 {
      run_until(edit world, now => now.builder.tower.placed.size > 5)
    }
  }

  expect accepted >= 3 and refused >= 3 and world.builder.tower.placed.size > accepted
}

test "whatever a person does after starting over, a book leaves on each frame" {
  set_time_limit(120s)
  var built = World(1)
  run_until(edit built, now => now.builder.is_finished())
  for seed in 0..30 {
    var rng = random.new(seed), world = copy built
    world.start_over()
    while not world.builder.tower.placed.is_empty() {
      size = world.builder.tower.placed.size
      for _ in 0..3 { fiddle(edit world, edit rng) }
      world.step(0.06)
      expect world.builder.tower.placed.size < size
    }
  }
}

// Pauses a new world, and stacks its first two books by hand.
fn built_by_hand() -> World {
  var world = World(1)
  world.toggle(:paused)
  for id in 0..2 {
    press_book(edit world, id)
    world.drag(vec2(-100, F32(20 + 50 * id)))
    world.let_go()
  }

  // The lamp doesn't wander while the pointer rests on a book.
  world.call_off()
  expect world.builder.tower.placed.size == 2
  world
}

test "a person's books stay when the lamp is hung out of reach, and the builder stops" {
  set_time_limit(120s)
  var world = built_by_hand()
  theirs = copy world.builder.tower.placed
  world.press(vec2(2100, 500))
  world.let_go()
  world.toggle(:paused)
  run_until(edit world, now => now.builder.is_finished())
  expect world.builder.tower.placed[..2] == theirs and world.builder.phase is :stopped(_)
}

test "a wandering lamp has the builder shelve its own books, and leave a person's" {
  set_time_limit(120s)
  var world = built_by_hand()
  theirs = copy world.builder.tower.placed
  world.toggle(:hurried)
  world.is_wandering = true
  run_until(edit world, now => now.builder.phase is :clearing)
  run_until(edit world, now => now.builder.phase is not :clearing)
  expect world.builder.tower.placed == theirs

  world.start_over()
  run_until(edit world, now => now.builder.phase is not :clearing)
  expect world.builder.tower.placed.is_empty()
}

test "in a pause, the book that the builder wants next can still be taken from the cart" {
  var world = World(1)
  run_until(edit world, now => now.builder.phase is :building(_))
  world.toggle(:paused)
  world.step(0.1)
  wanted = copy world.builder.steps()[0].placement.book
  on_cart = Spot.on_cart(world.builder.books, wanted.id)
  expect world.animation.spot_of(wanted) == on_cart
  world.press(on_cart.at)
  world.drag(on_cart.at + vec2(0, 100))
  expect world.pointer.grip == :held(wanted, :cart)
}

test "a press on a book, wherever it's drawn, takes or inspects one that's there" {
  set_time_limit(120s)
  var rng = random.new(each(0..3)), world = World(1)
  for _ in 0..60 {
    run_until(edit world, now => now.pace == :paused or now.builder.phase is not :thinking(_))
    if rng.chance(0.3) { fiddle(edit world, edit rng) }
    if rng.chance(0.05) { world.start_over() }
    world.step(0.1)
    for book in copy world.builder.books {
      at = world.animation.spot_of(book).at
      world.press(at)
      expect not world.pointer.is_holding()
      inspected = world.inspected().map(level => world.builder.tower.placed[level].book)
      world.drag(at)
      found = inspected else world.pointer.held() else panic("no answer")
      expect world.animation.spot_of(found).covers(found, at)
    }

    world.call_off()
  }
}

test "a click on the cart's deck, the table or the floor does nothing" {
  var world = World(1)
  run_until(edit world, now => now.builder.is_finished())
  before = copy world.builder.tower.placed
  for at in [vec2(900, -605), vec2(-400, -20), vec2(2100, -700)] {
    world.press(at)
    world.let_go()
    for _ in 0..10 { world.step(0.1) }
    expect world.builder.goal == Goal { x: 1380, y: 760 }
    expect world.builder.tower.placed == before and world.is_wandering
  }
}

test "a press takes the lamp from the table's top upward, however low it's then dragged" {
  var world = World(1)
  world.toggle(:paused)
  drags = [
    (vec2(500, -1), vec2(500, -1), Goal { x: 1380, y: 760 }),
    (vec2(500, -1), vec2(500, 400), Goal { x: 1380, y: 760 }),
    (vec2(500, 0), vec2(500, 0), Goal { x: 500, y: 90 }),
    (vec2(700, 400), vec2(700, -300), Goal { x: 700, y: 90 }),
  ]

  for (from, to, goal) in drags {
    world.press(from)
    world.point(to)
    world.let_go()
    expect world.builder.goal == goal
  }
}
