pub fn run_until(edit world: World, is_done: fn(World) -> Bool) {
  for _ in 0..3000 {
    if is_done(world) { return }
    world.step(0.1)
  }

  panic("it didn't happen within five minutes")
}

test "books arrive one at a time, and each is drawn exactly where it was placed" {
  var world = World(1)
  run_until(edit world, now => {
    expect now.flights.count(flight => not flight.has_landed()) <= 1
    expect now.builder.tower.placed.all(
      placed => now.flights[placed.book.id].spot() == Spot.of(placed)
    )
    now.builder.phase is :reached
  })
}

test "a book that's in the air when the lamp moves goes back to the cart" {
  var world = World(1)
  run_until(edit world, now => now.flights.any(flight => 0.5 < flight.progress < 1))
  world.press(vec2(500, -400))
  world.release()
  expect world.builder.goal == Goal { x: 500, y: 90 }
  for _ in 0..10 { world.step(0.1) }
  expect world.flights.map(flight => flight.spot()) == World(1).flights.map(flight => flight.spot())
}
