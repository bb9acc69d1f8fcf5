import shading
import ./handling { copy_tower, expect_refusal, press_book, put, run_until, settle }
import ./pacing { Pace }
import ./places { counterweight_over_par, first_step_at_par }
import ./words { caption }

// Places books with their middles at these places, and gives the caption.
fn play(edit game: Game, places: [(Int, Int)]) -> Text {
  for (x, y) in places {
    put(edit game.world, x, y)
    _ = game.note_work()
  }

  game.world.call_off()
  caption(game.world)
}

fn start_over(edit game: Game) {
  game.world.start_over()
  _ = game.note_work()
  for _ in 0..2 { settle(edit game.world) }
}

test "a best is the fewest books that have reached the lamp, and outlasts starting over" {
  var game = Game(1)
  game.open(:counterweight)
  expect play(edit game, counterweight_over_par[..3]).ends_with(" short.") and game.bests.is_empty()
  expect play(edit game, counterweight_over_par[3..]) == "Solved with 4 books, 1 over par."
  expect game.best(:counterweight) == 4
  start_over(edit game)
  expect game.best(:counterweight) == 4 and game.world.builder.tower.placed.is_empty()

  _ = play(edit game, [(-5, 20)])
  expect_refusal(edit game.world, 132, 60, "“Volume 2” would tip “Volume 1”.")
  expect play(edit game, [(-145, 190), (132, 60)]) == "Solved with 3 books, at par."
  expect game.best(:counterweight) == 3
  expect play(edit game, [(-145, 360)]) == "Solved with 4 books, 1 over par."
  start_over(edit game)
  _ = play(edit game, counterweight_over_par)
  expect game.best(:counterweight) == 3 and game.bests.size == 1
}

test "each puzzle keeps its tower while I'm elsewhere, unless I had just started over" {
  var game = Game(1)
  for puzzle in Puzzle.all {
    game.open(puzzle)
    copy_tower(edit game.world, puzzle.solution().placed[..2])
    if puzzle == :relay { game.world.start_over() }
    expect game.note_work() == (if puzzle == :relay { none } else { some(puzzle) })
  }

  game.open(none)
  for puzzle in Puzzle.all {
    game.open(puzzle)
    mine = puzzle.solution().placed[..if puzzle == :relay { 0 } else { 2 }]
    expect game.world.builder.tower.placed == mine and game.note_work() is none
  }
}

test "free play is just as it was left, and earns no best" {
  set_time_limit(120s)
  var game = Game(1)
  run_until(edit game.world, now => now.builder.is_finished())
  game.world.is_wandering = false
  game.world.toggle(:hurried)
  expect game.note_work() is none
  before = copy game.world

  game.open(:first_step)
  _ = play(edit game, first_step_at_par)
  game.open(:counterweight)
  settle(edit game.world)
  for _ in 0..2 { game.open(none) }
  after = game.world
  expect after.builder.tower == before.builder.tower and after.builder.tower.placed.size == 24
  expect after.builder.books == before.builder.books and after.builder.goal == before.builder.goal
  expect after.record == before.record and after.camera == before.camera
  expect after.mode == :free and after.pace == :hurried and not after.is_wandering
  expect game.bests.keys() == [:first_step]
}

test "Show me builds each solution book by book on an empty table, and earns no best" {
  puzzle = each(Puzzle.all)
  solution = puzzle.solution().placed
  var game = Game(1), size = 0
  game.open(puzzle)
  copy_tower(edit game.world, solution[..1])
  _ = game.note_work()
  game.show_solution()
  expect game.world.builder.tower.placed.is_empty()
  run_until(edit game.world, now => {
    placed = now.builder.tower.placed
    expect size <= placed.size <= size + 1 and placed == solution[..placed.size]
    size = placed.size
    now.builder.is_finished()
  })

  for _ in 0..20 { settle(edit game.world) }
  expect caption(game.world) == "The moths reach the lamp with {puzzle.par()} books."
  expect game.note_work() is none and game.bests.is_empty() and game.next_puzzle() is none
  game.back_to_mine()
  expect game.note_work() is none and game.bests.is_empty()
}

test "during Show me I can inspect a book, but not place, undo or start over" {
  var game = Game(1)
  game.open(:counterweight)
  game.show_solution()
  run_until(edit game.world, now => now.builder.tower.placed.size == 1)
  game.world.toggle(:paused)
  press_book(edit game.world, 4)
  expect caption(game.world) == "“Volume 5” weighs 1,440 g."
  game.world.drag(shading.vec2(-50, 60))
  game.world.let_go()
  game.world.undo()
  game.world.start_over()
  game.world.nudge_lamp(100, 0)
  for _ in 0..5 { settle(edit game.world) }
  expect game.world.builder.tower.placed.size == 1 and caption(game.world) == "Paused."
  game.world.point(shading.vec2(-50, 20))
  expect caption(game.world) == "“Volume 1” weighs 1,440 g, and is 8.0 mm from tipping."
}

test "Hurry speeds the moths' solution up threefold" {
  (pace, frames) = each((Pace.steady, 80), (:hurried, 28))
  var game = Game(1)
  game.open(:counterweight)
  game.world.toggle(pace)
  game.show_solution()
  for _ in 0..frames - 6 { game.world.step(0.03) }
  expect not game.world.builder.is_finished()
  for _ in 0..10 { game.world.step(0.03) }
  expect game.world.builder.is_finished()
}

test "at any moment of Show me, Back to mine gives my tower, which I can still undo" {
  var game = Game(1)
  game.open(:counterweight)
  _ = play(edit game, [(-5, 20)])
  mine = copy game.world
  for frames in 0..30 {
    game.show_solution()
    for _ in 0..frames { game.world.step(0.1) }
    game.back_to_mine()
    expect game.world.builder.tower == mine.builder.tower
      and game.world.animation.flights == mine.animation.flights
  }

  game.world.undo()
  expect game.world.builder.tower.placed.is_empty()
}
