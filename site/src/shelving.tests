// When the moths may shelve their own books.
import random
import shading { vec2 }
import ./book { Book }
import ./handling { click, hold, press_book, pull, run_until, size, take_out }
import ./titles { title }
import ./world { World }

test "once my book is out, the moths shelve those for the present lamp along with the older ones" {
  set_time_limit(120s)
  var world = World(1)
  click(edit world, 700, 300)
  run_until(edit world, now => now.builder.is_finished())
  expect size(world) == 6
  jane = world.builder.spare().first_where(book => title(:assorted, book.id) == "Jane Air")
    else panic("it's not on the cart")
  press_book(edit world, jane.id)
  world.drag(vec2(-130, 500))
  world.let_go()
  click(edit world, -880, 90)
  run_until(edit world, now => now.builder.is_finished())
  expect size(world) == 12 and world.builder.phase is :stopped(_)

  take_out(edit world, 6)
  world.toggle(:paused)
  run_until(edit world, now => now.builder.phase is :clearing)
  expect size(world) == 11
  run_until(edit world, now => now.builder.phase is not :clearing)
  expect size(world) == 0
  run_until(edit world, now => now.builder.is_finished())
  expect world.builder.phase is :reached
}

test "the moths only shelve if a book after my last is older than the lamp's last move" {
  set_time_limit(240s)
  var rng = random.new(each(0..3)), world = World(1), shelved = 0
  var mine = List<Book>(), older = List<Book>()
  world.is_wandering = false
  for _ in 0..30 {
    before = world.builder.tower.placed.map(placed => placed.book)
    goal = copy world.builder.goal
    match rng.below(6) {
      0 | 1 => click(edit world, rng.between(-880, 2100), rng.between(90, 1200))
      2 | 3 => if rng.choice(world.builder.tower.placed) is some(below) {
        hold(edit world, below.x, below.top() + 20)
        world.let_go()
      }
      4 => world.undo()
      else => if rng.choice(world.builder.by_hand) is some(level) {
        pull(edit world, level)
        world.let_go()
      }
    }

    books = world.builder.tower.placed.map(placed => placed.book)
    if books.size > before.size { mine.push(books[before.size]) }
    if world.builder.goal != goal { older = copy books }
    mine.retain(book => books.has(book))
    older.retain(book => books.has(book))

    world.call_off()
    if world.pace != :hurried { world.toggle(:hurried) }
    run_until(edit world, now => now.builder.phase is not :thinking(_))
    if world.builder.phase is :clearing {
      staying = books.find_last_where(book => mine.has(book)).map(level => level + 1) else 0
      expect books[staying..].any(book => older.has(book))
      run_until(edit world, now => now.builder.phase is not :clearing)
      expect size(world) == staying
      older.retain(book => books[..staying].has(book))
      shelved += 1
    }

    run_until(edit world, now => {
      expect now.builder.phase is not :clearing
      now.builder.is_finished()
    })
  }

  expect shelved >= 1
}
