import random { Rng }
import ./model

fn book(id: Size) -> Book { Book { id, length: 200, thickness: 20, weight: 100 } }

fn stack(middles: [Int]) -> Tower {
  var tower = Tower()
  for level, x in middles {
    next = Placement {
      book: book(level),
      pose: :flat,
      x,
      bottom: 20 * level,
      on: Size.of(level - 1),
    }

    expect tower.place(next) is none
  }

  tower
}

const far = Goal { x: 900, y: 50 }

test "the limiting book is the one that would tip, though it's neither top nor bottom" {
  verdict = last_look(stack([-400, -330, -280]), [book(9)], far)
  expect verdict is :stop(Limit { level: 1, cause: :tips(Placement { x: -181, on: some(2), .. }) })
}

test "the builder goes on while a safe book would get nearer" {
  expect last_look(stack([-400]), [book(9)], far) is :go_on(Placement { x: -301, pose: :flat, .. })
}

test "with an empty cart, the limit is the end of the arm" {
  expect last_look(stack([-400, -330, -280]), [], far)
    == :stop(Limit { level: 2, cause: :cart_empty })
}

test "no book gets nearer to a lamp that's below the tower" {
  verdict = last_look(stack([-400, -420]), [book(9)], Goal { x: -290, y: -300 })
  expect verdict is :stop(Limit { cause: :too_short, .. })
}

test "an arm that ends above the lamp is limited by its tip, and not by a tight balance" {
  // The middle book is the nearest to tipping, but no book that it could bear would get nearer.
  short = Book { ..book(9), length: 100 }
  expect last_look(stack([-100, -40, 10]), [short], Goal { x: 115, y: -35 })
    == :stop(Limit { level: 2, cause: :too_short })
}

test "a book can limit the tower by being in the way" {
  wedged = Placement { book: book(9), pose: :flat, x: -301, bottom: 20, on: 0 }
  expect Limit.on(stack([-400, -420]), wedged) == Limit { level: 1, cause: :blocks(wedged) }
}

test "a book that would tip the tower at the very end is set farther back" {
  // At x = 40, the two books' center of weight would be right over the table's edge.
  expect last_look(stack([-40]), [book(9)], far) is :go_on(Placement { x: 39, pose: :flat, .. })
}

test "a book that would be in the globe at the very end is set farther back" {
  verdict = last_look(stack([-400]), [book(9)], Goal { x: -200, y: 30 })
  expect verdict is :go_on(Placement { x: -358, pose: :flat, .. })
}

test "a book is stood on end if that gets nearer" {
  verdict = last_look(stack([-400]), [book(9)], Goal { x: -400, y: 600 })
  expect verdict is :go_on(Placement { pose: :upright, .. })
}

fn small_book(id: Size, edit rng: Rng) -> Book {
  (length, thickness) = (2 * rng.between(10, 30), 2 * rng.between(5, 10))
  Book { id, length, thickness, weight: rng.between(1, 30).pow(2) }
}

// Books that are dropped anywhere, near the table's edge. The tower and the model agree on each.
fn jumble(edit rng: Rng) -> Tower {
  var tower = Tower()
  for id in 0..rng.between(1, 30) {
    on: Size? = if id == 0 { none } else { rng.below(tower.placed.size) }
    under = tower.surface(on)
    x = if id == 0 { rng.between(-9, -1) } else { rng.between(under.left, under.right) }
    book = small_book(id, edit rng)
    next = Placement { book, pose: Pose.all[rng.below(2)], x, bottom: under.y, on }
    is_safe = model.is_safe(tower.placed, next)
    expect (tower.place(next) is none) == is_safe
  }

  tower
}

test "the last look stops just when a slow model finds no way on" (seed: Int) {
  var rng = random.new(seed)
  tower = jumble(edit rng)
  spare = [small_book(98, edit rng), small_book(99, edit rng)]
  goal = Goal { x: rng.between(-200, 200), y: rng.between(-40, 200) }
  ways = model.ways_on(tower.placed, spare, goal)
  match last_look(tower, spare, goal) {
    :go_on(next) => expect ways.has(next)
    :stop(_) => expect ways.is_empty()
  }
}

test "the limiting book is the highest that the lightest book would tip" (seed: Int) {
  var rng = random.new(seed)
  tower = jumble(edit rng)
  spare = [
    Book { ..small_book(98, edit rng), weight: 20_000 },
    Book { ..small_book(99, edit rng), weight: 9000 },
  ]
  goal = Goal { x: rng.between(100, 300), y: rng.between(-100, 100) }
  :stop(limit) = last_look(tower, spare, goal) else return
  books = tower.placed
  tipping = model.nearer_places(books, spare, goal)
    .filter(next => model.has_room(books, next) and model.margin(next, books).0 > 0)
  expect (limit.cause is :tips(_)) == not tipping.is_empty()
  :tips(refused) = limit.cause else return
  expect tipping.all(next => refused.book.weight <= next.book.weight)
  expect books.find_last_where(placed => model.margin(placed, books + [refused]).0 <= 0)
    == limit.level
}

test "with nothing to try, the limiting book is the nearest one" (seed: Int) {
  var rng = random.new(seed)
  tower = jumble(edit rng)
  books = tower.placed
  goal = Goal { x: rng.between(-300, 300), y: rng.between(0, 300) }
  :stop(limit) = last_look(tower, [], goal) else panic("there's no book to go on with")
  nearest = books.min_by(placed => goal.gap_to(placed)) else panic("a jumble has books")
  expect books[limit.level] == nearest
}
