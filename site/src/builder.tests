import random
import ./collection { Collection }

fn Builder.work(edit self) {
  match @phase {
    :thinking(_) => @think(1_000_000)
    :building(_) => @place_next()
    else => @clear_next()
  }
}

// Works for up to this many turns, and checks the spec's rules after each.
fn watch(edit builder: Builder, turns: Int = 400) {
  for _ in 0..turns {
    if builder.phase is :reached | :stopped(_) { return }
    before = copy builder.tower.placed
    builder.work()
    after = builder.tower.placed
    kept = min(before.size, after.size)
    expect (after.size - before.size).abs() <= 1 and after[..kept] == before[..kept]
    expect after.size + builder.spare().size == builder.books.size
    expect stands(after)
  }
}

// A slow model, which ignores `on` and the tower's totals. It sees what touches what from the
// books' outlines alone.
fn stands(books: [Placement]) -> Bool {
  books.all(book => {
    under = books.filter(other => rests_on(book, other))
    (left, right) = if under is [only] { (only.left(), only.right()) } else { (-900, 0) }
    load = carried_by(book, books)
    weight = load.sum(part => Int(part.book.weight))
    moment = load.sum(part => part.book.weight * part.x)
    under.size == (if book.bottom == 0 { 0 } else { 1 })
      and max(left, book.left()) * weight < moment < min(right, book.right()) * weight
  })
}

fn rests_on(upper: Placement, lower: Placement) -> Bool {
  upper.bottom == lower.top() and upper.left() <= lower.right() and lower.left() <= upper.right()
}

fn carried_by(book: Placement, books: [Placement]) -> List<Placement> {
  books.filter(other => rests_on(other, book)).flat_map(other => carried_by(other, books)) + [book]
}

fn finished(collection: Collection, goal: Goal) -> Builder {
  var builder = Builder(collection.books(2), goal, 2)
  watch(edit builder)
  builder
}

test "lamps all over the room are reached" {
  set_time_limit(120s)
  goal = Goal { x: each(-800, 100, 700, 1250), y: each(90, 600, 1200) }
  expect finished(each(Collection.assorted, Collection.extremes), goal).phase is :reached
}

test "short of a lamp that's too far, the builder stops and names a book that really limits it" {
  set_time_limit(120s)
  builder = finished(each(Collection.all), Goal { x: 2200, y: each(90, 600, 1200) })
  :stopped(limit) = builder.phase else panic("it should have stopped")
  expect builder.tower.placed.any(placed => placed.right() > 600)
  expect limit.cause is :tips(next) and not stands(builder.tower.placed + [next])
}

test "a moved lamp gets a branch if one will reach, and otherwise a new tower" {
  var builder = finished(:assorted, Goal { x: 700, y: 300 })
  first = copy builder.tower.placed
  builder.aim(Goal { x: 400, y: 1000 })
  watch(edit builder)
  expect builder.phase is :reached and builder.tower.placed[..first.size] == first

  builder.aim(Goal { x: 1550, y: 600 })
  builder.work()
  expect builder.phase is :clearing
  watch(edit builder)
  expect builder.phase is :reached
}

test "the rules hold however the lamp is moved in the middle of the work" {
  set_time_limit(120s)
  var rng = random.new(each(0..8))
  var builder = Builder(Collection.assorted.books(rng.below(99)), Goal { x: 900, y: 500 }, 0)
  for _ in 0..8 {
    watch(edit builder, turns: rng.below(20))
    builder.aim(Goal { x: rng.between(-900, 1900), y: rng.between(90, 1200) })
  }

  watch(edit builder)
  expect builder.phase is :reached | :stopped(_)
}
