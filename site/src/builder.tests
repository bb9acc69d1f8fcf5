import random
import ./collection { Collection }
import ./model { is_in_globe, stands, ways_on }

fn Builder.work(edit self) {
  match @phase {
    :thinking(_) => @think(1_000_000)
    :building(_) => @place_next()
    else => @clear_next()
  }
}

// Works for up to this many turns, and checks the spec's rules after each.
fn watch(edit builder: Builder, turns: Int = 400) {
  for _ in 0..turns {
    if builder.phase is :reached | :stopped(_) { return }
    before = copy builder.tower.placed
    builder.work()
    after = builder.tower.placed
    kept = min(before.size, after.size)
    expect (after.size - before.size).abs() <= 1 and after[..kept] == before[..kept]
    expect after.size + builder.spare().size == builder.books.size
    expect stands(after)
    expect builder.phase is :clearing or not after.any(placed => is_in_globe(placed, builder.goal))
  }
}

fn finished(collection: Collection, goal: Goal) -> Builder {
  var builder = Builder(collection.books(2), goal, 2)
  watch(edit builder)
  builder
}

test "lamps all over the room are reached" {
  set_time_limit(120s)
  goal = Goal { x: each(-800, 100, 700, 1250), y: each(90, 600, 1200) }
  expect finished(each(Collection.assorted, Collection.extremes), goal).phase is :reached
}

test "short of a lamp that's too far, the builder stops and names a book that really limits it" {
  set_time_limit(120s)
  builder = finished(each(Collection.all), Goal { x: 2200, y: each(90, 600, 1200) })
  :stopped(limit) = builder.phase else panic("it should have stopped")
  expect builder.tower.placed.any(placed => placed.right() > 600)
  expect limit.cause is :tips(next) and not stands(builder.tower.placed + [next])
  expect ways_on(builder.tower.placed, builder.spare(), builder.goal).is_empty()
}

test "a moved lamp gets a branch if one will reach, and otherwise a new tower" {
  var builder = finished(:assorted, Goal { x: 700, y: 300 })
  first = copy builder.tower.placed
  expect builder.aim(Goal { x: 400, y: 1000 })
  watch(edit builder)
  expect builder.phase is :reached and builder.tower.placed[..first.size] == first

  expect builder.aim(Goal { x: 1550, y: 600 })
  builder.work()
  expect builder.phase is :clearing
  watch(edit builder)
  expect builder.phase is :reached
}

test "the rules hold however the lamp is moved in the middle of the work" {
  set_time_limit(120s)
  var rng = random.new(each(0..8))
  var builder = Builder(Collection.assorted.books(rng.below(99)), Goal { x: 900, y: 500 }, 0)
  for _ in 0..8 {
    watch(edit builder, turns: rng.below(20))
    _ = builder.aim(Goal { x: rng.between(-900, 1900), y: rng.between(90, 1200) })
  }

  watch(edit builder)
  expect builder.phase is :reached | :stopped(_)
}
