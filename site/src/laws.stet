// What it means for a tower to stand. These definitions never run. They start from the list of
// placements alone, and tower.stet proves that its running totals agree with them.
import ./book { Book, Placement, tabletop }

// Whether weight that's put on the book `on` passes down through the book at `level`.
pub spec fn bears(placed: [Placement], level: Int, on: Size?) -> Bool {
  decreases if on is some(at) { at + 1 } else { 0 }
  claim if result { on is some(at) and 0 <= level <= at }

  at = on else return false
  if at == level { return true }
  if at >= placed.size { return false }
  below = placed[at].on else return false
  below < at and bears(placed, level, below)
}

// The weight of the book at `level`, with all that it carries.
pub spec fn weight_above(placed: [Placement], level: Int) -> Int {
  claim if level >= placed.size { result == 0 }

  last = placed.last() else return 0
  earlier = placed[..placed.size - 1]
  counts = level == earlier.size or (level < earlier.size and bears(earlier, level, last.on))
  weight_above(earlier, level) + (if counts { last.book.weight } else { 0 })
}

// The sum of weight times x for those same books. Over their weight, it's their center of weight.
pub spec fn moment_above(placed: [Placement], level: Int) -> Int {
  claim if level >= placed.size { result == 0 }

  last = placed.last() else return 0
  earlier = placed[..placed.size - 1]
  counts = level == earlier.size or (level < earlier.size and bears(earlier, level, last.on))
  moment_above(earlier, level) + (if counts { last.book.weight * last.x } else { 0 })
}

// The center of weight is strictly inside the stretch where the book touches what's below it.
pub spec fn is_balanced_at(placed: [Placement], level: Int) -> Bool {
  upper = placed.get(level) else return false
  lower = if upper.on is some(below) { placed.get(below) } else { none }
  left = if lower is some(book) { book.left() } else { tabletop.left }
  right = if lower is some(book) { book.right() } else { tabletop.right }
  weight = weight_above(placed, level)
  max(left, upper.left()) * weight
    < moment_above(placed, level)
    < min(right, upper.right()) * weight
}

pub spec fn is_balanced(placed: [Placement]) -> Bool {
  opaque

  every level in 0..placed.size { is_balanced_at(placed, level) }
}

// The first book lies on the table, and each later one on top of an earlier one.
pub spec fn is_seated(earlier: [Placement], next: Placement) -> Bool {
  match next.on {
    none => earlier.is_empty() and next.bottom == tabletop.y
    some(below) => below < earlier.size and next.bottom == earlier[below].top()
  }
}

// The book is a new one, is seated, and is clear of all but the book that it rests on.
pub spec fn fits(earlier: [Placement], next: Placement) -> Bool {
  opaque

  is_seated(earlier, next) and every level in 0..earlier.size {
    earlier[level].book.id != next.book.id
      and (next.on == level or next.is_clear_of(earlier[level]))
  }
}

// Each book fitted when it was placed, and the whole tower was balanced afterward.
pub spec fn was_built_safely(placed: [Placement]) -> Bool {
  every level in 0..placed.size {
    fits(placed[..level], placed[level]) and is_balanced(placed[..level + 1])
  }
}

pub spec fn is_safe(placed: [Placement], next: Placement) -> Bool {
  fits(placed, next) and is_balanced(placed + [next])
}

// The new book is on top of a placed one, and its middle is over that one.
pub spec fn is_perched(placed: [Placement], next: Placement) -> Bool {
  level = next.on else return false
  below = placed.get(level) else return false
  next.bottom == below.top() and below.left() < next.x < below.right()
}

pub spec fn is_used(placed: [Placement], book: Book) -> Bool {
  any other in placed { other.book.id == book.id }
}

// The new book is too close to the one at `level`, which isn't the one that it rests on.
pub spec fn is_in_the_way(placed: [Placement], level: Size, next: Placement) -> Bool {
  level < placed.size and next.on != level and not next.is_clear_of(placed[level])
}

// There's a place for the new book, but with it there the book at `level` would be off balance.
pub spec fn would_tip(placed: [Placement], level: Size, next: Placement) -> Bool {
  fits(placed, next) and level <= placed.size and not is_balanced_at(placed + [next], level)
}

// The books that were there are just where they were, and one more may have been added.
pub spec fn keeps(before: [Placement], after: [Placement]) -> Bool {
  before.size <= after.size <= before.size + 1 and after[..before.size] == before
}

// Some of the newest books may have gone, and the rest are just where they were.
pub spec fn takes_down(before: [Placement], after: [Placement]) -> Bool {
  after.size <= before.size and after == before[..after.size]
}

pub spec fn has_a_book_on_it(placed: [Placement], level: Size) -> Bool {
  any other in placed { other.on == level }
}

// The other books, in the same order and the same places.
pub spec fn without(placed: [Placement], level: Size) -> [Placement] {
  placed[..level] + placed[level + 1..].map(later => later.renumbered(level))
}

// The book is uncovered, and the rest could have been placed without it, in the same order.
pub spec fn can_do_without(placed: [Placement], level: Size) -> Bool {
  level < placed.size
    and not has_a_book_on_it(placed, level)
    and was_built_safely(without(placed, level))
}

// One book has gone, and each of the others has its size, pose and place.
pub spec fn moves_no_other(before: [Placement], after: [Placement], level: Size) -> Bool {
  after.size == before.size - 1 and every at in 0..after.size {
    was = before[if at < level { at } else { at + 1 }]
    after[at] == Placement { ..was, on: after[at].on }
  }
}

pub spec fn overlap(a: Placement, b: Placement) -> Bool {
  max(a.left(), b.left()) < min(a.right(), b.right())
    and max(a.bottom, b.bottom) < min(a.top(), b.top())
}

pub spec fn touch(a: Placement, b: Placement) -> Bool {
  max(a.left(), b.left()) <= min(a.right(), b.right())
    and max(a.bottom, b.bottom) <= min(a.top(), b.top())
}

// One more book adds its weight to itself and to the books that bear it, and to no others.
pub proof fn adding(placed: [Placement], next: Placement, level: Int) {
  spec counts = level == placed.size or (level < placed.size and bears(placed, level, next.on))
  claim weight_above(placed + [next], level)
    == weight_above(placed, level) + (if counts { next.book.weight } else { 0 })
  claim moment_above(placed + [next], level)
    == moment_above(placed, level) + (if counts { next.book.weight * next.x } else { 0 })
}

pub proof fn building_on(placed: [Placement], next: Placement) {
  require was_built_safely(placed) and fits(placed, next) and is_balanced(placed + [next])
  claim was_built_safely(placed + [next])
}

pub proof fn still_fits(placed: [Placement], level: Size, at: Size) {
  require was_built_safely(placed) and level < placed.size and not has_a_book_on_it(placed, level)
  require at < placed.size - 1
  claim fits(without(placed, level)[..at], without(placed, level)[at])
}

pub proof fn safe_is_perched(placed: [Placement], next: Placement) {
  require is_safe(placed, next) and not placed.is_empty()
  claim is_perched(placed, next)

  adding(placed, next, placed.size)
}

pub proof fn first_step(placed: [Placement], plan: [Placement]) {
  require was_built_safely(placed + plan) and not plan.is_empty()
  claim is_safe(placed, plan[0])

  prove (placed + plan)[..placed.size] == placed and (placed + plan)[placed.size] == plan[0]
  prove (placed + plan)[..placed.size + 1] == placed + [plan[0]]
}
