// The builder's last look before it stops, which finds either one more book or what's in the way.
import ./book { Book, Placement, Pose }
import ./goal { Goal }
import ./laws { is_perched, is_safe }
import ./tower { Refusal, Tower }

// The first two hold the placement that the tower refused.
pub type Cause = tips(Placement) | blocks(Placement) | too_short | cart_empty

// `level` is that of the limiting book.
pub data Limit { level: Size, cause: Cause }

pub type Verdict = go_on(Placement) | stop(Limit)

// It's a spare book, nearer the lamp than any that's placed, outside the globe and under the
// ceiling.
pub spec fn gets_nearer(placed: [Placement], spare: [Book], goal: Goal, next: Placement) -> Bool {
  spare.has(next.book)
    and goal.leaves_room_for(next)
    and every other in placed { goal.gap_to(next) < goal.gap_to(other) }
}

// It gets nearer and is over its support, though the tower may still refuse it.
pub spec fn is_worth_trying(
  placed: [Placement],
  spare: [Book],
  goal: Goal,
  next: Placement,
) -> Bool {
  is_perched(placed, next) and gets_nearer(placed, spare, goal, next)
}

// No safe placement at all gets nearer.
pub spec fn is_stuck(placed: [Placement], spare: [Book], goal: Goal) -> Bool {
  every next: Placement {
    not (is_safe(placed, next) and gets_nearer(placed, spare, goal, next))
  }
}

// The tower reaches as far as the book at `level`, and no farther.
spec fn is_nearest(placed: [Placement], level: Size, goal: Goal) -> Bool {
  level < placed.size and every other in placed { goal.gap_to(placed[level]) <= goal.gap_to(other) }
}

// What the page says about this limit is so.
pub spec fn Limit.is_true(self, placed: [Placement], spare: [Book], goal: Goal) -> Bool {
  @level < placed.size and match @cause {
    :tips(next) => gets_nearer(placed, spare, goal, next) and laws.would_tip(placed, @level, next)
    :blocks(next) =>
      gets_nearer(placed, spare, goal, next) and laws.is_in_the_way(placed, @level, next)
    :too_short => not spare.is_empty()
      and is_nearest(placed, @level, goal)
      and every next: Placement { not is_worth_trying(placed, spare, goal, next) }
    :cart_empty => spare.is_empty() and is_nearest(placed, @level, goal)
  }
}

pub fn last_look(tower: Tower, spare: [Book], goal: Goal) -> Verdict {
  require not tower.placed.is_empty()
  spec are_unused = every book in spare { not laws.is_used(tower.placed, book) }
  claim if are_unused and result is :go_on(next) {
    is_safe(tower.placed, next) and gets_nearer(tower.placed, spare, goal, next)
  }

  claim if are_unused and result is :stop(_) { is_stuck(tower.placed, spare, goal) }
  claim if are_unused and result is :stop(limit) { limit.is_true(tower.placed, spare, goal) }

  // A book whose middle is off its support would fall, so those places needn't be tried.
  prove every next: Placement {
    if is_safe(tower.placed, next) { is_perched(tower.placed, next) }
  } by {
    laws.safe_is_perched(tower.placed, next)
  }

  // The lightest book that fails shows best how little the tower can take.
  tries = nearer_placements(tower, spare, goal)
  best = tries.min_by(next => (rank(tower.refusal(next)), next.book.weight, goal.gap_to(next)))
  if best is some(next) {
    prove every other in tries { rank(tower.refusal(next)) <= rank(tower.refusal(other)) }

    return if Limit.on(tower, next) is some(limit) { :stop(limit) } else { :go_on(next) }
  }

  // With nothing to try, no balance is at fault, so the limit is the book where the arm ends.
  gap = goal.gap(tower.placed)
  nearest = tower.placed.find_where(placed => goal.gap_to(placed) == gap)
  level = nearest else panic("a tower that has books has a nearest one")
  :stop(Limit { level, cause: if spare.is_empty() { :cart_empty } else { :too_short } })
}

// A safe book comes first, and then one that shows the balance failing.
table rank(refusal: Refusal?) -> Int {
  none           => 0
  some(:tips(_)) => 1
  else           => 2
}

// The placed book that rules this placement out, if there is one.
pub fn Limit.on(tower: Tower, next: Placement) -> Limit? {
  claim if result is some(limit) {
    limit.level < tower.placed.size
      and ((limit.cause == :tips(next) and laws.would_tip(tower.placed, limit.level, next))
        or (limit.cause == :blocks(next) and laws.is_in_the_way(tower.placed, limit.level, next)))
  }

  claim if is_perched(tower.placed, next) and not laws.is_used(tower.placed, next.book) {
    (result is none) == is_safe(tower.placed, next)
  }

  match try tower.refusal(next) {
    :tips(level) if level < tower.placed.size => Limit { level, cause: :tips(next) }
    :blocked(level) => Limit { level, cause: :blocks(next) }
    else => none
  }
}

// Each spare book, either way up, at each place on each placed one where it's nearer the lamp.
fn nearer_placements(tower: Tower, spare: [Book], goal: Goal) -> List<Placement> {
  claim every next in result { is_worth_trying(tower.placed, spare, goal, next) }
  claim every next: Placement {
    if is_worth_trying(tower.placed, spare, goal, next) { result.has(next) }
  }

  var found = List<Placement>()
  gap = goal.gap(tower.placed) else return found
  for level in 0..tower.placed.size {
    for at, book in spare {
      invariant every next in found { is_worth_trying(tower.placed, spare, goal, next) }
      invariant every next: Placement {
        if is_worth_trying(tower.placed, spare, goal, next) and next.on is some(on) {
          if on < level or (on == level and spare[..at].has(next.book)) { found.has(next) }
        }
      }

      found.append(sweep(tower.placed, level, book, :flat, goal, gap))
      found.append(sweep(tower.placed, level, book, :upright, goal, gap))
    }
  }

  found
}

// Moves a book along the top of the one at `level`, and lists where it leaves less than `gap`.
fn sweep(
  placed: [Placement],
  level: Size,
  book: Book,
  pose: Pose,
  goal: Goal,
  gap: Int,
) -> List<Placement> {
  claim every next in result {
    next.on == level
      and next.book == book
      and is_perched(placed, next)
      and is_within(goal, gap, next)
  }

  claim every next: Placement {
    if next.on == level and next.book == book and next.pose == pose {
      if is_perched(placed, next) and is_within(goal, gap, next) { result.has(next) }
    }
  }

  below = placed[level]
  (first, last) = (below.left() + 1, below.right() - 1)
  nearest = Placement { book, pose, x: goal.x.clamp(first, last), bottom: below.top(), on: level }

  // This rules out most of the tower, which keeps the last look to about a frame.
  if goal.gap_to(nearest) >= gap {
    prove every next: Placement {
      if next == Placement { ..nearest, x: next.x } and first <= next.x <= last {
        goal.squared_distance(nearest) <= goal.squared_distance(next)
      }
    }

    return []
  }

  var found = List<Placement>()
  for x in first..last + 1 {
    invariant every next: Placement {
      if next == Placement { ..nearest, x: next.x }
          and first <= next.x < x
          and is_within(goal, gap, next) {
        found.has(next)
      }
    }

    moved = Placement { ..nearest, x }
    if goal.gap_to(moved) < gap and goal.leaves_room_for(moved) { found.push(moved) }
  }

  found
}

spec fn is_within(goal: Goal, gap: Int, next: Placement) -> Bool {
  goal.gap_to(next) < gap and goal.leaves_room_for(next)
}
