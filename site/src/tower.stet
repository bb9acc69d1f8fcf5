// A tower of books. Only `place`, `take_back` and `take_out` can change one, so no other module can
// topple it.
import ./book { Book, Placement, Surface, tabletop }
import ./laws {
  bears, fits, is_balanced, is_balanced_at, moment_above, was_built_safely, weight_above,
}

// Some books taken together. Their center of weight is at x = moment / weight.
pub data Load { weight: Int, moment: Int }

fn Load.of(placed: Placement) -> Load {
  Load { weight: placed.book.weight, moment: placed.book.weight * placed.x }
}

pub fn Load.plus(self, other: Load) -> Load {
  Load { weight: @weight + other.weight, moment: @moment + other.moment }
}

// Multiplying out leaves no division, and so no rounding.
fn Load.is_over(self, support: Surface) -> Bool {
  support.left * @weight < @moment < support.right * @weight
}

// The level in `tips` is the tower's size if it's the new book itself that would fall.
pub type Refusal = unseated | used | blocked(level: Size) | tips(level: Size)

// Why a book can't be taken out. Without it, the book that's named would tip at once, or else as
// later ones were taken back.
pub type Snag = covered | tips(Book) | tips_later(Book)

pub spec fn Snag.is_true(self, placed: [Placement], level: Size) -> Bool {
  rest = laws.without(placed, level)
  match self {
    :covered => laws.has_a_book_on_it(placed, level)
    :tips(book) => any at in 0..rest.size { rest[at].book == book and not is_balanced_at(rest, at) }
    :tips_later(book) => is_balanced(rest) and any next in 0..rest.size {
      any at in 0..=next {
        rest[at].book == book and not is_balanced_at(rest[..next + 1], at)
      }
    }
  }
}

// `loads` has the load on each book's support, which is that book and all that it carries.
pub type Tower { pub readonly placed: List<Placement>, pub readonly loads: List<Load> }
  claim is_balanced(@placed)
  claim was_built_safely(@placed)
  claim every level in 0..@placed.size {
    if @placed[level].on is some(below) { below < level }
  }
  // No book is in two places, and no two books are in the same place.
  claim every later in 0..@placed.size {
    every earlier in 0..later {
      @placed[earlier].book.id != @placed[later].book.id
        and not laws.overlap(@placed[earlier], @placed[later])
    }
  }
  // No book is propped up by a second one, which the sums below would know nothing about.
  claim every later in 0..@placed.size {
    every earlier in 0..later {
      if laws.touch(@placed[earlier], @placed[later]) { @placed[later].on == earlier }
    }
  }
  claim @loads.size == @placed.size
  claim every level in 0..@placed.size {
    @loads[level].weight == weight_above(@placed, level)
      and @loads[level].moment == moment_above(@placed, level)
  }

pub fn Tower.new() -> Tower {
  claim result.placed.is_empty()

  Tower { placed: [], loads: [] }
}

// Adds the book, or else says why it can't.
pub fn Tower.place(edit self, next: Placement) -> Refusal? {
  claim (result is none) == (fits(old @placed, next) and is_balanced(old @placed + [next]))
  claim if result is none { @placed == old @placed + [next] } else { identical(self, old self) }
  claim result == (old self).refusal(next)

  if @refusal(next) is some(refusal) { return refusal }
  proof laws.building_on(@placed, next)
  press_down(edit @loads, @placed, next.on, Load.of(next))
  @loads.push(Load.of(next))
  @placed.push(next)
  none
}

// Removes the newest book. That needs no check, since the tower stood before it came.
pub fn Tower.take_back(edit self) -> Placement? {
  claim result == (old @placed).last()
  claim @placed == (old @placed)[..max(old @placed.size - 1, 0)]

  last = try @placed.pop()
  _ = @loads.pop()
  load = Load.of(last)
  press_down(edit @loads, @placed, last.on, Load { weight: -load.weight, moment: -load.moment })
  last
}

// Removes any one book, or else says why it can't. The later ones are placed again where they were,
// which shows that the tower can still be taken down newest first, and built again from a save.
pub fn Tower.take_out(edit self, level: Size) -> Snag? {
  require level < @placed.size
  claim (result is none) == laws.can_do_without(old @placed, level)
  claim if result is some(snag) {
    snag.is_true(old @placed, level) and identical(self, old self)
  } else {
    @placed == laws.without(old @placed, level)
  }

  if @placed.any(other => other.on == level) { return :covered }
  rest = @placed[..level] + @placed[level + 1..].map(later => later.renumbered(level))
  if first_off_balance(rest) is some(at) { return :tips(rest[at].book) }

  var rebuilt = Tower()
  for count, next in rest {
    invariant rebuilt.placed == rest[..count]

    proof laws.still_fits(@placed, level, count)
    match rebuilt.place(next) {
      none => {}
      some(:tips(at)) => {
        prove rest[..count + 1] == rebuilt.placed + [next]
        prove at <= count and not is_balanced_at(rest[..count + 1], at)
        return :tips_later(rest[at].book)
      }
      else => panic("a book that fitted still fits among fewer")
    }
  }

  self = rebuilt
  none
}

pub fn Tower.snag(self, level: Size) -> Snag? {
  require level < @placed.size
  claim (result is none) == laws.can_do_without(@placed, level)
  claim if result is some(snag) { snag.is_true(@placed, level) }

  var trial = copy self
  trial.take_out(level)
}

// Weighs these books all at once, whether or not they could have been placed one by one.
fn first_off_balance(placed: [Placement]) -> Size? {
  proved require every level in 0..placed.size {
    if placed[level].on is some(below) { below < level }
  }

  claim match result {
    none => is_balanced(placed)
    some(level) => level < placed.size and not is_balanced_at(placed, level)
  }

  var loads = List<Load>()
  for level, next in placed {
    invariant loads.size == level and every k in 0..level {
      loads[k].weight == weight_above(placed[..level], k)
        and loads[k].moment == moment_above(placed[..level], k)
    }

    press_down(edit loads, placed[..level], next.on, Load.of(next))
    loads.push(Load.of(next))
  }

  for level, upper in placed {
    surface = if upper.on is some(below) { placed[below].upper_face() } else { tabletop }
    if not loads[level].is_over(surface.under(upper)) { return level }
  }

  none
}

pub fn Tower.refusal(self, next: Placement) -> Refusal? {
  claim (result is none) == (fits(@placed, next) and is_balanced(@placed + [next]))

  // The reason that's given is a true one.
  claim match result {
    none => true
    some(:unseated) => not laws.is_seated(@placed, next)
    some(:used) => laws.is_used(@placed, next.book)
    some(:blocked(level)) => laws.is_in_the_way(@placed, level, next)
    some(:tips(level)) => laws.would_tip(@placed, level, next)
  }

  // A book whose middle is over its support can only be refused on account of another.
  claim if laws.is_perched(@placed, next) { result != :unseated and result != :tips(@placed.size) }

  has_support = if next.on is some(below) { below < @placed.size } else { @placed.is_empty() }
  if not has_support or next.bottom != @surface(next.on).y { return :unseated }
  for level, other in @placed {
    if other.book.id == next.book.id { return :used }
    if not next.is_clear_of(other) and next.on != level { return :blocked(level) }
  }

  :tips(try @first_to_tip(next))
}

// Only the books between the new one and the table feel its weight, so only they are checked.
fn Tower.first_to_tip(self, next: Placement) -> Size? {
  proved require laws.is_seated(@placed, next)
  claim match result {
    none => is_balanced(@placed + [next])
    some(level) => level <= @placed.size and not is_balanced_at(@placed + [next], level)
  }

  claim if result == @placed.size { not laws.is_perched(@placed, next) }

  load = Load.of(next)
  if not load.is_over(@surface(next.on).under(next)) { return @placed.size }

  // A book that doesn't bear the new one is as balanced as it was.
  prove every k in 0..=@placed.size {
    bears(@placed, k, next.on) or is_balanced_at(@placed + [next], k)
  } by {
    laws.adding(@placed, next, k)
  }

  var on = next.on
  while on is some(level) {
    invariant on is none or on is some(at) and at < @placed.size
    invariant every k in 0..=@placed.size {
      bears(@placed, k, on) or is_balanced_at(@placed + [next], k)
    }

    invariant every k in 0..@placed.size {
      if bears(@placed, k, on) { bears(@placed, k, next.on) }
    }

    proof laws.adding(@placed, next, level)
    if not @loads[level].plus(load).is_over(@support(level)) { return level }
    on = @placed[level].on
  }

  none
}

// Adds a load to every book from `start` down to the table.
fn press_down(edit loads: List<Load>, placed: [Placement], start: Size?, load: Load) {
  proved require loads.size == placed.size
    and (start is none or start is some(at) and at < placed.size)
  proved require every level in 0..placed.size {
    if placed[level].on is some(below) { below < level }
  }

  claim loads.size == placed.size
  claim every level in 0..placed.size {
    has_gained(loads[level], (old loads)[level], load, bears(placed, level, start))
  }

  var on = start
  while on is some(level) {
    invariant every k in 0..placed.size {
      has_gained(
        loads[k],
        (old loads)[k],
        load,
        bears(placed, k, start) and not bears(placed, k, on),
      )
    }

    loads[level] = loads[level].plus(load)
    on = placed[level].on
  }
}

spec fn has_gained(now: Load, before: Load, load: Load, is_pressed: Bool) -> Bool {
  if not is_pressed { return now == before }
  now.weight == before.weight + load.weight and now.moment == before.moment + load.moment
}

pub fn Tower.level_of(self, book: Book) -> Size? {
  claim if result is some(level) { level < @placed.size }
  claim every level, placed in @placed { (result == level) == (placed.book == book) }

  @placed.find_where(placed => placed.book == book)
}

// The top of a book, or of the table.
pub fn Tower.surface(self, on: Size?) -> Surface {
  if on is some(level) { @placed[level].upper_face() } else { tabletop }
}

// Where the book at this level touches what it rests on.
pub fn Tower.support(self, level: Size) -> Surface {
  @surface(@placed[level].on).under(@placed[level])
}

// The levels of the book `start` and of each one beneath it, down to the table.
pub fn Tower.path_down(self, start: Size?) -> List<Size> {
  var path = List<Size>(), on = start
  while on is some(level) {
    path.push(level)
    on = @placed[level].on
  }

  path
}
