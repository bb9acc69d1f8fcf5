// What the page says about the work.
import ./balance { Balance, carried_by }
import ./book { Book }
import ./limit { Limit }
import ./puzzle { Puzzle }
import ./titles { title }
import ./tower { Tower }
import ./world { World }

const no_room = "There's no room for the lamp there."

// The caption has room for one thing, so it gives the first of these that applies.
pub fn caption(world: World) -> Text {
  // What a person is trying comes first, or a refusal would look as if they hadn't been heard.
  if attempt(world) is some(answer) { return answer }

  // No book can be placed during shelving, so nothing may invite one.
  if world.builder.phase is :clearing { return progress(world) }

  // They choose a book by pointing at it, and can have the news back by pointing away.
  book_at_hand(world) else news(world)
}

// What comes of moving the lamp, or of dragging a book that has to stay.
fn attempt(world: World) -> Text? {
  if world.pointer.grip is :lamp(goal) {
    return if world.builder.has_room_for(goal) { "Let go to hang the lamp here." } else { no_room }
  }

  match world.notice {
    :refusal(:lamp, _) => no_room
    :refusal(:book(book), _) => excuse(world, book)
    :nothing | :taken_out => none
  }
}

// The book that's held, or else the one that the pointer is on.
fn book_at_hand(world: World) -> Text? {
  match world.pointer.grip {
    :held(book, :cart) => advice(world, book)
    :held(book, :tower) => prospect(world, book)
    else => tower_book(world) else spare_book(world)
  }
}

// In a puzzle, the pointer is on a book that's just been placed, which is when the gap matters
// most.
fn tower_book(world: World) -> Text? {
  details = inspection(world, try world.inspected())
  if world.mode is :solving(puzzle) { "{standing(world, puzzle)} {details}" } else { details }
}

fn spare_book(world: World) -> Text? {
  // A book that's taken out is let go over the cart, just when the tower's news matters most.
  if world.notice is :taken_out { return none }
  book = try world.browsed()
  invitation = if world.mode is :showing(_) { "" } else { " Drag it up to place it yourself." }
  "{name(world, book)} weighs {grams(book.weight)}.{invitation}"
}

// How the tower is getting on. A pause is only news while it holds the moths up.
fn news(world: World) -> Text {
  is_held_up = world.pace == :paused and not world.builder.is_finished()
  match world.mode {
    :solving(puzzle) => standing(world, puzzle)
    :showing(_) if is_held_up => "Paused."
    :showing(_) if world.builder.phase is :reached =>
      "The moths reach the lamp with {world.builder.tower.placed.size} books."
    :free if is_held_up => "Paused. Drag books from the cart to build by hand."
    else => progress(world)
  }
}

// How a person is getting on with a puzzle.
fn standing(world: World, puzzle: Puzzle) -> Text {
  placed = world.builder.tower.placed
  gap = puzzle.goal.gap(placed) else return "Drag books from the cart to reach the lamp."
  if world.builder.phase is :reached {
    return "Solved with {placed.size.with_noun("book", "books")}, {against(placed.size, puzzle.par())}."
  }

  lead = if world.builder.spare().is_empty() { "The cart is empty, and you're" } else { "You're" }
  "{lead} {millimeters(gap)} short."
}

fn against(count: Int, par: Int) -> Text {
  if count == par { return "at par" }
  if count < par { "{par - count} under par" } else { "{count - par} over par" }
}

fn advice(world: World, book: Book) -> Text {
  next = world.offer() else {
    // An empty table would have offered it a place.
    if world.pointer.offer(Tower()) is not none {
      return "Only one book may rest on the table. Put this one on another book."
    }

    return "Hold it low over a surface to lay it flat, or higher to stand it up."
  }

  match world.veto(next) {
    none => "{name(world, book)} would balance there."
    some(:tower(limit)) => objection(world, limit)
    some(:ceiling) => "{name(world, book)} would go above the ceiling."
    some(:globe) => "The lamp is in the way of {name(world, book)}."
  }
}

// What letting go of a book of the tower will do.
fn prospect(world: World, book: Book) -> Text {
  held = name(world, book)
  if world.pointer.is_over_cart() { return "Let go to send {held} back to the cart." }
  "Let go to leave {held} in the tower, or drag it down to the cart."
}

// Why a book has to stay. That's worked out afresh, since the tower may have changed meanwhile.
fn excuse(world: World, refused: Book) -> Text? {
  level = try world.builder.tower.level_of(refused)
  stays = "{name(world, refused)} has to stay"
  match try world.hindrance(level) {
    :showing => "No book can be taken during Show me."
    :shelving => "No book can be taken while books are being shelved."
    :not_mine => "{stays}, since the moths placed it."
    :tower(:covered) => {
      others = carried_by(world.builder.tower, level).size - 1
      "{stays}, since it has {if others == 1 { "a book" } else { "books" }} on it."
    }
    :tower(:tips(book)) => "{stays}, or {name(world, book)} would tip."
    :tower(:tips_later(book)) =>
      "{stays}, or {name(world, book)} would tip as later books are undone or shelved."
  }
}

fn progress(world: World) -> Text {
  match world.builder.phase {
    :building([step, ..]) => match step.purpose {
      :reach => "Reaching farther with {name(world, step.placement.book)}."
      :rise => "Building up with {name(world, step.placement.book)}."
      :counterweight => "Weighting the back with {name(world, step.placement.book)}."
    }
    :thinking(_) | :building(_) => "Working out the balance…"
    :clearing => "Shelving the books for a fresh start…"
    :reached => "The lamp is reached. Point somewhere else to grow a branch."
    :stopped(limit) => {
      gap = world.builder.goal.gap(world.builder.tower.placed) else 0
      "Stopped {millimeters(gap)} short. {objection(world, limit)}"
    }
  }
}

fn inspection(world: World, level: Size) -> Text {
  tower = world.builder.tower
  balance = Balance.at(tower, level)
  others = carried_by(tower, level).size - 1
  company = if others == 0 {
    ""
  } else {
    ", with the {others.with_noun("book", "books")} it carries,"
  }

  weighing = "{name(world, tower.placed[level].book)}{company} weighs {grams(balance.load.weight)}"
  "{weighing}, and is {margin(balance.margin())} from tipping."
}

fn objection(world: World, limit: Limit) -> Text {
  limiting = name(world, world.builder.tower.placed[limit.level].book)
  match limit.cause {
    :tips(refused) => "{name(world, refused.book)} would tip {limiting}."
    :blocks(refused) => "{limiting} is in the way of {name(world, refused.book)}."
    :too_short => "No spare book gets nearer than {limiting}."
    :cart_empty => "The cart is empty, and the arm ends at {limiting}."
  }
}

fn name(world: World, book: Book) -> Text { "“{title(world.collection, book.id)}”" }

fn grams(weight: Int) -> Text { "{weight.with_commas()} g" }

pub fn millimeters(length: Int) -> Text { "{length.with_commas()} mm" }

pub fn best(count: Size?) -> Text { count.map(books => "{books}") else "–" }

pub fn tightest(tower: Tower) -> Text {
  if tower.placed.is_empty() { return "–" }
  var least = Balance.at(tower, 0).margin()
  for level in 1..tower.placed.size { least = min(least, Balance.at(tower, level).margin()) }
  margin(least)
}

// A margin is never zero, so it shouldn't be rounded to that.
fn margin(length: F64) -> Text {
  if length < 0.1 { "< 0.1 mm" } else { "{length.to_fixed(1)} mm" }
}
