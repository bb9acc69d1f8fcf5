// The small random changes that the planner tries on a design.
import random { Rng }
import ./book { Book, Pose }
import ./design { Design, Piece }

// `spare` has the books that aren't in the tower, and so may be in the design.
pub fn revise(edit design: Design, spare: [Book], edit rng: Rng) {
  claim if (old design).is_made_of(spare) { design.is_made_of(spare) }

  book = rng.choice(spare) else return
  if design.pieces.is_empty() { return add_on_top(edit design, book, edit rng) }
  at = rng.below(design.pieces.size)
  match rng.below(100) {
    0..=24 => add_on_top(edit design, book, edit rng)
    25..=36 => add_beneath(edit design, book, edit rng)
    37..=44 => design.remove(at)
    45..=69 => exchange(edit design, at, book)
    70..=73 => design.pieces[at].pose = any_pose(edit rng)
    74..=77 => design.pieces[at].on = any_support(design, at, edit rng)
    78..=84 => hasten(edit design, at, rng.below(8))
    else => design.pieces[at].lean = nudged(design.pieces[at].lean, edit rng)
  }
}

fn add_on_top(edit design: Design, book: Book, edit rng: Rng) {
  withdraw(edit design, book)
  on = any_support(design, design.pieces.size, edit rng)
  soonest = if on is some(level) { max(level + 1 - design.base, 0) } else { 0 }
  at = soonest + rng.below(design.pieces.size + 1 - soonest)
  design.insert(at, Piece { book, pose: any_pose(edit rng), on, lean: any_lean(edit rng) })
}

// Slips a book under some piece, which lengthens or lifts that piece's arm.
fn add_beneath(edit design: Design, book: Book, edit rng: Rng) {
  withdraw(edit design, book)
  if design.pieces.is_empty() { return }
  at = rng.below(design.pieces.size)
  design.insert(at, Piece { ..design.pieces[at], book, pose: any_pose(edit rng) })
  design.pieces[at + 1].on = design.base + at
}

fn withdraw(edit design: Design, book: Book) {
  if design.pieces.find_where(piece => piece.book.id == book.id) is some(at) { design.remove(at) }
}

fn exchange(edit design: Design, at: Size, book: Book) {
  if design.pieces.find_where(piece => piece.book.id == book.id) is some(other) {
    design.pieces[other].book = design.pieces[at].book
  }

  design.pieces[at].book = book
}

fn hasten(edit design: Design, at: Size, turns: Size) {
  for turn in 0..=turns {
    if not design.hasten(at - turn) { return }
  }
}

// One of the books that are placed before the piece `at`, or the table if there's none.
fn any_support(design: Design, at: Size, edit rng: Rng) -> Size? {
  if design.base + at == 0 { none } else { rng.below(design.base + at) }
}

fn any_pose(edit rng: Rng) -> Pose {
  if rng.chance(0.5) { :flat } else { :upright }
}

// Most books are of most use at one end or the other.
fn any_lean(edit rng: Rng) -> F64 { (rng.float() * 5.0 - 2.5).clamp(-1.0, 1.0) }

fn nudged(lean: F64, edit rng: Rng) -> F64 {
  (lean + (rng.float() * 2.0 - 1.0).powi(3)).clamp(-1.0, 1.0)
}
