// A slow model of the rules, which ignores `on` and the tower's totals. It sees what touches what
// from the books' outlines alone.
import ./book { Book, Placement, Pose }
import ./goal { Goal }

pub fn stands(books: [Placement]) -> Bool {
  books.all(book => {
    supports = books.count(other => rests_on(book, other))
    supports == (if book.bottom == 0 { 0 } else { 1 }) and margin(book, books).0 > 0
  })
}

// How far the center of a book's load is inside its support, as a numerator and a denominator.
pub fn margin(book: Placement, books: [Placement]) -> (Int, Int) {
  under = books.filter(other => rests_on(book, other))
  (left, right) = if under is [only] { (only.left(), only.right()) } else { (-900, 0) }
  load = carried_by(book, books)
  weight = load.sum(part => Int(part.book.weight))
  moment = load.sum(part => part.book.weight * part.x)
  behind = moment - max(left, book.left()) * weight
  ahead = min(right, book.right()) * weight - moment
  (min(behind, ahead), weight)
}

fn rests_on(upper: Placement, lower: Placement) -> Bool {
  upper.bottom == lower.top() and upper.left() <= lower.right() and lower.left() <= upper.right()
}

fn carried_by(book: Placement, books: [Placement]) -> List<Placement> {
  books.filter(other => rests_on(other, book)).flat_map(other => carried_by(other, books)) + [book]
}

// Whether the new book leaves less than 8 mm above or below one that it doesn't rest on.
fn crowds(next: Placement, other: Placement) -> Bool {
  max(next.left(), other.left()) <= min(next.right(), other.right())
    and max(next.bottom, other.bottom) - min(next.top(), other.top()) < 8
    and not rests_on(next, other)
}

pub fn has_room(books: [Placement], next: Placement) -> Bool {
  not books.any(other => crowds(next, other)) and books.count(other => rests_on(next, other)) <= 1
}

pub fn is_safe(books: [Placement], next: Placement) -> Bool {
  has_room(books, next) and stands(books + [next])
}

pub fn is_covered(book: Placement, books: [Placement]) -> Bool {
  books.any(other => rests_on(other, book))
}

// Whether the books stand, and go on standing as they're taken down newest first.
pub fn comes_down_safely(books: [Placement]) -> Bool {
  List.filled_by(books.size, last => stands(books[..last + 1])).all(is_standing => is_standing)
}

// Where each book is, whatever its level is called.
pub fn places(books: [Placement]) -> List<(Book, Pose, Int, Int)> {
  books.map(placed => (placed.book, placed.pose, placed.x, placed.bottom))
}

// Whether any of the book is less than 58 mm from the lamp's middle.
pub fn is_in_globe(placed: Placement, goal: Goal) -> Bool {
  across = max((goal.x - placed.x).abs() - placed.book.half_width(placed.pose), 0)
  up = max(max(placed.bottom - goal.y, goal.y - placed.top()), 0)
  across * across + up * up < 58 * 58
}

pub fn is_allowed(books: [Placement], next: Placement, goal: Goal) -> Bool {
  is_safe(books, next) and not is_in_globe(next, goal) and next.top() <= 1280
}

// Every safe way to get nearer the lamp with one more book.
pub fn ways_on(books: [Placement], spare: [Book], goal: Goal) -> List<Placement> {
  nearer_places(books, spare, goal).filter(next => is_safe(books, next))
}

// Tries each millimeter of each support.
pub fn nearer_places(books: [Placement], spare: [Book], goal: Goal) -> List<Placement> {
  gap = books.map(placed => goal.gap_to(placed)).min() else panic("there's nothing to build on")
  var ways = List<Placement>()
  for level, below in books {
    for book in spare {
      for pose in [Pose.flat, :upright] {
        for x in below.left()..=below.right() {
          next = Placement { book, pose, x, bottom: below.top(), on: level }
          if 0 <= goal.gap_to(next) < gap and next.top() <= 1280 { ways.push(next) }
        }
      }
    }
  }

  ways
}
