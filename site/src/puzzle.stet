// The puzzles, each with its lamp, its cart and the page's own solution.
import ./book { Book, Placement, Pose }
import ./collection { Collection, Format }
import ./goal { Goal }
import ./tower { Tower }

// They run from easy to hard.
pub table Puzzle | title: Str         | goal: Goal {
  first_step     | "First step"       | Goal { x: 270, y: 90 }
  counterweight  | "Counterweight"    | Goal { x: 350, y: 90 }
  featherweight  | "Featherweight"    | Goal { x: 524, y: 90 }
  lamppost       | "Lamppost"         | Goal { x: 382, y: 570 }
  relay          | "Relay"            | Goal { x: 542, y: 90 }
  crows_nest     | "Crow's nest"      | Goal { x: 608, y: 410 }
  tightrope      | "Tightrope"        | Goal { x: 678, y: 380 }
  cantilever     | "Grand cantilever" | Goal { x: 848, y: 220 }
}

pub table idea(puzzle: Puzzle) -> Str {
  :first_step    => "Two books reach farther than one."
  :counterweight => "Weight the back before you reach."
  :featherweight => "The lighter the book, the farther it dares."
  :lamppost      => "Books on end gain height quickly."
  :relay         => "With nothing heavy, weight each plank's tail."
  :crows_nest    => "Reach out first, and then climb."
  :tightrope     => "Load a post's two sides by turns."
  :cantilever    => "Counterweights on counterweighted arms."
}

table cart(puzzle: Puzzle) -> List<Format> {
  :first_step    => [:volume, :volume, :volume]
  :counterweight => [:volume, :volume, :volume, :volume, :volume]
  :featherweight => [:novel, :score, :folio, :paperback, :atlas]
  :lamppost      => [:tome, :novel, :atlas, :score, :paperback, :tome]
  :relay         => [:novel, :atlas, :score, :novel, :score, :paperback]
  :crows_nest    => [:atlas, :folio, :score, :novel, :atlas, :score, :paperback]
  :tightrope     => [:tome, :folio, :atlas, :novel, :atlas, :novel, :score, :paperback]
  :cantilever    => [
    :novel, :atlas, :tome, :score, :folio, :paperback, :novel, :atlas, :score, :tome, :paperback,
    :novel,
  ]
}

// A placement, with its book given by its place on the cart. Its height follows from its support.
pub data Move { book: Size, pose: Pose, x: i32, on: Size? }

pub fn Move.of(placed: Placement) -> Move {
  claim result.gives(placed)

  Move { book: placed.book.id, pose: placed.pose, x: i32(placed.x), on: placed.on }
}

fn flat(book: Size, x: i32, on: Size? = none) -> Move { Move { book, pose: :flat, x, on } }

fn on_end(book: Size, x: i32, on: Size? = none) -> Move { Move { book, pose: :upright, x, on } }

table solving_moves(puzzle: Puzzle) -> List<Move> {
  :first_step    => [flat(0, -70), flat(1, 55, on: 0)]
  :counterweight => [flat(0, -8), on_end(1, -148, on: 0), flat(2, 134, on: 0)]
  :featherweight => [flat(2, -54), flat(4, 112, on: 0), flat(1, 304, on: 1)]
  :lamppost      => [on_end(0, -24), on_end(5, -4, on: 0), flat(2, -13, on: 1), flat(3, 180, on: 2)]
  :relay         => [
    flat(1, -15),
    flat(0, -209, on: 0),
    flat(2, 179, on: 0),
    flat(3, 30, on: 2),
    flat(4, 328, on: 2),
  ]
  :crows_nest    => [
    flat(1, -94), flat(0, 62, on: 0), on_end(3, -132, on: 1), flat(4, 192, on: 1),
    on_end(2, 385, on: 3), flat(5, 387, on: 4),
  ]
  :tightrope     => [
    on_end(0, -27), flat(1, -56, on: 0), flat(2, 112, on: 1), flat(3, -82, on: 2),
    on_end(5, -259, on: 1), flat(4, 268, on: 2), flat(6, 461, on: 5),
  ]
  :cantilever    => [
    flat(4, -56), flat(1, 148, on: 0), on_end(2, -260, on: 0), flat(9, -45, on: 1),
    flat(0, 281, on: 1), flat(7, 380, on: 4), on_end(6, 186, on: 5), flat(3, 499, on: 5),
    flat(8, 648, on: 7),
  ]
}

pub fn Puzzle.books(self) -> List<Book> {
  formats = cart(self)
  List.filled_by(formats.size, id => formats[id].least(id))
}

// The collection whose titles its books have.
pub fn Puzzle.collection(self) -> Collection {
  if self is :first_step | :counterweight { :encyclopedia } else { :assorted }
}

pub fn Puzzle.par(self) -> Size { solving_moves(self).size }

pub fn Puzzle.next(self) -> Puzzle? { Puzzle.all.get(Int(self) + 1) }

// Each book is one of this puzzle's, outside its globe and under the ceiling. The other rules hold
// of any Tower.
pub spec fn Puzzle.allows(self, tower: Tower) -> Bool {
  every placed in tower.placed { @books().has(placed.book) and @goal.leaves_room_for(placed) }
}

// These are built as the page is compiled, so a solution that breaks a rule stops the build.
const solutions: List<Tower> = Puzzle.all.map(
  puzzle => puzzle.build(solving_moves(puzzle)) else panic("a solution breaks a rule")
)

pub fn Puzzle.solution(self) -> Tower {
  // Every puzzle can be solved in its par.
  claim @allows(result) and result.placed.size == @par() and @goal.is_reached_by(result.placed)

  solutions[Int(self)]
}

// The tower that these moves make, or none if any of them breaks a rule.
pub fn Puzzle.build(self, moves: [Move]) -> Tower? {
  claim if result is some(tower) { @allows(tower) and tower.placed.size == moves.size }
  claim if result is some(tower) {
    every level, placed in tower.placed { moves[level].gives(placed) }
  }

  books = @books()
  var tower = Tower()
  for Move { book, pose, x, on } in moves {
    bottom = if on is some(level) { (try tower.placed.get(level)).top() } else { 0 }
    next = Placement { book: try books.get(book), pose, x, bottom, on }
    if not @goal.leaves_room_for(next) or tower.place(next) is not none { return none }
  }

  tower
}

spec fn Move.gives(self, placed: Placement) -> Bool {
  placed.book.id == @book and placed.pose == @pose and placed.x == @x and placed.on == @on
}
