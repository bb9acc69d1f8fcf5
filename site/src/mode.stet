// Whether the room is in free play or in a puzzle.
import ./puzzle { Puzzle }

// In a puzzle, the lamp and the cart are fixed. A person places every book, unless the moths are
// showing the solution, and then they do.
pub type Mode = free | solving(Puzzle) | showing(Puzzle)

pub fn Mode.puzzle(self) -> Puzzle? {
  match self {
    :free => none
    :solving(puzzle) | :showing(puzzle) => puzzle
  }
}
