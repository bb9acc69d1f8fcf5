import ./model { is_allowed, margin, stands }

test "the first two puzzles are as the owner gave them, and the rest have mixed books" {
  summaries =
    Puzzle.all.map(puzzle => (puzzle.title, puzzle.books().size, puzzle.goal, puzzle.par()))
  expect summaries.size == 8
  expect summaries[0] == ("First step", 3, Goal { x: 270, y: 90 }, 2)
  expect summaries[1] == ("Counterweight", 5, Goal { x: 350, y: 90 }, 3)
  for at, puzzle in Puzzle.all {
    books = puzzle.books()
    expect books.size <= 16 and puzzle.goal.x > 58 and 90 <= puzzle.goal.y <= 1200
    if at < 2 {
      expect books == Collection.encyclopedia.books(1)[..books.size]
    } else {
      expect Set.of(books.map(book => book.weight)).size >= 4
      expect puzzle.par() >= Puzzle.all[at - 1].par()
    }
  }
}

test "each solution reaches its lamp with its last book, and is never within 3 mm of tipping" {
  puzzle = each(Puzzle.all)
  placed = puzzle.solution().placed
  expect placed.size == puzzle.par()
  for level, next in placed {
    so_far = placed[..level + 1]
    expect is_allowed(placed[..level], next, puzzle.goal)
    expect puzzle.goal.is_reached_by(so_far) == (so_far.size == placed.size)
    for book in so_far {
      (inside, weight) = margin(book, so_far)
      expect inside >= 3 * weight
    }
  }
}

test "a solution still works if any one book is 3 mm out" {
  puzzle = each(Puzzle.all)
  for level in 0..puzzle.par() {
    for slip in [i32(-3), 3] {
      var moves = solving_moves(puzzle)
      moves[level].x += slip
      expect puzzle.build(moves) is some(tower) and puzzle.goal.is_reached_by(tower.placed)
    }
  }
}

test "five solutions would fall without the books that aren't in their arms" {
  weighted = Puzzle.all.filter(puzzle => {
    placed = puzzle.solution().placed
    not stands(puzzle.goal.arm(placed, 0).map(level => placed[level]))
  })

  expect weighted == [:counterweight, :relay, :crows_nest, :tightrope, :cantilever]
}

test "moves that break a rule make no tower" {
  moves: List<Move> = each(
    [flat(0, 0)],
    [flat(5, -100)],
    [flat(0, -100, on: 0)],
    [flat(0, -100), flat(0, -100, on: 0)],
    [flat(0, -100), flat(1, -500)],
    [flat(0, -100), flat(1, -100, on: 0), flat(2, -90, on: 0)],
    [flat(0, -5), flat(2, 132, on: 0)],
    [flat(0, -5), on_end(1, -150, on: 0), flat(2, 143, on: 0)],
    [flat(0, i32.max_value())],
    List.filled_by(5, level => on_end(level, -300, on: Size.of(level - 1))),
  )

  expect Puzzle.counterweight.build(moves) is none
}

test "any moves at all are either refused or make a tower that stands" (
  puzzle: Puzzle,
  moves: List<Move>,
) {
  expect stands((puzzle.build(moves) else return).placed)
}

test "a tower's moves build it again" {
  puzzle = each(Puzzle.all)
  tower = puzzle.solution()
  expect puzzle.build(tower.placed.map(placed => Move.of(placed))) == tower
}
