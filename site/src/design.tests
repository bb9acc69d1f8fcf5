fn piece(id: Size, on: Size?, lean: F64 = 1.0, pose: Pose = :flat) -> Piece {
  Piece { book: Book { id, length: 244, thickness: 20, weight: 100 }, pose, on, lean }
}

fn staircase() -> Design {
  Design { base: 0, pieces: [piece(0, none), piece(1, 0), piece(2, 1)] }
}

test "equal books that lean all the way make the harmonic stack" {
  // From the top down, they overhang by 120, 120 / 2 and 120 / 3, with no counterweight.
  expect staircase().lay_out(Tower()).map(placed => placed.right()) == [40, 100, 220]
}

test "a counterweight moves its whole arm forward" {
  var design = staircase()
  design.insert(1, piece(3, 0, lean: -1.0, pose: :upright))
  expect design.pieces.map(piece => piece.on) == [none, 0, 0, 2]

  // The center of weight was 80 ahead of the first book's middle, and is now 30.
  expect design.lay_out(Tower())[3].right() == 220 + 50

  expect design.hasten(2) and not design.hasten(1)
  expect design.pieces.map(piece => piece.on) == [none, 0, 0, 1]
  design.remove(2)
  expect design == staircase()
}

test "an arm on a built tower leans only as far as the tower can bear" {
  var tower = Tower()
  expect tower.place(Placement {
    book: piece(0, none).book,
    pose: :flat,
    x: -30,
    bottom: 0,
    on: none,
  }) is none

  expect Design { base: 1, pieces: [piece(1, 0)] }.lay_out(tower)[0].x == 28
}
