fn Camera.shows(self, x: Int, y: Int) -> Bool {
  (above, below) = @panels()
  top_left = @place_at(0.0, F64(above))
  bottom_right = @place_at(F64(@window.x), F64(@window.y - below))
  top_left.x < F32(x) < bottom_right.x and bottom_right.y < F32(y) < top_left.y
}

const windows = [vec2(1280, 800), vec2(390, 800), vec2(320, 568), vec2(800, 360)]

test "a puzzle opens with its table's edge, lamp, cart and solution between the panels" {
  puzzle = each(Puzzle.all)
  camera = Camera { ..Camera.fitted_to(puzzle), window: each(windows) }
  expect camera.shows(0, 0) and camera.shows(puzzle.goal.x + 58, puzzle.goal.y + 58)
  expect camera.shows(-30, -740) and camera.shows(-300, 300)
  expect camera.shows(puzzle.books().sum(book => Int(book.thickness)) + 50, -740)
  for placed in puzzle.solution().placed {
    expect camera.shows(placed.left(), placed.top()) and camera.shows(placed.right(), placed.top())
  }

  // It's nearer than free play is.
  expect camera.view().size.x < Camera { window: camera.window }.view().size.x
}

test "a puzzle zooms in about the pointer, and out to the whole table and the ceiling" {
  var camera = Camera { ..Camera.fitted_to(each(Puzzle.all)), window: each(windows) }
  held = camera.place_at(200.0, 150.0)
  camera.follow(Motion { x: 200.0, y: 150.0, dx: 0.0, dy: 0.0, scale: 2.0, pointer_count: 2 })
  expect camera.zoom == 2 and (camera.place_at(200.0, 150.0) - held).length() < 0.1
  camera.follow(Motion { x: 200.0, y: 150.0, dx: 0.0, dy: 0.0, scale: 0.01, pointer_count: 2 })
  expect camera.shows(-900, 1280)
}
