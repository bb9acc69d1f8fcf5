fn book(id: Size) -> Book { Book { id, length: 200, thickness: 20, weight: 100 } }

fn stack(middles: [Int]) -> Tower {
  var tower = Tower()
  for level, x in middles {
    next = Placement {
      book: book(level),
      pose: :flat,
      x,
      bottom: 20 * level,
      on: Size.of(level - 1),
    }

    expect tower.place(next) is none
  }

  tower
}

const far = Goal { x: 900, y: 50 }

test "the limiting book is the one that would tip, though it's neither top nor bottom" {
  verdict = last_look(stack([-400, -330, -280]), [book(9)], far)
  expect verdict is :stop(Limit { level: 1, cause: :tips(Placement { x: -181, on: some(2), .. }) })
}

test "the builder goes on while a safe book would get nearer" {
  expect last_look(stack([-400]), [book(9)], far) is :go_on(Placement { x: -301, pose: :flat, .. })
}

test "with an empty cart, the limit is the tightest balance" {
  expect last_look(stack([-400, -330, -280]), [], far)
    == :stop(Limit { level: 1, cause: :cart_empty })
}

test "no book gets nearer to a lamp that's below the tower" {
  verdict = last_look(stack([-400, -420]), [book(9)], Goal { x: -290, y: -300 })
  expect verdict is :stop(Limit { cause: :too_short, .. })
}

test "a book can limit the tower by being in the way" {
  wedged = Placement { book: book(9), pose: :flat, x: -301, bottom: 20, on: 0 }
  expect Limit.on(stack([-400, -420]), wedged) == Limit { level: 1, cause: :blocks(wedged) }
}
