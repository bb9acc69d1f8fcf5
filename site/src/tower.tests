import random
import ./book { Grams, Pose }
import ./model

// Every book here is 200 mm by 20 mm.
fn Tower.next(self, x: Int, on: Size?, weight: Grams = 100, pose: Pose = :flat) -> Placement {
  book = Book { id: @placed.size, length: 200, thickness: 20, weight }
  Placement { book, pose, x, bottom: @surface(on).y, on }
}

fn Tower.put(edit self, x: Int, on: Size?, weight: Grams = 100, pose: Pose = :flat) -> Refusal? {
  @place(@next(x, on, weight, pose))
}

test "one book overhangs by just under half its length" {
  var tower = Tower()
  expect tower.put(0, none) == :tips(0)
  expect tower.put(-1, none) is none
  expect tower.support(0) == Surface { left: -101, right: 0, y: 0 }
}

test "the table has a far edge too" {
  var tower = Tower()
  expect tower.put(-900, none) == :tips(0)
  expect tower.put(-899, none) is none
}

test "a reach that would tip the book below is safe after a counterweight" {
  var tower = Tower()
  expect tower.put(-20, none) is none
  expect tower.put(70, 0) == :tips(0)
  expect tower.put(-100, 0, pose: :upright) is none
  expect tower.put(70, 0) is none
  expect tower.loads[0] == Load { weight: 300, moment: -5000 }
}

test "too much counterweight tips a book backward" {
  var tower = Tower()
  expect tower.put(-50, none, pose: :upright) is none
  expect tower.put(-50, 0) is none
  expect tower.put(-140, 1, weight: 13) == :tips(1)
  expect tower.put(-140, 1, weight: 12) is none
}

test "a book can't bridge two others" {
  var tower = Tower()
  expect tower.put(-200, none) is none
  expect tower.put(-240, 0, pose: :upright) is none
  expect tower.put(-160, 0, pose: :upright) is none
  expect tower.put(-240, 1) == :blocked(2)
}

test "a book needs 8 mm of air over one that isn't its support" {
  (post_length, refusal) = each((26, some(Refusal.blocked(1))), (28, none))
  var tower = Tower()
  expect tower.put(-300, none) is none
  expect tower.put(-390, 0) is none
  post = Book { id: 2, length: post_length, thickness: 20, weight: 100 }
  expect tower.place(Placement { book: post, pose: :upright, x: -250, bottom: 20, on: 0 }) is none
  expect tower.put(-250, 2) == refusal
}

test "books that stand side by side may not touch" {
  side = each(-1, 1)
  var tower = Tower()
  expect tower.put(-300, none) is none
  expect tower.put(-300, 0, pose: :upright) is none
  expect tower.put(-300 + side * 20, 0, pose: :upright) == :blocked(1)
  expect tower.put(-300 + side * 21, 0, pose: :upright) is none
}

test "a book can't float, be used twice or start a second tower" {
  var tower = Tower()
  expect tower.put(-200, none) is none
  next = tower.next(-200, 0)
  expect tower.place(Placement { ..next, bottom: 21 }) == :unseated
  expect tower.place(Placement { ..next, on: 1 }) == :unseated
  expect tower.place(Placement { ..next, book: tower.placed[0].book }) == :used
  expect tower.put(-600, none) == :unseated
}

test "taking a book back leaves the tower as it was" (moves: List<(i8, u8, Grams, Pose)>) {
  var tower = Tower()
  expect tower.take_back() is none
  expect tower.put(-60, none, weight: 9000) is none
  for (shift, choice, weight, pose) in moves {
    on = Int(choice) % tower.placed.size
    next = tower.next(tower.placed[on].x + shift, on, weight, pose)
    before = copy tower
    if tower.place(next) is not none { continue }
    expect tower.take_back() == next and tower == before
    expect tower.place(next) is none
  }
}

test "an early book can be taken out, and later ones stay on their own supports" {
  var tower = Tower()
  expect tower.put(-200, none) is none
  expect tower.put(-280, 0, pose: :upright) is none
  expect tower.put(-120, 0) is none
  expect tower.put(-110, 2) is none
  before = copy tower.placed
  expect tower.take_out(1) is none
  expect tower.placed == [before[0], before[2], Placement { ..before[3], on: 1 }]
  expect tower.loads[0] == Load { weight: 300, moment: -43_000 }
  expect tower.take_out(0) == :covered and tower.take_out(1) == :covered
  for level in [2, 1, 0] { expect tower.take_out(level) is none }
  expect tower == Tower()
}

test "a counterweight stays if the tower needs it now, or would as it's taken down" {
  var tower = Tower()
  expect tower.put(-20, none) is none
  expect tower.put(-100, 0, pose: :upright) is none
  expect tower.put(70, 0) is none
  base = copy tower.placed[0].book
  expect tower.take_out(1) == :tips(base)

  // A second counterweight would hold the reach, but it's the first to be taken back.
  expect tower.put(-70, 0, pose: :upright) is none
  before = copy tower
  expect tower.take_out(1) == :tips_later(base) and tower == before
  expect tower.take_out(3) is none
}

test "a counterweight stays if the center of weight would be right on the edge without it" {
  (x, is_free) = each((19, true), (20, false))
  var tower = Tower()
  expect tower.put(-20, none) is none
  expect tower.put(-110, 0, pose: :upright) is none
  expect tower.put(x, 0) is none
  expect (tower.take_out(1) is none) == is_free
}

fn random_tower(seed: Int) -> Tower {
  var rng = random.new(seed), tower = Tower()
  expect tower.put(-30, none) is none
  for _ in 0..80 {
    on = rng.below(tower.placed.size)
    x = tower.placed[on].x + rng.between(-99, 99)
    _ = tower.put(x, on, rng.between(20, 400), Pose.all[rng.below(2)])
  }

  tower
}

test "on random towers, a book is taken out or refused just as the slow model says" {
  set_time_limit(120s)
  var counts = [0; 4]
  for seed in 0..60 {
    built = random_tower(seed)
    for level, gone in built.placed {
      rest = built.placed.filter(other => other != gone)
      var tower = copy built
      snag = tower.take_out(level)
      expect snag == built.snag(level)
      if model.is_covered(gone, built.placed) {
        expect snag == :covered and tower == built
        counts[0] += 1
      } else if not model.stands(rest) {
        expect snag is some(:tips(book))
          and tower == built
          and rest.any(other => other.book == book and model.margin(other, rest).0 <= 0)
        counts[1] += 1
      } else if not model.comes_down_safely(rest) {
        expect snag is some(:tips_later(_)) and tower == built
        counts[2] += 1
      } else {
        expect snag is none and model.places(tower.placed) == model.places(rest)
        counts[3] += 1
      }
    }
  }

  expect counts.all(count => count >= 5)
}
