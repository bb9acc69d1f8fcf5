import ./book { Book }
import ./limit { Cause }

fn lying(level: Size) -> Placement {
  book = Book { id: level, length: 200, thickness: 20, weight: 100 }
  Placement { book, pose: :flat, x: -300, bottom: 20 * level, on: Size.of(level - 1) }
}

test "whatever the cause, the limiting book glows red, and a refused one is dashed" {
  var tower = Tower()
  for level in 0..3 { expect tower.place(lying(level)) is none }
  glowing = Outline.of(lying(1), alarm_color, glows: true)
  dashed = Outline.of(lying(3), alarm_color, glows: false)
  for cause in [Cause.tips(lying(3)), :blocks(lying(3))] {
    expect of_limit(Limit { level: 1, cause }, tower) == [glowing, dashed]
  }

  for cause in [Cause.too_short, :cart_empty] {
    expect of_limit(Limit { level: 1, cause }, tower) == [glowing]
  }
}

test "an offer is green if it's allowed, and red if the globe or the ceiling rules it out" {
  expect of_offer(lying(0), none, Tower()) == [Outline.of(lying(0), safe_color)]
  expect of_offer(lying(0), each(Veto.globe, Veto.ceiling), Tower())
    == [Outline.of(lying(0), alarm_color)]
}
