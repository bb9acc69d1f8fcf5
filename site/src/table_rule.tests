// What the page says of a second book that's held over the table.
import random
import shading { vec2 }
import test_tabs { css, wait }
import ./book { Book }
import ./handling { copy_tower, press_book }
import ./puzzle { Puzzle }
import ./tower { Tower }
import ./visiting { caption, figures, open_with, point_at }
import ./words
import ./world { World }

const rule = "Only one book may rest on the table. Put this one on another book."
const hint = "Hold it low over a surface to lay it flat, or higher to stand it up."

test "the caption and Help say that only one book may rest on the table" with test_tabs {
  set_time_limit(480s)
  tab = open_with(:counterweight, [(-75, 20)])
  point_at(tab, 70, -500, puzzle: :counterweight)
  tab.pointer_down()
  places = [
    (-600, 400, hint),
    (-100, 60, "“Volume 2” would balance there."),
    (-600, 25, rule),
    (-600, 150, rule),
  ]

  for (x, y, advice) in places {
    point_at(tab, x, y, puzzle: :counterweight)
    expect caption(tab) == advice
  }

  tab.pointer_up()
  wait(1s)
  point_at(tab, 70, -500, puzzle: :counterweight)
  expect caption(tab).starts_with("“Volume 2” weighs ") and figures(tab).books == "1 of 5"
  tab.click("Help")
  expect tab.has_text(css("dialog"), "Only one book may rest on the table")
}

// Holds a spare book in a puzzle whose solution has been built up to this size.
fn holding(puzzle: Puzzle, size: Size, book: Book) -> World {
  var world = World.solving(puzzle, Tower())
  copy_tower(edit world, puzzle.solution().placed[..size])
  press_book(edit world, book.id)
  world
}

test "a held book has a place, or else the rule just where an empty table would have given it one" {
  set_time_limit(120s)
  puzzle = each(Puzzle.all)
  var rng = random.new(Int(puzzle)), ruled_out = 0
  for size, next in puzzle.solution().placed {
    var world = holding(puzzle, size, next.book), bare = holding(puzzle, 0, next.book)
    for _ in 0..400 {
      at = vec2(F32(rng.between(-1100, 300)), F32(rng.between(-150, 450)))
      world.drag(at)
      bare.drag(at)
      said = words.caption(world)
      if world.offer() is not none {
        expect said != rule and said != hint
      } else if bare.offer() is not none {
        expect said == rule
        ruled_out += 1
      } else {
        expect said == hint
      }
    }
  }

  expect ruled_out >= 50
}
