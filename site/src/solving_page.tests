// The puzzles, as they're played on the page.
import shading { vec2 }
import test_tabs { becomes_true, css, wait }
import ./looking { brightness, first_world, seen_at, shows_book, skip }
import ./places { first_step_at_par }
import ./puzzle { Puzzle }
import ./visiting {
  Readout, build_in, caption, choose, click_at, figures, listed, open_room, open_with, pixel_of,
  place_in, point_at,
}

with test_tabs

test "First step is solved at par after a near miss, and Counterweight is offered" {
  set_time_limit(480s)
  tab = open_with(:first_step, [(-75, 20)])
  expect caption(tab).starts_with("You're 143 mm short.")
  _ = place_in(tab, :first_step, 1, 47, 60)
  expect caption(tab).starts_with("You're 15 mm short.")
  expect figures(tab) == Readout { books: "2 of 3", tightest: "14.0 mm", par: "2", best: "–" }
    and not tab.is_visible("Next: Counterweight")

  tab.click("Undo")
  wait(1s)
  expect place_in(tab, :first_step, 1, 63, 60) == "The lamp is in the way of “Volume 2”."
  wait(1s)
  _ = place_in(tab, :first_step, 1, 48, 60)
  expect caption(tab).starts_with("Solved with 2 books, at par.")
  expect figures(tab) == Readout { books: "2 of 3", tightest: "13.5 mm", par: "2", best: "2" }
    and listed(tab)[0] == "First step 2 2"

  tab.click("Next: Counterweight")
  expect figures(tab) == Readout { books: "0 of 5", tightest: "–", par: "3", best: "–" }
  choose(tab, "First step")
  expect figures(tab).books == "2 of 3"
}

test "clicks and keys leave a puzzle's lamp alone, and U empties the table" {
  set_time_limit(480s)
  tab = open_with(:first_step, [(-300, 20), (-300, 60), (-300, 100)])
  click_at(tab, 200, 400, puzzle: :first_step)
  for key in ["left", "up", "right", "down", "left", "w"] { tab.press(key) }
  wait(10s)
  expect caption(tab) == "The cart is empty, and you're 362 mm short."
  for _ in 0..4 { tab.press("u") }
  expect figures(tab).books == "0 of 3"
  choose(tab, "Counterweight")
  choose(tab, "First step")
  expect figures(tab).books == "0 of 3"
}

test "the last puzzle offers no next one" {
  set_time_limit(480s)
  tab = open_room()
  choose(tab, "Grand cantilever")
  for placed in Puzzle.cantilever.solution().placed {
    _ = place_in(tab, :cantilever, placed.book.id, placed.x, (placed.bottom + placed.top()) / 2)
  }

  expect caption(tab).starts_with("Solved with 9 books, at par.")
  expect figures(tab).best == "9" and tab.count(css("footer button"), showing: "Next") == 0
}

test "Show me reaches each lamp in par, 3 mm or more from tipping, and isn't my solving it" {
  set_time_limit(480s)
  tab = open_room()
  for puzzle in Puzzle.all {
    choose(tab, puzzle.title)
    tab.click("Hurry")
    tab.click("Show me")
    expect becomes_true(10s, () => {
      expect (figures(tab).tightest.strip_suffix(" mm")?.to_float() else 3.0) >= 3.0
      caption(tab) == "The moths reach the lamp with {puzzle.par()} books."
    })

    tab.press("u")
    expect figures(tab).books == "{puzzle.par()} of {puzzle.books().size}"
      and figures(tab).best == "–"
    tab.click("Back to mine")
    expect figures(tab).books.starts_with("0 of ") and figures(tab).best == "–"
  }
}

test "in any window, a puzzle's figures and controls keep off its lamp, cart and solution" {
  set_time_limit(480s)
  tab = open_room(has_touch_screen: each(false, true))
  choose(tab, "Tightrope")
  for placed in Puzzle.tightrope.solution().placed {
    _ = place_in(tab, :tightrope, placed.book.id, placed.x, (placed.bottom + placed.top()) / 2)
  }

  // This makes for the longest caption, and the most buttons.
  expect tab.is_visible("Next: Grand cantilever") and caption(tab).ends_with(" from tipping.")
  for (width, height) in [
    (1280, 800), (1151, 700), (1001, 700), (700, 900), (390, 800), (320, 568), (740, 360),
  ] {
    tab.resize(width, height)
    wait(200ms)
    window = vec2(F32(width), F32(height))
    (across, down) = pixel_of(461, 349, puzzle: :tightrope, window: window)
    tab.point_at(css("canvas"), across, down)
    expect caption(tab).ends_with(" from tipping.")

    (header, footer) = (tab.bounding_box(css("header dl")), tab.bounding_box(css("footer")))
    expect header.y + header.height <= pixel_of(0, 498, puzzle: :tightrope, window: window).1
    expect pixel_of(0, -740, puzzle: :tightrope, window: window).1 <= footer.y
    for box in tab.bounding_boxes(css("footer button, header dd")) {
      expect box.x >= 0.0 and box.x + box.width <= F64(width)
    }
  }
}

test "a puzzle is drawn close up, and free play comes back as it was" {
  set_time_limit(480s)
  tab = open_room()
  wait(29s)
  tab.click("Let the lamp wander")
  tab.click("Undo")
  before = figures(tab)
  expect before.books == "24 of 48" and tab.attribute("Pause", "aria-pressed") == "false"

  choose(tab, "First step")
  build_in(tab, :first_step, first_step_at_par)
  point_at(tab, -300, 100, puzzle: :first_step)
  skip(tab, 1s)
  expect brightness(seen_at(tab, 270, 90, puzzle: :first_step)) > 650

  // The first volume is red and the second teal, and the third, in gold, is still on the cart.
  (first, second) =
    (seen_at(tab, -150, 20, puzzle: :first_step), seen_at(tab, -25, 60, puzzle: :first_step))
  expect first.r > 2 * first.g and second.g > second.r
  expect brightness(seen_at(tab, 110, -515, puzzle: :first_step))
    > brightness(seen_at(tab, 70, -515, puzzle: :first_step)) + 100

  tab.set_gpu_drawing(false)
  choose(tab, "Free play")
  skip(tab, 1s)
  expect figures(tab) == before and tab.value("Cart") == "assorted"
  expect brightness(seen_at(tab, 1380, 760)) > 650
  expect shows_book(tab, first_world().builder.tower.placed[0])
}
