// The puzzles, as they're played on the page.
import test_tabs { css, wait }
import ./looking { build_in, caption, choose, drag_in, figures, listed, open_undrawn, point_in }

with test_tabs

test "the list has each puzzle's name, par and best, and a puzzle has no Cart menu or wandering" {
  set_time_limit(480s)
  tab = open_undrawn()

  // A low window leaves out the heading.
  tab.resize(640, 520)
  expect listed(tab) == [
    "First step 2 –", "Counterweight 3 –", "Featherweight 3 –", "Lamppost 4 –", "Relay 5 –",
    "Crow's nest 6 –", "Tightrope 7 –", "Grand cantilever 9 –",
  ]

  choose(tab, "Relay")
  expect tab.texts(css("header dt")).map(name => name.lower_ascii())
    == ["books", "tightest", "par", "best"]
  expect figures(tab) == ["0 of 6", "–", "5", "–"] and tab.texts(css("h1")) == ["Relay"]
  expect not tab.is_visible("Cart") and not tab.is_visible("Let the lamp wander")
  tab.click("Help")
  expect tab.is_visible(css("dialog dt", text: "Undo")) and not tab.is_visible("Lamp left")
  tab.click("Close")

  choose(tab, "Free play")
  expect tab.is_visible("Cart") and tab.is_visible("Let the lamp wander")
}

test "First step is solved at par after a near miss, and Counterweight is offered" {
  set_time_limit(480s)
  tab = open_undrawn()
  choose(tab, "First step")
  build_in(tab, :first_step, [(-75, 20)])
  expect caption(tab).starts_with("You're 143 mm short.")
  _ = drag_in(tab, :first_step, 1, 47, 60)
  expect caption(tab).starts_with("You're 15 mm short.")
  expect figures(tab) == ["2 of 3", "14.0 mm", "2", "–"]
    and not tab.is_visible("Next: Counterweight")

  tab.click("Undo")
  wait(1s)
  expect drag_in(tab, :first_step, 1, 63, 60) == "The lamp is in the way of “Volume 2”."
  wait(1s)
  _ = drag_in(tab, :first_step, 1, 48, 60)
  expect caption(tab).starts_with("Solved with 2 books, at par.")
  expect figures(tab) == ["2 of 3", "13.5 mm", "2", "2"] and listed(tab)[0] == "First step 2 2"

  tab.click("Next: Counterweight")
  expect figures(tab) == ["0 of 5", "–", "3", "–"]
  choose(tab, "First step")
  expect figures(tab)[0] == "2 of 3"
}

test "clicks and keys leave a puzzle's lamp alone, and U empties the table" {
  set_time_limit(480s)
  tab = open_undrawn()
  choose(tab, "First step")
  build_in(tab, :first_step, [(-300, 20), (-300, 60), (-300, 100)])
  point_in(tab, :first_step, 200, 200)
  tab.pointer_down()
  tab.pointer_up()
  for key in ["left", "up", "right", "down", "left", "w"] { tab.press(key) }
  wait(10s)
  expect caption(tab) == "The cart is empty, and you're 362 mm short."
  for _ in 0..4 { tab.press("u") }
  expect figures(tab)[0] == "0 of 3"
  choose(tab, "Counterweight")
  choose(tab, "First step")
  expect figures(tab)[0] == "0 of 3"
}

test "the last puzzle offers no next one" {
  set_time_limit(480s)
  tab = open_undrawn()
  choose(tab, "Grand cantilever")
  for placed in Puzzle.cantilever.solution().placed {
    _ = drag_in(tab, :cantilever, placed.book.id, placed.x, (placed.bottom + placed.top()) / 2)
  }

  expect caption(tab).starts_with("Solved with 9 books, at par.")
  expect figures(tab)[3] == "9" and tab.count(css("footer button"), showing: "Next") == 0
}
