import test_tabs { css }
import ./visiting { Readout, choose, figure_names, figures, listed, open_room }

with test_tabs

test "the list has each puzzle's name, par and best, and a puzzle has no Cart menu or wandering" {
  set_time_limit(480s)
  tab = open_room()

  // A low window leaves out the heading.
  tab.resize(640, 520)
  expect listed(tab) == [
    "First step 2 –", "Counterweight 3 –", "Featherweight 3 –", "Lamppost 4 –", "Relay 5 –",
    "Crow's nest 6 –", "Tightrope 7 –", "Grand cantilever 9 –",
  ]

  choose(tab, "Relay")
  expect figure_names(tab) == ["books", "tightest", "par", "best"]
  expect figures(tab) == Readout { books: "0 of 6", tightest: "–", par: "5", best: "–" }
    and tab.texts(css("h1")) == ["Relay"]
  expect not tab.is_visible("Cart") and not tab.is_visible("Let the lamp wander")
  tab.click("Help")
  expect tab.is_visible(css("dialog dt", text: "Undo")) and not tab.is_visible("Lamp left")
  tab.click("Close")

  choose(tab, "Free play")
  expect tab.is_visible("Cart") and tab.is_visible("Let the lamp wander")
}
