// Dragging a book back to the cart, as it's done on the page.
import test_tabs { BrowserTab, becomes_true, css, wait }
import ./looking { brightness, first_world, seen_at, skip }
import ./places { cart, first_step_at_par, first_step_over_par, goalposts }
import ./puzzle { Puzzle }
import ./titles { title }
import ./visiting {
  Readout, build_in, caption, choose, click_at, drag, figures, hold, is_on, open_encyclopedia,
  open_room, open_with, pixel_of, place_in, place_volumes, point_at, reload,
}

with test_tabs

fn has_volume_at(tab: BrowserTab, puzzle: Puzzle, number: Int, x: Int, y: Int) -> Bool {
  point_at(tab, x, y, puzzle: puzzle)
  caption(tab).contains("“Volume {number}”") and caption(tab).ends_with(" from tipping.")
}

test "the middle one of three books goes to the cart, and Undo takes the other two" {
  set_time_limit(480s)
  tab = open_with(:counterweight, goalposts)
  drag(tab, (-320, 190), cart, puzzle: :counterweight)
  expect figures(tab).books == "2 of 5" and not is_on(tab, "Pause")
  expect has_volume_at(tab, :counterweight, 1, -200, 20)
  expect has_volume_at(tab, :counterweight, 3, -80, 190)
  tab.click("Undo")
  expect figures(tab).books == "1 of 5" and has_volume_at(tab, :counterweight, 1, -200, 20)
  tab.click("Undo")
  expect figures(tab).books == "0 of 5"
  tab.click("Help")
  expect tab.has_text(css("dialog"), "drag it back to the cart")
}

test "a covered book stays, a click inspects, and letting go in the air changes nothing" {
  set_time_limit(480s)
  tab = open_with(:counterweight, goalposts)
  drag(tab, (-200, 20), cart, puzzle: :counterweight)
  wait(1s)
  expect caption(tab) == "“Volume 1” has to stay, since it has books on it."
  expect figures(tab).books == "3 of 5"
  drag(tab, (-320, 190), (-320, 190), puzzle: :counterweight)
  expect caption(tab).contains("“Volume 2” weighs 1,440 g") and figures(tab).books == "3 of 5"
  drag(tab, (-320, 190), (-400, 200), puzzle: :counterweight)
  expect figures(tab).books == "3 of 5" and has_volume_at(tab, :counterweight, 2, -320, 190)
}

test "a tower that still reaches is a new best, and both outlast a reload" {
  set_time_limit(480s)
  tab = open_with(:first_step, first_step_over_par)
  expect caption(tab).starts_with("Solved with 3 books, 1 over par.") and figures(tab).best == "3"
  drag(tab, (-200, 190), cart, puzzle: :first_step)
  expect caption(tab) == "Solved with 2 books, at par."
  expect figures(tab) == Readout { books: "2 of 3", tightest: "13.5 mm", par: "2", best: "2" }
  reload(tab)
  expect figures(tab) == Readout { books: "2 of 3", tightest: "13.5 mm", par: "2", best: "2" }
    and tab.count(css(".toast")) == 0
  expect has_volume_at(tab, :first_step, 1, -75, 20) and has_volume_at(tab, :first_step, 3, 48, 60)
}

test "taking out the book that reaches keeps the best, and the same books solve it again" {
  set_time_limit(480s)
  tab = open_with(:first_step, first_step_at_par)
  expect tab.is_visible("Next: Counterweight")
  drag(tab, (48, 60), (-300, -200), puzzle: :first_step)
  expect caption(tab) == "You're 143 mm short." and figures(tab).best == "2"
  expect not tab.is_visible("Next: Counterweight")
  drag(tab, (-75, 20), cart, puzzle: :first_step)
  expect figures(tab) == Readout { books: "0 of 3", tightest: "–", par: "2", best: "2" }
  wait(1s)
  build_in(tab, :first_step, first_step_at_par)
  expect caption(tab).starts_with("Solved with 2 books, at par.")
}

test "free play pauses, with its lamp still reached, even if I let go over the controls" {
  set_time_limit(480s)
  tab = open_encyclopedia()
  click_at(tab, 270, 90)
  place_volumes(tab, first_step_over_par)
  tab.click("Pause")
  expect figures(tab).books == "3 of 48" and not is_on(tab, "Pause")

  drag(tab, (-200, 190), cart, steps: [:press])
  if each(true, false) { point_at(tab, 70, -500) } else { tab.point_at("Hurry", 10.0, 10.0) }
  expect caption(tab) == "Let go to send “Volume 2” back to the cart."
  tab.pointer_up()
  expect is_on(tab, "Pause") and figures(tab).books == "2 of 48"
  expect caption(tab).starts_with("The lamp is reached.")
  skip(tab, 1s)
  expect brightness(seen_at(tab, 270, 90)) > 650
}

test "the moths' books stay, in free play and during Show me" {
  set_time_limit(480s)
  tab = open_room()
  wait(29s)
  tab.click("Let the lamp wander")
  last = first_world().builder.tower.placed.last() else panic("no books")
  drag(tab, (last.x, (last.bottom + last.top()) / 2), cart)
  expect caption(tab)
    == "“{title(:assorted, last.book.id)}” has to stay, since the moths placed it."
  expect figures(tab).books == "24 of 48" and not is_on(tab, "Pause")

  choose(tab, "First step")
  build_in(tab, :first_step, [(-75, 20)])
  tab.click("Show me")
  expect becomes_true(5s, () => caption(tab).starts_with("The moths reach the lamp"))
  drag(tab, (55, 60), cart, puzzle: :first_step)
  expect caption(tab) == "No book can be taken during Show me." and figures(tab).books == "2 of 3"
  tab.click("Back to mine")
  expect figures(tab) == Readout { books: "1 of 3", tightest: "75.0 mm", par: "2", best: "–" }
}

test "a finger takes a book out, but not by a tap that slips or by a pinch" {
  set_time_limit(480s)
  tab = open_room(has_touch_screen: true)
  choose(tab, "First step")
  _ = place_in(tab, :first_step, 0, -75, 20)
  (room, (x, y)) = (css("canvas"), pixel_of(-75, 0, puzzle: :first_step))
  tab.finger_down(room, x, y - 1.0)
  tab.finger_move(room, x, y + 2.0)
  tab.finger_up()
  expect figures(tab).books == "1 of 3"

  for pinches in [true, false] {
    tab.finger_down(room, x, y - 5.0, finger: 1)
    tab.finger_move(room, x, y + 80.0, finger: 1)
    expect caption(tab) == "Let go to send “Volume 1” back to the cart."
    if pinches {
      tab.finger_down(room, x + 90.0, y + 80.0, finger: 2)
      tab.finger_up(finger: 2)
      tab.finger_move(room, x, y + 120.0, finger: 1)
    }

    tab.finger_up(finger: 1)
    expect figures(tab).books == (if pinches { "1 of 3" } else { "0 of 3" })
  }
}

test "a held book is drawn in front of the cart's, with its place marked, and then goes home" {
  set_time_limit(480s)
  tab = open_with(:first_step, [(-75, 20)])
  hold(tab, (-75, 20), (180, -515), puzzle: :first_step)
  skip(tab, 200ms)

  // The first volume is red, and the second, which it's held over, is teal.
  (held, place) =
    (seen_at(tab, 70, -515, puzzle: :first_step), seen_at(tab, -150, 20, puzzle: :first_step))
  expect held.r > 2 * held.g and place.g > place.r
  tab.pointer_up()
  skip(tab, 1s)
  (home, beside) =
    (seen_at(tab, 30, -515, puzzle: :first_step), seen_at(tab, 70, -515, puzzle: :first_step))
  expect home.r > 2 * home.g and beside.g > beside.r
}
