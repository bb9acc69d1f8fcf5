// Clicks and taps on a book that's in the air, as they're made on the page.
import test_tabs { BrowserTab, becomes_true, css, wait }
import ./looking { first_world }
import ./titles { title }
import ./visiting {
  build_in, can_undo, caption, choose, click_at, drag, figures, is_on, open_room, pixel_of,
  point_at, reload,
}

with test_tabs

// Pauses just as the moths are setting down their tenth book.
fn pause_at_anna() -> BrowserTab {
  tab = open_room()
  expect becomes_true(20s, () => figures(tab).books == "9 of 48")
  wait(700ms)
  tab.press("p")
  point_at(tab, 400, 260)
  expect caption(tab).starts_with("“Anna Careening” weighs ") and figures(tab).books == "9 of 48"
  tab
}

test "a click on a book that the moths are setting down leaves it to them" {
  set_time_limit(480s)
  tab = pause_at_anna()
  click_at(tab, 400, 260)
  expect figures(tab).books == "9 of 48" and not can_undo(tab) and is_on(tab, "Let the lamp wander")
  tab.click("Pause")
  expect becomes_true(20s, () => caption(tab).starts_with("The lamp is reached."))
  expect figures(tab).books == "24 of 48"
  for placed in first_world().builder.tower.placed {
    point_at(tab, placed.x, (placed.bottom + placed.top()) / 2)
    expect caption(tab).starts_with("“{title(:assorted, placed.book.id)}”")
    expect caption(tab).ends_with(" from tipping.")
  }
}

test "a drag takes that book out of the air, and places it as mine" {
  set_time_limit(480s)
  tab = pause_at_anna()
  drag(tab, (400, 260), (450, 265))
  expect figures(tab).books == "10 of 48" and can_undo(tab)
}

test "a click or a tap on a book that Undo has sent flying lets it go on to the cart" {
  set_time_limit(480s)
  taps = each(false, true)
  tab = open_room(has_touch_screen: taps)
  choose(tab, "First step")
  build_in(tab, :first_step, [(-75, 20)])
  tab.press("u")
  (room, (x, y)) = (css("canvas"), pixel_of(-150, 20, puzzle: :first_step))
  if taps {
    tab.finger_down(room, x, y)
    tab.finger_move(room, x + 2.0, y)
    tab.finger_up()
  } else {
    click_at(tab, -150, 20, puzzle: :first_step)
  }

  expect figures(tab).books == "0 of 3"
  wait(1s)
  point_at(tab, 30, -500, puzzle: :first_step)
  expect caption(tab) == "“Volume 1” weighs 1,440 g. Drag it up to place it yourself."
  reload(tab)
  expect figures(tab).books == "0 of 3"
}
