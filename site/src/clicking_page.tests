// Clicks and taps on a book that's in the air, as they're made on the page.
import test_tabs { BrowserTab, becomes_true, css, wait }
import ./looking {
  build_in, can_undo, caption, choose, click_at, drag, figures, first_world, is_on, open_undrawn,
  pixel_in, point_at,
}
import ./titles { title }

with test_tabs

// Pauses just as the moths are setting down their tenth book.
fn pause_at_anna() -> BrowserTab {
  tab = open_undrawn()
  expect becomes_true(20s, () => figures(tab)[2] == "9 of 48")
  wait(700ms)
  tab.press("p")
  point_at(tab, 400, 260)
  expect caption(tab).starts_with("“Anna Careening” weighs ") and figures(tab)[2] == "9 of 48"
  tab
}

test "a click on a book that the moths are setting down leaves it to them" {
  set_time_limit(480s)
  tab = pause_at_anna()
  click_at(tab, 400, 260)
  expect figures(tab)[2] == "9 of 48" and not can_undo(tab) and is_on(tab, "Let the lamp wander")
  tab.click("Pause")
  expect becomes_true(20s, () => caption(tab).starts_with("The lamp is reached."))
  expect figures(tab)[2] == "24 of 48"
  for placed in first_world().builder.tower.placed {
    point_at(tab, placed.x, (placed.bottom + placed.top()) / 2)
    expect caption(tab).starts_with("“{title(:assorted, placed.book.id)}”")
    expect caption(tab).ends_with(" from tipping.")
  }
}

test "a drag takes that book out of the air, and places it as mine" {
  set_time_limit(480s)
  tab = pause_at_anna()
  drag(tab, none, (400, 260), (450, 265))
  expect figures(tab)[2] == "10 of 48" and can_undo(tab)
}

test "a click or a tap on a book that Undo has sent flying lets it go on to the cart" {
  set_time_limit(480s)
  taps = each(false, true)
  tab = open_undrawn(has_touch_screen: taps)
  choose(tab, "First step")
  build_in(tab, :first_step, [(-75, 20)])
  tab.press("u")
  (room, (x, y)) = (css("canvas"), pixel_in(:first_step, -150, 20))
  if taps {
    tab.finger_down(room, x, y)
    tab.finger_move(room, x + 2.0, y)
    tab.finger_up()
  } else {
    tab.point_at(room, x, y)
    tab.pointer_down()
    tab.pointer_up()
  }

  expect figures(tab)[0] == "0 of 3"
  wait(1s)
  (across, down) = pixel_in(:first_step, 30, -500)
  tab.point_at(room, across, down)
  expect caption(tab) == "“Volume 1” weighs 1,440 g. Drag it up to place it yourself."
  tab.reload()
  wait(300ms)
  expect figures(tab)[0] == "0 of 3"
}
