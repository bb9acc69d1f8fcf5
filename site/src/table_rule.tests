// What the page says of a second book that's held over the table.
import test_tabs { css, wait }
import ./looking { build_in, caption, choose, figures, open_undrawn, point_in }

const rule = "Only one book may rest on the table. Put this one on another book."
const hint = "Hold it low over a surface to lay it flat, or higher to stand it up."

test "the caption and Help say that only one book may rest on the table" with test_tabs {
  set_time_limit(480s)
  tab = open_undrawn()
  choose(tab, "Counterweight")
  build_in(tab, :counterweight, [(-75, 20)])
  point_in(tab, :counterweight, 70, -500)
  tab.pointer_down()
  places = [
    (-600, 400, hint),
    (-100, 60, "“Volume 2” would balance there."),
    (-600, 25, rule),
    (-600, 150, rule),
  ]

  for (x, y, words) in places {
    point_in(tab, :counterweight, x, y)
    expect caption(tab) == words
  }

  tab.pointer_up()
  wait(1s)
  point_in(tab, :counterweight, 70, -500)
  expect caption(tab).starts_with("“Volume 2” weighs ") and figures(tab)[0] == "1 of 5"
  tab.click("Help")
  expect tab.has_text(css("dialog"), "Only one book may rest on the table")
}
