// Help and the list of puzzles, in windows that are too low for them.
import random
import test_tabs { BrowserTab, becomes_true, css, wait }
import ./visiting { choose, open_room }

with test_tabs

// Whether all of the first match is inside both the dialog and the window.
fn is_in_sight(tab: BrowserTab, target: Str) -> Bool {
  (box, dialog) = (tab.bounding_boxes(target)[0], tab.bounding_box(css("dialog")))
  bottom = min(dialog.y + dialog.height, tab.bounding_box(css("canvas")).height)
  box.y >= max(dialog.y, 0.0) and box.y + box.height <= bottom
}

test "Help opens with its heading and first paragraph in sight, even after it's been scrolled" {
  set_time_limit(480s)
  tab = open_room()
  for (width, height) in [(1366, 650), (1280, 800), (390, 664), (640, 440)] {
    tab.resize(width, height)
    if width == 640 { choose(tab, "Counterweight") }
    for _ in 0..2 {
      tab.click("Help")
      expect is_in_sight(tab, css("h2", text: "How to play")) and is_in_sight(tab, css("dialog p"))
      tab.scroll_by(css("dialog"), 0.0, 2000.0)
      wait(500ms)
      expect is_in_sight(tab, "Close") and not is_in_sight(tab, css("h2"))
      tab.click("Close")
    }
  }
}

test "the list of puzzles opens with its heading in sight" {
  set_time_limit(480s)
  tab = open_room()
  tab.resize(844, 390)
  tab.click("Puzzles")
  expect is_in_sight(tab, css("h2", text: "Choose a puzzle"))
}

fn heading_y(tab: BrowserTab) -> F64 { tab.bounding_box(css("dialog h2")).y }

test "in any window, a dialog opens at its top, and the keys scroll it, cross it and close it" {
  set_time_limit(480s)
  tab = open_room()
  tab.click("Pause")
  var rng = random.new(1)
  for round in 0..12 {
    tab.resize(rng.between(320, 1600), 200 + 70 * round)
    if round % 3 == 2 {
      choose(tab, if round % 2 == 0 { "Relay" } else { "Free play" })
    }

    for opener in ["Help", "Puzzles"] {
      for by_key in [false, true] {
        if by_key { tab.press_in(opener, "enter") } else { tab.click(opener) }
        (top, fits) = (heading_y(tab), is_in_sight(tab, "Close"))
        expect is_in_sight(tab, css("dialog h2"))
        tab.scroll_by(css("dialog h2"), 0.0, -2000.0)
        expect heading_y(tab) == top
        if by_key {
          tab.press("pagedown")
          expect fits or becomes_true(2s, () => heading_y(tab) < top)
          tab.press("escape")
        } else {
          // Tab goes past each of the eight puzzles, and Free play.
          for _ in 0..12 {
            if not tab.is_focused("Close") { tab.press("tab") }
          }

          expect tab.is_focused("Close") and is_in_sight(tab, "Close")
          tab.press("enter")
        }

        expect tab.count(css("dialog")) == 0 and tab.is_focused(opener)
      }
    }
  }
}
