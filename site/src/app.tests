import test_tabs { BrowserTab, TestColor, css, open_blank_tab, open_tab, wait }

with test_tabs

// In a window of this size, a pixel is 5 mm, and the table's edge is at (187, 248).
fn open_room() -> BrowserTab {
  tab = open_blank_tab()
  tab.add_gpu()
  tab.resize(630, 416)
  tab.visit("/")
  wait(80ms)
  tab
}

// The color that's drawn at a place in the room, which is given in millimeters.
fn seen_at(tab: BrowserTab, x: Int, y: Int) -> TestColor {
  tab.color_at(css("canvas"), 187.0 + F64(x) / 5.0, 248.0 - F64(y) / 5.0)
}

fn is_wood(color: TestColor) -> Bool { color.r > color.g > color.b and color.r > 60 }

test "the table ends at its edge, beside a cart of books and under a night sky" {
  tab = open_room()
  expect is_wood(seen_at(tab, -10, -20)) and not is_wood(seen_at(tab, 10, -20))
  expect not is_wood(seen_at(tab, -10, 10))
  expect is_wood(seen_at(tab, 900, -605))
  expect seen_at(tab, 30, -540).r > 2 * seen_at(tab, 30, -540).g
  expect seen_at(tab, -660, 700).b > seen_at(tab, -660, 700).r + 20
}

test "a browser with no GPU is told so" {
  expect open_tab("/").is_visible("This page needs WebGPU.")
}
