import test_tabs { BrowserTab, TestColor, css, open_blank_tab, open_tab, wait }

import ./book { Placement }
import ./flight { Spot }
import ./spine { Spine }
import ./world { World }

with test_tabs

// In a window of this size, a pixel is 5 mm, and the table's edge is at (190, 260).
fn open_room() -> BrowserTab {
  tab = open_blank_tab()
  tab.add_gpu()
  tab.resize(640, 440)
  tab.set_frame_rate(10)
  tab.visit("/")
  wait(300ms)
  tab
}

// The color that's drawn at a place in the room, which is given in millimeters.
fn seen_at(tab: BrowserTab, x: Int, y: Int) -> TestColor {
  tab.color_at(css("canvas"), 190.0 + F64(x) / 5.0, 260.0 - F64(y) / 5.0)
}

fn point_at(tab: BrowserTab, x: Int, y: Int) {
  tab.point_at(css("canvas"), 190.0 + F64(x) / 5.0, 260.0 - F64(y) / 5.0)
}

fn click_at(tab: BrowserTab, x: Int, y: Int) {
  point_at(tab, x, y)
  tab.pointer_down()
  tab.pointer_up()
}

// Lets time pass, and draws only the last frames.
fn skip(tab: BrowserTab, time: Duration) {
  tab.set_gpu_drawing(false)
  wait(time)
  tab.set_gpu_drawing(true)
  wait(200ms)
}

// The page's first tower is always the same, so a second world says where to look for its books.
fn first_world() -> World {
  var twin = World(1)
  while twin.builder.phase is not :reached { twin.step(0.1) }
  twin
}

// Whether the book's cloth shows where it was placed. Light changes a color's brightness far more
// than its hue, and some of a spine is gilt, so this compares hues at several points along it.
fn shows_book(tab: BrowserTab, placed: Placement) -> Bool {
  spot = Spot.of(placed)
  cloth = Spine.of(placed.book, spot).cloth.to_srgb()
  hue = shading.vec3(cloth.r, cloth.g, cloth.b).normalize_or_zero()
  for along in [-0.33, 0.33, -0.2, 0.2, 0.0] {
    at = spot.at + shading.direction(spot.angle) * F32(along * F64(placed.book.length))
    seen = seen_at(tab, at.x.to_int_clamped(), at.y.to_int_clamped())
    if shading.vec3(F32(seen.r), F32(seen.g), F32(seen.b)).normalize_or_zero().dot(hue) > 0.985
        and brightness(seen) > 180 {
      return true
    }
  }

  false
}

fn brightness(color: TestColor) -> Int { color.r + color.g + color.b }

fn is_wood(color: TestColor) -> Bool { color.r > color.g > color.b and color.r > 60 }

test "the table ends at its edge, beside a cart of books and under a night sky" {
  set_time_limit(120s)
  tab = open_room()
  expect is_wood(seen_at(tab, -10, -20)) and not is_wood(seen_at(tab, 10, -20))
  expect not is_wood(seen_at(tab, -10, 10))
  expect is_wood(seen_at(tab, 900, -605))
  expect seen_at(tab, 30, -540).r > 2 * seen_at(tab, 30, -540).g
  expect seen_at(tab, -660, 700).b > seen_at(tab, -660, 700).r + 20
}

test "a browser with no GPU is told so" {
  expect open_tab("/").is_visible("This page needs WebGPU.")
}

test "the first tower grows by itself, and each of its books is drawn in its own color" {
  set_time_limit(120s)
  tab = open_room()
  placed = first_world().builder.tower.placed
  expect not shows_book(tab, placed[0])
  skip(tab, 33s)
  for book in placed { expect shows_book(tab, book) }
}

test "the lamp goes where the air is clicked" {
  set_time_limit(120s)
  tab = open_room()
  expect brightness(seen_at(tab, 600, 400)) < 300
  click_at(tab, 600, 400)
  skip(tab, 1s)
  expect brightness(seen_at(tab, 600, 400)) > 650 and brightness(seen_at(tab, 1380, 760)) < 300
}

test "a book casts a shadow away from the lamp" {
  set_time_limit(120s)
  tab = open_room()
  point_at(tab, 900, 90)
  tab.pointer_down()
  skip(tab, 1s)

  // These are equally far from the lamp, and the cart's tallest books are in the way of the first.
  expect seen_at(tab, 690, -230).r + 25 < seen_at(tab, 1110, -230).r
}
