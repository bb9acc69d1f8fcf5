// Helpers for tests that look at the picture. A test's GPU is drawn in software, which is slow.
import shading
import test_tabs { BrowserTab, TestColor, css, open_blank_tab, wait }
import ./book { Placement }
import ./camera { Camera }
import ./flight { Spot }
import ./puzzle { Puzzle }
import ./spine { Spine }
import ./world { World }

// In a window of this size, a pixel is 5 mm, and the table's edge is at (190, 260).
pub fn open_room() -> BrowserTab {
  tab = open_blank_tab()
  tab.add_gpu()
  tab.resize(640, 440)
  tab.set_frame_rate(10)
  tab.visit("/")
  wait(300ms)
  tab
}

// The color that's drawn at a place in the room, which is given in millimeters.
pub fn seen_at(tab: BrowserTab, x: Int, y: Int) -> TestColor {
  tab.color_at(css("canvas"), 190.0 + F64(x) / 5.0, 260.0 - F64(y) / 5.0)
}

pub fn point_at(tab: BrowserTab, x: Int, y: Int) {
  tab.point_at(css("canvas"), 190.0 + F64(x) / 5.0, 260.0 - F64(y) / 5.0)
}

pub fn click_at(tab: BrowserTab, x: Int, y: Int) {
  point_at(tab, x, y)
  tab.pointer_down()
  tab.pointer_up()
}

// Lets time pass, and draws only the last frames.
pub fn skip(tab: BrowserTab, time: Duration) {
  tab.set_gpu_drawing(false)
  wait(time)
  tab.set_gpu_drawing(true)
  wait(200ms)
}

// The page's first tower is always the same, so a second world says where to look for its books.
pub fn first_world(lamp_at: shading.Vec2? = none) -> World {
  var twin = World(1)
  if lamp_at is some(at) {
    twin.press(at)
    twin.let_go()
  }

  while twin.builder.phase is not :reached | :stopped(_) { twin.step(0.1) }
  twin
}

// Whether the book's cloth shows where it was placed. Light changes a color's brightness far more
// than its hue, and some of a spine is gilt, so this compares hues at several points along it. A
// long title can fill the middle of a thin spine, so two of the points are beside the title.
pub fn shows_book(tab: BrowserTab, placed: Placement) -> Bool {
  cloth = Spine.of(placed.book, Spot.of(placed)).cloth.to_srgb()
  hue = shading.vec3(cloth.r, cloth.g, cloth.b).normalize_or_zero()
  middle = (placed.bottom + placed.top()) / 2
  percents = [(-33, 0), (33, 0), (-20, 0), (20, 0), (0, 0), (0, -35), (0, 35)]
  for (of_length, of_thickness) in percents {
    along = placed.book.length * of_length / 100
    aside = placed.book.thickness * of_thickness / 100
    (across, up) = if placed.pose == :flat { (along, aside) } else { (aside, along) }
    seen = seen_at(tab, placed.x + across, middle + up)
    if shading.vec3(F32(seen.r), F32(seen.g), F32(seen.b)).normalize_or_zero().dot(hue) > 0.985
        and brightness(seen) > 180 {
      return true
    }
  }

  false
}

pub fn middle_of(tab: BrowserTab, placed: Placement) -> TestColor {
  seen_at(tab, placed.x, (placed.bottom + placed.top()) / 2)
}

pub fn caption(tab: BrowserTab) -> Text { tab.texts(css("footer p")).join("") }

pub fn figures(tab: BrowserTab) -> List<Text> { tab.texts(css("header dd")) }

pub fn is_on(tab: BrowserTab, label: Str) -> Bool { tab.attribute(label, "aria-pressed") == "true" }

pub fn can_undo(tab: BrowserTab) -> Bool { tab.attribute("Undo", "aria-disabled") != "true" }

pub fn brightness(color: TestColor) -> Int { color.r + color.g + color.b }

pub fn is_wood(color: TestColor) -> Bool { color.r > color.g > color.b and color.r > 60 }

// ## Puzzles

// The same window, with nothing drawn, which is far quicker.
pub fn open_undrawn(has_touch_screen: Bool = false) -> BrowserTab {
  tab = open_blank_tab()
  if has_touch_screen { tab.add_touch_screen() }
  tab.add_gpu()
  tab.resize(640, 440)
  tab.set_frame_rate(10)
  tab.set_gpu_drawing(false)
  tab.visit("/")
  wait(300ms)
  tab
}

pub fn choose(tab: BrowserTab, title: Str) {
  tab.click("Puzzles")
  tab.click(title)
  wait(300ms)
}

// The point of the window at which a puzzle, or else free play, shows a place in the room.
pub fn pixel_in(
  puzzle: Puzzle?,
  x: Int,
  y: Int,
  window: shading.Vec2 = shading.vec2(640, 440),
) -> (F64, F64) {
  camera = puzzle.map(open => Camera.fitted_to(open)) else Camera {}
  view = Camera { ..camera, window }.view()
  at = (shading.vec2(F32(x), F32(y)) - view.top_left) / view.size * window
  (F64(at.x), F64(at.y))
}

pub fn point_in(tab: BrowserTab, puzzle: Puzzle?, x: Int, y: Int) {
  (across, down) = pixel_in(puzzle, x, y)
  tab.point_at(css("canvas"), across, down)
}

pub fn seen_in(tab: BrowserTab, puzzle: Puzzle, x: Int, y: Int) -> TestColor {
  (across, down) = pixel_in(puzzle, x, y)
  tab.color_at(css("canvas"), across, down)
}

pub fn drag(tab: BrowserTab, puzzle: Puzzle?, from: (Int, Int), to: (Int, Int)) {
  point_in(tab, puzzle, from.0, from.1)
  tab.pointer_down()
  point_in(tab, puzzle, to.0, to.1)
  tab.pointer_up()
}

// Drags a book from the cart until its middle is at a place. Gives the caption before letting go.
pub fn drag_in(tab: BrowserTab, puzzle: Puzzle, id: Size, x: Int, y: Int) -> Text {
  point_in(tab, puzzle, Spot.on_cart(puzzle.books(), id).at.x.to_int_clamped(), -500)
  tab.pointer_down()
  point_in(tab, puzzle, x, y)
  advice = caption(tab)
  tab.pointer_up()
  advice
}

// Places the cart's first books, in order.
pub fn build_in(tab: BrowserTab, puzzle: Puzzle, places: [(Int, Int)]) {
  for id, (x, y) in places {
    expect drag_in(tab, puzzle, id, x, y).ends_with(" would balance there.")
  }
}

pub fn listed(tab: BrowserTab) -> List<Text> {
  tab.click("Puzzles")
  rows = tab.texts(css("tbody tr"))
  tab.click("Close")
  rows
}
