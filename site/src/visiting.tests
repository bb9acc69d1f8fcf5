// Helpers for tests that work the page as a person would. A place in the room is in millimeters,
// and is found in free play's opening view unless a puzzle is named.
import shading { Vec2, vec2 }
import test_tabs { BrowserTab, css, open_blank_tab, wait }
import ./book { Book }
import ./camera { Camera }
import ./flight { Spot }
import ./puzzle { Puzzle }

pub type Place = (Int, Int)

const window_width = 640
const window_height = 440

// ## Opening the page

// A test's GPU is drawn in software, so the page is far quicker with nothing drawn.
pub fn open_room(is_drawn: Bool = false, has_touch_screen: Bool = false) -> BrowserTab {
  tab = open_blank_tab()
  if has_touch_screen { tab.add_touch_screen() }
  tab.add_gpu()
  tab.resize(window_width, window_height)
  tab.set_frame_rate(10)
  tab.set_gpu_drawing(is_drawn)
  tab.visit("/")
  wait(300ms)
  tab
}

// Opens a puzzle, and places its first books.
pub fn open_with(puzzle: Puzzle, places: [Place]) -> BrowserTab {
  tab = open_room()
  choose(tab, puzzle.title)
  build_in(tab, puzzle, places)
  tab
}

// Free play is paused, with an empty table and the Encyclopedia on the cart.
pub fn open_encyclopedia() -> BrowserTab {
  tab = open_room()
  tab.click("Pause")
  tab.type("Cart", "Encyclopedia")
  wait(1s)
  tab
}

pub fn choose(tab: BrowserTab, title: Str) {
  tab.click("Puzzles")
  tab.click(title)
  wait(300ms)
}

pub fn reload(tab: BrowserTab) {
  tab.reload()
  wait(300ms)
}

// ## The pointer

// The point of the window that shows a place in the room.
pub fn pixel_of(
  x: Int,
  y: Int,
  puzzle: Puzzle? = none,
  window: Vec2 = vec2(window_width, window_height),
) -> (F64, F64) {
  camera = puzzle.map(open => Camera.fitted_to(open)) else Camera {}
  view = Camera { ..camera, window }.view()
  (offset, pixel) = (vec2(F32(x), F32(y)) - view.top_left, view.size / window)
  (F64(offset.x) / F64(pixel.x), F64(offset.y) / F64(pixel.y))
}

// The other tests ask the camera where things are, so they'd follow it if it slipped.
test "in the tests' window, free play has 5 mm to a pixel, and the table's edge at (190, 260)" {
  expect pixel_of(0, 0) == (190.0, 260.0) and pixel_of(1380, 760) == (466.0, 108.0)
}

pub fn point_at(tab: BrowserTab, x: Int, y: Int, puzzle: Puzzle? = none) {
  (across, down) = pixel_of(x, y, puzzle: puzzle)
  tab.point_at(css("canvas"), across, down)
}

pub fn click_at(tab: BrowserTab, x: Int, y: Int, puzzle: Puzzle? = none) {
  drag(tab, (x, y), (x, y), puzzle: puzzle, steps: [:press, :lift])
}

pub type Device = mouse | finger
pub type DragStep = press | move | lift

// Takes the steps of a drag, or just some of them.
pub fn drag(
  tab: BrowserTab,
  from: Place,
  to: Place,
  puzzle: Puzzle? = none,
  device: Device = :mouse,
  steps: [DragStep] = DragStep.all,
) {
  for step in steps {
    place = if step == :press { from } else { to }
    (x, y) = pixel_of(place.0, place.1, puzzle: puzzle)
    match (device, step) {
      (:mouse, :press) => {
        tab.point_at(css("canvas"), x, y)
        tab.pointer_down()
      }
      (:mouse, :move) => tab.point_at(css("canvas"), x, y)
      (:mouse, :lift) => tab.pointer_up()
      (:finger, :press) => tab.finger_down(css("canvas"), x, y)
      (:finger, :move) => tab.finger_move(css("canvas"), x, y)
      (:finger, :lift) => tab.finger_up()
    }
  }
}

// A drag that doesn't let go.
pub fn hold(
  tab: BrowserTab,
  from: Place,
  to: Place,
  puzzle: Puzzle? = none,
  device: Device = :mouse,
) {
  drag(tab, from, to, puzzle: puzzle, device: device, steps: [:press, :move])
}

// Where to press on a book that's on the cart.
pub fn on_cart(books: [Book], id: Size) -> Place {
  (Spot.on_cart(books, id).at.x.to_int_clamped(), -500)
}

// Drags a book from the cart until its middle is at a place. Gives the caption before letting go.
pub fn place_in(tab: BrowserTab, puzzle: Puzzle, id: Size, x: Int, y: Int) -> Text {
  hold(tab, on_cart(puzzle.books(), id), (x, y), puzzle: puzzle)
  advice = caption(tab)
  tab.pointer_up()
  advice
}

// Places the cart's first books, in order.
pub fn build_in(tab: BrowserTab, puzzle: Puzzle, places: [Place]) {
  for id, (x, y) in places {
    expect place_in(tab, puzzle, id, x, y).ends_with(" would balance there.")
  }
}

// The same in free play, with the Encyclopedia.
pub fn place_volumes(tab: BrowserTab, places: [Place]) {
  for id, place in places { drag(tab, (30 + 40 * id, -500), place) }
}

// ## What the page says

pub fn caption(tab: BrowserTab) -> Text { tab.texts(css("footer p")).join("") }

// The figures at the top of the page. One that isn't shown is empty.
pub data Readout {
  overhang: Text = "",
  record: Text = "",
  books: Text = "",
  tightest: Text = "",
  par: Text = "",
  best: Text = "",
}

pub fn figures(tab: BrowserTab) -> Readout {
  (names, values) = (figure_names(tab), tab.texts(css("header dd")))
  var shown = Readout {}
  for at, name in names {
    match name {
      "overhang" => shown.overhang = values[at]
      "record" => shown.record = values[at]
      "books" => shown.books = values[at]
      "tightest" => shown.tightest = values[at]
      "par" => shown.par = values[at]
      "best" => shown.best = values[at]
      else => panic("the page has a figure that the tests don't know")
    }
  }

  shown
}

// They're in lower case, since the style sheet changes theirs.
pub fn figure_names(tab: BrowserTab) -> List<Text> {
  tab.texts(css("header dt")).map(name => name.lower_ascii())
}

pub fn is_on(tab: BrowserTab, label: Str) -> Bool { tab.attribute(label, "aria-pressed") == "true" }

pub fn can_undo(tab: BrowserTab) -> Bool { tab.attribute("Undo", "aria-disabled") != "true" }

// The rows of the list of puzzles.
pub fn listed(tab: BrowserTab) -> List<Text> {
  tab.click("Puzzles")
  rows = tab.texts(css("tbody tr"))
  tab.click("Close")
  rows
}
