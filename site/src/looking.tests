// Helpers for tests that look at the picture. A test's GPU is drawn in software, which is slow.
import shading
import test_tabs { BrowserTab, TestColor, css, wait }
import ./book { Placement }
import ./flight { Spot }
import ./puzzle { Puzzle }
import ./spine { Spine }
import ./visiting { pixel_of }
import ./world { World }

// The color that's drawn at a place in the room, which is given in millimeters.
pub fn seen_at(tab: BrowserTab, x: Int, y: Int, puzzle: Puzzle? = none) -> TestColor {
  (across, down) = pixel_of(x, y, puzzle: puzzle)
  tab.color_at(css("canvas"), across, down)
}

// Lets time pass, and draws only the last frames.
pub fn skip(tab: BrowserTab, time: Duration) {
  tab.set_gpu_drawing(false)
  wait(time)
  tab.set_gpu_drawing(true)
  wait(200ms)
}

// The page's first tower is always the same, so a second world says where to look for its books.
pub fn first_world(lamp_at: shading.Vec2? = none) -> World {
  var twin = World(1)
  if lamp_at is some(at) {
    twin.press(at)
    twin.let_go()
  }

  while twin.builder.phase is not :reached | :stopped(_) { twin.step(0.1) }
  twin
}

// Whether the book's cloth shows where it was placed. Light changes a color's brightness far more
// than its hue, and some of a spine is gilt, so this compares hues at several points along it. A
// long title can fill the middle of a thin spine, so two of the points are beside the title.
pub fn shows_book(tab: BrowserTab, placed: Placement) -> Bool {
  cloth = Spine.of(placed.book, Spot.of(placed)).cloth.to_srgb()
  hue = shading.vec3(cloth.r, cloth.g, cloth.b).normalize_or_zero()
  middle = (placed.bottom + placed.top()) / 2
  percents = [(-33, 0), (33, 0), (-20, 0), (20, 0), (0, 0), (0, -35), (0, 35)]
  for (of_length, of_thickness) in percents {
    along = placed.book.length * of_length / 100
    aside = placed.book.thickness * of_thickness / 100
    (across, up) = if placed.pose == :flat { (along, aside) } else { (aside, along) }
    seen = seen_at(tab, placed.x + across, middle + up)
    if shading.vec3(F32(seen.r), F32(seen.g), F32(seen.b)).normalize_or_zero().dot(hue) > 0.985
        and brightness(seen) > 180 {
      return true
    }
  }

  false
}

pub fn middle_of(tab: BrowserTab, placed: Placement) -> TestColor {
  seen_at(tab, placed.x, (placed.bottom + placed.top()) / 2)
}

pub fn brightness(color: TestColor) -> Int { color.r + color.g + color.b }

pub fn is_wood(color: TestColor) -> Bool { color.r > color.g > color.b and color.r > 60 }
