// The part of the room that the window shows.
import shading { Camera2d, Vec2, vec2 }
import extra/gestures { Motion }
import ./book { tabletop }
import ./furniture { cart_length, shelf_start }
import ./goal { lamp_radius }
import ./puzzle { Puzzle }
import ./scene { floor_y }

const closest_zoom: F32 = 6
const border: F32 = 25

// Even under a low lamp, there's room to stand a volume on end.
const least_headroom: F32 = 300

// Until someone zooms, this much is in sight, whatever the window's shape. A stage that's fitted
// has nothing to spare, so it's kept clear of the panels, and can be zoomed out from.
pub data Stage { center: Vec2, size: Vec2, is_fitted: Bool = false }

const whole_room = Stage { center: vec2(650, 200), size: vec2(3200, 2200) }

// `window` is the canvas's size, in the page's pixels.
pub data Camera {
  window: Vec2 = vec2(960, 600),
  stage: Stage = whole_room,
  center: Vec2 = whole_room.center,
  zoom: F32 = 1,
}

// It shows the nearer half of the table, and the puzzle's lamp, cart and solution.
pub fn Camera.fitted_to(puzzle: Puzzle) -> Camera {
  var least = vec2(F32(tabletop.left) / 2, floor_y)
  var most = vec2(F32(puzzle.goal.x), F32(puzzle.goal.y)) + F32(lamp_radius)
  most = most.max(vec2(shelf_start.x + cart_length(puzzle.books()) + 40, least_headroom))
  for placed in puzzle.solution().placed {
    least.x = min(least.x, F32(placed.left()))
    most = most.max(vec2(F32(placed.right()), F32(placed.top())))
  }

  stage = Stage { center: (least + most) / 2, size: most - least + 2 * border, is_fitted: true }
  Camera { stage, center: stage.center }
}

// The pixels that the figures take at the top of the window, and the controls at its bottom. These
// follow style.css, and a test compares them.
fn Camera.panels(self) -> (F32, F32) {
  if not @stage.is_fitted { return (0, 0) }
  if @window.y <= 500 { return (40, 65) }
  if @window.x <= 620 { return (125, 195) }
  (125, if @window.x <= 1150 { 110 } else { 65 })
}

// The height is negative, which makes y run up the screen.
pub fn Camera.view(self) -> Camera2d {
  (above, below) = @panels()
  clear_height = max(@window.y - above - below, 1)
  millimeters_per_pixel = max(@stage.size.x / @window.x, @stage.size.y / clear_height) / @zoom
  size = @window * vec2(1, -1) * millimeters_per_pixel
  middle = @center + vec2(0, (above - below) / 2 * millimeters_per_pixel)
  Camera2d { top_left: middle - size / 2, size }
}

// The place in the room that's drawn at this point of the window.
pub fn Camera.place_at(self, x: F64, y: F64) -> Vec2 {
  @view().top_left + vec2(F32(x), F32(y)) / @window * @view().size
}

// What's under a pinch or the wheel stays under it, as long as the view stays inside the widest.
pub fn Camera.follow(edit self, motion: Motion) {
  held = @place_at(motion.x - motion.dx, motion.y - motion.dy)
  widest_zoom: F32 = if @stage.is_fitted { 0.25 } else { 1 }
  @zoom = shading.clamp(@zoom * F32(motion.scale), widest_zoom, closest_zoom)
  slack = @stage.size * (1 / widest_zoom - 1 / @zoom) / 2
  moved = @center + held - @place_at(motion.x, motion.y)
  @center = moved.max(@stage.center - slack).min(@stage.center + slack)
}
