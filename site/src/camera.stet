// The part of the room that the window shows.
import shading { Camera2d, Vec2, vec2 }
import extra/gestures { Motion }

// Until someone zooms in, this much is in sight, whatever the window's shape.
const stage_center = vec2(650, 200)
const stage_size = vec2(3200, 2200)
const closest_zoom: F32 = 6

// `window` is the canvas's size, in the page's pixels.
pub data Camera { window: Vec2 = vec2(960, 600), center: Vec2 = stage_center, zoom: F32 = 1 }

// The height is negative, which makes y run up the screen.
pub fn Camera.view(self) -> Camera2d {
  millimeters_per_pixel = max(stage_size.x / @window.x, stage_size.y / @window.y) / @zoom
  size = @window * vec2(1, -1) * millimeters_per_pixel
  Camera2d { top_left: @center - size / 2, size }
}

// The place in the room that's drawn at this point of the window.
pub fn Camera.place_at(self, x: F64, y: F64) -> Vec2 {
  @view().top_left + vec2(F32(x), F32(y)) / @window * @view().size
}

// What's under a pinch or the wheel stays under it, as long as the view stays on the stage.
pub fn Camera.follow(edit self, motion: Motion) {
  held = @place_at(motion.x - motion.dx, motion.y - motion.dy)
  @zoom = shading.clamp(@zoom * F32(motion.scale), 1, closest_zoom)
  slack = stage_size * (1 - 1 / @zoom) / 2
  moved = @center + held - @place_at(motion.x, motion.y)
  @center = moved.max(stage_center - slack).min(stage_center + slack)
}
