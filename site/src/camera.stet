// The part of the room that the window shows.
import shading { Camera2d, Vec2, vec2 }

// This much is always in sight, whatever the window's shape.
const stage_center = vec2(650, 200)
const stage_size = vec2(3200, 2200)

// `window` is the canvas's size, in the page's pixels.
pub data Camera { window: Vec2 = vec2(960, 600) }

// The height is negative, which makes y run up the screen.
pub fn Camera.view(self) -> Camera2d {
  size = @window * vec2(1, -1) * max(stage_size.x / @window.x, stage_size.y / @window.y)
  Camera2d { top_left: stage_center - size / 2, size }
}

// The place in the room that's drawn at this point of the window.
pub fn Camera.place_at(self, x: F64, y: F64) -> Vec2 {
  @view().top_left + vec2(F32(x), F32(y)) / @window * @view().size
}
