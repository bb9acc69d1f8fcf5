// What every shader needs to know about a frame, and the shapes that they all cut out.
// Pictures use the tower's coordinates: millimeters from the table's edge, with y running up.
import shading { Camera2d, Rgb, Vec2, saturate, vec2 }

pub const floor_y: F32 = -740
pub const brass = shading.srgb(0xd9a94e)

// `pixel` is the width of one pixel, in millimeters.
pub data Scene { view: Camera2d, pixel: F32, time: F32 }

// How much of a pixel a shape covers, given its distance from the shape's outline.
pub fn Scene.cover(self, distance: F32) -> F32 { saturate(0.5 - distance / @pixel) }

// This and the other distances are negative inside the shape.
pub fn box_distance(at: Vec2, half: Vec2, rounding: F32 = 0) -> F32 {
  corner = at.abs() - half + rounding
  corner.max(Vec2.zero()).length() + min(max(corner.x, corner.y), 0) - rounding
}

pub fn stroke_distance(at: Vec2, from: Vec2, to: Vec2, radius: F32) -> F32 {
  along = saturate((at - from).dot(to - from) / max((to - from).length_squared(), 0.001))
  (at - from.mix(to, along)).length() - radius
}

// The signed distance from x to the nearest multiple of `spacing`.
pub fn repeat(x: F32, spacing: F32) -> F32 { x - shading.round(x / spacing) * spacing }
