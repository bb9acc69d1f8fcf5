// The lamp's light, and the shadows that the books cast through the dusty air.
import gpu { Buffer }
import graphics { Frame, Sampler, Texture }
import math { tau }
import shading { Rgb, Vec2, direction, exp, noise, rgb, smoothstep, vec2 }
import ./lamp { Lamp }
import ./scene { Scene }
import ./spine { Spine }

const lamplight = rgb(1, 0.5, 0.18)
const rays = 2048
const far: F32 = 9000

// `depths` says how far the light gets in each direction before it meets a book.
pub type Light { lamp: Lamp, depths: Texture }

pub fn Light.new(edit frame: Frame, lamp: Lamp, spines: Buffer<Spine>) -> Light {
  sampler = Sampler { smooth: false, mipmaps: false }
  depths = frame.render_to_texture(rays, 1, shading.transparent, sampler: sampler, (edit pass) => {
    pass.fill(pixel => {
      var nearest = far
      for spine in spines.items() {
        nearest = min(nearest, distance_to(spine, lamp.at, pixel.uv.x * tau))
      }

      shading.gray(nearest)
    })
  })

  Light { lamp, depths }
}

// A ray is inside a book where it's between both pairs of the book's sides.
fn distance_to(spine: Spine, from: Vec2, angle: F32) -> F32 {
  heading =
    direction(angle - spine.spot.angle).map(part => if part.abs() < 1e-5 { 1e-5 } else { part })
  (middle, spread) = (spine.local(from) / heading * -1, spine.half / heading.abs())
  enters = max(middle.x - spread.x, middle.y - spread.y)
  leaves = min(middle.x + spread.x, middle.y + spread.y)
  if 0 < enters < leaves { enters } else { far }
}

// How much light arrives here, if it soaks about `soak` millimeters into whatever it meets.
fn Light.arriving(self, at: Vec2, soak: F32) -> Rgb {
  offset = at - @lamp.at + 0.001
  (distance, turn) = (offset.length(), offset.y.atan2(offset.x) / tau)

  // Averaging over a narrow fan of rays softens a shadow's edge.
  var open: F32 = 0
  for ray in -3..=3 {
    depth = @depths.sample(vec2(turn + F32(ray) * 1.5 / rays, 0.5)).r
    open += exp(min(depth - distance, 0) / soak) / 7
  }

  lamplight * (open * (1 + 0.7 * @lamp.shine) / (1 + (distance / 560).powi(2)))
}

pub fn Light.on_book(self, color: Rgb, at: Vec2) -> Rgb {
  room_light = rgb(0.48, 0.48, 0.56).mix(rgb(0.9, 0.88, 0.9), smoothstep(-600, 0, at.y))
  color * (room_light + @arriving(at, 90) * 1.7)
}

pub fn Light.on_room(self, color: Rgb, at: Vec2, scene: Scene) -> Rgb {
  distance = (at - @lamp.at).length()
  dust = 0.016 + 0.014 * noise(at * 0.003 + vec2(0.05, -0.03) * scene.time)
  halo = exp(-distance / 75) * (0.7 + 0.9 * @lamp.shine)

  // A ring of light spreads through the room when the lamp is reached.
  ring =
    exp(-((distance - @lamp.shine * 1700) / 70).powi(2)) * @lamp.shine * (1 - @lamp.shine).powi(2)
  color * 0.62 + (color * 2.2 + dust) * @arriving(at, 12) + lamplight * (halo + ring * 0.6)
}
