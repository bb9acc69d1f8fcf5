// A bead sits on each support, right under the center of the weight that it bears. The nearer that
// is to the brink, the more the bead glows.
import shading { Quad, Rgba, Vec2, abs, exp, rgb, sin, smoothstep, vec2 }
import ./balance { Balance }
import ./scene { Scene }
import ./tower { Tower }

const glow_radius: F32 = 110

// `strain` runs from 0, for a support with room to spare, to 1.
pub data Bead { at: Vec2, strain: F32 }

// Beads glide to their places, so that one can watch a counterweight draw them back.
pub fn follow(edit beads: List<Bead>, tower: Tower, seconds: F32) {
  beads.truncate(tower.placed.size)
  easing = 1 - exp(-9 * seconds)
  for level in 0..tower.placed.size {
    balance = Balance.at(tower, level)
    at = vec2(F32(balance.center()), F32(balance.support.y))
    strain = min(exp(F32(2.5 - balance.margin()) / 7), 1)
    if level == beads.size { beads.push(Bead { at, strain: 0 }) }
    edit bead = beads[level]
    bead = Bead { at: bead.at.mix(at, easing), strain: shading.mix(bead.strain, strain, easing) }
  }
}

pub fn Bead.quad(self) -> Quad { Quad.square(@at, glow_radius) }

// The color is premultiplied, so its glow adds light, while its dark rim shows on a pale book.
pub fn Bead.color_at(self, place: Vec2, scene: Scene) -> Rgba {
  at = place - @at
  (distance, radius) = (at.length(), 3.5 + 3 * @strain)
  flicker = 0.85 + 0.15 * sin(scene.time * 4 + @at.y)
  flare = exp(-abs(at.y) / 2.5 - abs(at.x) / 24) + exp(-abs(at.x) / 2 - abs(at.y) / 15)
  glow = rgb(1.5, 0.7, 0.15) * exp(-distance / 15) + rgb(1.6, 1.2, 0.6) * flare
  core = rgb(0.3, 0.62, 0.62).mix(rgb(1.4, 1.2, 0.8), @strain) * scene.cover(distance - radius)
  light = core + glow * (@strain * flicker * smoothstep(glow_radius, glow_radius / 2, distance))
  light.with_alpha(0.8 * scene.cover(distance - radius - 2))
}
