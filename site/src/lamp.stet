// The lamp as it's drawn: a paper globe on a cord, which glides to the Goal.
import shading { Quad, Rgba, Vec2, abs, exp, rgb, sin, smoothstep, vec2 }
import ./goal { Goal, lamp_radius }
import ./scene { Scene, box_distance, brass }

// `shine` rises from 0 to 1 once the tower has reached it.
pub data Lamp { at: Vec2, shine: F32 = 0 }

pub fn Lamp.follow(edit self, goal: Goal, is_reached: Bool, seconds: F32) {
  @at = @at.mix(vec2(F32(goal.x), F32(goal.y)), 1 - exp(-12 * seconds))
  @shine = shading.saturate(@shine + (if is_reached { seconds * 0.6 } else { -seconds * 4 }))
}

pub fn Lamp.quad(self, scene: Scene) -> Quad {
  Quad.stroke(@at, vec2(@at.x, max(scene.view.top_left.y, @at.y + 1)), 90)
}

pub fn Lamp.color_at(self, place: Vec2, scene: Scene) -> Rgba {
  (at, radius) = (place - @at, F32(lamp_radius))
  core = smoothstep(radius * 1.15, 0, at.length())
  ribs = 0.9 + 0.1 * sin(at.y * (0.55 + at.x * at.x * 0.00004))
  paper = rgb(1.1, 0.42, 0.1).mix(rgb(2.2, 1.6, 0.8), core) * (ribs * (0.8 + 0.8 * @shine))
  caps = box_distance(vec2(at.x, abs(at.y) - radius), vec2(16, 5), 2)
  metal = scene.cover(min(caps, max(abs(at.x) - 1.5, radius - at.y)))
  paper.mix(brass * 0.4, max(metal, scene.cover(radius - at.length())))
    .with_alpha(max(metal, scene.cover(at.length() - radius)))
}
