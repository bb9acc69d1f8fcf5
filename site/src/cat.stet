// A cat, asleep on a cushion under the table. It trusts the arithmetic.
import shading { Rgb, Vec2, abs, rgb, sin, smoothstep, vec2 }
import ./scene { Scene, box_distance, floor_y, stroke_distance }

const ginger = rgb(0.72, 0.27, 0.06)
const cream = rgb(0.8, 0.62, 0.4)

pub fn paint(behind: Rgb, place: Vec2, scene: Scene) -> Rgb {
  at = place - vec2(-460, floor_y + 40)
  if abs(at.x) > 260 or abs(at.y - 60) > 130 { return behind }

  cushion = box_distance(at + vec2(-10, 18), vec2(215, 28), 26)
  velvet = rgb(0.02, 0.1, 0.12) * (0.4 + smoothstep(-45, 0, at.y))
  with_body = paint_body(behind.mix(velvet, scene.cover(cushion)), at, scene)
  paint_head(with_body, at - vec2(108, 52), scene)
}

fn paint_body(behind: Rgb, at: Vec2, scene: Scene) -> Rgb {
  breath = 88 + 4 * sin(scene.time * 1.5)
  round = ((at - vec2(-20, 40)) / vec2(145, breath)).length()
  stripes = smoothstep(0.2, 0.7, sin(at.x.atan2(at.y + 70) * 24)) * smoothstep(0.45, 0.9, round)
  fur = ginger * ((1 - 0.4 * stripes) * (0.45 + 0.55 * smoothstep(10, 110, at.y)))

  tip = vec2(25, 22 + 12 * sin(scene.time * 0.9).powi(5))
  tail = min(
    stroke_distance(at, vec2(-155, 18), vec2(-50, 8), 17),
    stroke_distance(at, vec2(-50, 8), tip, 17),
  )
  rings = ginger * (0.85 - 0.3 * smoothstep(0.2, 0.7, sin(at.x * 0.17)))
  behind
    .mix(fur, scene.cover(max((round - 1) * breath, -at.y)))
    .mix(rings.mix(cream, smoothstep(0, 14, at.x)), scene.cover(tail))
}

fn paint_head(behind: Rgb, from_middle: Vec2, scene: Scene) -> Rgb {
  tilted = from_middle.rotate(shading.direction(0.18))
  at = vec2(abs(tilted.x), tilted.y)
  skull = ((at / vec2(62, 50)).length() - 1) * 50
  ear = max(abs(at.x - 28 - at.y * 0.22) - (76 - at.y) * 0.42, 20 - at.y)
  eye = max(abs((at - vec2(25, 5)).length() - 11) - 1.8, at.y - 1)
  nose = (at - vec2(0, -15)).length() - 5
  face = ginger
    .mix(cream, smoothstep(32, 20, (at - vec2(0, -30)).length()))
    .mix(rgb(0.5, 0.14, 0.12), scene.cover(max(ear + 7, -skull)))
    .mix(rgb(0.06, 0.015, 0.01), scene.cover(min(eye, nose)))
  behind.mix(face, scene.cover(min(skull, ear)))
}
