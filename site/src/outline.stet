// Lines that are drawn over the room: the builder's plan, and what has stopped it.
import shading { Quad, Rgb, Rgba, Vec2, abs, exp, rgb, sin }
import ./book { Placement }
import ./builder { Builder }
import ./flight { Spot }
import ./hand { Veto }
import ./limit { Limit }
import ./scene { Scene, box_distance }
import ./spine { Spine }
import ./tower { Tower }

const reach_color = rgb(0.3, 0.5, 0.7)
const counterweight_color = rgb(0.6, 0.36, 0.14)
const alarm_color = rgb(1.6, 0.1, 0.06)
const safe_color = rgb(0.1, 0.9, 0.45)
const glow_width: F32 = 70

// An outline either glows, for a real book, or is dashed, for an imagined one.
pub data Outline { spine: Spine, color: Rgb, glows: Bool }

fn Outline.of(placed: Placement, color: Rgb, glows: Bool = false) -> Outline {
  Outline { spine: Spine.of(placed.book, Spot.of(placed)), color, glows }
}

// The best plan so far, or else the steps to come, of which the nearest are the brightest.
pub fn of_plan(builder: Builder) -> List<Outline> {
  if builder.phase is :thinking(planner) {
    return planner.plan().map(placed => Outline.of(placed, reach_color))
  }

  steps = builder.steps()
  List.filled_by(steps.size, at => {
    color = if steps[at].purpose == :reach { reach_color } else { counterweight_color }
    Outline.of(steps[at].placement, color * (0.2 + exp(F32(at) * -0.6)))
  })
}

pub fn of_limit(limit: Limit, tower: Tower) -> List<Outline> {
  limiting = Outline.of(tower.placed[limit.level], alarm_color, glows: true)
  match limit.cause {
    :tips(refused) | :blocks(refused) => [limiting, Outline.of(refused, alarm_color)]
    else => [limiting]
  }
}

pub fn of_offer(next: Placement, veto: Veto?, tower: Tower) -> List<Outline> {
  match veto {
    none => [Outline.of(next, safe_color)]
    some(:tower(limit)) => of_limit(limit, tower)
    some(:ceiling | :globe) => [Outline.of(next, alarm_color)]
  }
}

// The place of a book that's held, and still counts as in the tower.
pub fn of_home(placed: Placement) -> Outline { Outline.of(placed, safe_color) }

pub fn Outline.quad(self, scene: Scene) -> Quad {
  @spine.quad(if @glows { glow_width } else { 2 * scene.pixel })
}

pub fn Outline.color_at(self, place: Vec2, scene: Scene) -> Rgba {
  at = @spine.local(place)
  edge = box_distance(at, @spine.half, 3)
  if @glows {
    pulse = 0.7 + 0.3 * sin(scene.time * 4)
    halo = exp(if edge > 0 { -edge / 13 } else { edge / 4 }) * pulse
    return (@color * halo + shading.gray(0.5) * scene.cover(abs(edge) - 1.5)).opaque()
  }

  dashes = shading.smoothstep(-0.7, -0.2, sin((at.x + at.y) * 0.3))
  @color.with_alpha(scene.cover(abs(edge) - 0.6 * scene.pixel) * dashes + scene.cover(edge) * 0.07)
}
