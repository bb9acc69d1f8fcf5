// The plumb line that explains one level. It hangs from the center of weight of a book and all that
// it carries, down to the support that this center has to stay over.
import shading { Quad, Rgba, Vec2, rgb, vec2 }
import ./balance { Balance, carried_by }
import ./flight { Spot }
import ./scene { Scene, stroke_distance }
import ./tower { Tower }

const mark_radius: F32 = 19

pub data Plumb { center: Vec2, left: Vec2, right: Vec2 }

pub fn Plumb.at(tower: Tower, level: Size) -> Plumb {
  balance = Balance.at(tower, level)
  lift = carried_by(tower, level).sum(placed => Spot.of(placed).at.y * F32(placed.book.weight))
  support = balance.support
  Plumb {
    center: vec2(F32(balance.center()), lift / F32(balance.load.weight)),
    left: vec2(F32(support.left), F32(support.y)),
    right: vec2(F32(support.right), F32(support.y)),
  }
}

pub fn Plumb.quad(self) -> Quad {
  corner = vec2(@right.x, @center.y)
  Quad.rectangle((@left + corner) / 2, corner - @left + 4 * mark_radius, 0)
}

// A center of weight is marked as engineers do, by a quartered circle.
pub fn Plumb.color_at(self, place: Vec2, scene: Scene) -> Rgba {
  at = place - @center
  mark = at.length() - mark_radius
  line = stroke_distance(place, @center, vec2(@center.x, @left.y), 1.8)
  support = stroke_distance(place, @left, @right, 3.5)
  rgb(0.01, 0.01, 0.02)
    .mix(rgb(0.2, 1, 0.7), scene.cover(support))
    .mix(shading.white, scene.cover(min(line, mark)))
    .mix(shading.black, scene.cover(max(mark + 3, at.x * at.y / (at.length() + 0.01))))
    .with_alpha(scene.cover(min(min(mark, line), support) - 2.5))
}
