// How a book looks: a rounded spine in colored cloth, with gilt bands and a title.
import shading { Quad, Rgb, Rgba, Vec2, abs, direction, noise, smoothstep, srgb, vec2 }
import ./book { Book }
import ./flight { Spot }
import ./lettering { Lettering }
import ./scene { Scene, box_distance }

const cloths = [
  srgb(0xc23b3b), srgb(0x1f8a8a), srgb(0xe0a030), srgb(0x3a62b8), srgb(0xdd6a3a), srgb(0x3f8f55),
  srgb(0x8e4a9e), srgb(0xe3d3ae), srgb(0x96284a), srgb(0x5fa8cf), srgb(0xd9788a),
]

const gilt = srgb(0xffe2a0)
const ink = srgb(0x2a1c22)

// `half` is half the book's length and thickness, and `style` is a random number from 0 to 1.
// `title_row` is where its title is in the lettering, and a `brightness` below 1 dims it.
pub data Spine {
  spot: Spot,
  half: Vec2,
  cloth: Rgb,
  style: F32,
  title_row: F32 = 0,
  brightness: F32 = 1,
}

pub fn Spine.of(book: Book, spot: Spot) -> Spine {
  Spine {
    spot,
    half: vec2(F32(book.length), F32(book.thickness)) / 2,
    cloth: cloths[(book.id + book.id / cloths.size * 3) % cloths.size]
      * (0.7 + 0.3 * shading.random(book.id)),
    style: shading.random(book.id + book.weight),
  }
}

pub fn Spine.quad(self, border: F32) -> Quad {
  along = direction(@spot.angle)
  reach = @half + border
  Quad { center: @spot.at, across: along * reach.x, down: along.perpendicular() * reach.y }
}

// A place in the room, as measured along and across the book from its middle.
pub fn Spine.local(self, place: Vec2) -> Vec2 { (place - @spot.at).rotate(direction(-@spot.angle)) }

pub fn Spine.color_at(self, place: Vec2, lettering: Lettering, scene: Scene) -> Rgba {
  at = @local(place)
  edge = box_distance(at, @half, 3)
  across = at.y / @half.y
  curve = 0.55 + 0.5 * shading.exp(-(across - 0.25).powi(2) * 1.6)
  wear = 0.86 + 0.14 * noise(at * 0.04 + @style * 90) + 0.1 * noise(at * 0.6)
  cover = @decorated(at, scene).mix(@stamp(), 0.9 * lettering.ink(@title_row, at, scene.pixel))
  color = cover * (@brightness * curve * wear * (0.5 + 0.5 * smoothstep(0, -3, edge)))
  color.with_alpha(scene.cover(edge))
}

// Pale books are stamped in ink, and dark ones in gold.
fn Spine.stamp(self) -> Rgb {
  if @cloth.r + 2 * @cloth.g > 0.85 { ink } else { gilt }
}

// Each book has either dark ends, or raised bands, or a pair of diamonds.
fn Spine.decorated(self, at: Vec2, scene: Scene) -> Rgb {
  from_end = @half.x - abs(at.x)
  margin = @half.x * 0.2
  if @style < 0.35 {
    ends = @cloth * (1 - 0.72 * scene.cover(from_end - margin))
    return ends.mix(gilt, 0.8 * scene.cover(abs(from_end - margin) - 1.5))
  }

  if @style < 0.7 {
    band = abs(abs(from_end - margin * 0.8) - margin * 0.3)
    return (@cloth * (1 - 0.5 * scene.cover(band - 4))).mix(@stamp(), 0.8 * scene.cover(band - 1.4))
  }

  diamond = (abs(from_end - margin) + abs(at.y) - min(@half.y * 0.45, 9)) * 0.7
  @cloth.mix(@stamp(), 0.8 * scene.cover(min(diamond, abs(from_end - 7) - 1.2)))
}
