// The table and the cart.
import shading { Rgb, Vec2, abs, exp, noise, rgb, sin, smoothstep, vec2 }
import ./book { Book, tabletop }
import ./scene { Scene, box_distance, brass, floor_y, repeat, stroke_distance }

// Where the first book on the cart stands.
pub const shelf_start = vec2(10, floor_y + 150)

fn wood(at: Vec2) -> Rgb {
  grain = noise(at * vec2(0.006, 0.16)) * 0.6 + noise(at * vec2(0.02, 0.5)) * 0.4
  rgb(0.1, 0.034, 0.014).mix(rgb(0.22, 0.09, 0.034), grain)
}

pub fn paint_table(behind: Rgb, place: Vec2, scene: Scene) -> Rgb {
  half_width = F32(tabletop.right - tabletop.left) / 2
  at = place - vec2(F32(tabletop.right) - half_width, F32(tabletop.y))
  if abs(at.x) > half_width + 10 or at.y > 10 { return behind }

  across = at.x - shading.sign(at.x) * (half_width - 150)
  radius = leg_radius(-at.y)
  leg = wood(vec2(at.y, at.x)) * (0.2 + 0.6 * exp(-(across / radius - 0.35).powi(2) * 2.5))
  apron = box_distance(at + vec2(0, 90), vec2(half_width - 110, 55))
  drawer = scene.cover(abs(box_distance(at + vec2(0, 95), vec2(200, 32))) - 2)
  top = box_distance(at + vec2(0, 20), vec2(half_width, 20), 3)
  behind
    .mix(leg, scene.cover(max(max(abs(across) - radius, floor_y - at.y), at.y + 100)))
    .mix(wood(at) * (0.6 * smoothstep(-20, -80, at.y) - 0.35 * drawer), scene.cover(apron))
    .mix(brass * 0.5, scene.cover((at + vec2(0, 95)).length() - 11))
    .mix(wood(at) * (1 + 0.9 * smoothstep(-9, 0, at.y)), scene.cover(top))
}

// The profile of a turned leg, by the distance below the table's top.
fn leg_radius(down: F32) -> F32 {
  bulb = 22 * exp(-((down - 290) / 95).powi(2))
  rings = exp(-((down - 170) / 12).powi(2)) + exp(-((down - 650) / 12).powi(2))
  max(28 - down * 0.016, 10) + bulb + 13 * rings
}

// The cart is just long enough for its row of books, and for its two wheels.
pub fn cart_length(books: [Book]) -> F32 { F32(max(books.sum(book => Int(book.thickness)), 350)) }

pub fn paint_cart(behind: Rgb, place: Vec2, length: F32, scene: Scene) -> Rgb {
  // Its two ends are alike, so x is measured outward from the nearer one.
  at = vec2(abs(place.x - shelf_start.x - length / 2) - length / 2, place.y - shelf_start.y)
  if at.x > 80 or at.y > 380 { return behind }

  rails = max(max(abs(abs(at.y - 190) - 80) - 4, at.x - 16), -at.y)
  post = min(stroke_distance(at, vec2(16, 0), vec2(16, 320), 8), (at - vec2(16, 335)).length() - 17)
  hub = at + vec2(110, 92)
  spokes = abs(repeat(hub.y.atan2(hub.x), 0.7854)) * hub.length() - 2.5
  wheel = min(max(spokes, hub.length() - 50), min(abs(hub.length() - 52) - 6, hub.length() - 12))
  deck = box_distance(at + vec2(length, 16), vec2(length + 40, 16), 6)
  metal = brass * (0.34 + 0.12 * sin(place.x * 0.11 + place.y * 0.02))
  behind
    .mix(brass * 0.09, scene.cover(rails))
    .mix(metal, scene.cover(min(post, wheel)))
    .mix(wood(place) * (0.7 + 0.7 * smoothstep(-9, 0, at.y)), scene.cover(deck))
}
