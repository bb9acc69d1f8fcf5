// The moths do the builder's carrying, on silk threads. Two teams take turns, and the heavier a
// book is, the more of them it needs. Any that aren't needed circle the lamp.
import shading { Quad, Rgba, Vec2, abs, direction, exp, random, rgb, sin, smoothstep, vec2 }
import ./book { Book }
import ./flight { Spot }
import ./scene { Scene, stroke_distance }

const team_size = 8
const wingspan: F32 = 34

// `thread` is where it ties on to the book `book_id`, and `grip` rises to 1 as it takes hold.
pub data Moth {
  at: Vec2,
  book_id: Size = 0,
  thread: Vec2,
  grip: F32 = 0,
  tilt: F32 = 0,
  quirk: F32,
}

pub data Errand { book: Book, spot: Spot }

pub fn swarm() -> List<Moth> {
  List.filled_by(2 * team_size, number => {
    at = vec2(3000 * random(number + 50) - 800, 1500)
    Moth { at, thread: at, quirk: random(number) }
  })
}

// `errands` has one for each team.
pub fn fly(edit moths: List<Moth>, errands: [Errand?; 2], lamp: Vec2, time: F32, seconds: F32) {
  for number, edit moth in moths {
    before = moth.at
    if errands[number % 2] is some(errand) and errand.hitch(number / 2) is some(hitch) {
      moth.haul(hitch, errand, time, seconds)
    } else {
      moth.circle(lamp, time, seconds)
    }

    heading = shading.tanh((moth.at.x - before.x) / max(seconds, 0.001) / 500)
    moth.tilt = shading.mix(moth.tilt, heading * 0.8, 1 - exp(-10 * seconds))
  }
}

// Where this member of the team ties on, or none if the book is light enough without it.
fn Errand.hitch(self, member: Int) -> Vec2? {
  needed = min(1 + @book.weight / 800, team_size)
  if member >= needed { return none }
  along = (F32(member) + 0.5) / F32(needed) - 0.5
  @spot.at + direction(@spot.angle) * (along * F32(@book.length))
}

fn Moth.haul(edit self, hitch: Vec2, errand: Errand, time: F32, seconds: F32) {
  top = errand.spot.at.y + abs(sin(errand.spot.angle)) * F32(errand.book.length) / 2
  post = vec2(hitch.x, top + 120) + direction(@quirk * 40 + time * 2) * vec2(70, 35)

  // Once it has hold, it moves with the book.
  if errand.book.id != @book_id { (@book_id, @grip) = (errand.book.id, 0) }
  @at = (@at + (hitch - @thread) * @grip).mix(post, 1 - exp(-5 * seconds))
  @grip = smoothstep(220, 90, (@at - post).length())
  @thread = hitch
}

fn Moth.circle(edit self, lamp: Vec2, time: F32, seconds: F32) {
  turn = time * (1 + @quirk) + @quirk * 70
  orbit = vec2(sin(turn), sin(turn * 0.83 + 1.5)) * (220 + 220 * @quirk)
  @at = @at.mix(lamp + orbit + direction(turn * 4) * 60, 1 - exp(-1.5 * seconds))
  (@thread, @grip) = (@at, 0)
}

pub fn Moth.quad(self) -> Quad { Quad.stroke(@at, @thread + 0.1, wingspan) }

pub fn Moth.color_at(self, place: Vec2, scene: Scene) -> Rgba {
  at = (place - @at).rotate(direction(@tilt))

  // Beating wings look narrower, and the left one mirrors the right.
  spread = 0.68 + 0.32 * sin(scene.time * (24 + 9 * @quirk))
  wing = vec2(abs(at.x) / spread, at.y)
  fore = stroke_distance(wing, vec2(3, 2), vec2(21, 9), 3 + wing.x * 0.2)
  hind = stroke_distance(wing, vec2(2, -1), vec2(11, -8), 6)
  body = stroke_distance(at, vec2(0, 6), vec2(0, -9), 2.4)
  feelers = stroke_distance(vec2(abs(at.x), at.y), vec2(0, 7), vec2(5, 16), 0.5)
  color = rgb(0.62, 0.8, 0.6)
    .mix(rgb(1, 0.95, 0.75), @quirk)
    .mix(rgb(0.4, 0.25, 0.12), scene.cover(min(body, (wing - vec2(18, 8)).length() - 2.2)))
  silk = scene.cover(stroke_distance(place, @at, @thread, 0.4)) * @grip * 0.5
  color.with_alpha(max(scene.cover(min(min(fore, hind), min(body, feelers))), silk))
}

test "a heavy book takes more moths than a light one, and the rest circle the lamp" {
  var moths = swarm()
  heavy = Errand {
    book: Book { id: 0, length: 300, thickness: 80, weight: 4100 },
    spot: Spot { at: vec2(0, 0), angle: 0 },
  }

  light = Errand {
    book: Book { ..heavy.book, weight: 200 },
    spot: Spot { at: vec2(1000, 0), angle: 0 },
  }

  for tick in 0..50 {
    fly(edit moths, [heavy, light], vec2(2000, 0), F32(tick) / 10, 0.1)
  }

  counts = [0, 1000, 2000].map(x => moths.count(moth => abs(moth.at.x - F32(x)) < 500))
  expect counts == [6, 1, 9]
}
