// Where a book that a person is holding would go, if they let go of it.
import shading { Vec2 }
import ./book { Book, Placement, Pose, tabletop }
import ./flight { Spot }
import ./goal { Goal, ceiling }
import ./laws
import ./limit { Limit }
import ./tower { Tower }

const snap_distance = 110

// What rules out a place that's offered.
pub type Veto = tower(Limit) | ceiling | globe

// A book that's held low over a surface lies flat on it, and one that's held higher stands up. The
// tower may well refuse what's offered.
pub fn offer(tower: Tower, book: Book, at: Vec2) -> Placement? {
  claim if result is some(next) { next.book == book and is_supported(tower.placed, next) }

  var nearby = List<Placement>()
  for level in 0..max(tower.placed.size, 1) {
    invariant every next in nearby { next.book == book and is_supported(tower.placed, next) }

    on: Size? = if tower.placed.is_empty() { none } else { level }
    surface = tower.surface(on)
    x = at.x.round().to_int_clamped(surface.left + 1, surface.right - 1)
    for pose in Pose.all {
      nearby.push(Placement { book, pose, x, bottom: surface.y, on })
    }
  }

  nearby.retain(next => distance(next, at) <= snap_distance)
  nearby.min_by(next => (tower.refusal(next) is some(:blocked(_)), distance(next, at)))
}

// The tower's reason comes first. The ceiling comes before the globe, since moving the lamp
// wouldn't help a book that's too high.
pub fn veto(tower: Tower, goal: Goal, next: Placement) -> Veto? {
  spec limit = Limit.on(tower, next)
  claim match result {
    some(:tower(given)) => limit == given
    some(:ceiling) => limit is none and next.top() > 1280
    some(:globe) => limit is none and goal.squared_distance(next) < 58 * 58
    none => limit is none and goal.leaves_room_for(next)
  }

  if Limit.on(tower, next) is some(found) { return :tower(found) }
  if goal.leaves_room_for(next) { return none }
  if next.top() > ceiling { :ceiling } else { :globe }
}

spec fn is_supported(placed: [Placement], next: Placement) -> Bool {
  if not placed.is_empty() { return laws.is_perched(placed, next) }
  laws.is_seated(placed, next) and tabletop.left < next.x < tabletop.right
}

fn distance(next: Placement, at: Vec2) -> Int { (Spot.of(next).at - at).length().to_int_clamped() }

test "a book lies flat when held low, stands when held higher, and stops at the table's edge" {
  book = Book { id: 0, length: 300, thickness: 40, weight: 500 }
  expect offer(Tower(), book, shading.vec2(-300, 40))
    is some(Placement { pose: :flat, x: -300, .. })
  expect offer(Tower(), book, shading.vec2(30, 140))
    is some(Placement { pose: :upright, x: -1, .. })
  expect offer(Tower(), book, shading.vec2(300, 140)) is none
}
