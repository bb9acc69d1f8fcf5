// What a person may do by hand: where a held book would go, and which of the tower's they can take.
import shading { Vec2 }
import ./book { Book, Placement, Pose, tabletop }
import ./builder { Builder }
import ./flight { Spot }
import ./goal { Goal, ceiling }
import ./laws
import ./limit { Limit }
import ./mode { Mode }
import ./tower { Snag, Tower }

const snap_distance = 110

// What rules out a place that's offered.
pub type Veto = tower(Limit) | ceiling | globe

// Why a book can't be taken back to the cart.
pub type Hindrance = showing | shelving | not_mine | tower(Snag)

// A book that's held low over a surface lies flat on it, and one that's held higher stands up. The
// tower may well refuse what's offered.
pub fn offer(tower: Tower, book: Book, at: Vec2) -> Placement? {
  claim if result is some(next) { next.book == book and is_supported(tower.placed, next) }

  var nearby = List<Placement>()
  for level in 0..max(tower.placed.size, 1) {
    invariant every next in nearby { next.book == book and is_supported(tower.placed, next) }

    on: Size? = if tower.placed.is_empty() { none } else { level }
    surface = tower.surface(on)
    x = at.x.round().to_int_clamped(surface.left + 1, surface.right - 1)
    for pose in Pose.all {
      nearby.push(Placement { book, pose, x, bottom: surface.y, on })
    }
  }

  nearby.retain(next => distance(next, at) <= snap_distance)
  nearby.min_by(next => (tower.refusal(next) is some(:blocked(_)), distance(next, at)))
}

// The tower's reason comes first. The ceiling comes before the globe, since moving the lamp
// wouldn't help a book that's too high.
pub fn veto(tower: Tower, goal: Goal, next: Placement) -> Veto? {
  spec limit = Limit.on(tower, next)
  claim match result {
    some(:tower(given)) => limit == given
    some(:ceiling) => limit is none and next.top() > 1280
    some(:globe) => limit is none and goal.squared_distance(next) < 58 * 58
    none => limit is none and goal.leaves_room_for(next)
  }

  if Limit.on(tower, next) is some(found) { return :tower(found) }
  if goal.leaves_room_for(next) { return none }
  if next.top() > ceiling { :ceiling } else { :globe }
}

// If there are several reasons, this gives the first.
pub fn hindrance(builder: Builder, mode: Mode, level: Size) -> Hindrance? {
  proved require mode is not :showing(_) or builder.by_hand.is_empty()
  require level < builder.tower.placed.size
  claim (result is none) == builder.can_take_out(level)
  claim match result {
    none => true
    some(:showing) => mode is :showing(_)
    some(:shelving) => builder.phase is :clearing
    some(:not_mine) => not builder.by_hand.has(level)
    some(:tower(snag)) => snag.is_true(builder.tower.placed, level)
  }

  if mode is :showing(_) { return :showing }
  if builder.phase is :clearing { return :shelving }
  if not builder.by_hand.has(level) { return :not_mine }
  :tower(try builder.tower.snag(level))
}

spec fn is_supported(placed: [Placement], next: Placement) -> Bool {
  if not placed.is_empty() { return laws.is_perched(placed, next) }
  laws.is_seated(placed, next) and tabletop.left < next.x < tabletop.right
}

fn distance(next: Placement, at: Vec2) -> Int { (Spot.of(next).at - at).length().to_int_clamped() }

test "a book lies flat when held low, stands when held higher, and stops at the table's edge" {
  book = Book { id: 0, length: 300, thickness: 40, weight: 500 }
  expect offer(Tower(), book, shading.vec2(-300, 40))
    is some(Placement { pose: :flat, x: -300, .. })
  expect offer(Tower(), book, shading.vec2(30, 140))
    is some(Placement { pose: :upright, x: -1, .. })
  expect offer(Tower(), book, shading.vec2(300, 140)) is none
}
