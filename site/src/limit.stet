// The builder's last look before it stops, which finds either one more book or what's in the way.
import ./balance { Balance }
import ./book { Book, Placement, Pose }
import ./goal { Goal }
import ./tower { Refusal, Tower }

// The first two hold the placement that the tower refused.
pub type Cause = tips(Placement) | blocks(Placement) | too_short | cart_empty

// `level` is that of the limiting book.
pub data Limit { level: Size, cause: Cause }

pub type Verdict = go_on(Placement) | stop(Limit)

pub fn last_look(tower: Tower, spare: [Book], goal: Goal) -> Verdict {
  require not tower.placed.is_empty()

  // The lightest book that fails shows best how little the tower can take.
  tries = nearer_placements(tower, spare, goal)
  best = tries.min_by(next => (rank(tower.refusal(next)), next.book.weight, goal.gap_to(next)))
  if best is some(next) {
    return if Limit.on(tower, next) is some(limit) { :stop(limit) } else { :go_on(next) }
  }

  // With nothing to try, what limits the reach is the tightest balance along the arm.
  tightest = goal.arm(tower.placed, 0).min_by(level => Balance.at(tower, level).margin())
  level = tightest else panic("a tower that has books has an arm")
  :stop(Limit { level, cause: if spare.is_empty() { :cart_empty } else { :too_short } })
}

// A safe book comes first, and then one that shows the balance failing.
table rank(refusal: Refusal?) -> Int {
  none           => 0
  some(:tips(_)) => 1
  else           => 2
}

// The placed book that rules this placement out, if there is one.
pub fn Limit.on(tower: Tower, next: Placement) -> Limit? {
  match try tower.refusal(next) {
    :tips(level) if level < tower.placed.size => Limit { level, cause: :tips(next) }
    :blocked(level) => Limit { level, cause: :blocks(next) }
    else => none
  }
}

// Each spare book, either way up, at each place on each placed one where it's nearer the lamp.
fn nearer_placements(tower: Tower, spare: [Book], goal: Goal) -> List<Placement> {
  var found = List<Placement>()
  gap = goal.gap(tower.placed) else return found
  for level, below in tower.placed {
    for book in spare {
      for pose in Pose.all {
        x = goal.x.clamp(below.left() + 1, below.right() - 1)
        nearest = Placement { book, pose, x, bottom: below.top(), on: level }

        // This rules out most of the tower, which keeps the look to about a frame.
        if goal.gap_to(nearest) >= gap { continue }
        for other_x in below.left() + 1..below.right() {
          next = Placement { ..nearest, x: other_x }
          if goal.gap_to(next) < gap and goal.leaves_room_for(next) { found.push(next) }
        }
      }
    }
  }

  found
}
