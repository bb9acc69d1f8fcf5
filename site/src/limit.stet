// The builder's last look before it stops, which finds either one more book or what's in the way.
import ./balance { Balance }
import ./book { Book, Placement, Pose }
import ./goal { Goal }
import ./tower { Tower }

// The first two hold the placement that the tower refused.
pub type Cause = tips(Placement) | blocks(Placement) | too_short | cart_empty

// `level` is that of the limiting book.
pub data Limit { level: Size, cause: Cause }

pub type Verdict = go_on(Placement) | stop(Limit)

pub fn last_look(tower: Tower, spare: [Book], goal: Goal) -> Verdict {
  require not tower.placed.is_empty()

  // The lightest book that fails shows best how little the tower can take.
  tries =
    nearer_placements(tower, spare, goal).sorted_by(next => (next.book.weight, goal.gap_to(next)))
  if tries.first_where(next => tower.refusal(next) is none) is some(next) { return :go_on(next) }
  limits = tries.filter_map(next => Limit.on(tower, next))
  found = limits.first_where(limit => limit.cause is :tips(_)) else limits.first()
  if found is some(limit) { return :stop(limit) }

  // With nothing to try, what limits the reach is the tightest balance along the arm.
  tightest = goal.arm(tower.placed, 0).min_by(level => Balance.at(tower, level).margin())
  level = tightest else panic("a tower that has books has an arm")
  :stop(Limit { level, cause: if spare.is_empty() { :cart_empty } else { :too_short } })
}

// The placed book that rules this placement out, if there is one.
pub fn Limit.on(tower: Tower, next: Placement) -> Limit? {
  match try tower.refusal(next) {
    :tips(level) if level < tower.placed.size => Limit { level, cause: :tips(next) }
    :blocked(level) => Limit { level, cause: :blocks(next) }
    else => none
  }
}

// Each spare book, either way up, as far toward the lamp as it goes on each placed one.
fn nearer_placements(tower: Tower, spare: [Book], goal: Goal) -> List<Placement> {
  var found = List<Placement>()
  gap = goal.gap(tower.placed) else return found
  for level, below in tower.placed {
    x = goal.x.clamp(below.left() + 1, below.right() - 1)
    for book in spare {
      for pose in Pose.all {
        next = Placement { book, pose, x, bottom: below.top(), on: level }
        if goal.gap_to(next) < gap and goal.leaves_room_for(next) { found.push(next) }
      }
    }
  }

  found
}
