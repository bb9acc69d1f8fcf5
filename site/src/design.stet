// A sketch of some books to add to a tower. It says what rests on what, and leaves their exact
// places to be worked out from their weights. So when a counterweight is added to a sketch, the
// whole arm that it's on moves forward to use the slack.
import ./book { Book, Placement, Pose, Surface }
import ./tower { Load, Tower }

// A design keeps each center of weight this many millimeters from the brink.
const caution = 2.0

// `lean` says where the center of weight of this piece and all that it carries should go. It runs
// from -1, as far back as is safe, to 1, as far out.
pub data Piece { book: Book, pose: Pose, on: Size?, lean: F64 }

// The pieces are in the order of building, and the first will be at level `base`.
pub data Design { base: Size, pieces: List<Piece> = [] }

pub spec fn Design.is_made_of(self, books: [Book]) -> Bool {
  every piece in @pieces { books.has(piece.book) }
}

pub fn Design.insert(edit self, at: Size, piece: Piece) {
  added = @base + at
  @renumber(level => if level >= added { level + 1 } else { level })
  @pieces.insert(at, piece)
}

// Whatever rested on the piece comes down onto its support.
pub fn Design.remove(edit self, at: Size) {
  removed = @base + at
  below = @pieces.remove(at).on
  @renumber(level => if level == removed {
    below
  } else if level > removed {
    level - 1
  } else {
    level
  })
}

// Has a piece built one turn sooner. Returns false if it's the first, or rests on the one before.
pub fn Design.hasten(edit self, at: Size) -> Bool {
  later = @base + at
  if at == 0 or @pieces[at].on == later - 1 { return false }
  @pieces.swap(at - 1, at)
  @renumber(level => if level == later {
    later - 1
  } else if level == later - 1 {
    later
  } else {
    level
  })

  true
}

fn Design.renumber(edit self, new_level: fn(Size) -> Size?) {
  claim @pieces.size == old @pieces.size
  claim every at, piece in @pieces { piece.book == (old @pieces)[at].book }

  for edit piece in @pieces {
    if piece.on is some(level) { piece.on = new_level(level) }
  }
}

// Where each piece goes. The books may collide, or tip before the last is on, so it's still for the
// tower to accept them.
pub fn Design.lay_out(self, tower: Tower) -> List<Placement> {
  claim result.size == @pieces.size
  claim every at, placed in result { placed.book == @pieces[at].book }

  arms = @arms()
  var loads = copy tower.loads, plan = List<Placement>()
  for at, piece in @pieces {
    arm = arms[at]
    (x, bottom) = if piece.on is some(level) and level >= @base {
      below = plan[level - @base]
      (below.x + arm.offset, below.top())
    } else {
      (graft(piece, arm, tower, edit loads), tower.surface(piece.on).y)
    }

    plan.push(Placement { book: piece.book, pose: piece.pose, x, bottom, on: piece.on })
  }

  plan
}

// A piece with all that it carries. The moment is about the piece's middle, which is `offset` from
// the middle of the piece below.
data Arm { weight: Int, moment: Int = 0, offset: Int = 0 }

// Works from the top down, since where a piece can go depends on what it carries.
fn Design.arms(self) -> List<Arm> {
  var arms = @pieces.map(piece => Arm { weight: piece.book.weight })
  for at, piece in reverse @pieces {
    level = piece.on else continue
    if level < @base { continue }
    below = level - @base
    half = @pieces[below].book.half_width(@pieces[below].pose)
    face = Surface { left: -half, right: half, y: 0 }
    offset = arms[at].seat(piece.lean * (F64(half) - caution), face)
    arms[at].offset = offset
    arms[below].weight += arms[at].weight
    arms[below].moment += arms[at].moment + arms[at].weight * offset
  }

  arms
}

// Where the arm's first book goes, to bring its center of weight to `center`. That book is placed
// before the rest, so its own middle has to be over the surface too.
fn Arm.seat(self, center: F64, surface: Surface) -> Int {
  (center - F64(@moment) / F64(@weight)).round().to_int_clamped(surface.left + 2, surface.right - 2)
}

// Seats an arm on what's already built, as far over as every level beneath it can bear.
fn graft(piece: Piece, arm: Arm, tower: Tower, edit loads: List<Load>) -> Int {
  surface = tower.surface(piece.on)
  beneath = tower.path_down(piece.on)
  var least = F64(surface.left) + caution, most = F64(surface.right) - caution
  for level in beneath {
    support = tower.support(level)
    least = max(least, arm.tipping_point(loads[level], support.left) + caution)
    most = min(most, arm.tipping_point(loads[level], support.right) - caution)
  }

  x = arm.seat((least + most + piece.lean * (most - least)) / 2.0, surface)
  load = Load { weight: arm.weight, moment: arm.moment + arm.weight * x }
  for level in beneath { loads[level] = loads[level].plus(load) }
  x
}

// Where this arm's weight would bring the center of a load exactly to `edge`.
fn Arm.tipping_point(self, load: Load, edge: Int) -> F64 {
  F64(edge * (load.weight + @weight) - load.moment) / F64(@weight)
}
