// What moves to match the builder's work and a person's hand: books, beads, moths and the lamp.
import shading { Vec2 }
import ./beads { Bead }
import ./book { Book, Placement }
import ./builder { Builder, Step }
import ./flight { Flight, Spot }
import ./lamp { Lamp }
import ./moths { Errand, Moth }
import ./pointer { Pointer }

const flight_seconds = 0.8

// `flights` has one flight for each book, by its id.
pub type Animation {
  pub readonly flights: List<Flight>,
  pub readonly beads: List<Bead> = [],
  pub readonly moths: List<Moth> = moths.swarm(),
  pub readonly lamp: Lamp,
  pub readonly time: F64 = 0.0,
}

// Each book starts at rest where it belongs.
pub fn Animation.new(builder: Builder, lamp_at: Vec2) -> Animation {
  Animation {
    flights: resting_spots(builder).map(spot => Flight.at_rest(spot)),
    lamp: Lamp { at: lamp_at },
  }
}

pub fn Animation.take_over_from(edit self, other: Animation) {
  (@moths, @time) = (other.moths, other.time)
}

// Where the book is drawn now.
pub fn Animation.spot_of(self, book: Book) -> Spot { @flights[book.id].spot() }

// Puts a book in its place in the tower at once.
pub fn Animation.land(edit self, placed: Placement) {
  @flights[placed.book.id] = Flight.at_rest(Spot.of(placed))
}

pub spec fn Animation.differs_only_in_flights(self, other: Animation) -> Bool {
  identical(self, Animation { ..other, flights: @flights })
}

// Beads go by level, so when a book is taken out, the later ones would otherwise glide to each
// other's places.
pub fn Animation.remove_bead(edit self, level: Size) {
  if level < @beads.size { _ = @beads.remove(level) }
}

// Each book heads for where it belongs now, so one that's no longer wanted turns back in midair.
// `speed` is the moths', and `offer` is the place that's outlined for a held book.
pub fn Animation.move_books(
  edit self,
  builder: Builder,
  pointer: Pointer,
  offer: Placement?,
  speed: F32,
  seconds: F32,
) {
  var spots = resting_spots(builder)
  carried = next_steps(builder, pointer).first()?.placement
  if carried is some(next) { spots[next.book.id] = Spot.of(next) }
  for id, spot in spots {
    if pointer.held()?.id == id and pointer.at is some(at) {
      loose_angle = if pointer.grip is :held(_, :tower) { spot.angle } else { -0.3 }
      angle = offer.map(next => Spot.of(next).angle) else loose_angle
      @flights[id].hold(Spot { at, angle }, min(12 * seconds, 1))
    } else {
      // A pause holds the builder's book in the air, and lets any others finish going home.
      book_speed = if carried?.book.id == id { speed } else { max(speed, 1) }
      @flights[id].head_for(spot, seconds * book_speed / flight_seconds)
    }
  }
}

// The moths follow the books that they carry, the beads the tower, and the lamp its goal.
pub fn Animation.move_the_rest(
  edit self,
  builder: Builder,
  pointer: Pointer,
  speed: F32,
  seconds: F32,
) {
  @time += seconds

  // While one team of moths carries a book, the other fetches the next.
  (steps, level) = (next_steps(builder, pointer), builder.tower.placed.size)
  errands = [@errand(steps, level % 2), @errand(steps, (level + 1) % 2)]
  moths.fly(edit @moths, errands, @lamp.at, F32(@time), seconds * max(speed, 1))
  beads.follow(edit @beads, builder.tower, seconds)
  match pointer.grip {
    :lamp(goal) => @lamp.follow(goal, false, seconds)
    else => @lamp.follow(builder.goal, builder.phase is :reached, seconds)
  }
}

fn Animation.errand(self, steps: [Step], turn: Int) -> Errand? {
  book = (try steps.get(turn)).placement.book
  Errand { book, spot: @spot_of(book) }
}

// Where each book belongs, by its id.
fn resting_spots(builder: Builder) -> List<Spot> {
  var spots = builder.books.map(book => Spot.on_cart(builder.books, book.id))
  for placed in builder.tower.placed { spots[placed.book.id] = Spot.of(placed) }
  spots
}

// The builder's next steps, which wait while a person has hold of something.
fn next_steps(builder: Builder, pointer: Pointer) -> List<Step> {
  if pointer.is_holding() { [] } else { builder.steps() }
}
