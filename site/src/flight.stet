// How books get between the cart and the tower. They fly in front of it, and slip in as onto a
// shelf.
import math { tau }
import shading { Vec2, mix, sin, smoothstep, vec2 }
import ./book { Book, Placement }
import ./collection { place_in_row }
import ./furniture { shelf_start }

// Where a book's middle is, and how far it's turned counterclockwise from lying flat.
pub data Spot { at: Vec2, angle: F32 }

const on_end: F32 = -tau / 4

pub fn Spot.on_cart(books: [Book], id: Size) -> Spot {
  offset = vec2(F32(place_in_row(books, id)), F32(books[id].length / 2))
  Spot { at: shelf_start + offset, angle: on_end }
}

pub fn Spot.of(placed: Placement) -> Spot {
  at = vec2(F32(placed.x), F32(placed.bottom + placed.top()) / 2)
  Spot { at, angle: if placed.pose == :flat { 0 } else { on_end } }
}

// Whether a book that's at this spot covers that place.
pub fn Spot.covers(self, book: Book, place: Vec2) -> Bool {
  offset = (place - @at).rotate(shading.direction(-@angle)).abs() * 2
  offset.x <= F32(book.length) and offset.y <= F32(book.thickness)
}

// `progress` runs from 0 to 1, and a book at rest is one whose flight is over.
pub data Flight { from: Spot, to: Spot, progress: F32 }

pub fn Flight.at_rest(spot: Spot) -> Flight { Flight { from: spot, to: spot, progress: 1 } }

pub fn Flight.has_landed(self) -> Bool { @progress == 1 }

pub fn Flight.head_for(edit self, to: Spot, progress: F32) {
  if to != @to { self = Flight { from: @spot(), to, progress: 0 } }
  @progress = min(@progress + progress, 1)
}

// Holds the book at a place, and turns it by this fraction of the way to the spot's angle.
pub fn Flight.hold(edit self, spot: Spot, turn: F32) {
  self = Flight.at_rest(Spot { at: spot.at, angle: mix(@spot().angle, spot.angle, turn) })
}

pub fn Flight.spot(self) -> Spot {
  if @has_landed() { return @to }
  eased = smoothstep(0, 1, @progress)
  arc = eased * (1 - eased) * min((@to.at - @from.at).length(), 900)
  Spot {
    at: @from.at.mix(@to.at, eased) + vec2(0, arc),
    angle: mix(@from.angle, @to.angle, smoothstep(0.15, 0.85, @progress))
      + sin(eased * 9) * arc * 0.0006,
  }
}
