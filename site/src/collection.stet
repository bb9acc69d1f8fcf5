// The cartloads of books that the builder can be given.
import random { Rng }
import ./book { Book }

pub const cart_size = 48

pub table Collection | label: Str {
  assorted           | "Assorted"
  extremes           | "Bricks and feathers"
  encyclopedia       | "Encyclopedia"
}

// A book is up to a quarter longer and thicker than its format's least size.
pub table Format | length: Int | thickness: Int | grams_per_square_cm: Int {
  folio          | 420         | 48             | 24
  tome           | 240         | 70             | 22
  atlas          | 400         | 26             | 11
  volume         | 300         | 40             | 12
  novel          | 210         | 38             | 10
  score          | 310         | 18             | 5
  paperback      | 170         | 22             | 4
}

table format_of(collection: Collection, number: Int) -> Format {
  :assorted     | 0..=3   => :folio
  :assorted     | 4..=12  => :tome
  :assorted     | 13..=18 => :atlas
  :assorted     | 19..=32 => :novel
  :assorted     | 33..=39 => :score
  :assorted     | _       => :paperback
  :extremes     | 0..=3   => :folio
  :extremes     | 4..=17  => :tome
  :extremes     | 18..=23 => :atlas
  :extremes     | _       => :score
  :encyclopedia | _       => :volume
}

// The books in the order that they stand in on the cart. A book's id is its place there.
pub fn Collection.books(self, seed: Int) -> List<Book> {
  var rng = random.new(seed)
  var formats = List.filled_by(cart_size, number => format_of(self, number))
  rng.shuffle(edit formats)
  List.filled_by(cart_size, id => formats[id].book(id, edit rng))
}

// How far a book's middle is from the start of the row, when they all stand side by side.
pub fn place_in_row(books: [Book], id: Size) -> Int {
  books[..id].sum(book => Int(book.thickness)) + books[id].thickness / 2
}

fn Format.book(self, id: Size, edit rng: Rng) -> Book {
  (length, thickness) = (@vary(@length, edit rng), @vary(@thickness, edit rng))
  @sized(id, length, thickness)
}

pub fn Format.least(self, id: Size) -> Book { @sized(id, @length, @thickness) }

fn Format.sized(self, id: Size, length: Int, thickness: Int) -> Book {
  Book { id, length, thickness, weight: length * thickness * @grams_per_square_cm / 100 }
}

// The volumes of an encyclopedia are all alike, as the blocks of the classic puzzle are.
fn Format.vary(self, size: Int, edit rng: Rng) -> Int {
  if self == :volume { size } else { size + 2 * rng.below(size / 8 + 1) }
}

test "a cart is full, and its books are numbered in order" (collection: Collection, seed: Int) {
  expect collection.books(seed).map(book => Int(book.id)) == List.filled_by(48, id => Int(id))
}

test "assorted books differ widely in weight, and an encyclopedia's don't" {
  weights = Collection.assorted.books(1).map(book => Int(book.weight)).sorted()
  expect weights[47] > 20 * weights[0]
  expect Collection.encyclopedia.books(1).all(book => book.weight == 1440)
}
