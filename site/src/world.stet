// Everything in the room that changes.
import ./book { Book }
import ./camera { Camera }
import ./collection { Collection }

pub type World {
  pub readonly books: List<Book>,
  pub camera: Camera = Camera {},
  pub readonly time: F64 = 0.0,
}

pub fn World.new(seed: Int) -> World { World { books: Collection.assorted.books(seed) } }

pub fn World.step(edit self, seconds: F32) { @time += seconds }
