// What the books are called.
import ./collection { Collection }

const titles: List<Text> = [
  "War and Poise",
  "Wuthering Weights",
  "The Lean Years",
  "Jane Air",
  "Moby Brick",
  "Heavy Reading",
  "The Iliad Tilts",
  "Dead Weight",
  "Bleak Ledge",
  "On Edge",
  "Far from the Table",
  "Middle Arch",
  "The Brink",
  "Odd Angles",
  "Plumb Lines",
  "Great Extrapolations",
  "Anna Careening",
  "A Short Fall",
  "Lever Twist",
  "Atlas of Thin Air",
  "Paradise Propped",
  "To the Lamp",
  "Don Tiptoe",
  "Light Verse",
  "Small Hopes",
  "Grave Matters",
  "Of Mass and Men",
  "Hard Tomes",
  "Slim Odds",
  "Gulliver's Levels",
  "Robinson Crossbeam",
  "The Fulcrum",
  "Moth Tales",
  "Thin Ice",
  "Les Immovables",
  "Little Moments",
  "Tip Top",
  "Suspended Chords",
  "The Lost Ounce",
  "Still Life",
  "Air on a String",
  "The Divine Cantilever",
  "Doctor Ballast",
  "Tall Stories",
  "Leaves of Mass",
  "The Long Reach",
  "Nearly There",
  "The Last Straw",
]

pub fn title(collection: Collection, id: Size) -> Text {
  if collection == :encyclopedia { "Volume {id + 1}" } else { titles[id] }
}

test "no two books on a cart have the same title" (cart: Collection) {
  expect Set.of(cart.books(1).map(book => title(cart, book.id))).size == collection.cart_size
}
