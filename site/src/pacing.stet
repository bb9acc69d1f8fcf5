// How much of its work the builder gets done in a frame.
import ./book { Book }
import ./builder { Builder }
import ./flight { Flight }
import ./pointer { Pointer }

const trials_per_second = 15_000
const seconds_to_admire = 8
const seconds_to_clear_a_book = 0.05

pub table Pace | speed: F32 {
  paused       | 0
  steady       | 1
  hurried      | 3
}

// The builder thinks, or sets down a book that has arrived. It waits while a person holds anything.
pub fn work(edit builder: Builder, pointer: Pointer, flights: [Flight], seconds: F32) {
  if pointer.is_holding() { return }

  // A slow machine thinks for more frames, and not for much longer in each.
  trials = (seconds * trials_per_second).to_int_clamped(0, 750)
  match builder.phase {
    :thinking(_) => builder.think(trials)
    :building([step, ..]) if can_set_down(step.placement.book, pointer, flights) =>
      builder.place_next()
    else => {}
  }
}

// The moths keep hold of a book while it's pressed, since the press may yet become a drag.
fn can_set_down(book: Book, pointer: Pointer, flights: [Flight]) -> Bool {
  if pointer.grip is :pressed(pressed, :cart) and pressed.id == book.id { return false }
  flights[book.id].has_landed()
}

// The time that's been saved up toward shelving the next book, and toward the lamp's next wander.
pub type Timers { clearing_time: F32 = 0, idle_time: F32 = 0 }

pub fn Timers.new() -> Timers { Timers {} }

// Shelves as many books as there's been time for.
pub fn Timers.clear(edit self, edit builder: Builder, seconds: F32) {
  @clearing_time += seconds
  while @clearing_time >= seconds_to_clear_a_book {
    builder.clear_next()
    @clearing_time -= seconds_to_clear_a_book
  }
}

// Whether the room has now been idle for long enough that the lamp may wander.
pub fn Timers.admire(edit self, is_idle: Bool, seconds: F32) -> Bool {
  @idle_time = if is_idle { @idle_time + seconds } else { 0 }
  @idle_time >= seconds_to_admire
}
