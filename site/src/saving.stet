// What the browser keeps between visits. Each tower and each best has a key of its own, so that
// damage to one spares the rest, and two tabs only meet when they play the same puzzle.
import json { Json }
import widgets/toasts
import ./game { Game }
import ./puzzle { Move, Puzzle }
import ./tower { Tower }

pub const prefix = "puzzles/"
const open_key = "{prefix}open"

type Part = tower | best

// A best is saved as its tower alone, so it can't disagree with its count.
data Saved { moves: List<Move> }
Saved is Json { is_saved = true }

// The puzzles whose towers are still to be saved, each with the text that it's to replace.
var unsaved = Map<Puzzle, Text?>()
var has_failed = false

fn key(puzzle: Puzzle, part: Part) -> Text { "{prefix}{puzzle.name}/{part.name}" }

// Takes in all that was kept, as the page opens.
pub fn restore(edit game: Game) {
  var damaged = List<Text>()
  for puzzle in Puzzle.all {
    for part in Part.all {
      if not take_in(edit game, puzzle, part) { damaged.push(key(puzzle, part)) }
    }
  }

  if Storage.get(:local, open_key) is some(name) {
    if Puzzle.from_name(name) is some(puzzle) { game.open(puzzle) } else { damaged.push(open_key) }
  }

  for dropped in damaged { _ = Storage.set(:local, dropped, none) }
  if not damaged.is_empty() {
    warn("Some saved work was dropped, since it was damaged or broke a rule.")
  }
}

// Opens a puzzle, with the tower that any tab changed last, or else free play.
pub fn open(edit game: Game, choice: Puzzle?) {
  if choice is some(puzzle) and not is_latest_here(puzzle) {
    _ = take_in(edit game, puzzle, :tower)
  }

  game.open(choice)
  save(edit game)
}

// Notes and saves any change that a person has just made to a puzzle's tower.
pub fn keep(edit game: Game) {
  puzzle = game.note_work() else return
  @unsaved[puzzle] = Storage.get(:local, key(puzzle, :tower))
  save(edit game)
}

// Another tab may have done better. If what's saved is damaged, this tab's best stands.
pub fn take_in_bests(edit game: Game) {
  for puzzle in Puzzle.all { _ = take_in(edit game, puzzle, :best) }
}

// Returns false if what's saved is damaged or breaks a rule.
fn take_in(edit game: Game, puzzle: Puzzle, part: Part) -> Bool {
  text = Storage.get(:local, key(puzzle, part)) else return true
  saved = json.try_decode<Saved>(text) else return false
  match part {
    :tower => game.restore_tower(puzzle, saved.moves)
    :best => game.restore_best(puzzle, saved.moves)
  }
}

// Whether this tab has a change to save, and no other has saved one since.
fn is_latest_here(puzzle: Puzzle) -> Bool {
  @unsaved.get(puzzle) is some(replaced) and replaced == Storage.get(:local, key(puzzle, :tower))
}

// The bests go first, in case there's only room for some.
fn save(edit game: Game) {
  take_in_bests(edit game)
  var is_saved = true
  for puzzle, best in game.bests {
    if not write(puzzle, :best, best) { is_saved = false }
  }

  for puzzle in @unsaved.keys() {
    if not is_latest_here(puzzle) or write(puzzle, :tower, game.tower(puzzle)) {
      _ = @unsaved.swap_remove(puzzle)
    }
  }

  if not Storage.set(:local, open_key, game.world.mode.puzzle()?.name) { is_saved = false }
  had_failed = @has_failed
  @has_failed = not is_saved or not @unsaved.is_empty()
  if @has_failed and not had_failed {
    warn("This browser can't save your work. You can still play, but a reload will lose it.")
  }
}

fn write(puzzle: Puzzle, part: Part, tower: Tower) -> Bool {
  saved = Saved { moves: tower.placed.map(placed => Move.of(placed)) }
  Storage.set(:local, key(puzzle, part), json.encode(saved))
}

fn warn(text: Str) { toasts.show(text, kind: :warning, duration: 0s) }
