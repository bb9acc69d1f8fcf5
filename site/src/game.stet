// Free play and the puzzles together: the world that's in view, and the work that's kept meanwhile.
import ./puzzle { Move, Puzzle }
import ./tower { Tower }
import ./world { World }

// `free` is free play's world, while a puzzle is open. `towers` has a person's tower for each
// puzzle that they've begun, and `bests` the smallest with which they've reached its lamp.
pub type Game {
  pub world: World,
  pub readonly free: World? = none,
  pub readonly towers: Map<Puzzle, Tower> = Map(),
  pub readonly bests: Map<Puzzle, Tower> = Map(),
}
  claim every puzzle, tower in @towers { puzzle.allows(tower) }
  claim every puzzle, best in @bests {
    puzzle.allows(best) and puzzle.goal.is_reached_by(best.placed)
  }
  // A best is never lost, and never gets worse.
  claim every method {
    every puzzle, before in old @bests {
      @bests.get(puzzle) is some(best) and best.placed.size <= before.placed.size
    }
  }
  claim every method except [open] { identical(@free, old @free) }
  // Only a person's own work, or what was saved of it, changes what's kept.
  claim every method except [note_work, restore_best, offer_best] { identical(@bests, old @bests) }
  claim every method except [note_work, restore_tower] { identical(@towers, old @towers) }

pub fn Game.new(seed: Int) -> Game { Game { world: World(seed) } }

pub fn Game.tower(self, puzzle: Puzzle) -> Tower { @towers.get(puzzle) else Tower() }

pub fn Game.best(self, puzzle: Puzzle) -> Size? { @bests.get(puzzle)?.placed.size }

// The puzzle to offer, once the one that's open is solved.
pub fn Game.next_puzzle(self) -> Puzzle? {
  :solving(puzzle) = @world.mode else return none
  if @world.builder.phase is :reached { puzzle.next() } else { none }
}

// Opens a puzzle, or free play if there's none.
pub fn Game.open(edit self, choice: Puzzle?) {
  claim if choice is some(puzzle) {
    @world.mode == :solving(puzzle) and @world.builder.tower.placed == @tower(puzzle).placed
  }

  // Free play is set aside whole, and comes back the same.
  claim if choice is not none and old @world.mode == :free {
    @free is some(free) and is_same_work(free, old @world)
  }

  claim if choice is not none and old @world.mode != :free { identical(@free, old @free) }
  claim if choice is none { is_same_work(@world, old @free else old @world) }

  @world.call_off()
  window = @world.camera.window
  if choice is some(puzzle) {
    left = replace(edit @world, World.solving(puzzle, @tower(puzzle)))
    if left.mode == :free { @free = left }
  } else if @free.take() is some(free) {
    @world = free
  }

  @world.camera.window = window
}

spec fn is_same_work(a: World, b: World) -> Bool {
  identical(a.builder, b.builder)
    and (a.mode, a.collection, a.record) == (b.mode, b.collection, b.record)
    and (a.pace, a.is_wandering) == (b.pace, b.is_wandering)
}

// Sets a person's tower aside, for the moths to build the solution.
pub fn Game.show_solution(edit self) {
  if @world.mode is :solving(puzzle) { @change_table(World.showing(puzzle)) }
}

pub fn Game.back_to_mine(edit self) {
  claim if old @world.mode is :showing(puzzle) {
    @world.mode == :solving(puzzle) and @world.builder.tower.placed == @tower(puzzle).placed
  }

  if @world.mode is :showing(puzzle) { @change_table(World.solving(puzzle, @tower(puzzle))) }
}

fn Game.change_table(edit self, take next: World) {
  next.take_over_from(@world)
  @world = next
}

// Takes note of any change that a person has made to a puzzle's tower, and gives that puzzle.
pub fn Game.note_work(edit self) -> Puzzle? {
  spec built = old @world.builder.tower.placed
  claim identical(@world, old @world)
  claim if result is none { identical(self, old self) }
  claim if result is some(puzzle) { @world.mode == :solving(puzzle) }
  claim if @world.mode is :solving(puzzle) and @world.builder.phase is not :clearing {
    @tower(puzzle).placed == built
  }

  // A new best is the tower that they've built, and a new tower that reaches is no better than the
  // best.
  claim every puzzle, best in @bests {
    (old @bests).get(puzzle)?.placed == best.placed or (result == puzzle and best.placed == built)
  }

  claim if result is some(puzzle) and puzzle.goal.is_reached_by(@tower(puzzle).placed) {
    @bests.get(puzzle) is some(best) and best.placed.size <= built.size
  }

  :solving(puzzle) = @world.mode else return none

  // Start over counts at once, though the shelving takes a moment.
  tower = if @world.builder.phase is :clearing { Tower() } else { @world.builder.tower }
  if tower.placed == @tower(puzzle).placed { return none }
  @towers[puzzle] = tower
  if puzzle.goal.is_reached_by(tower.placed) { @offer_best(puzzle, tower) }
  puzzle
}

// This and `restore_best` return false, and change nothing, if the moves break a rule.
pub fn Game.restore_tower(edit self, puzzle: Puzzle, moves: [Move]) -> Bool {
  claim if puzzle.build(moves) is some(tower) {
    result and @tower(puzzle).placed == tower.placed
  } else {
    not result and identical(self, old self)
  }

  @towers[puzzle] = puzzle.build(moves) else return false
  true
}

pub fn Game.restore_best(edit self, puzzle: Puzzle, moves: [Move]) -> Bool {
  claim if not result { identical(self, old self) }

  tower = puzzle.build(moves) else return false
  if not puzzle.goal.is_reached_by(tower.placed) { return false }
  @offer_best(puzzle, tower)
  true
}

fn Game.offer_best(edit self, puzzle: Puzzle, tower: Tower) {
  proved require puzzle.allows(tower) and puzzle.goal.is_reached_by(tower.placed)

  if @best(puzzle) is some(count) and count <= tower.placed.size { return }
  @bests[puzzle] = tower
}
