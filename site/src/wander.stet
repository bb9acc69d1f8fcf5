// Where the lamp goes next, when nobody is choosing for it.
import random { Rng }
import ./balance { overhang }
import ./builder { Builder }
import ./collection { Collection }
import ./goal { Goal }

// While a tower has books to spare, the lamp tempts it to branch. Then it calls for a new tower,
// on top of any books that a person placed, now and then from farther out than the cart can reach.
pub fn wander(edit builder: Builder, collection: Collection, edit rng: Rng) {
  // It picks only free places, so no tower is shelved for a place that's then refused.
  claim after Builder.aim(_, _) returned is_hung { is_hung }

  if branch_goal(builder, edit rng) is some(goal) {
    _ = builder.aim(goal)
  } else if tower_goal(builder, collection, edit rng) is some(goal) {
    builder.shelve()
    _ = builder.aim(goal)
  }
}

// A place that's clear of the books that shelving would leave.
fn tower_goal(builder: Builder, collection: Collection, edit rng: Rng) -> Goal? {
  farthest = if collection == :encyclopedia { 1000 } else { 1900 }
  for _ in 0..50 {
    goal = Goal { x: rng.between(farthest * 2 / 5, farthest), y: rng.between(200, 950) }
    if goal.is_clear_of(builder.tower.placed[..builder.kept()]) { return goal }
  }

  none
}

// A place that's a few books away from the tower, but not by its tip, which can't bear a branch.
fn branch_goal(builder: Builder, edit rng: Rng) -> Goal? {
  if builder.phase is not :reached or builder.spare().size < 10 { return none }
  for _ in 0..50 {
    goal = Goal {
      x: rng.between(-750, overhang(builder.tower) / 2 + 100),
      y: rng.between(300, 1180),
    }

    if goal.gap(builder.tower.placed) is some(250..=600) { return goal }
  }

  none
}
