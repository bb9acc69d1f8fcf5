import ./book { Pose }
import ./collection { Collection }

fn plan_for(
  tower: Tower,
  books: [Book],
  goal: Goal,
  trials: Int = trials_per_plan,
) -> List<Placement> {
  spare = books.filter(book => not tower.placed.any(placed => placed.book == book))
  var planner = Planner(tower, spare, goal, 1)
  planner.think(trials)
  planner.plan()
}

test "a far lamp is reached, and no counterweight comes until the next reach needs it" {
  goal = Goal { x: 1300, y: 700 }
  plan = plan_for(Tower(), Collection.assorted.books(1), goal)
  arm = goal.arm(plan, 0)
  expect goal.is_reached_by(plan) and plan.size - arm.size >= 5

  var tower = Tower()
  for level, next in plan {
    if not arm.has(level) and arm.has(level + 1) {
      expect tower.refusal(plan[level + 1]) is some(:tips(_))
    }

    expect tower.place(next) is none
  }
}

test "a second lamp is reached by a new branch of the same tower" {
  var tower = Tower()
  for goal in [Goal { x: 700, y: 300 }, Goal { x: 600, y: 1000 }] {
    for next in plan_for(tower, Collection.assorted.books(2), goal) {
      expect tower.place(next) is none
    }

    expect goal.is_reached_by(tower.placed)
  }
}

test "an arm doesn't pass over a low lamp that the cart can reach" {
  goal = Goal { x: 1400, y: 90 }
  expect goal.is_reached_by(plan_for(Tower(), Collection.assorted.books(each(1, 2)), goal))
}

// A tower only grows upward, so a book that's too high is as far off as it looks.
test "the search never prefers a book above the lamp to one that's truly nearer" (seed: Int) {
  var rng = random.new(seed)
  goal = Goal { x: 0, y: 400 }
  places = Collection.assorted.books(1).map(book => Placement {
    book,
    pose: Pose.all[rng.below(2)],
    x: rng.between(-600, 600),
    bottom: rng.between(0, 800),
    on: none,
  })

  for high in places.filter(placed => placed.bottom > goal.y) {
    for nearer in places.filter(placed => goal.gap_to(placed) < goal.gap_to(high)) {
      expect shortfall(nearer, goal) <= shortfall(high, goal)
    }
  }
}

test "any plan can be built, and keeps out of the lamp" (collection: Collection, x: i8, y: i8) {
  goal = Goal { x: Int(x) * 20, y: Int(y) * 20 }
  var tower = Tower()
  for next in plan_for(tower, collection.books(3), goal, trials: 150) {
    expect tower.place(next) is none
    expect goal.gap_to(next) >= 0 and next.top() <= 1280
  }
}

test "there's no plan without books" {
  expect plan_for(Tower(), [], Goal { x: 500, y: 500 }).is_empty()
}
