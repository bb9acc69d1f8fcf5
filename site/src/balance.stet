// How near each level of a tower is to tipping. These figures are for showing. Whether a book may
// be placed is settled in tower.stet, in whole numbers.
import ./book { Placement, Surface }
import ./tower { Load, Tower }

pub data Balance { support: Surface, load: Load }

pub fn Balance.at(tower: Tower, level: Size) -> Balance {
  Balance { support: tower.support(level), load: tower.loads[level] }
}

pub fn Balance.center(self) -> F64 { F64(@load.moment) / F64(@load.weight) }

// The millimeters from the center of weight to the nearer end of its support.
pub fn Balance.margin(self) -> F64 {
  min(@center() - F64(@support.left), F64(@support.right) - @center())
}

// The book at this level, and every book whose weight passes through it.
pub fn carried_by(tower: Tower, level: Size) -> List<Placement> {
  var books = List<Placement>()
  for upper, placed in tower.placed {
    if tower.path_down(upper).has(level) { books.push(placed) }
  }

  books
}

// How far the tower reaches past the table's edge.
pub fn overhang(tower: Tower) -> Int {
  max(tower.placed.map(placed => placed.right()).max() else 0, 0)
}

test "the margin is to the nearer end" {
  support = Surface { left: -100, right: 20, y: 0 }
  expect Balance { support, load: Load { weight: 4, moment: 70 } }.margin() == 2.5
  expect Balance { support, load: Load { weight: 4, moment: -360 } }.margin() == 10.0
}
