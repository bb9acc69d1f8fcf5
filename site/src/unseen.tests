// What a person does while the page says that it needs WebGPU.
import test_tabs { BrowserTab, becomes_true, css, open_blank_tab, wait }
import ./commands
import ./places { cart, counterweight_at_par }
import ./puzzle { Puzzle }
import ./visiting {
  Device, DragStep, Place, Readout, caption, drag, figures, is_on, open_encyclopedia, open_with,
  place_volumes, point_at,
}

with test_tabs

const message = "This page needs WebGPU."

fn saved(tab: BrowserTab) -> List<(Text, Text?)> {
  tab.stored_keys(:local).sorted().map(key => (key, tab.stored(:local, key)))
}

// Takes the GPU away, and takes these steps while the message shows.
fn unseen(tab: BrowserTab, steps: fn()) {
  tab.lose_gpu()
  expect becomes_true(3s, () => tab.is_visible(message))
  steps()
  expect tab.is_visible(message)
  expect becomes_true(5s, () => not tab.is_visible(message))
}

test "keys and a drag leave a solved puzzle alone until the GPU is back" {
  set_time_limit(480s)
  tab = open_with(:counterweight, counterweight_at_par)
  before = saved(tab)
  unseen(tab, () => {
    for key in ["u", "r", "p"] { tab.press(key) }
    drag(tab, (132, 60), cart, puzzle: :counterweight)
    expect saved(tab) == before
  })

  expect figures(tab) == Readout { books: "3 of 5", tightest: "6.0 mm", par: "3", best: "3" }
    and not is_on(tab, "Pause")
  tab.press("u")
  expect figures(tab).books == "2 of 5"
}

test "keys leave a saved tower alone in a browser that never had a GPU" {
  set_time_limit(480s)
  before = saved(open_with(:counterweight, counterweight_at_par))
  tab = open_blank_tab(browser: "old")
  for (key, text) in before { tab.store(:local, key, text) }
  tab.visit("/")
  expect becomes_true(1s, () => tab.is_visible(message))
  for key in ["u", "r"] { tab.press(key) }
  expect before.size == 3 and saved(tab) == before
}

// The same tower in Counterweight, or else in free play, which is paused, with wandering on.
fn open_with_tower(puzzle: Puzzle?) -> BrowserTab {
  if puzzle is not none { return open_with(:counterweight, counterweight_at_par) }
  tab = open_encyclopedia()
  place_volumes(tab, counterweight_at_par)
  tab.click("Let the lamp wander")
  expect figures(tab).books == "3 of 48" and is_on(tab, "Let the lamp wander")
  tab
}

// All that's saved and shown. What the pointer finds at two corners of the tower depends on the
// zoom, and hanging the lamp would end its wandering.
fn work(tab: BrowserTab, puzzle: Puzzle?) -> Text {
  wait(1s)
  var seen = saved(tab).map(((key, text)) => "{key} {text else ""}")
  for (x, y) in [(-145, 330), (275, 60)] {
    point_at(tab, x, y, puzzle: puzzle)
    expect caption(tab).ends_with(" from tipping.")
    seen.push(caption(tab))
  }

  (seen + [tab.screen()]).join("\n")
}

data Way { from: Place, to: Place }

// These hang the lamp if it's free play, place a book, and take one out.
const ways = [
  Way { from: (300, 200), to: (300, 300) },
  Way { from: (150, -500), to: (-100, 190) },
  Way { from: (132, 60), to: cart },
]

fn Way.drag(self, tab: BrowserTab, puzzle: Puzzle?, device: Device, steps: [DragStep]) {
  drag(tab, @from, @to, puzzle: puzzle, device: device, steps: steps)
}

test "no key, wheel or pinch changes anything while the message shows" {
  set_time_limit(480s)
  puzzle = each(some(Puzzle.counterweight), none)
  tab = open_with_tower(puzzle)
  before = work(tab, puzzle)
  for command in commands.all {
    unseen(tab, () => tab.press(command.keys))
    expect work(tab, puzzle) == before
  }

  room = css("canvas")
  unseen(tab, () => tab.scroll_by(room, 0.0, -300.0))
  expect work(tab, puzzle) == before

  // The pinch begins before the message, and ends after it.
  for finger in 1..=2 {
    tab.finger_down(room, 300.0 + 40.0 * F64(finger), 100.0, finger: finger)
  }

  unseen(tab, () => tab.finger_move(room, 500.0, 100.0, finger: 2))
  tab.finger_move(room, 510.0, 100.0, finger: 2)
  for finger in 1..=2 { tab.finger_up(finger: finger) }
  expect work(tab, puzzle) == before
}

test "a drag changes nothing if the message shows at any time between its press and its end" {
  set_time_limit(480s)
  puzzle = each(some(Puzzle.counterweight), none)
  device = each(Device.all)
  tab = open_with_tower(puzzle)
  before = work(tab, puzzle)
  for way in ways {
    // The message shows for the steps from `first` up to `end`, which may be none of them.
    for first in 0..3 {
      for end in max(first, 1)..=3 {
        way.drag(tab, puzzle, device, DragStep.all[..first])
        unseen(tab, () => way.drag(tab, puzzle, device, DragStep.all[first..end]))
        way.drag(tab, puzzle, device, DragStep.all[end..])
        expect work(tab, puzzle) == before
      }
    }
  }

  // In sight, the same drags do their work.
  ways[0].drag(tab, puzzle, device, DragStep.all)
  expect puzzle is not none or not is_on(tab, "Let the lamp wander")
  ways[1].drag(tab, puzzle, device, DragStep.all)
  expect figures(tab).books.starts_with("4 of ")
  ways[2].drag(tab, puzzle, device, DragStep.all)
  expect figures(tab).books.starts_with("3 of ")
}
