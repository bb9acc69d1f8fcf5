// What a person does while the page says that it needs WebGPU.
import test_tabs { BrowserTab, becomes_true, open_blank_tab }
import ./looking { build_in, choose, figures, is_on, open_undrawn, point_in }

with test_tabs

const message = "This page needs WebGPU."
const at_par = [(-5, 20), (-145, 190), (132, 60)]

fn saved(tab: BrowserTab) -> List<(Text, Text?)> {
  tab.stored_keys(:local).sorted().map(key => (key, tab.stored(:local, key)))
}

fn solve_counterweight() -> BrowserTab {
  tab = open_undrawn()
  choose(tab, "Counterweight")
  build_in(tab, :counterweight, at_par)
  tab
}

// Takes the GPU away, and takes these steps while the message shows.
fn unseen(tab: BrowserTab, steps: fn()) {
  tab.lose_gpu()
  expect becomes_true(3s, () => tab.is_visible(message))
  steps()
  expect tab.is_visible(message)
  expect becomes_true(5s, () => not tab.is_visible(message))
}

test "keys and a drag leave a solved puzzle alone until the GPU is back" {
  set_time_limit(480s)
  tab = solve_counterweight()
  before = saved(tab)
  unseen(tab, () => {
    for key in ["u", "r", "p"] { tab.press(key) }
    point_in(tab, :counterweight, 132, 60)
    tab.pointer_down()
    point_in(tab, :counterweight, 70, -500)
    tab.pointer_up()
    expect saved(tab) == before
  })

  expect figures(tab) == ["3 of 5", "1.0 mm", "3", "3"] and not is_on(tab, "Pause")
  tab.press("u")
  expect figures(tab)[0] == "2 of 5"
}

test "keys leave a saved tower alone in a browser that never had a GPU" {
  set_time_limit(480s)
  before = saved(solve_counterweight())
  tab = open_blank_tab(browser: "old")
  for (key, text) in before { tab.store(:local, key, text) }
  tab.visit("/")
  expect becomes_true(1s, () => tab.is_visible(message))
  for key in ["u", "r"] { tab.press(key) }
  expect before.size == 3 and saved(tab) == before
}
