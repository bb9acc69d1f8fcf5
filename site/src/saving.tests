import test_tabs { BrowserTab, becomes_true, css, wait }
import ./places { counterweight_at_par, counterweight_over_par, first_step_at_par }
import ./visiting {
  Readout, build_in, caption, choose, figures, listed, open_room, open_with, place_in, point_at,
  reload,
}

with test_tabs

fn notices(tab: BrowserTab, text: Str) -> Int { tab.count(css(".toast"), showing: text) }

test "a reload keeps the open puzzle, its tower and the bests, and Undo still works" {
  set_time_limit(480s)
  tab = open_with(:first_step, first_step_at_par)
  choose(tab, "Counterweight")
  build_in(tab, :counterweight, counterweight_at_par[..2])
  reload(tab)
  expect figures(tab) == Readout { books: "2 of 5", tightest: "10.0 mm", par: "3", best: "–" }
    and notices(tab, "") == 0
  point_at(tab, -145, 330, puzzle: :counterweight)
  expect caption(tab).ends_with("“Volume 2” weighs 1,440 g, and is 10.0 mm from tipping.")
  tab.click("Undo")
  expect figures(tab).books == "1 of 5"
    and figures(tab).tightest == "5.0 mm"
    and listed(tab)[0] == "First step 2 2"
  reload(tab)
  expect figures(tab).books == "1 of 5" and figures(tab).tightest == "5.0 mm"

  // Start over is kept even if the shelving has only begun.
  choose(tab, "First step")
  tab.press("r")
  reload(tab)
  expect figures(tab) == Readout { books: "0 of 3", tightest: "–", par: "2", best: "2" }
  choose(tab, "Free play")
  reload(tab)
  expect tab.is_visible("Cart")
}

test "a reload or Back to mine gives my own tower while the moths' second book is in the air" {
  set_time_limit(480s)
  tab = open_with(:counterweight, counterweight_at_par[..1])
  for reloads in [false, true] {
    tab.click("Show me")
    expect becomes_true(5s, () => caption(tab).starts_with("Weighting the back"))
    wait(300ms)
    expect figures(tab).books == "1 of 5" and figures(tab).tightest == "8.0 mm"
    if reloads { reload(tab) } else { tab.click("Back to mine") }
    wait(3s)
    expect figures(tab) == Readout { books: "1 of 5", tightest: "5.0 mm", par: "3", best: "–" }
      and tab.is_visible("Show me")
  }
}

test "of two tabs, the better best is kept, and the tower that was changed last" {
  set_time_limit(480s)
  tabs = [open_room(), open_room()]
  for tab in tabs { choose(tab, "Counterweight") }
  solutions: List<List<(Int, Int)>> = each(
    [counterweight_at_par, counterweight_over_par],
    [counterweight_over_par, counterweight_at_par],
  )
  for at, tab in tabs { build_in(tab, :counterweight, solutions[at]) }
  for at, tab in tabs {
    expect figures(tab).books == "{solutions[at].size} of 5" and figures(tab).best == "3"
  }

  // None of this changes the first tab's tower, so it isn't saved over the second's.
  for label in ["Pause", "Show me", "Back to mine"] { tabs[0].click(label) }
  expect figures(tabs[0]).books == "{solutions[0].size} of 5"
  choose(tabs[0], "Counterweight")
  expect figures(tabs[0]).books == "{solutions[1].size} of 5"
  for tab in tabs {
    reload(tab)
    expect figures(tab).books == "{solutions[1].size} of 5" and figures(tab).best == "3"
  }
}

const saved_par = `{"moves":[{"book":0,"pose":"flat","x":-5},`
  + `{"book":1,"pose":"upright","x":-145,"on":0},{"book":2,"pose":"flat","x":132,"on":0}]}`

test "a tab that didn't hear of a better best doesn't save over it" {
  set_time_limit(480s)
  tab = open_room()
  choose(tab, "Counterweight")
  tab.store(:local, "puzzles/counterweight/best", saved_par, is_heard: false)
  build_in(tab, :counterweight, counterweight_over_par)
  expect tab.stored(:local, "puzzles/counterweight/best") == saved_par and figures(tab).best == "3"
}

test "a best whose tower lacks its counterweight is dropped, with a notice, and the rest are kept" {
  set_time_limit(480s)
  tab = open_with(:first_step, first_step_at_par)
  choose(tab, "Counterweight")
  build_in(tab, :counterweight, counterweight_at_par)
  expect tab.stored(:local, "puzzles/counterweight/best") == saved_par
  altered = saved_par.replace(`{"book":1,"pose":"upright","x":-145,"on":0},`, "")
  tab.store(:local, "puzzles/counterweight/best", altered)
  reload(tab)
  expect notices(tab, "Some saved work was dropped") == 1
  expect listed(tab)[..2] == ["First step 2 2", "Counterweight 3 –"]
  expect figures(tab).books == "3 of 5"
  reload(tab)
  expect notices(tab, "") == 0 and figures(tab).best == "–"
}

test "each kind of damage drops just what's damaged" {
  set_time_limit(480s)
  tab = open_room()
  damages = [
    ("counterweight/tower", saved_par[..50]),
    ("counterweight/tower", "\{}"),
    ("counterweight/tower", saved_par.replace(`"book":2`, `"book":1`)),
    ("counterweight/tower", saved_par.replace("132", "9223372036854775807")),
    ("counterweight/best", saved_par.replace("132", "100")),
    ("counterweight/best", `{"moves":[]}`),
    ("first_step/best", saved_par),
    ("open", "no_such_puzzle"),
  ]

  for (name, text) in damages {
    for part in ["tower", "best"] { tab.store(:local, "puzzles/counterweight/{part}", saved_par) }
    tab.store(:local, "puzzles/open", "counterweight")
    tab.store(:local, "puzzles/{name}", text)
    reload(tab)
    expect notices(tab, "Some saved work was dropped") == 1
    expect tab.stored(:local, "puzzles/{name}") is none
    if name == "open" { choose(tab, "Counterweight") }
    expect figures(tab).books == (if name == "counterweight/tower" { "0 of 5" } else { "3 of 5" })
    expect figures(tab).best == (if name == "counterweight/best" { "–" } else { "3" })
  }
}

test "if the browser can't save, I'm told once and play on, and it's saved once there's room" {
  set_time_limit(480s)
  tab = open_with(:first_step, first_step_at_par[..1])
  expect notices(tab, "") == 0
  tab.set_storage_full(true)
  _ = place_in(tab, :first_step, 1, 48, 60)
  expect notices(tab, "This browser can't save") == 1
  for title in ["Counterweight", "First step"] { choose(tab, title) }
  expect figures(tab) == Readout { books: "2 of 3", tightest: "13.5 mm", par: "2", best: "2" }
    and notices(tab, "") == 1

  tab.set_storage_full(false)
  choose(tab, "Relay")
  reload(tab)
  choose(tab, "First step")
  expect figures(tab) == Readout { books: "2 of 3", tightest: "13.5 mm", par: "2", best: "2" }
}

test "a tower that couldn't be saved gives way to one that another tab has saved since" {
  set_time_limit(480s)
  tab = open_room()
  choose(tab, "Counterweight")
  tab.set_storage_full(true)
  build_in(tab, :counterweight, counterweight_at_par[..1])
  tab.set_storage_full(false)
  tab.store(:local, "puzzles/counterweight/tower", saved_par)
  for title in ["Relay", "Counterweight"] { choose(tab, title) }
  expect figures(tab).books == "3 of 5"
}
