// Stretches of play on the page, in which the pointer, the keys, the caption and saving all meet.
import test_tabs { BrowserTab, becomes_true, css, wait }
import ./looking { brightness, seen_at, skip }
import ./places { cart, counterweight_at_par, first_step_at_par }
import ./visiting {
  build_in, caption, choose, click_at, drag, figures, hold, is_on, open_encyclopedia, open_room,
  open_with, place_in, place_volumes, point_at, reload,
}

with test_tabs

test "a millimeter decides whether a book would tip the one below" {
  set_time_limit(480s)
  tab = open_room()
  choose(tab, "Featherweight")
  expect place_in(tab, :featherweight, 2, -1, 24) == "“The Lean Years” would balance there."
  expect place_in(tab, :featherweight, 3, 33, 59) == "“Jane Air” would tip “The Lean Years”."
  wait(1s)
  _ = place_in(tab, :featherweight, 3, 32, 59)
  expect figures(tab).books == "2 of 5" and figures(tab).tightest == "< 0.1 mm"
}

// Free play is paused, with one volume lying on another.
fn open_with_two_volumes() -> BrowserTab {
  tab = open_encyclopedia()
  place_volumes(tab, first_step_at_par)
  tab
}

test "pointing at the cart ends the lamp's refusal at once, but not a book's" {
  set_time_limit(480s)
  stays = "“Volume 1” has to stay, since it has a book on it."
  weight = "“Volume 4” weighs 1,440 g. Drag it up to place it yourself."
  tab = open_with_two_volumes()
  drag(tab, (-75, 20), cart)
  expect caption(tab) == stays
  click_at(tab, 48, 120)
  expect caption(tab) == "There's no room for the lamp there."
  point_at(tab, 150, -500)
  expect caption(tab) == weight

  drag(tab, (-75, 20), cart)
  point_at(tab, 150, -500)
  expect caption(tab) == stays
  wait(5s)
  expect caption(tab) == weight
}

test "the record outlasts Undo and taking a book out" {
  set_time_limit(480s)
  tab = open_with_two_volumes()
  wait(200ms)
  expect figures(tab).overhang == "198 mm" and figures(tab).record == "198 mm"
  tab.press("u")
  wait(200ms)
  expect figures(tab).overhang == "75 mm" and figures(tab).record == "198 mm"
  drag(tab, (-75, 20), cart)
  wait(200ms)
  expect figures(tab).overhang == "0 mm" and figures(tab).record == "198 mm"
}

test "a touch that the browser cancels neither places a book nor takes one out" {
  set_time_limit(480s)
  tab = open_room(has_touch_screen: true)
  choose(tab, "Counterweight")
  build_in(tab, :counterweight, counterweight_at_par[..1])
  hold(tab, cart, counterweight_at_par[1], puzzle: :counterweight, device: :finger)
  expect caption(tab) == "“Volume 2” would balance there."
  tab.cancel_touch()
  expect figures(tab).books == "1 of 5" and caption(tab) == "You're 153 mm short."

  wait(1s)
  for id in 1..3 {
    _ = place_in(tab, :counterweight, id, counterweight_at_par[id].0, counterweight_at_par[id].1)
  }

  hold(tab, counterweight_at_par[2], cart, puzzle: :counterweight, device: :finger)
  expect caption(tab) == "Let go to send “Volume 3” back to the cart."
  tab.cancel_touch()
  expect figures(tab).books == "3 of 5"
  reload(tab)
  expect figures(tab).books == "3 of 5"
}

test "a dialog keeps the keys from the tower, until the loss of the GPU closes it" {
  set_time_limit(480s)
  tab = open_with(:counterweight, counterweight_at_par)
  tab.click("Puzzles")
  for key in ["u", "r"] { tab.press(key) }
  tab.click("Close")
  tab.click("Help")
  for key in ["u", "r"] { tab.press(key) }
  wait(1s)
  expect figures(tab).books == "3 of 5"

  tab.lose_gpu()
  expect becomes_true(3s, () => tab.is_visible("This page needs WebGPU."))
  expect becomes_true(5s, () => not tab.is_visible("This page needs WebGPU."))
  expect tab.count(css("dialog")) == 0
  tab.press("u")
  expect figures(tab).books == "2 of 5"
}

fn paces_on(tab: BrowserTab) -> List<Str> { ["Pause", "Hurry"].filter(pace => is_on(tab, pace)) }

test "Pause ends Hurry, and a puzzle has a pace of its own, which Show me shares" {
  set_time_limit(480s)
  tab = open_room()
  for key in ["h", "p"] { tab.press(key) }
  expect paces_on(tab) == ["Pause"]
  tab.press("p")
  expect paces_on(tab).is_empty()
  tab.press("h")
  choose(tab, "First step")
  expect paces_on(tab).is_empty()

  tab.press("p")
  tab.click("Show me")
  wait(3s)
  expect figures(tab).books == "0 of 3" and caption(tab) == "Paused."
  tab.click("Back to mine")
  expect paces_on(tab) == ["Pause"]
  choose(tab, "Free play")
  expect paces_on(tab) == ["Hurry"]
}

test "a book from the cart stays in hand through Start over, and then goes on the empty table" {
  set_time_limit(480s)
  tab = open_with(:first_step, [(-75, 20)])
  hold(tab, cart, (48, 60), puzzle: :first_step)
  tab.press("r")
  wait(1s)
  expect figures(tab).books == "0 of 3" and caption(tab) == "“Volume 2” would balance there."
  tab.pointer_up()
  expect figures(tab).books == "1 of 3"
    and figures(tab).tightest == "1.0 mm"
    and caption(tab) == "You're 72 mm short."
  reload(tab)
  expect figures(tab).books == "1 of 3" and figures(tab).tightest == "1.0 mm"
}

test "a right click leaves the lamp alone" {
  set_time_limit(480s)
  tab = open_room()
  tab.right_click(css("canvas"))
  skip(tab, 1s)
  expect is_on(tab, "Let the lamp wander") and brightness(seen_at(tab, 1380, 760)) > 650
}

// What the pointer finds at points across the cart, which depends on the view.
fn browse(tab: BrowserTab) -> List<Text> {
  List.filled_by(30, step => {
    point_at(tab, 15 + 50 * step, -552)
    caption(tab)
  })
}

test "the wheel zooms out no farther than free play's opening view" {
  set_time_limit(480s)
  tab = open_room()
  tab.click("Pause")
  opening = browse(tab)
  tab.scroll_by(css("canvas"), 0.0, 300.0)
  expect browse(tab) == opening
  tab.scroll_by(css("canvas"), 0.0, -300.0)
  expect browse(tab) != opening
  for _ in 0..3 { tab.scroll_by(css("canvas"), 0.0, 300.0) }
  expect browse(tab) == opening
}

test "the README's example runs as shown" {
  set_time_limit(480s)
  tab = open_room()
  tab.set_frame_rate(60)
  tab.press("w")
  wait(30s)
  expect figures(tab).books == "24 of 48" and caption(tab).starts_with("The lamp is reached.")

  tab.set_frame_rate(10)
  click_at(tab, -600, 900)
  expect becomes_true(30s, () => {
    expect not caption(tab).starts_with("Shelving")
    caption(tab).starts_with("The lamp is reached.")
  })

  for _ in 0..30 { tab.press("right") }
  expect becomes_true(10s, () => caption(tab).starts_with("Shelving"))
  wait(70s)
  expect caption(tab).starts_with("Stopped ")
}
