import test_tabs { BrowserTab, becomes_true, css, open_tab, wait }

import ./balance { Balance }
import ./book { Placement }
import ./flight { Spot }
import ./looking { brightness, first_world, is_wood, middle_of, seen_at, shows_book, skip }
import ./titles { title }
import ./visiting {
  Readout, caption, click_at, figure_names, figures, hold, on_cart, open_room, point_at,
}
import ./world { World }

with test_tabs

test "the table ends at its edge, beside a cart of books and under a night sky" {
  set_time_limit(480s)
  tab = open_room(is_drawn: true)
  expect is_wood(seen_at(tab, -10, -20)) and not is_wood(seen_at(tab, 10, -20))
  expect not is_wood(seen_at(tab, -10, 10))
  expect is_wood(seen_at(tab, 900, -605))
  expect seen_at(tab, 15, -552).r > 2 * seen_at(tab, 15, -552).g
  expect seen_at(tab, -660, 700).b > seen_at(tab, -660, 700).r + 20
}

test "a browser with no GPU is told so" {
  expect open_tab("/").is_visible("This page needs WebGPU.")
}

test "the first tower grows by itself, and each of its books is drawn in its own color" {
  set_time_limit(480s)
  tab = open_room(is_drawn: true)
  placed = first_world().builder.tower.placed
  expect not shows_book(tab, placed[0])

  // On a coarser screen, a title is blurred over the whole width of the thinnest spines.
  tab.resize(640, 440, pixel_ratio: 2.0)
  skip(tab, 29s)
  for book in placed { expect shows_book(tab, book) }
  expect caption(tab) == "The lamp is reached. Point somewhere else to grow a branch."
  reach = "{(placed.map(book => book.right()).max() else 0).with_commas()} mm"
  expect figure_names(tab) == ["overhang", "record", "books", "tightest"]
  shown = figures(tab)
  expect shown.overhang == reach and shown.record == reach and shown.books == "{placed.size} of 48"

  tab.click("Start over")
  expect caption(tab) == "Shelving the books for a fresh start…"
  skip(tab, 2500ms)
  expect figures(tab)
      == Readout { overhang: "0 mm", record: reach, books: "0 of 48", tightest: "–" }
    and not shows_book(tab, placed[0])
}

test "the lamp goes where the air is clicked" {
  set_time_limit(480s)
  tab = open_room(is_drawn: true)
  expect brightness(seen_at(tab, 600, 400)) < 300
  click_at(tab, 600, 400)
  skip(tab, 1s)
  expect brightness(seen_at(tab, 600, 400)) > 650 and brightness(seen_at(tab, 1380, 760)) < 300
}

test "a book casts a shadow away from the lamp" {
  set_time_limit(480s)
  tab = open_room(is_drawn: true)
  point_at(tab, 900, 90)
  tab.pointer_down()
  skip(tab, 1s)

  // These are equally far from the lamp, and the cart's tallest books are in the way of the first.
  expect seen_at(tab, 690, -230).r + 25 < seen_at(tab, 1110, -230).r
}

test "the tightest balance points glow, and the easiest doesn't" {
  set_time_limit(480s)
  tab = open_room(is_drawn: true)
  skip(tab, 29s)
  tower = first_world().builder.tower
  points = List
    .filled_by(tower.placed.size, level => Balance.at(tower, level))
    .sorted_by(point => point.margin().to_int_clamped())
  glows = points.map(point => seen_at(tab, point.center().to_int_clamped(), point.support.y))
  expect glows[..3].all(color => brightness(color) > 700)
  expect brightness(glows[glows.size - 1]) < 600
}

test "the plan is sketched before it's built" {
  set_time_limit(480s)
  tab = open_room(is_drawn: true)
  far_back = first_world().builder.tower.placed.min_by(placed => placed.x) else panic("no books")
  bare = middle_of(tab, far_back)
  skip(tab, 3700ms)
  expect brightness(middle_of(tab, far_back)) > brightness(bare) + 12
}

test "when the builder stops, the limiting book and the refused one are marked in red" {
  set_time_limit(480s)
  tab = open_room(is_drawn: true)
  click_at(tab, 1900, 500)
  skip(tab, 70s)
  builder = first_world(shading.vec2(1900, 500)).builder
  :stopped(limit) = builder.phase else panic("the lamp should be too far")
  :tips(refused) = limit.cause else panic("some book should tip")
  limiting = builder.tower.placed[limit.level]
  expect seen_at(tab, limiting.right() + 8, limiting.bottom + 8).r > 150
  expect middle_of(tab, refused).r > middle_of(tab, refused).g + 40
  names = "“{title(:assorted, refused.book.id)}” would tip “{title(:assorted, limiting.book.id)}”"
  gap = builder.goal.gap(builder.tower.placed) else panic("no books")
  expect caption(tab) == "Stopped {gap} mm short. {names}."
}

test "a spine has its title on it" {
  set_time_limit(480s)
  tab = open_room(is_drawn: true)
  books = World(1).builder.books
  at = Spot.on_cart(books, 6).at

  // Gilt has far more green in it than this book's purple cloth has.
  greens = List.filled_by(
    12,
    k => seen_at(tab, at.x.to_int_clamped() + 14, at.y.to_int_clamped() + 5 * k - 30).g,
  )
  expect greens.any(
    green => green > seen_at(tab, at.x.to_int_clamped() + 14, at.y.to_int_clamped() + 80).g + 30
  )
}

test "the work can be paused and hurried, and given another cart" {
  set_time_limit(480s)
  tab = open_room(is_drawn: true)
  expect caption(tab) == "Working out the balance…"
  tab.click("Pause")
  skip(tab, 10s)
  expect caption(tab).starts_with("Paused.") and figures(tab).books == "0 of 48"
  tab.click("Hurry")
  tab.set_gpu_drawing(false)
  expect becomes_true(5s, () => caption(tab).starts_with("Reaching farther with “"))
  expect becomes_true(5s, () => caption(tab).starts_with("Building up with “"))
  expect becomes_true(5s, () => caption(tab).starts_with("Weighting the back with “"))
  expect becomes_true(8s, () => caption(tab).starts_with("The lamp is reached."))

  tab.type("Cart", "Encyclopedia")
  expect figures(tab)
    == Readout { overhang: "0 mm", record: "0 mm", books: "0 of 48", tightest: "–" }
  expect becomes_true(6s, () => caption(tab).starts_with("Reaching farther with “Volume "))
}

test "the tower outlasts the loss of the GPU" {
  set_time_limit(480s)
  tab = open_room(is_drawn: true)
  skip(tab, 8s)
  tab.lose_gpu(missing_for: 1s)
  skip(tab, 2500ms)
  expect shows_book(tab, first_world().builder.tower.placed[0])
}

test "pale moths circle the lamp" {
  set_time_limit(480s)
  tab = open_room(is_drawn: true)
  tab.click("Pause")
  skip(tab, 4s)
  var twin = World(1)
  twin.toggle(:paused)

  // The page may be a frame or two behind its twin, so any of these moments will do.
  var most_found = 0
  for frame in 0..46 {
    twin.step(0.1)
    if frame < 41 { continue }
    found = twin.animation.moths.count(
      moth => seen_at(tab, moth.at.x.to_int_clamped(), moth.at.y.to_int_clamped()).g > 135
    )
    most_found = max(most_found, found)
  }

  expect most_found == 16
}

test "pointing at a book shows what it carries, and where that weight falls" {
  set_time_limit(480s)
  tab = open_room(is_drawn: true)
  skip(tab, 29s)
  placed = first_world().builder.tower.placed
  weight = placed.sum(part => Int(part.book.weight))
  x = F64(placed.sum(part => part.book.weight * part.x)) / F64(weight)
  y = placed.sum(part => part.book.weight * (part.bottom + part.top())) / (2 * weight)
  on_cart = seen_at(tab, 15, -552)

  click_at(tab, placed[0].x, 10)
  wait(200ms)
  name = title(:assorted, placed[0].book.id)
  expect caption(tab)
    == "“{name}”, with the {placed.size - 1} books it carries, "
      + "weighs {weight.with_commas()} g, and is {(-x).to_fixed(1)} mm from tipping."
  expect brightness(seen_at(tab, x.to_int_clamped() + 8, y + 8)) > 700
  expect brightness(seen_at(tab, x.to_int_clamped() - 8, y + 8)) < 200
  expect seen_at(tab, -60, -1).g > seen_at(tab, -60, -1).r + 50
  expect seen_at(tab, 15, -552).r < on_cart.r - 40

  // A click on a book leaves the lamp where it was.
  expect brightness(seen_at(tab, 1380, 760)) > 650
}

// Picks a book off the first cart, once the caption has named it, and holds it at a place.
fn pick_up(tab: BrowserTab, id: Size, x: Int, y: Int) {
  from = on_cart(World(1).builder.books, id)
  point_at(tab, from.0, from.1)
  expect caption(tab).starts_with("“{title(:assorted, id)}” weighs ")
  hold(tab, from, (x, y))
  wait(200ms)
}

test "a person can place a book by hand, but not one that would tip the tower" {
  set_time_limit(480s)
  tab = open_room(is_drawn: true)
  tab.click("Pause")
  pick_up(tab, 0, -20, 60)
  expect caption(tab) == "“War and Poise” would balance there."
  expect seen_at(tab, -20, 15).g > seen_at(tab, -20, 15).r
  tab.pointer_up()
  wait(200ms)
  book = World(1).builder.books[0]
  expect shows_book(tab, Placement { book, pose: :flat, x: -20, bottom: 0, on: none })
  expect figures(tab).books == "1 of 48" and figures(tab).tightest == "20.0 mm"

  // It's drawn at its true size, so its red cloth ends at its top right corner.
  (right, top) = (book.length / 2 - 20, book.thickness)
  expect seen_at(tab, right - 6, top - 6).r > 70
  expect seen_at(tab, right + 8, top - 6).r < 70 and seen_at(tab, right - 6, top + 8).r < 70

  pick_up(tab, 6, 60, 90)
  expect caption(tab) == "“The Iliad Tilts” would tip “War and Poise”."
  tab.pointer_up()
  expect figures(tab).books == "1 of 48"
}

test "a book that's held in the globe is marked in red, and isn't placed" {
  set_time_limit(480s)
  tab = open_room(is_drawn: true)
  tab.click("Pause")
  click_at(tab, -150, 90)
  skip(tab, 1s)
  pick_up(tab, 0, -20, 60)
  expect caption(tab) == "The lamp is in the way of “War and Poise”."
  expect seen_at(tab, -20, 15).r > seen_at(tab, -20, 15).g + 40
  tab.pointer_up()
  expect figures(tab).books == "0 of 48"
}

test "the lamp stays put for a click on the cart, or one that would hang it in a book" {
  set_time_limit(480s)
  tab = open_room(is_drawn: true)
  tab.click("Pause")
  click_at(tab, 900, -605)
  click_at(tab, 500, -1)
  expect tab.attribute("Let the lamp wander", "aria-pressed") == "true"
  pick_up(tab, 0, -20, 60)
  tab.pointer_up()
  click_at(tab, -20, 100)
  skip(tab, 1s)
  expect caption(tab) == "There's no room for the lamp there."
  expect brightness(seen_at(tab, 1380, 760)) > 650
  click_at(tab, 500, 0)
  skip(tab, 1s)
  expect brightness(seen_at(tab, 500, 90)) > 650 and caption(tab).starts_with("Paused.")
}

test "a pinch zooms in on what's between the fingers, and leaves the lamp alone" {
  set_time_limit(480s)
  tab = open_room(is_drawn: true)
  tab.click("Pause")
  skip(tab, 1s)

  // The lamp is at (466, 108), so doubling the scale about (426, 148) takes it to (506, 68).
  tab.finger_down(css("canvas"), 396.0, 148.0, finger: 1)
  tab.finger_down(css("canvas"), 456.0, 148.0, finger: 2)
  tab.finger_move(css("canvas"), 366.0, 148.0, finger: 1)
  tab.finger_move(css("canvas"), 486.0, 148.0, finger: 2)
  tab.finger_up(finger: 1)
  tab.finger_up(finger: 2)
  skip(tab, 1s)
  expect brightness(tab.color_at(css("canvas"), 506.0, 68.0)) > 650
}

test "the keys move the lamp and pause the work, and the help lists them" {
  set_time_limit(480s)
  tab = open_room(is_drawn: true)
  for key in ["p", "left", "left", "left", "right", "down", "down", "down", "up"] { tab.press(key) }
  skip(tab, 1s)
  expect brightness(seen_at(tab, 1180, 560)) > 650 and caption(tab).starts_with("Paused.")
  expect tab.attribute("Let the lamp wander", "aria-pressed") == "false"
  tab.click("Help")
  expect tab.is_visible("Lamp left")
  tab.click("Close")
  expect not tab.is_visible("Lamp left")
}

test "the keys move the lamp after a cart is picked, and choose carts after a tab to the menu" {
  set_time_limit(480s)
  tab = open_room(is_drawn: true)
  tab.click("Let the lamp wander")

  // No pointer of a test's can reach the browser's own list, but this picks from it with no key.
  tab.type("Cart", "Bricks and feathers")
  tab.press("down")
  expect tab.value("Cart") == "extremes"
  skip(tab, 1s)
  expect brightness(seen_at(tab, 1380, 660)) > 650 and brightness(seen_at(tab, 1380, 760)) < 650

  tab.press("tab")
  expect tab.is_focused("Cart")
  tab.press("down")
  expect tab.value("Cart") == "encyclopedia"
  tab.press("up")
  expect tab.value("Cart") == "extremes"
  skip(tab, 1s)
  expect brightness(seen_at(tab, 1380, 660)) > 650

  // A click on the room takes the keys back, even one that does nothing else.
  click_at(tab, 2100, -300)
  tab.press("down")
  expect tab.value("Cart") == "extremes"
}

test "a ginger cat sleeps under the table" {
  set_time_limit(480s)
  fur = seen_at(open_room(is_drawn: true), -480, -630)
  expect fur.r > 120 and fur.r > fur.g > fur.b
}
