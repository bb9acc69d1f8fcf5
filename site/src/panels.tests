import test_tabs { BrowserTab, wait }
import ./commands
import ./visiting { can_undo, caption, drag, figures, is_on, open_room }

with test_tabs

// What a person may do at the Cart menu with a pointer. Only the first two change the cart. A
// test's pointer can't reach the browser's own list, so Enter stands for a click on one of its
// rows.
type Visit = pick_another | open_and_pick_another | pick_the_same | close_again | tab_in_first

fn use_menu(tab: BrowserTab, visit: Visit) {
  is_first = tab.value("Cart") == "assorted"
  match visit {
    :pick_another => tab.type("Cart", if is_first { "Bricks and feathers" } else { "Assorted" })
    :open_and_pick_another => {
      tab.click("Cart")
      for key in [if is_first { "down" } else { "up" }, "enter"] { tab.press(key) }
    }
    :pick_the_same => {
      tab.click("Cart")
      tab.press("enter")
    }
    :close_again => for _ in 0..2 { tab.click("Cart") }
    :tab_in_first => {
      tab.press_in("Cart", "x")
      for _ in 0..2 { tab.click("Cart") }
    }
  }
}

// Lays the first book of any cart on an empty table, and leaves the page unpaused.
fn lay_a_book(tab: BrowserTab) {
  if not is_on(tab, "Pause") { tab.click("Pause") }
  tab.click("Start over")
  wait(1s)
  drag(tab, (15, -552), (-300, 20))
  tab.click("Pause")
  expect can_undo(tab)
}

test "the Undo button takes back a person's book, and is dimmed when there's none" {
  set_time_limit(480s)
  tab = open_room()
  expect not can_undo(tab)
  lay_a_book(tab)
  tab.click("Undo")
  expect not can_undo(tab) and is_on(tab, "Pause") and figures(tab).books == "0 of 48"
}

test "however a pointer has used the Cart menu, each key does what Help lists" {
  set_time_limit(480s)
  tab = open_room()
  for visit in Visit.all {
    for command in commands.all {
      if command.id == :undo { lay_a_book(tab) }
      if not is_on(tab, "Let the lamp wander") { tab.click("Let the lamp wander") }
      use_menu(tab, visit)
      cart = tab.value("Cart")
      tab.press(command.keys)
      expect tab.value("Cart") == cart
      expect match command.id {
        :left | :right | :up | :down | :wander => not is_on(tab, "Let the lamp wander")
        :pause => is_on(tab, "Pause")
        :hurry => is_on(tab, "Hurry")
        :undo => not can_undo(tab)
        :start_over => caption(tab).starts_with("Shelving")
      }

      // Undo pauses too, which the next P would end.
      if command.id == :undo and is_on(tab, "Pause") { tab.click("Pause") }
      wait(200ms)
    }
  }
}

test "however a pointer has used the Cart menu, a stray key hands over no other cart" {
  set_time_limit(480s)
  tab = open_room()
  for visit in Visit.all {
    for key in ["e", "end", "home", "pagedown", "pageup"] {
      use_menu(tab, visit)
      cart = tab.value("Cart")
      tab.press(key)
      expect tab.value("Cart") == cart
    }
  }
}
