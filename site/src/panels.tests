import test_tabs { BrowserTab, wait }
import ./commands
import ./looking { caption, open_room }

with test_tabs

// What a person may do at the Cart menu with a pointer. Only the first two change the cart. A
// test's pointer can't reach the browser's own list, so Enter stands for a click on one of its
// rows.
type Visit = pick_another | open_and_pick_another | pick_the_same | close_again | tab_in_first

fn use_menu(tab: BrowserTab, visit: Visit) {
  is_first = tab.value("Cart") == "assorted"
  match visit {
    :pick_another => tab.type("Cart", if is_first { "Bricks and feathers" } else { "Assorted" })
    :open_and_pick_another => {
      tab.click("Cart")
      for key in [if is_first { "down" } else { "up" }, "enter"] { tab.press(key) }
    }
    :pick_the_same => {
      tab.click("Cart")
      tab.press("enter")
    }
    :close_again => for _ in 0..2 { tab.click("Cart") }
    :tab_in_first => {
      tab.press_in("Cart", "x")
      for _ in 0..2 { tab.click("Cart") }
    }
  }
}

fn is_on(tab: BrowserTab, label: Str) -> Bool { tab.attribute(label, "aria-pressed") == "true" }

test "however a pointer has used the Cart menu, each key does what Help lists" {
  set_time_limit(480s)
  tab = open_room()
  tab.set_gpu_drawing(false)
  for visit in Visit.all {
    for command in commands.all {
      if not is_on(tab, "Let the lamp wander") { tab.click("Let the lamp wander") }
      use_menu(tab, visit)
      cart = tab.value("Cart")
      tab.press(command.keys)
      expect tab.value("Cart") == cart
      expect match command.id {
        :left | :right | :up | :down | :wander => not is_on(tab, "Let the lamp wander")
        :pause => is_on(tab, "Pause")
        :hurry => is_on(tab, "Hurry")
        :start_over => caption(tab).starts_with("Shelving")
      }

      wait(200ms)
    }
  }
}

test "however a pointer has used the Cart menu, a stray key hands over no other cart" {
  set_time_limit(480s)
  tab = open_room()
  tab.set_gpu_drawing(false)
  for visit in Visit.all {
    for key in ["e", "end", "home", "pagedown", "pageup"] {
      use_menu(tab, visit)
      cart = tab.value("Cart")
      tab.press(key)
      expect tab.value("Cart") == cart
    }
  }
}
