import shading
import ./book { Placement }
import ./handling { press_book, run_until }

test "each cause of a stop names the limiting book, and any that was refused" {
  var room = World(1)
  run_until(edit room, now => now.builder.tower.placed.size == 3)
  placed = room.builder.tower.placed
  next = Placement { ..placed[2], book: room.builder.spare()[0] }
  limiting = "“{title(:assorted, placed[1].book.id)}”"
  refused = "“{title(:assorted, next.book.id)}”"
  expect objection(room, Limit { level: 1, cause: :tips(next) })
    == "{refused} would tip {limiting}."
  expect objection(room, Limit { level: 1, cause: :blocks(next) })
    == "{limiting} is in the way of {refused}."
  expect objection(room, Limit { level: 1, cause: :too_short })
    == "No spare book gets nearer than {limiting}."
  expect objection(room, Limit { level: 1, cause: :cart_empty })
    == "The cart is empty, and the arm ends at {limiting}."
}

test "nobody is invited to build on a tower that's being shelved" {
  var room = World(1)
  run_until(edit room, now => now.builder.tower.placed.size == 3)
  room.toggle(:paused)
  room.start_over()
  expect caption(room) == "Shelving the books for a fresh start…"
  press_book(edit room, 0)
  room.drag(shading.vec2(-300, 20))
  expect room.pointer.grip is :held(_, :cart)
    and caption(room) == "Shelving the books for a fresh start…"
  for _ in 0..5 { room.step(0.1) }
  room.call_off()
  expect caption(room) == "Paused. Drag books from the cart to build by hand."
}

test "a count is under, at or over par" {
  expect [7, 9, 10].map(count => against(count, 9)) == ["2 under par", "at par", "1 over par"]
}
