import ./book { Placement }
import ./world { run_until }

test "each cause of a stop names the limiting book, and any that was refused" {
  var room = World(1)
  run_until(edit room, now => now.builder.tower.placed.size == 3)
  placed = room.builder.tower.placed
  next = Placement { ..placed[2], book: room.builder.spare()[0] }
  limiting = "“{title(:assorted, placed[1].book.id)}”"
  refused = "“{title(:assorted, next.book.id)}”"
  expect objection(room, Limit { level: 1, cause: :tips(next) })
    == "{refused} would tip {limiting}."
  expect objection(room, Limit { level: 1, cause: :blocks(next) })
    == "{limiting} is in the way of {refused}."
  expect objection(room, Limit { level: 1, cause: :too_short })
    == "No spare book gets nearer, and {limiting} limits the arm."
  expect objection(room, Limit { level: 1, cause: :cart_empty })
    == "The cart is empty, and {limiting} limits the arm."
}
