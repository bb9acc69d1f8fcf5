# Books Over the Edge

Hang a lamp somewhere beyond a table's edge, and a crew of moths builds a tower of books toward it,
adding counterweights before each daring reach. A bead under each book marks the center of the
weight above, and glows as it nears the brink. If the lamp is too far, the builder stops and marks
the limiting book in red. That's free play. There are also eight puzzles to solve by hand.

It's written in Stet, and needs a browser that has WebGPU. While the page says so, whether the GPU
was lost or never there, no key, pointer or finger changes anything. A drag that's under way is
called off. When the picture returns, you go on where you were.

    stet run      # serves it at http://127.0.0.1:8080
    stet test     # runs the tests, some of them in Chromium
    stet prove    # proves the claims

## Free play

- **Click or drag in the air** to move the lamp, or use the arrow keys. The tower grows a branch
  toward it. If the builder finds no branch that reaches, it shelves its books and starts afresh.
  A press that begins below the table's top, to the nearest millimeter, does nothing unless it's on
  a book.
- **The lamp hangs only where there's room,** though it may pass over books on its way, and books
  that are being shelved don't count. A click or a drag that would hang it in a book changes
  nothing. The caption says so for four seconds, or until you do something else with the lamp or the
  books. An arrow key goes on in steps of 100 mm to the first free place, and does nothing if the
  room ends before one.
- **Point at a book** to see what it carries, and where that weight falls. Scroll or pinch to zoom.
- **Drag a book from the cart** to place it yourself, under the same rules as the builder. A place
  that's refused is outlined in red, and the caption gives one reason: the tower's if it has one,
  then the ceiling, and then the lamp. Only one book may rest on the table, and the caption says so
  if a book is offered no place where an empty table would have offered it one. Pause to build
  alone. The builder never shelves your books, or any that were there before them. It builds on from
  them, and stops if it can't reach.
- **Only a drag places a book,** and it can take one out of the air too. A click or a tap on a spare
  book, whether it's on the cart, carried or flying home, leaves the tower, the lamp, the moths'
  plan, wandering and the pace as they were. The moths don't set a book down while it's pressed.
- **Drag a book of yours back to the cart,** even if it isn't your newest. Letting go anywhere below
  the table's top sends it to its place there, and pauses as Undo does. Until then it counts as in
  the tower, and the moths wait. Letting go anywhere else, a pinch or Start over puts it back, and a
  click only inspects. Undo doesn't bring it back, and goes on with your newest book that remains.
- **A book that can't be taken stays,** and the caption gives one reason while you drag, and for
  four seconds after: Show me, shelving, that the moths placed it, that a book is on it, or that the
  tower needs its weight. The tower needs it if it would tip without it, now or as later books are
  undone or shelved. So you can take a book out just when the rest could have been placed without
  it, in the same order.
- **Undo,** by its button or U, sends your newest book back to the cart, with any that the moths
  placed after it, and pauses. It does nothing, not even pause, if no book is yours, you're holding
  something, or books are being shelved.
- **The moths may shelve their books that came after your last remaining one,** or all of them if
  none is yours. They do so only when they find no way to reach the lamp, and at least one of those
  books was placed before the lamp last moved. They then shelve all of those books, even any that
  they placed for the present lamp. So after Undo, or after you take a book out, they may shelve
  books that they couldn't before. A wandering lamp also has them shelve, to begin a new tower.
- **Start over** to clear the table. Shelving goes on even in a pause, and no book can be placed
  until it's done.
- **Hand over another cart:** assorted books, bricks and feathers, or 48 identical volumes. After
  a pointer has used the Cart menu, the keys do what Help lists. Tab to it to choose with the keys.
- **Just watch.** Until you hang the lamp or place a book, the lamp wanders by itself, to free
  places only.

The lamp hangs from 90 to 1,200 mm above the table's top, since a tower only grows upward. It's
reached when a book is within 14 mm of its globe. A book lies flat or stands on end. None of it may
be less than 58 mm from the lamp's middle, which is in the globe, or above the ceiling at 1,280 mm.

## Puzzles

**Puzzles** lists eight, each with a fixed lamp and cart, and leads back to free play, which stands
still while you're away. Par is the number of books in the page's own solution, which needn't be the
fewest possible.

- **You place every book,** under the rules above, paused or not. The moths place none, and nothing
  moves the lamp. Neither Undo nor taking a book out pauses. The view opens fitted to the puzzle,
  and zooms out to the whole table.
- **Reaching the lamp solves it.** Your best is the fewest books with which you've reached it, and
  Undo and Start over leave that alone. You can go on building, or take books out, and a tower that
  still reaches counts. Under, at or over par goes by the books that are in the tower now.
- **Show me** sets your tower aside while the moths build the solution, obeying Pause and Hurry. You
  can inspect books, but not place or take one, undo or start over, and it never counts as solving.
  **Back to mine** restores your tower.

**The browser keeps** each puzzle's tower, its best with the tower that earned it, and which puzzle
is open. A reload during Show me gives your own tower.

- Of two tabs, the better best is kept, the tower that was changed last, and the puzzle that was
  opened or played last. A tower doesn't change under your hands: another tab's shows when you next open that
  puzzle.
- As the page opens, it builds each saved tower again, book by book. One that's damaged or breaks a
  rule is dropped, as is a best that doesn't reach its lamp, and the page says so once. A dropped
  best comes back only when you next change a tower so that it reaches.
- If the browser can't save, the page says so, and keeps your work until a reload. It tries again
  at each change.

## Limits

- "No safe placement" means no single book that gets nearer. The builder doesn't try every pair, so
  it may stop where a counterweight and then a reach would get nearer.
- A counterweight that a later book needed when it was placed has to stay while that book does, even
  if a newer counterweight would hold the tower up.
- When the GPU is lost, the page waits two seconds before it looks for one again, and only then says
  that it needs WebGPU. Until then the figures and the controls show, and input still works.
- A puzzle's view fits between the figures and the controls only at the usual text size. At 390 by
  664 pixels, with a font size of 24, Relay's figures lie over its lamp.
- The keyboard can't place a book, take one out, inspect one or zoom.
- Free play isn't saved. A reload or another cart discards its tower without asking, and Start over
  can't be undone.
- A Cart menu that was opened by a key may keep the keys. A click on the room takes them back.

## The rules

Lengths are whole millimeters and weights are whole grams. [laws.stet](site/src/laws.stet) says what
it means for a tower to stand, and [tower.stet](site/src/tower.stet) checks every placement, whether
it's the builder's or yours. The builder is the code that plans for the moths.

The proofs are about the game's state. None covers what's drawn or written, or what the browser
stores. Nor do they cover which control a key or a button works, or where in the room your pointer
is. All of that is only tested. They also say nothing of a call that panics, as it would if its
numbers overflowed, or that never ends. They take the table's length from the code, and tests check
that to the millimeter.

**These are proved** of every tower:

- After every placement, the combined center of weight of each book and all that it carries is
  strictly inside the stretch where that book touches its support. That still holds as the tower is
  taken down.
- The first book rests on the table. Each later one rests on a single book, and touches no other
  that was there before it. No two overlap.
- No book is in the tower twice.
- Placed books never slide. Placing a book changes no other, and nor does taking one out.
- The tower can do without a book just when none is on it and the rest could have been placed
  without it, in the same order. Any other book stays, and the reason is true: a book is on it, or
  the named book would tip, at once or as the tower is taken down.
- The tower refuses a placement just when it would break one of those rules, or would leave less
  than 8 mm of air above or below a book that isn't its support. A refusal changes nothing, and its
  reason is true: the book has no seat, is already used, would tip the named book, or is too close
  to the named book, which is never its own support.
- A book's outline has its length and thickness, and its weight acts at its middle.

**These are proved** of the builder ([builder.stet](site/src/builder.stet) and
[limit.stet](site/src/limit.stet)):

- Each book in its tower is one of the cart's, with the same size and weight. Every book is in the
  tower or spare, and never both.
- Taking a book out doesn't change which of the others are yours.
- No book is placed in the globe or above the ceiling, by you or by it, and the globe is never in a
  book unless that book is being shelved. So a book in the globe never counts as reaching it.
- A place for the lamp is refused just when the globe would be in a book that's staying, and a
  refusal changes nothing. A wandering lamp never picks such a place.
- Each step that it plans is one that the tower accepts, outside the lamp and under the ceiling.
- It calls the lamp reached only if a book is within 14 mm of the globe, and never stops short if
  one is. Gaps are rounded down to whole millimeters.
- While it's stopped, no spare book can safely go nearer the lamp than the tower already is, either
  way up, at any millimeter of any support, outside the lamp and under the ceiling. That's about one
  more book. Several together, such as a counterweight and then a reach, might still get nearer.
- The reason for a stop is true. Either a spare book that would get nearer would tip the limiting
  book, or has it in the way. Or no spare book could get nearer from any support, and the limiting
  book is the one that's nearest the lamp.
- Wandering aside, it gives up a tower by itself only if the lamp has moved since the page opened or
  the cart was changed. That one of the books that it then shelves was placed before the lamp last
  moved is only tested, and so is when the lamp wanders.
- Hanging the lamp where it already is changes nothing. Once shelving has begun, nothing calls it
  off.

**These are proved** of play, at every control and every frame ([world.stet](site/src/world.stet)).
They don't cover opening a puzzle, Show me or Back to mine, which swap one tower for another.

- No placed book moves. Books leave the tower only by Undo, or when you take one out, or while the
  builder is shelving them, newest first, or all at once when you hand over another cart.
- Only Undo, Start over, another cart or taking it out removes a book that you placed. The same goes
  for the moths' books that came before one of yours, except that you can't take those out.
- Only a drag takes hold of a book. Pressing changes no tower, and nor does letting go with no book
  in hand, so a click or a tap never puts a book in the tower or takes one out. Telling a click from
  a drag is only tested.
- A drag takes the spare book that was pressed. It takes a pressed book of the tower just when
  that's yours, the tower can do without it, and no books are being shelved. If the book stays, the
  reason is true. While you hold it, the moths change nothing.
- Letting go of that book 1 mm or more below the table's top takes it out, and pauses in free play.
  That moves no other book, and never the lamp. Letting go at the table's top or above changes
  neither the tower nor the builder's work.
- Undo leaves just the books that came before your newest, and pauses in free play. It changes
  nothing if no book is yours, you're holding something, or books are being shelved.
- A press that begins 1 mm or more below the table's top never takes hold of the lamp.
- Letting go of the lamp hangs it if there's room. If there isn't, or if an arrow key doesn't move
  it, the tower and the builder's work stay as they were.
- A book that you take from the cart is a spare one. If a place is outlined for it, that place is
  refused just when it breaks a rule of the tower, or is in the globe or above the ceiling, and the
  reason is true. Letting go puts the book there unless it's refused, and otherwise changes neither
  the tower nor the lamp. Finding the place to outline is only tested.

**These are proved** of the puzzles ([puzzle.stet](site/src/puzzle.stet) and
[game.stet](site/src/game.stet)):

- Every puzzle can be solved in its par.
- Every tower, whether it's undone, shown or restored, keeps the rules above, with its own puzzle's
  books and lamp. A restored tower has each book just where the save says. That no sound save is
  dropped is only tested.
- Nothing moves a puzzle's lamp or changes its cart. As you play, your tower only grows when you let
  go of a book.
- A best is a tower of that puzzle's books that stands and reaches its lamp. While the page is open,
  it's never lost and never gets worse.
- When the page records a change to your tower, only that tower can become a new best. If it reaches
  the lamp, your best is then no worse than it.
- While the moths have the table for Show me, you can't take hold of anything, undo or start over,
  and nothing is recorded. Nor is anything in free play.
- Opening a puzzle, or Back to mine, gives the tower that the page has on record for it.
- Free play comes back with the same cart, lamp, tower, plan, longest overhang, pace and wandering.

So it's proved that a best keeps the rules, but not that you earned it, or that your towers are
kept. It's only tested that the page records each change, that this leaves the other puzzles' towers
alone, that Show me gives the table to the moths, and that a restored best is the one that was
saved. Any saved tower that keeps the rules counts as yours.

**This is checked as it runs:** the builder panics if it finds no first book to put on the table, as
it would with an empty cart. Free play's carts all have 48 books.

**These are only tested:**

- The builder finishes. It reaches lamps all over the room, puts off counterweights until a reach
  needs them, and branches when the lamp moves. Its search is random, so a stop doesn't mean that no
  other tower could reach.
- Which book a stop names, when several limit the tower. It's the highest one that the lightest book
  would tip, and one that's only in the way comes second. That's compared with a slow model, in
  [model.tests](site/src/model.tests), on random towers.
- An arrow key stops at the first free place, and a wandering lamp finds one. The caption and the
  outline show why a book or a place for the lamp is refused, and a refused book returns to the
  cart. The caption says when the table already has its book.
- Shelving doesn't wait for anything that you do. A press on a book finds a book and never moves the
  lamp, even if the book is in the air. After a click on a spare book, the moths go on as before.
- The keys do what Help lists after a pointer has used the Cart menu. A test's pointer can't reach
  the browser's own list, so the tests pick from it in other ways.
- A placed book is drawn where it was placed, unless you're holding it, while you and the builder
  take turns. Each kind of stop has its own sentence, and marks its limiting book.
- Which book of the tower a press finds, and telling a drag from a click or a pinch. What the
  caption says of a book that's held or has to stay, and that the moths may shelve again once yours
  is out.
- Each solution stays 3 mm or more from tipping, by the slow model, and still works if any one book
  is 3 mm out. Five would fall without their counterweights. The moths build each one book by book,
  and dragging its books to the same places solves it at par.
- At the usual text size, a puzzle's view fits between the figures and the controls, in windows from
  320 pixels wide.
- Help and the list of puzzles open at their top in any window, and the keyboard scrolls them,
  reaches their buttons and closes them.
- Nothing that you do while the page says that it needs WebGPU changes your work, saved or not.
- What's kept outlasts a reload, two tabs, damage to any one part, and a browser that's full.
- The picture matches the tower. Tests look in it for each book of a finished tower, the beads, the
  plan, the red marks, the plumb line, the lamp, a shadow and the moths, and read the caption and
  the figures. They use a software GPU, so the frame rate on a real one hasn't been measured.

## The code

It's all in site/src.

| Part | Files |
|-|-|
| The rules | book, laws and tower |
| The builder | design works out places from weights, revise and planner search among designs, limit explains a stop, and builder ties them together |
| The puzzles | puzzle has the eight, game keeps your work and free play, and saving puts that work in the browser |
| Time and input | world, with flight, hand, wander and camera |
| The picture | picture, which draws the room, furniture, spines, beads and the rest, each from its own file |
| The page | app, panels, leaflet, puzzle_list, commands and words |

The page uses Stet's look, icons, dialog, toasts, tooltips, shortcuts, extra/data_table and
extra/gestures. It leaves extra/zoomable, since the shaders redraw the room at each scale in place
of enlarging a picture, and extra/undo, since a tower is already its own history. It saves with
`Storage`, and not a slot, since each part has to be checked and dropped by itself. The Cart menu is
the browser's own select, and not widgets/menus, since its options are plain text.
