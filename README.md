# Books Over the Edge

This is a toy for puzzle lovers that runs in a browser. You hang a lamp beyond a table's edge, and a
crew of moths builds a tower of books toward it, adding counterweights before each daring reach. A
bead under each book marks the center of the weight above, and glows as it nears the brink. You can
also place books yourself, and there are eight puzzles to solve by hand.

## Try it

You need Stet, and a browser that has WebGPU. Run this in the project's folder, and then open
http://127.0.0.1:8080.

    stet run

1. Press W, so that the lamp stays where it is, and watch. Within half a minute, Books says
   "24 of 48", and the caption says "The lamp is reached."
2. Click in the empty air over the table. The lamp moves there, and the moths grow a branch to it,
   or start afresh if none would reach.
3. Hold the right arrow key until the lamp is at the far side of the room. That's too far, so the
   moths build a new tower part of the way, and then stop and mark the limiting book in red.

That's free play. Help lists the keys, and Puzzles opens the puzzles.

## The rules

Lengths are whole millimeters, and weights are whole grams. A rule is **proved** only where it's
called so, which is mostly in the lists below. Every other rule is **only tested**.

### The tower

The same rules hold whether you or the moths place a book. A book lies flat or stands on end.

Proved:

- After every placement, the combined center of weight of each book and all that it carries is
  strictly inside the stretch where that book touches its support. That still holds as the tower is
  taken down.
- The first book rests on the table. Each later one rests on a single book, and touches no other
  that was there before it. No two overlap.
- Each book in the tower is one of the cart's, with the same size and weight. Its outline has its
  length and thickness, and its weight acts at its middle.
- Every book is in the tower or spare, and never both. None is in the tower twice.
- Placed books never slide, whichever others come or go.
- The tower refuses a placement just when it would break one of those rules, or would leave less
  than 8 mm of air above or below a book that isn't its support. A refusal changes nothing, and its
  reason is true: the book has no seat, is already used, would tip the named book, or is too close
  to the named book, which is never its own support.

### The lamp

Click or drag in the air to hang the lamp, from 90 to 1,200 mm above the table's top. It may pass
over books on its way. If there's no room for it, the caption says so for four seconds, or until you
do something else with the lamp or the books. A press on a book never moves the lamp, even if the
book is in the air. A press below the table's top, to the nearest millimeter, does nothing unless
it's on a book.

An arrow key moves the lamp in steps of 100 mm to the first free place, and does nothing if the room
ends before one. Until you hang the lamp or place a book, it wanders from one free place to another.

Proved:

- No book is placed above the ceiling at 1,280 mm, or in the globe, which means less than 58 mm from
  the lamp's middle. The globe is never in a book, unless that book is being shelved, so a book in
  the globe never counts as reaching it.
- The lamp counts as reached only if a book is within 14 mm of the globe. Gaps are rounded down to
  whole millimeters.
- Letting go of the lamp hangs it, unless the globe would be in a book that's staying. A wandering
  lamp never picks such a place.
- If the place is refused, or is where the lamp already hangs, or an arrow key doesn't move it, the
  tower and the moths' work stay as they were.
- A press that begins 1 mm or more below the table's top never takes hold of the lamp.

### The moths

The moths build on from whatever is standing, until they reach the lamp or have to stop. They reach
lamps all over the room, put off counterweights until a reach needs them, and grow a branch when the
lamp moves. Each kind of stop has its own sentence, and marks the limiting book. If several books
limit the tower, that's the highest one that the lightest book would tip, and one that's only in the
way comes second.

Proved:

- Each step that they plan is one that the tower accepts, outside the globe and under the ceiling.
- They never stop short if a book is within 14 mm of the globe.
- While they're stopped, no one spare book can safely go nearer the lamp than the tower already is,
  either way up, at any millimeter of any support, outside the globe and under the ceiling.
- The reason for a stop is true. Either a spare book that would get nearer would tip the limiting
  book, or has it in the way. Or no spare book could get nearer from any support, and the limiting
  book is the one that's nearest the lamp.

### Placing a book

Drag a spare book from the cart, or out of the air, to place it yourself. Pause to build alone. A
place that's refused is outlined in red, and the book goes back to the cart. The caption gives one
reason: the tower's if it has one, then the ceiling, and then the lamp. If a book is offered no
place where an empty table would have offered one, it says that only one book may rest on the table.

A click or a tap on a spare book, wherever it is, leaves the tower, the lamp, the moths' plan,
wandering and the pace as they were. The moths don't set a book down while it's pressed, and then
go on as before.

Proved:

- Only a drag takes hold of a book. Pressing changes no tower, and nor does letting go with no book
  in hand. Telling a drag from a click or a pinch is only tested.
- A drag takes the spare book that was pressed, and that book stays spare while you hold it.
- A place that's outlined for it is refused just when it breaks a rule of the tower, or is in the
  globe or above the ceiling, and the reason is true. Finding the place to outline is only tested.
- Letting go puts the book there unless it's refused, and otherwise changes neither the tower nor
  the lamp.

### Removing books

Proved:

- A book leaves the tower in only four ways: Undo, taking it out, shelving, or a new cart.
- Only Start over has the moths shelve a book of yours, or one that came before one of yours.
- Undo and taking a book out both pause free play, and don't pause a puzzle.

**Undo,** by its button or U, sends your newest book in the tower back to the cart, with any that
the moths placed after it. It does nothing, not even pause, if no book is yours, you're holding
something, or books are being shelved. All of that is proved.

**To take a book of yours out,** even if it isn't your newest, drag it back to the cart, and let go
anywhere below the table's top. Until then it counts as in the tower. A pinch or Start over puts it
back, and a click only inspects it. Undo doesn't bring back a book that's out. If a book has to
stay, the caption gives one reason while you drag, and for four seconds after: Show me, shelving,
that the moths placed it, that a book is on it, or that the tower needs its weight.

Proved:

- A drag takes the book that was pressed just when it's yours, no books are being shelved, none is
  on it, and the rest could have been placed without it, in the same order. Which book a press finds
  is only tested.
- If it stays, the reason is true. Where that's its weight, the named book would tip without it, at
  once or as later books are undone or shelved.
- While you hold it, the moths change nothing.
- Letting go 1 mm or more below the table's top takes it out. That never moves the lamp, or changes
  which of the other books are yours. Letting go at the table's top or above changes neither the
  tower nor the moths' work.

**Shelving** sends books back to the cart one by one. It goes on even in a pause, waits for nothing
that you do, and no book can be placed until it's done. Start over shelves every book. Otherwise the
moths shelve all of their books that came after your last remaining one, or all of them if none is
yours. They do so to begin a new tower for a wandering lamp, or when they find no way to reach the
lamp and at least one of those books was placed before it last moved. Any that they placed for the
present lamp then go too. So after Undo, or after you take a book out, they may shelve books that
they couldn't before.

Proved:

- Books are shelved newest first, and once that has begun, nothing calls it off.
- Wandering aside, the moths give up a tower by themselves only if the lamp has moved since the page
  opened or the cart was changed.

**A new cart** empties the table at once. The Cart menu offers assorted books, bricks and feathers,
or identical volumes, and each cart has 48.

### Puzzles

The Puzzles button lists eight, each with a fixed lamp and cart, and leads back to free play. You
place every book, under the rules above, paused or not. Reaching the lamp solves it, and your best
is the fewest books with which you've reached it. You can go on building, or take books out, and a
tower that still reaches counts. Par is the number of books in the page's own solution, which
needn't be the fewest possible. Under, at or over par goes by the books that are in the tower now.

Show me sets your tower aside while the moths build the solution book by book, obeying Pause and
Hurry. You can inspect books meanwhile, and Back to mine restores your tower. Each solution stays
3 mm or more from tipping, and still works if any one book is 3 mm out. Five would fall without
their counterweights. Dragging a solution's books to the same places solves it at par.

Proved:

- Every puzzle can be solved in its par.
- Every tower, whether it's undone, shown or restored, keeps the tower's rules, with its own
  puzzle's books and lamp.
- Nothing moves a puzzle's lamp or changes its cart. As you play, your tower only grows when you let
  go of a book.
- A best is a tower of that puzzle's books that stands and reaches its lamp. While the page is open,
  it's never lost and never gets worse, even by Undo or Start over.
- When the page records a change to your tower, only that tower can become a new best. If it reaches
  the lamp, your best is then no worse than it.
- While the moths have the table for Show me, you can't take hold of anything, undo or start over,
  and nothing is recorded, so it never counts as solving. Nor is anything recorded in free play.
- Opening a puzzle, or Back to mine, gives the tower that the page has on record for it.
- Free play stands still while you're away. It comes back with the same cart, lamp, tower, plan,
  longest overhang, pace and wandering.

So it's proved that a best keeps the rules, but not that you earned it. It's only tested that the
page records each change, that this leaves the other puzzles' towers alone, and that Show me gives
the table to the moths.

### Saving

The browser keeps each puzzle's tower, its best with the tower that earned it, and which puzzle is
open. A reload during Show me gives your own tower.

As the page opens, it builds each saved tower again, book by book. Any that keeps the rules counts
as yours. One that's damaged or breaks a rule is dropped by itself, as is a best that doesn't reach
its lamp, and the page says so once. A dropped best comes back only when you next change a tower so
that it reaches. If the browser can't save, the page says so, keeps your work until a reload, and
tries again at each change.

Of two tabs, the better best is kept, the tower that was changed last, and the puzzle that was
opened or played last. A tower doesn't change under your hands: another tab's shows when you next
open that puzzle.

It's proved that a restored tower has each book just where the save says. It's only tested that your
towers are kept, that no sound save is dropped, and that a restored best is the one that was saved.

### The page

- Point at a book to see what it carries, and where that weight falls. A placed book is drawn where
  it was placed, unless you're holding it.
- Scroll or pinch to zoom. A puzzle opens fitted between the figures and the controls, in windows
  from 320 pixels wide at the usual text size, and zooms out to the whole table.
- After a pointer has used the Cart menu, the keys do what Help lists. Tab to the menu to choose a
  cart with the keys.
- Help and the list of puzzles open at their top in any window. The keyboard scrolls them, reaches
  their buttons and closes them.
- While the page says that it needs WebGPU, whether the GPU was lost or never there, no key, pointer
  or finger changes anything, and a drag that's under way is called off. When the picture returns,
  you go on where you were.

## Limits

- A stop doesn't mean that no tower could reach. The moths' search is random, and "no safe
  placement" means no single book that gets nearer. A counterweight and then a reach still might.
- A counterweight that a later book needed when it was placed has to stay while that book does, even
  if a newer counterweight would hold the tower up.
- Large text can cover part of a puzzle. At 390 by 664 pixels, with a font size of 24, Relay's
  figures lie over its lamp.
- When the GPU is lost, the page waits two seconds before it looks for one again, and only then says
  that it needs WebGPU. Until then the figures and the controls show, and input still works.
- The keyboard can't place a book, take one out, inspect one or zoom.
- Free play isn't saved. A reload or another cart discards its tower without asking, and Start over
  can't be undone.
- A Cart menu that was opened by a key may keep the keys. A click on the room takes them back.

## How far the checks go

    stet prove    # proves the claims
    stet test     # runs the tests, many of them in Chromium

The proofs are about the game's state. None covers what's drawn or written, what the browser stores,
which control a key or a button works, or where in the room your pointer is. Those about play hold
at every control and every frame, but not across opening a puzzle, Show me or Back to mine, which
swap one tower for another. They say nothing of a call that panics, as it would if its numbers
overflowed, or that never ends. They take the table's length from the code, and tests check that to
the millimeter.

One thing is checked as the page runs: it panics if the moths find no first book to put on the
table, as they would with an empty cart.

The tests compare random towers, the book that a stop names and the puzzles' solutions with a slow
model, in [model.tests](site/src/model.tests). They read the caption and the figures, and look in
the picture for each book of a finished tower, the beads, the plan, the red marks, the outline of a
place, the plumb line, the lamp, a shadow and the moths. They use a software GPU, so the frame rate
on a real one hasn't been measured. A test's pointer can't reach the Cart menu's list, so the tests
pick from it in other ways.

## The code

It's written in Stet, and is all in site/src. The code calls the moths' planning the builder.

| Part | Files |
|-|-|
| The rules | [laws](site/src/laws.stet) says what it means for a tower to stand, and [tower](site/src/tower.stet) checks every placement. book and goal give the shapes of a book and the lamp |
| The builder | design works out places from weights, revise and planner search among designs, [limit](site/src/limit.stet) explains a stop, and [builder](site/src/builder.stet) ties them together |
| The puzzles | [puzzle](site/src/puzzle.stet) has the eight, [game](site/src/game.stet) keeps your work and free play, and saving puts that work in the browser |
| Play | [world](site/src/world.stet) says what each control and frame may do, in each mode. pointer has the press, hand what it may place or take, and notice what the caption remembers |
| Time | pacing gives the builder time, wander moves the lamp, and animation and flight move what's drawn |
| The picture | picture draws what camera shows: the room, furniture, spines, beads and the rest, each from its own file |
| The page | app takes all input, panels, leaflet, puzzle_list and commands are its controls, and words has the caption |
| The tests' helpers | handling works a world, visiting works the page, looking reads the picture, and places has the towers that they share |

The spec functions, such as those in laws, and the slow model look like copies of the code that they
check. Keep them separate, since a slip would otherwise change both.

The page uses Stet's look, icons, dialog, toasts, tooltips, shortcuts, extra/data_table and
extra/gestures. It leaves extra/zoomable, since the shaders redraw the room at each scale in place
of enlarging a picture, and extra/undo, since a tower is already its own history. It saves with
`Storage`, and not a slot, since each part has to be checked and dropped by itself. The Cart menu is
the browser's own select, and not widgets/menus, since its options are plain text.
