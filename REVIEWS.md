# Reviews

## 2027-01-08, of 7d44316

One small bug, in Help. I found none in the balance, in taking a book out, or in saving.

### Bugs

**1. Help opens at its end on a laptop, with the basic instructions out of sight.**

- Input: open the page with nothing saved, in a window of 1366 by 650, and click Help.
- Right answer: it opens at its heading, "How to play", since it's read from the top and is the only
  place that explains the beads.
- What it did: it opened scrolled down by 295 pixels. The heading and the first three paragraphs,
  on hanging the lamp, the beads and placing a book, were hidden. It began at "To take out any one
  book of yours", and looked complete. It also opened scrolled at 1536 by 730, 1440 by 790,
  1280 by 900, 390 by 664 and 844 by 340, and in a puzzle. It was right at 1280 by 940 and taller.

### For the owner to decide

README.md gives each of these, so none counts as a bug. Places are in millimeters.

- **A book with nothing on it may have to stay, though the tower would stand without it.** In
  Counterweight, lay a volume flat at -5. On it, stand one at -145, lay one at 132, and stand two at
  -100, one on the other. The one at -145 can't be taken out. Yet the other four are accepted if the
  one at 132 goes last, and are then 13 mm from tipping. To get there you have to place a book again
  by hand, which the ticket set out to spare you.
- **One key erases a puzzle's saved tower.** R starts over without asking, and neither Undo nor a
  reload brings the tower back. The best's count stays, but the page has no way to show its tower.
- **An old tab's change replaces a newer tab's tower, without a word.** With one book placed in
  Counterweight, I solved it in a second tab, and then took the book out in the first. After a
  reload, the second tab's table was empty. Best was still 3.

### What I tried

- In Chromium, with a software GPU: a mouse with two buttons down, letting go outside the window, a
  lost release, one to three fingers, a canceled touch, and keys that are held, modified or pressed
  in a dialog. Two tabs, storage that's blocked, and saves with huge numbers or broken JSON. Pictures
  of laptop and phone windows.
- Without the page: 240,000 random presses, drags, keys, waits and changes of puzzle, in which 4,608
  books were placed and 1,472 taken out. By the slow model, each tower stood and came down safely.
  Each puzzle's tower was built again from its moves.
- 216 lamps across the room and the three carts, and an hour of wandering with each cart. Every
  build ended. In 126 stops on towers begun by hand, a coarse search found no pair of books that
  would have reached the lamp.
- Eight slips, planted together in a copy, left all 220 claims proved. One had Show me hand over the
  solution as your own tower, and one had a change to one puzzle erase the others' towers. So
  README.md called more proved than is. The program itself has none of the eight.

I had no real GPU or phone, and no other browser.

## 2027-01-08, second review, of f1f1609

Two small bugs. I found none in the balance, or in the rules for taking a book out. The code hasn't
changed since the review above, so its bug in Help is still open. Places are in millimeters.

### Bugs

**1. With no WebGPU, keys erase a saved tower that can't be seen.**

- Input: solve Counterweight, and leave it open. Open the page again while the browser has no
  WebGPU, which I did by removing `navigator.gpu`. Press U, and then R.
- Right answer: what's saved stays as it was. The page shows no tower and no controls, so nothing
  tells you that a puzzle is open, or that keys work. README.md says that the browser keeps each
  puzzle's tower.
- What it did: it showed only "This page needs WebGPU." throughout. U saved the tower without its
  third book, and R saved an empty one. With WebGPU back, Books was 0 of 5. Best was still 3.

**2. A click on a book that the moths are setting down moves it, and makes it yours.**

- Input: open the page with nothing saved, in a window of 1366 by 650. About 0.7 seconds after Books
  says 9 of 48, press P. "Anna Careening" then looks as if it's in its place. Click its left end, at
  (370, 258), without moving the pointer. It also happens with no pause, if the click is well timed.
- Right answer: no book is placed. README.md, Help and the caption all say that you place a book by
  dragging it, and a click on the books beside it only inspects them.
- What it did: the book jumped 125 mm to the left, and was placed as mine. Undo lit up, wandering
  went off, and the moths could no longer shelve the first ten books. After their tower was done, I
  hung the lamp at (1300, 90), and they stopped 178 mm short. Without the click, they reach it.
  Undo takes the book back, but the caption doesn't say that you've placed one.

### For the owner to decide

- **Nothing on the page says that only one book may rest on the table.** In Counterweight, lay a
  volume at -75, and hold another just over the bare table at -600. There's no outline, and the
  caption says "Hold it low over a surface to lay it flat", which is what you're doing. Letting go
  sends it to the cart with no reason. README.md gives the rule, but Help doesn't.
- **Taking a book out can have the moths shelve books that they placed for the present lamp.** With
  nothing saved, hang the lamp at (700, 300), and let them finish. Put "Jane Air" at (-130, 500),
  and hang the lamp at (-880, 90). They add five books and stop. Take yours out and unpause, and
  they shelve all eleven, and then reach the lamp. The ticket allows that. But README.md says that
  they shelve books "only if the lamp has moved since they placed them", which isn't so of the five.
- **Large text covers a puzzle in a small window.** At 390 by 664, with the browser's font size at
  24, Relay's figures lie over its lamp and the top of its tower. It can still be solved.

### What I tried

All of it was on the site that `stet build` makes, in Chromium. Most of it had frames stepped by
hand, and drawn only for pictures.

- The proved rules, as they run in a browser. I made about 1,300 random moves in the puzzles, by
  mouse and by finger, with 424 books placed, 165 taken out and 22 reloads, and Undo, Start over and
  Show me among them. After each, the saved towers, the bests and the figures agreed with a separate
  model in exact fractions. All 328 legal places that I aimed at were taken to the millimeter.
- All eight puzzles at par by dragging, the puzzle list by keyboard and in a low window, keys after
  Next has gone, and leaving the page and coming Back.
- Lamps in three corners of the room, with each cart. Every build ended, and its slowest frame took
  150 ms at most, on a busy machine and without drawing. Twenty changes of cart left no old
  lettering in memory.

I had no real GPU or phone, and no other browser.
