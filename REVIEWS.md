# Reviews

## 2027-01-08, of 7d44316

One small bug, in Help. I found none in the balance, in taking a book out, or in saving.

### Bugs

**1. Help opens at its end on a laptop, with the basic instructions out of sight.**

- Input: open the page with nothing saved, in a window of 1366 by 650, and click Help.
- Right answer: it opens at its heading, "How to play", since it's read from the top and is the only
  place that explains the beads.
- What it did: it opened scrolled down by 295 pixels. The heading and the first three paragraphs,
  on hanging the lamp, the beads and placing a book, were hidden. It began at "To take out any one
  book of yours", and looked complete. It also opened scrolled at 1536 by 730, 1440 by 790,
  1280 by 900, 390 by 664 and 844 by 340, and in a puzzle. It was right at 1280 by 940 and taller.

### For the owner to decide

README.md gives each of these, so none counts as a bug. Places are in millimeters.

- **A book with nothing on it may have to stay, though the tower would stand without it.** In
  Counterweight, lay a volume flat at -5. On it, stand one at -145, lay one at 132, and stand two at
  -100, one on the other. The one at -145 can't be taken out. Yet the other four are accepted if the
  one at 132 goes last, and are then 13 mm from tipping. To get there you have to place a book again
  by hand, which the ticket set out to spare you.
- **One key erases a puzzle's saved tower.** R starts over without asking, and neither Undo nor a
  reload brings the tower back. The best's count stays, but the page has no way to show its tower.
- **An old tab's change replaces a newer tab's tower, without a word.** With one book placed in
  Counterweight, I solved it in a second tab, and then took the book out in the first. After a
  reload, the second tab's table was empty. Best was still 3.

### What I tried

- In Chromium, with a software GPU: a mouse with two buttons down, letting go outside the window, a
  lost release, one to three fingers, a canceled touch, and keys that are held, modified or pressed
  in a dialog. Two tabs, storage that's blocked, and saves with huge numbers or broken JSON. Pictures
  of laptop and phone windows.
- Without the page: 240,000 random presses, drags, keys, waits and changes of puzzle, in which 4,608
  books were placed and 1,472 taken out. By the slow model, each tower stood and came down safely.
  Each puzzle's tower was built again from its moves.
- 216 lamps across the room and the three carts, and an hour of wandering with each cart. Every
  build ended. In 126 stops on towers begun by hand, a coarse search found no pair of books that
  would have reached the lamp.
- Eight slips, planted together in a copy, left all 220 claims proved. One had Show me hand over the
  solution as your own tower, and one had a change to one puzzle erase the others' towers. So
  README.md called more proved than is. The program itself has none of the eight.

I had no real GPU or phone, and no other browser.
