# Reviews

## 2027-01-08, at a286cd8

One bug, which Undo recovers from. No wrong verdict, chart or hint was found.

### Bug: tapping most of a seam changes the board, and opens no chart

- **Input.** On a blank Lesson 3, with Fill, give A row 2, columns 2 to 4. Then tap the closing seam
  above C on one of its two upper arrowheads, or on the upper edge of its glowing line, a quarter of
  the way along.
- **Right answer.** The seam's chart opens, and A keeps its 4 cells. README.md says "Tap a seam for
  a chart", the page says "Tap any seam", and that's the pointer's only way to Keep what fits.
- **What it did.** No chart opened, and A dropped from 4 cells to 1, with no message. The arrowhead
  did that with a mouse and with a finger. Along the line, only the middle two fifths open the chart.
  On Nyiragongo, on a phone 360 pixels wide, that's a spot 15 pixels across.

### For the owner to decide

README.md names the first two, and each was seen to lose work.

- **Start over doesn't ask, and a reload makes it final.** It's the unlabeled arrow next to Redo,
  and looks much like Undo. Should it ask, or should its Undo outlast a reload?
- **A killed browser loses recent moves.** A drag made two seconds before the kill was gone. Is
  that acceptable?
- **Letting a cell go doesn't count as working on its plate.** On Lesson 2, give C row 2, column 2,
  and then work on A. Tap that cell twice, and it goes to A, and not back to C. Is that wanted?

### What was tried

- **The built page against a separate model of README.md's rules,** in Chromium: about 5,800 random
  steps in 41 games, drawn from the lessons and all five volcanoes. They mixed drags, taps, borders,
  compasses, notes, Keep what fits, hints, Undo, Redo, reloads and a second tab. The board, the
  charts, the button and the verdict always agreed, and hints then finished every game.
- **About 16,000 lakes, in a native build,** each played by hints from blank, and twice more after
  Keep what fits at random seams. All were solved, no hint found a mistake, and every note that was
  offered was cited. The slowest to generate, Nyiragongo 314, opens on the page in 0.6 seconds.
- **Saving:** text cut off at 140 places, wrong types, huge numbers, full storage, and going Back to
  a page that another tab had since played. Two tabs that move at the very same instant lose one of
  the moves, but 20 ms apart they don't, so one player can't cause it.
- **Odd addresses,** windows from 1 to 5,000 pixels wide, phones upright and sideways, a drag that
  ends off the canvas, and keys with a compass or the help open.
