# Reviews

## 2027-01-08, second review, at 9039344

One more bug, which a reload recovers from. The code is as the review below found it, so that one's
bug still stands.

### Bug: the lake vanishes when the browser's graphics restart, until you reload

- **Input.** Open Lesson 3 in a Chromium that accelerates its canvases, and send it the DevTools
  command `Browser.crashGpuProcess`. That stands in for a graphics driver's reset, or a phone taking
  back its graphics memory. With no GPU here, this used Chromium 156 with `--enable-gpu
  --ignore-gpu-blocklist --use-gl=angle --use-angle=swiftshader --enable-gpu-rasterization
  --enable-unsafe-swiftshader`. It wasn't tried on a real GPU or phone.
- **Right answer.** The lake is drawn again. The browser restores the canvas and sends it
  `contextrestored`, and a plain animated canvas that was added to the same page did come back.
- **What it did.** In four runs out of four, the whole lake went black, with no message. Waiting 20
  seconds, moving, resizing the window and opening another lake all left it so. Clicks still made
  moves, unseen. A reload brought the board back, though a reload also clears Undo. Without those
  flags the lake survives, but the crater's walls go until you open another lake.

### For the owner to decide

- **On a phone, a second tap on a number by the shore chooses a drift.** Elsewhere it closes the
  compass, but there the compass is shifted to fit, and an arrow lies over the number. On Nyiragongo
  1, 390 pixels wide, tapping F twice does nothing, and tapping D twice sends it west. Is that wanted?
- **With reduced motion, a hint only ever outlines one of its shapes.** Lesson 2's third hint says
  "Only 2 shapes fit plate A", and the picture stays on one. Should there be a way to see the rest?
- **High contrast (forced colors) hides some state.** In a dark theme, a compass's crossed-off arrows
  look like the rest, a solved lake looks unsolved in the list, and the page shows through that
  list. In a light theme, a crossed-off arrow's button is invisible. Should it be supported?
- **Letter keys do nothing in a Russian layout.** That was seen for H, N and Ctrl+Z. Should they go
  by the key's place there?

### What was tried

- **Boards that are right but that hints wouldn't have made,** natively: 9,000 of them on 1,500 lakes,
  half numbered near 999,999,999, with true cells, notes, compasses and borders chosen at random. No
  hint called one a mistake, and hints finished them all. Another 1,500 lakes were laid out by
  borders alone, in random order, and every plate filled.
- **The released site, in Chromium:** in a subfolder, by `index.html`, and with storage blocked, which
  it reports. Where the focus goes when a compass closes or a button goes, Caps Lock, and keys with
  the list of lakes open. Undo 260 deep, and Undo while another tab plays a different lake.
- **Gestures:** double clicks, right clicks, two mouse buttons or two fingers at once, a canceled
  touch, and Undo during a drag.
- **Time and memory:** the slowest hint in three large lakes took 53 ms, and the heap stayed at 5 MB
  while a solved Nyiragongo drifted for a minute and a half.

## 2027-01-08, at a286cd8

One bug, which Undo recovers from. No wrong verdict, chart or hint was found.

### Bug: tapping most of a seam changes the board, and opens no chart

- **Input.** On a blank Lesson 3, with Fill, give A row 2, columns 2 to 4. Then tap the closing seam
  above C on one of its two upper arrowheads, or on the upper edge of its glowing line, a quarter of
  the way along.
- **Right answer.** The seam's chart opens, and A keeps its 4 cells. README.md says "Tap a seam for
  a chart", the page says "Tap any seam", and that's the pointer's only way to Keep what fits.
- **What it did.** No chart opened, and A dropped from 4 cells to 1, with no message. The arrowhead
  did that with a mouse and with a finger. Along the line, only the middle two fifths open the chart.
  On Nyiragongo, on a phone 360 pixels wide, that's a spot 15 pixels across.

### For the owner to decide

README.md names the first two, and each was seen to lose work.

- **Start over doesn't ask, and a reload makes it final.** It's the unlabeled arrow next to Redo,
  and looks much like Undo. Should it ask, or should its Undo outlast a reload?
- **A killed browser loses recent moves.** A drag made two seconds before the kill was gone. Is
  that acceptable?
- **Letting a cell go doesn't count as working on its plate.** On Lesson 2, give C row 2, column 2,
  and then work on A. Tap that cell twice, and it goes to A, and not back to C. Is that wanted?

### What was tried

- **The built page against a separate model of README.md's rules,** in Chromium: about 5,800 random
  steps in 41 games, drawn from the lessons and all five volcanoes. They mixed drags, taps, borders,
  compasses, notes, Keep what fits, hints, Undo, Redo, reloads and a second tab. The board, the
  charts, the button and the verdict always agreed, and hints then finished every game.
- **About 16,000 lakes, in a native build,** each played by hints from blank, and twice more after
  Keep what fits at random seams. All were solved, no hint found a mistake, and every note that was
  offered was cited. The slowest to generate, Nyiragongo 314, opens on the page in 0.6 seconds.
- **Saving:** text cut off at 140 places, wrong types, huge numbers, full storage, and going Back to
  a page that another tab had since played. Two tabs that move at the very same instant lose one of
  the moves, but 20 ms apart they don't, so one player can't cause it.
- **Odd addresses,** windows from 1 to 5,000 pixels wide, phones upright and sideways, a drag that
  ends off the canvas, and keys with a compass or the help open.
