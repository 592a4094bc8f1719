# Plates on the Lava Lake

A logic puzzle on a canvas. A lava lake's crust shows a few glowing seams, and the size of each
plate. Work out where the plates lie and which way each one drifts, and the lake sets off.

It's written in Stet, whose pages are experimental. It has been tried only in Chromium.

    stet run --watch    # serves it on port 8080
    stet prove          # proves the claims
    stet test           # runs the tests, which need Node 22.15 or later, and Chromium
    stet test --scripts # also runs those in test/, which drive Chromium themselves
    stet release        # writes the site to site/dist

## How to play

- **Lay out the plates.** With Fill, drag from a number or tap cells. With Border, draw along the
  grid, and a plate fills in once it's fenced off at the right size. A tapped cell joins the plate
  that you last worked on, or else the only one that can have it, but never across a border that you
  drew. A drag does cross one, and rubs it out. Fences fill only when you draw or erase a border.
  Letting a cell go doesn't count as working on its plate. Only plates solve a lake, even if a border
  that you drew is left inside one.
- **Choose their drifts.** Tap a number for its compass, where you can also cross directions off.
  Crossing off the last brings back all that the plate's notes allow, or all four if it has none.
  A second tap in the same place closes a compass. By the shore, the arrows move aside to stay on the
  screen, and the button that closes them stays on the number or the bare cell.
- **Note a bare cell's drift,** if you know that before you know its plate. See [Notes](#notes).
- **Tap a seam** for a chart of the motions that would make it. A seam that none of the remaining
  pairs could make gets a warning. The chart's button, [Keep what fits](#keep-what-fits), crosses
  off the directions that can't make it. With any tool, a seam is its whole line and its arrowheads,
  and where two meet, the nearer wins. Tapping the seam whose chart is open puts the chart away.
- **Ask for a hint.** It points out a mistake, or explains the next deduction and offers to make it.
  Where it speaks of several shapes, they're outlined in turn, or just one is with reduced motion.

Three lessons lead on to five volcanoes of rising difficulty, whose lakes are generated from their
numbers. Each has an address to share, such as `?lake=ambrym-12`, in which capitals don't
matter. A name that's no lake's opens the last lake played, or else Lesson 1, and the page says so
until your next move in that tab, or change of lake. An address with no name, or an empty one, opens
the same lake with no message.

Progress is kept in the browser. A browser that's killed may lose its last minute. Start over doesn't
ask first, and can be undone until you reload or change lakes. The page's help lists the keys. They
go by their letters and not by their places, so a layout with no Latin letters doesn't have them.

A saved draft that can't be read is dropped, and the solved lakes and other drafts are kept. Saved
text that's cut off is read as far as its last comma. If even that isn't the start of a JSON object,
progress starts afresh. In each case, the next save copies the old text to the key
`lava-lake.progress.replaced` or `lava-lake.progress.unread`.

If the browser's graphics restart, the picture comes back by itself, with the board and Undo as they
were. With the system's forced colors, a compass's chosen arrow is filled, a crossed-off one is
struck through, and one that a note forbids has a dashed rim. Solved lakes are filled in the list.

Two tabs on one lake share its board. A move in one clears the other's Undo, and ends its drag.

### Notes

With the Note tool, whose key is O, tap a bare cell for a compass like a plate's. Tapping a plate's
cell opens that plate's compass, and dragging does nothing. With any tool, N, E, S and W note the
bare cell under the cursor, and Shift crosses off. Four directions left means no note, and crossing
off a note's last direction leaves no note either.

- **A note stays under the plate that takes its cell.** The plate has only the directions that its
  own compass and all its notes allow. If none would be left, it doesn't get the cell, a fence
  doesn't fill, and the page says why. A tapped cell still goes to the only plate that can have it.
  Under a plate, just the note's outline shows.
- **A cell that leaves a plate keeps its note,** and the plate regains what only that note ruled out.
- **A plate's compass marks what its notes rule out.** Choosing such a direction rubs out just the
  notes that forbid it. Crossing off never changes a note under a plate. Choosing the way that a
  plate already drifts opens its compass again, unless the notes alone hold it there. Then it
  becomes the plate's own choice.
- **Charts and warnings go by notes,** but only plates make a seam count as done, or solve a lake.
- **A note that rules out its cell's true drift is a mistake,** even under a plate. A hint points it
  out before any deduction, and offers to rub it out.
- **Hints use right notes, and make their own.** Where a seam keeps plates from a cell, one hint
  offers the note, and a later one cites it. No hint argues from more than one seam, or offers what
  a note already says, and a note is only offered when the coming step needs it.
- **Notes are part of the board.** They're saved and shared between tabs, and Start over clears them.
  A move, with all that it does to notes and directions, is one step of Undo. Like borders, they
  aren't saved once the lake is solved.

### Keep what fits

A tapped seam's chart has this button, and D presses it. On both sides of the seam, it leaves just
the directions that are in a lit pair. A side that's in a plate narrows that plate, and a bare side
gets a note, or has its note narrowed. A hint has only its own button, which D presses instead.

- **It goes only by the board,** so a wrong guess is carried across the seam as a right one is. It
  doesn't go on to other seams or to neighbors.
- **The chart stays open,** and shows what's left. The button is disabled when it would change
  nothing. That includes a seam with no lit pair, since a plate or a note always keeps a direction.
- **It only crosses off what the chart shows.** A note under a plate stays as it is, and what only
  that note rules out still comes back if the cell is let go.
- **It's a move like any other.** It's saved, is one step of Undo, and may solve the lake.

## The rules

1. Plates cover the lake. Each is connected, and holds one number, which is its size.
2. A whole plate drifts north, east, south or west. Plates that share an edge never drift alike.
3. A seam lies between two plates. Subtract one's motion from the other's, and take the part that
   points across the seam. It's *separating* if the gap widens, *closing* if it narrows, and
   *slipping* if that part is exactly zero.

The brief leaves three things open, which are decided here. There are four directions, at one speed.
Each size is written on a cell of its plate, since that lets a few seams settle a lake. And plates
that move at right angles never slip: where one moves across a seam while the other moves along it,
that's separating or closing.

## What's proved

The proofs are about the game's logic, in rules/, logic/ and play/. They don't show that a
calculation ends, which move a tap, a drag or a key makes, or what the page draws. Those are only
tested.

**Lakes**

- Every generated lake, at any volcano and number, has exactly one answer, and each of its seams has
  the kind that its two plates make in that answer. That's because no step of the solver rules out
  an answer, and a lake is only offered if the solver finishes it. rules/answer.stet defines "one
  answer". The three lessons are left to a test.
- The check for a solved lake passes exactly when the rules above hold. While playing, you can give
  neighbors the same direction or make a seam false, and the lake then isn't solved.
- A seam counts as false exactly when no pair of the directions left on its sides, by plates or
  notes, would make it. It counts as done exactly when its two sides' directions make it. That notes
  alone can't make it done is only tested.
- The seam rule's arithmetic agrees with a plain account of who pushes in and who backs away, and
  gives the same answer from either side.

**Moves**

- Whatever the player, a hint or a saved game does, each plate stays connected, keeps its number,
  stays on the lake, overlaps no other, doesn't outgrow its size and never lies on both sides of a
  seam. Its cells share a direction because only the plate has one.
- A plate always has a direction left, and has exactly those that its own compass and every note
  under it allow.
- A plate spreads to a new cell exactly when it has room, and the cell is on the lake, touches it,
  has no number, isn't across a seam from it and has no note that would leave it no direction. It
  gains just that cell, and a refusal leaves the board as it was.
- Laying out cells or borders changes no note and no plate's own compass, so a plate that has the
  same cells again has the same directions.
- Choosing or crossing off a plate's direction moves no cell, and changes no other plate. Choosing
  rubs out exactly the notes under it that forbid that direction, and crossing off rubs out none.
  Noting a cell changes no plate, border or other note. Crossing off the last direction gives a
  plate all that its notes allow, and a bare cell all four.
- Keep what fits leaves each side of its seam exactly the directions that were in a lit pair, or
  changes nothing if no pair was. Plates and notes that all agreed with the answer still do. It moves
  no cell or border, and changes only the plates and the bare cells' notes on the seam's two sides.
  The check that enables its button passes exactly when it would change something.
- Taking a cell or letting it go changes only the plates that gain or lose it. Following a hint
  changes only the plate, note or border that it's about.
- Drawing or erasing a border changes only the plates beside it, but then fences fill, anywhere on
  the lake. Filling never changes a finished plate. An unfinished one only changes if it's filled,
  or loses a cell to one that is. Which fences fill, and which cells a plate keeps when it's cut or
  loses one, are only tested.
- Of these moves, only three remove a border that you drew: erasing it, spreading a plate across it,
  and following a hint that names it. A tapped cell is never given to a plate across such a border.

**Hints**

- A mistake that a hint points out is on the board, and not in the lake's answer. A deduction is
  only offered when every plate and note agrees with the answer, and following it keeps that so.
  That there's always a hint, and that following it gets you further, are only tested.
- A deduction about directions cites one seam at most, and its seam or neighbor really touches the
  plate or cell. It rules out exactly the directions that can't make that seam by the clues' rule,
  or the one that the neighbor has. A note that it offers says something new.
- A hint that gives a plate cells cites no seam's motions, though it still treats seams as walls.
  Where it says that a note or a neighbor keeps a plate from a cell, that would leave the plate no
  direction. The cells are right, but that the reasons it gives are enough is only tested.
- A chart is of the seam that was cited or tapped, and has the directions that are left on each of
  its sides. A bare cell goes by its note.
- Each pair of motions in a chart has the kind that the clues' rule gives it, and a figure whose
  sign agrees. It counts as lit exactly when that's the seam's kind.

**Progress**

- Recording a board credits its lake if it's solved, and otherwise keeps all its cells, compasses,
  notes and borders as a draft. It takes away no credit, gives no other, and leaves other lakes'
  drafts alone. Storing that in the browser and reading it back are only tested.

## What's checked at run time

- A lake's numbers are on its cells, and no two share one. That's checked whenever a lake is opened.
- The solver finishes the lake, whenever a hint or a solved lake that's opened again needs the
  answer. What passes that check is proved to be the only answer.
- Keep what fits is given one of the lake's own seams, with lake on both sides.

## What's only tested

- **That each lesson has one answer.** A brute-force search, which shares no reasoning with the
  solver, confirms that, and the answers to each volcano's first eight lakes and to random small ones.
- **That generating ends,** and that the solver then finds the answer that hints are given, for
  random lakes at every volcano.
- **That the lakes stay as published.** Every cell, number and seam is pinned for the lessons and for
  26 lakes at each volcano. One of those is also read back from the page.
- **That hints go on to the answer,** from blank lakes and after random moves and notes, and that
  each note that they offer is cited by the next step that isn't a note.
- **What a hint says and shows.** Its sentence about a seam is checked against measured gaps, for
  every set of motions on every side. Its dashed shapes, their count, and "no other plate can reach"
  are checked by brute force through whole games. Its other words are checked on examples.
- **That a plate that's cut keeps all that's still joined to its number,** on random lakes, and that
  a fence of the right size fills, on examples.
- **That Keep what fits does just what copying the chart by hand would,** on random boards. That
  includes leaving on a plate's compass what only its notes rule out.
- **The reason that's given for a refused drag,** for straight drags on random lakes, and for a move
  or a fence that a note refuses, on examples.
- **That all that's drawn of a seam can be tapped,** with each tool, on random lakes, and that it
  takes no tap from a cell's center, or from Border on another edge, except where its line ends.
- **That a second tap closes a compass, and that its buttons fit the screen,** on five screens. Its
  layout is checked for every cell, at random sizes from 320 by 200 pixels. Where the lake has under
  300 pixels of height, the button that closes it may cover an arrow's rim, and the arrows can't
  always dodge both a plate's number and another of its cells that was tapped with Note.
- **Reading saved progress,** whole, damaged or cut off, or from before there were notes, and
  resuming a draft after random moves. That includes taking a cell, reloading and letting it go.
- **That a link opens the lake that it names, or says that it didn't,** for any capitals in random
  lakes' names, and for examples of garbled links.
- **The page:** which moves its gestures and keys make, and that the two agree, touch, undo,
  addresses, saving, two tabs at once, its figures, and sampled pixels of what it draws, including a
  hint's dashes and dots, and a note's arrows. That covers pressing Keep what fits, and that one
  Undo takes it all back. The sparks have no test.
- **That the picture comes back** after a real restart of Chromium's graphics, with and without
  acceleration, and after any one canvas is wiped. The GPU in that test is made of software.
- **That forced colors hide nothing,** dark or light. No two states of an arrow, a lake in the list,
  a toggle or a chart's pair look alike, and nothing shows through the list or the help.

## The code

| In site/src | What it has |
|-|-|
| rules/ | The seam rule, plates, notes, the verdict, and what an answer is |
| logic/ | The solver and its proof, the generator and the list of lakes |
| play/ | Moves, drags, hints and saved progress, as plain values |
| geometry/, drawing/ | The picture on the canvas, and where a compass goes |
| game, controls, keyboard, advice, travel, commands | The page's state, and what changes it |
| views/ | The markup |

It uses Stet's look, icons, dialogs, tooltips, shortcuts and undo, and leaves these parts:

- **extra/data_table.** The motion chart is a matrix of at most four by four, with headings on both
  axes. It has no records to sort, filter or turn into cards.
- **widgets/floating and widgets/menus.** They put a box beside its anchor, and the compass is a
  ring centered on a number or a cell.
- **widgets/toasts.** The reason for a refused move belongs on the lake, and should go at the next
  touch. Toasts would pile up in a corner.
