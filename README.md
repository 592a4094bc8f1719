# Plates on the Lava Lake

This is a logic puzzle that you play in a browser. The crust of a lava lake is a grid, which shows a
few glowing seams and the size of each plate. Work out where the plates lie and which way each one
drifts, and the lake sets off. Three lessons lead on to five volcanoes of rising difficulty, whose
lakes are generated from their numbers.

## The rules

1. Plates cover the lake. Each is connected, and holds one number, which is its size.
2. A whole plate drifts north, east, south or west, and all drift at one speed. Plates that share an
   edge never drift alike.
3. A seam lies between two plates. It's *separating* if their motions widen the gap across it,
   *closing* if they narrow it, and *slipping* if they leave it exactly as it is.

Only the difference between the two motions counts, and only the part of it that points across the
seam. So plates that move at right angles never slip, because one of them opens or closes the gap.

## Your first lake

The game is written in Stet, whose pages are experimental, and it has been tried only in Chromium.
With Stet and Node 22.15 or later, run this in the project's folder:

    stet run --watch

Then open <http://127.0.0.1:8080/?lake=lesson-1>. Lesson 1 has two plates, A and B, of five cells
each. A has a slipping seam (`=`) on its right, and a separating seam (`o`) below it.

         At the start          Solved
        1   2   3   4      1   2   3   4
    1       .   A = .          a   A = b
                o                  o
    2   .   .   .   .      a   a   b   b

    3   .   .   B          a   b   B

1. No plate lies on both sides of a seam, so the cells across A's two seams are B's. Drag from B's
   number up, right and up again. B now has four cells.
2. A has only one way out. Drag from its number left, down, left and down again, and it has all five.
3. Tap the last bare cell, in row 3, column 2. It joins B.
4. To slip, one plate has to go north and the other south. The seam below A is separating, so A is
   the one that goes north. Tap A's number to open its compass, and press the up arrow.
5. Tap B's number, and press the down arrow.

The plates start to move, and the page says "The lake is adrift" and offers Lesson 2.

## How to play

- **Lay out the plates.** With Fill, drag from a number, or tap a cell to take it or let it go. With
  Border, draw along the grid, and a plate fills in once it's fenced off at the right size.
- **Choose their drifts.** Tap a number for its compass, where you can also cross directions off.
- **Note a bare cell's drift** with the Note tool, if you know that before you know its plate.
- **Tap a seam** for a chart of the motions that would make it. The chart's button, Keep what fits,
  crosses off the directions that can't.
- **Ask for a hint.** It points out a mistake, or explains the next deduction and offers to make it.

The page's help lists the keys, and [the fine points](#the-fine-points) are below.

## What's proved

In short, every generated lake has exactly one answer, a lake counts as solved just when the rules
hold, and a hint never leads you into a mistake. The proofs are about the game's logic, in rules/,
logic/ and play/. They don't show that a calculation ends, which move a tap, a drag or a key makes,
or what the page draws.

### About lakes

- Every generated lake has exactly one answer, and each of its seams has the kind that its two plates
  make in that answer. That's because no step of the solver rules out an answer, and a lake is only
  offered if the solver finishes it. rules/answer.stet defines "one answer".
- The check for a solved lake passes exactly when the three rules hold.
- A seam counts as false exactly when no pair of the directions left on its sides would make it. It
  counts as done exactly when its two sides' directions make it.
- The seam rule's arithmetic agrees with a plain account of who pushes in and who backs away, and
  gives the same answer from either side.

### About moves

- Whatever the player, a hint or a saved game does, each plate stays connected, keeps its number,
  stays on the lake, overlaps no other, doesn't outgrow its size and never lies on both sides of a
  seam. Its cells share a direction because only the plate has one.
- Plates and notes have just the directions that [Directions](#directions) gives them, after any
  choosing or crossing off. Laying out cells or borders changes no note and no compass, so a plate
  that has the same cells again has the same directions.
- A plate spreads to a new cell exactly when it has room, and the cell is on the lake, touches it,
  has no number, isn't across a seam from it and has no note that would leave it no direction. It
  gains just that cell, and a refusal leaves the board as it was.
- A move changes only what it's about. Taking a cell or letting it go changes only the plates that
  gain or lose it. Choosing or crossing off a plate's direction moves no cell and changes no other
  plate. Noting a cell changes no plate, border or other note. Following a hint changes only the
  plate, note or border that it names.
- Keep what fits leaves each side of its seam exactly the directions that were in a lit pair, or
  changes nothing if no pair was. Plates and notes that all agreed with the answer still do. It moves
  no cell or border, and changes only the plates and the bare cells' notes on the seam's two sides.
  The check that enables its button passes exactly when it would change something.
- Drawing or erasing a border changes only the plates beside it, but then fences fill, anywhere on
  the lake. Filling never changes a finished plate. An unfinished one only changes if it's filled,
  or loses a cell to one that is.
- Of these moves, only three remove a border that you drew: erasing it, spreading a plate across it,
  and following a hint that names it. A tapped cell is never given to a plate across such a border,
  and if just one plate can have it, that plate is chosen.

### About hints and charts

- A mistake that a hint points out is on the board, and not in the lake's answer. A deduction is
  only offered when every plate and note agrees with the answer, and following it keeps that so.
- A deduction about directions cites one seam at most, and its seam or neighbor really touches the
  plate or cell. It rules out exactly the directions that can't make that seam, or the one that the
  neighbor has. A note that it offers says something new.
- A hint that gives a plate cells cites no seam's motions, though it still treats seams as walls.
  Where it says that a note or a neighbor keeps a plate from a cell, that would leave the plate no
  direction.
- A chart is of the seam that was cited or tapped, and has the directions that are left on each of
  its sides. Each pair of motions in it has the kind that rule 3 gives, and a figure whose sign
  agrees. A pair counts as lit exactly when that's the seam's kind.

### About progress

- Recording a board credits its lake if it's solved, and otherwise keeps all its cells, compasses,
  notes and borders as a draft. It takes away no credit, gives no other, and leaves other lakes'
  drafts alone.

### What's checked as the game runs

- Whenever a lake is opened, its numbers are checked to be on its cells, with no two on one.
- Whenever a hint or a reopened solved lake needs the answer, the solver is checked to have finished.
  What passes that check is proved to be the only answer.
- Keep what fits checks that it's given one of the lake's own seams, with lake on both sides.

## What's only tested

- **Each lesson has one answer.** A brute-force search, which shares no reasoning with the solver,
  confirms that, and the answers to each volcano's first eight lakes and to random small ones.
- **Generating a lake ends,** and the solver then finds the answer that hints are given. That's tried
  on random lakes at every volcano.
- **The lakes stay as published.** Every cell, number and seam is pinned for the lessons and for 26
  lakes at each volcano. One of those is also read back from the page.
- **There's always a hint, and hints go on to the answer,** from blank lakes and after random moves
  and notes. Each note that they offer is cited by the next step that isn't a note.
- **What a hint says and shows is true, and its reasons are enough.** Its sentence about a seam is
  checked against measured gaps, for every set of motions on every side. Its dashed shapes, their
  count, and "no other plate can reach" are checked by brute force through whole games. Its other
  words are checked on examples.
- **A plate that's cut or loses a cell keeps all that's still joined to its number,** on random lakes.
  Examples show which fences fill, and that notes alone never make a seam count as done.
- **Keep what fits does just what copying the chart by hand would,** on random boards. That includes
  leaving on a plate's compass what only its notes rule out.
- **A refusal gives the right reason.** That's tried for straight drags on random lakes, and on
  examples for a move or a fence that a note refuses.
- **All that's drawn of a seam can be tapped,** with each tool, on random lakes. It takes no tap from
  a cell's center, or from Border on another edge, except where its line ends.
- **A second tap closes a compass, and its buttons fit the screen,** on five screens. Its layout is
  checked for every cell, at random sizes from 320 by 200 pixels.
- **Progress is stored and read back,** whether it's whole, damaged, cut off or from before there were
  notes. Drafts are resumed after random moves, and between taking a cell and letting it go.
- **A link opens the lake that it names, or says that it didn't.** That's tried with any capitals in
  random lakes' names, and on examples of garbled links.
- **Gestures and keys make the right moves, and the two agree.** Tests play the example above, and
  try touch, Undo, Keep what fits, addresses, saving and two tabs at once. They read back the page's
  figures and sample its pixels, including a hint's dashes and dots and a note's arrows. The sparks
  have no test.
- **The picture comes back** after a real restart of Chromium's graphics, with and without
  acceleration, and after any one canvas is wiped. The GPU in that test is made of software.
- **Forced colors hide nothing,** dark or light. No two states of an arrow, a lake in the list, a
  toggle or a chart's pair look alike, and nothing shows through the list or the help.

## The fine points

### Cells and borders

A *border* is one edge between plates, and a *fence* is a whole ring of borders, seams and shore.

- A tapped cell joins the plate that you last worked on, or else the only one that can have it.
  Letting a cell go doesn't count as working on its plate.
- A tap never takes a cell across a border that you drew. A drag does cross one, and rubs it out.
- Fences fill only when you draw or erase a border.
- Only plates solve a lake or make a seam count as done. Notes don't, and a border that's left inside
  a plate does no harm.
- You can give neighbors the same direction, or make a seam false, and the lake then isn't solved. A
  seam that none of the remaining pairs could make gets a warning.

### Directions

A plate has a compass of its own, and a bare cell's compass is its *note*.

- A plate has only the directions that its own compass and all the notes under it allow. A bare cell
  with all four directions left has no note.
- A plate or a note always keeps a direction. Crossing off the last one brings back all four, except
  any that a note under the plate forbids, and so leaves a bare cell no note.
- A plate's compass marks what its notes rule out. Choosing such a direction rubs out just the notes
  that forbid it, but crossing off never changes a note under a plate.
- Choosing the way that a plate already drifts reopens its other directions, unless its notes alone
  hold it there. Then that becomes the plate's own choice.

### Notes

- With the Note tool, whose key is O, tapping a bare cell opens its compass, tapping a plate's cell
  opens that plate's, and dragging does nothing. With any tool, N, E, S and W note the bare cell under
  the cursor, and Shift crosses off.
- A note stays on its cell when a plate takes it, though just its outline shows. When the cell
  leaves, the plate regains what only that note ruled out.
- If a note would leave a plate no direction, the plate doesn't get the cell, its fence doesn't fill,
  and the page says why. A tapped cell still goes to the only plate that can have it.
- Charts, warnings and hints all go by notes.

### Tapping seams and compasses

- With any tool, a seam is its whole line and its arrowheads, and where two meet, the nearer wins.
  Tapping the seam whose chart is open puts the chart away.
- A second tap in the same place closes a compass. By the shore, the arrows move aside to stay on the
  screen, and the button that closes them stays on the number or the bare cell.
- Where the lake has under 300 pixels of height, that button may cover an arrow's rim. The arrows
  then can't always dodge both a plate's number and another of its cells that was tapped with Note.

### Keep what fits

- On both sides of a tapped seam, this button leaves just the directions that are in a lit pair. A
  side that's in a plate narrows that plate, and a bare side gets a note, or has its note narrowed.
- It goes only by the board, so it carries a wrong guess across the seam as it does a right one. It
  doesn't go on to other seams or to neighbors, though it may solve the lake.
- It only crosses off what the chart shows, so it leaves alone a note under a plate, and any
  direction that only that note rules out.
- The chart stays open, and shows what's left. The button is disabled when it would change nothing,
  which includes a seam with no lit pair.
- D presses it. A hint has only its own button, which D presses instead.

### Hints

- A note that rules out its cell's true drift is a mistake, even under a plate. A hint points it out
  before any deduction, and offers to rub it out.
- Where a seam keeps plates from a cell, one hint offers a note, and a later one cites it. A note is
  only offered when the coming step needs it.
- No hint argues from more than one seam, or offers what a note already says.
- Where a hint speaks of several shapes, they're outlined in turn. With reduced motion, just one is.

### Undo and saving

- Any move, including Keep what fits, is one step of Undo, with all that it does to notes and
  directions.
- Start over clears the board and its notes without asking. It can be undone until you reload or
  change lakes.
- Progress is kept in the browser after every move, though a browser that's killed may lose its last
  minute. Notes and borders are saved with the board, until the lake is solved.
- Two tabs on one lake share its board and notes. A move in one clears the other's Undo, and ends its
  drag.
- A saved draft that can't be read is dropped, and the solved lakes and other drafts are kept. Saved
  text that's cut off is read as far as its last comma. If even that isn't the start of a JSON
  object, progress starts afresh. In each case, the next save copies the old text to the key
  `lava-lake.progress.replaced` or `lava-lake.progress.unread`.

### Links

- Each lake has an address to share, such as `?lake=ambrym-12`, in which capitals don't matter.
- An address that names no lake opens the last lake played, or else Lesson 1. Unless the name was
  missing or empty, the page says so until your next move in that tab, or change of lake.

### Keyboards and screens

- Keys go by their letters and not by their places, so a layout with no Latin letters lacks them.
- If the browser's graphics restart, the picture comes back by itself, with the board and Undo as they
  were.
- With the system's forced colors, a compass's chosen arrow is filled, a crossed-off one is struck
  through, and one that a note forbids has a dashed rim. Solved lakes are filled in the list.

### What the brief left open

SPEC.md leaves three things open, which the rules above decide. There are four directions, at one
speed. Each size is written on a cell of its plate, since that lets a few seams settle a lake. And
plates that move at right angles never slip.

## The code

    stet prove           # proves the claims
    stet test            # runs the tests, which need Chromium
    stet test --scripts  # also runs the scripts in test/
    stet release         # writes the site to site/dist

| Where | What it has |
|-|-|
| site/src/rules/ | The seam rule, plates, notes, the verdict, and what an answer is |
| site/src/logic/ | The solver, the generator and the list of lakes. An edit here can change a published lake |
| site/src/play/ | The board and its moves, what a tap aims at, hints and saved progress, as plain values |
| site/src/geometry/, site/src/drawing/ | The picture on the canvas, and where a compass goes |
| site/src/*.stet | The page, its state and what changes it: app, game, controls, compass, keyboard, commands, advice, address and travel |
| site/src/views/ | The markup and its styles |
| test/ | Two Node scripts that drive Chromium, to restart its graphics and to force its colors |

A module's tests are beside it, in a .tests file of the same name. Those directly in site/src play
the page, using the helpers in player.tests. Four of them cut across modules: seams, keep_button,
picture and phone. A run of a test gets 30 seconds, so one that could take longer on a slow machine
begins with `set_time_limit`, and says why.

The page uses Stet's look, icons, dialogs, tooltips, shortcuts and undo, and leaves these parts:

- **extra/data_table.** The motion chart is a matrix of at most four by four, with headings on both
  axes. It has no records to sort, filter or turn into cards.
- **widgets/floating and widgets/menus.** They put a box beside its anchor, and the compass is a
  ring centered on a number or a cell.
- **widgets/toasts.** The reason for a refused move belongs on the lake, and should go at the next
  touch. Toasts would pile up in a corner.
