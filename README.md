# Plates on the Lava Lake

A logic puzzle on a canvas. A lava lake's crust shows a few glowing seams, and the size of each
plate. Work out where the plates lie and which way each one drifts, and the lake sets off.

It's written in Stet, whose pages are experimental. It has been tried only in Chromium.

    stet run --watch    # serves it on port 8080
    stet prove          # proves the claims
    stet test           # runs the tests, which need Node 22.15 or later, and Chromium
    stet release        # writes the site to site/dist

## How to play

- **Lay out the plates.** With Fill, drag from a number or tap cells. With Border, draw along the
  grid, and a plate fills in once it's fenced off at the right size.
- **Choose their drifts.** Tap a number for its compass, where you can also cross directions off.
- **Tap a seam** for a chart of the motions that would make it.
- **Ask for a hint.** It points out a mistake, or explains the next deduction and offers to make it.

Three lessons lead on to five volcanoes of rising difficulty, whose lakes are generated from their
numbers. Each has an address to share, such as `?lake=ambrym-12`. Progress is kept in the browser.
The page's help lists the keys.

## The rules

1. Plates cover the lake. Each is connected, and holds one number, which is its size.
2. A whole plate drifts north, east, south or west. Plates that share an edge never drift alike.
3. A seam lies between two plates. Subtract one's motion from the other's, and take the part that
   points across the seam. It's *separating* if the gap widens, *closing* if it narrows, and
   *slipping* if that part is exactly zero.

The brief leaves three things open, which are decided here. There are four directions, at one speed.
Each size is written on a cell of its plate, since that lets a few seams settle a lake. And where one
plate moves across a seam while the other moves along it, that's separating or closing, and not
slipping.

## What's proved

These hold for every call that returns.

- Whatever the player, a hint or a saved game does, each plate stays connected, keeps its number,
  stays on the lake, overlaps no other and doesn't outgrow its size. Its cells share a direction
  because only the plate has one.
- The check for a solved lake passes exactly when the rules above hold. While playing, you can give
  neighbors the same direction or make a seam false, and the lake then isn't solved.
- The seam rule's arithmetic agrees with a plain account of who pushes in and who backs away, and
  gives the same answer from either side.
- A pair of motions in a hint's chart counts as fitting exactly when that same rule says so, and the
  sign of its figure agrees with its kind. The function that narrows directions by a seam keeps
  exactly those that could make it. Choosing the seam and the plates to give them is only tested.
- A plate that's refused a cell leaves the board as it was, and recording progress never removes a
  solved lake.

## What's only tested

- **That a lake has one answer.** A lake is only offered if a solver that never guesses can finish
  it. That solver isn't proved. A separate brute-force search confirms its answer on the lessons,
  each volcano's first three lakes, and random small ones. Nor is it proved that generating ends.
- **That hints lead to the answer,** from blank lakes and after random moves, and what they say.
- **The page:** gestures, keys, touch, undo, addresses, saving, two tabs at once, its figures, and
  sampled pixels of what it draws. The sparks and a hint's dashed shapes have no test.

## The code

| In site/src | What it has |
|-|-|
| rules/ | The seam rule, plates and the verdict, with most of the claims |
| logic/ | The solver, the generator and the list of lakes |
| play/ | Moves, drags, hints and saved progress, as plain values |
| geometry/, drawing/ | The picture on the canvas |
| game, controls, keyboard, advice, travel, commands | The page's state, and what changes it |
| views/ | The markup |

It uses Stet's look, icons, dialogs, tooltips, shortcuts and undo, and leaves these parts:

- **extra/data_table.** The motion chart is a matrix of at most four by four, with headings on both
  axes. It has no records to sort, filter or turn into cards.
- **widgets/floating and widgets/menus.** They put a box beside its anchor, and the compass is a
  ring centered on a number.
- **widgets/toasts.** The reason for a refused move belongs on the lake, and should go at the next
  touch. Toasts would pile up in a corner.
