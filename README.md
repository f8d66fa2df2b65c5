# Airways by the Numbers

A logic puzzle on a canvas. Draw one branching airway through every cell of a lung, from a few
numbers and fork marks, and the finished lung swells with a breath. There are 32 puzzles in four
sizes, and the setter grows fresh ones in the page.

It's written in Stet, whose pages are experimental. It has only been tried in Chromium.

    stet run --watch    # serves it at http://127.0.0.1:8080
    stet test           # the page's tests need Chromium
    stet prove
    stet release        # writes the site to site/dist

## Playing

- Drag from cell to cell to draw a passage, and along a passage to rub it out. A tap on a border does
  either.
- Walls are reminders, and you needn't draw any. Use the Wall tool or the right button.
- Tap a cell, and then 1 to 5, to note the ranks that it could have.
- Passages that reach the windpipe fill with air, and take the color and width of their rank so far.
  A clue fills in while it's true of them, and turns red when they've broken it.
- Hint points out a mistake if there is one, and counts notes that leave out a cell's real rank as
  one. Otherwise it argues for one more border, a line at a time, so that you can take over.
- The arrows move a cursor, and draw with Shift. The page lists the other keys.

Your work is kept in the browser. Undo lasts until you reload or open another lung.

## The rules that it keeps

1. Every cell connects to the windpipe by exactly one route.
2. No passage splits more than two ways.
3. A tip has rank one. Two branches of the same rank make the next, and unequal ones keep the higher.
4. The clues force the tree.

Where the brief is silent: a cell has at most one clue, and a cell with no fork mark may still fork.
The page refuses a passage that would close a loop or split three ways, and says why.

## What's proved

- **Every puzzle that can be played has exactly one answer.** That's a claim on the type `Puzzle`, so
  it covers the 32, the fresh ones and any that's loaded from storage. It rests on a proof that none
  of the solver's 17 rules ever rules out a real answer. The proof takes ranks to be at most 99, which
  no tree in this grid comes near.
- **That answer keeps rules 1 to 3, and meets every clue.** This is checked each time that a `Puzzle`
  is made. It's proved that a tree which passes the check gives every cell a route and has no loop,
  and that ranks are combined as rule 3 says.
- **A lung counts as finished exactly when its passages are the answer's.**
- **A sketch never has a three-way split,** and a mark that's refused changes nothing.

## What's only tested

- That the check and the solver agree with a brute-force model, which lists every tree in a small grid.
- That the setter finds puzzles at all, and keeps no clue that the solver could do without. About 30%
  of the cells have clues in the 32, and about 40% in a fresh one.
- That a sketch never has a loop, and that a filled lung shows a warning exactly if it breaks a clue.
- Hints. Their steps come from the proved rules, but choosing, trimming and wording them is tested, as
  is that hints alone finish all 32 puzzles.
- Everything on the page: the pointer, touch, keys, undo, saving, two tabs, the phone's layout, and the
  picture, from which tests read pixels back.

## The code

It's all in site/src.

| Files | Job |
|-|-|
| lung, airway, clues, puzzle | The rules |
| knowledge, junction, routes, solver, soundness | Deduction, and its proof |
| setter, species, atlas, nursery | Making puzzles |
| sketch, survey, stroke, progress, wording | What the player draws, and what's saved and said of it |
| hint, relay, explanation, reasons | Finding a hint, and putting it in words |
| game, input, cursor, keys, tutor | The page's state |
| app, controls, hint_card, library, guide | The panel |
| stage, geometry, motion, paint/ | The canvas |

The page uses Stet's look, icons, dialog, shortcuts, tooltips and undo. It leaves out toasts, since a
warning should stay for as long as it's true, and zoomable, since dragging is how you draw.
