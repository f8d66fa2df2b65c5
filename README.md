# Airways by the Numbers

This is a logic puzzle that you play on a web page. You draw one branching airway through every cell
of a lung, from a few clues, and the finished lung swells with a breath.

## The puzzle

A lung is a grid of cells, and air comes into one of them from the windpipe. You join neighboring
cells with passages. Each cell then has a rank, which is a number that says how much the airway
branches beyond it.

1. Every cell connects to the windpipe by exactly one route.
2. No passage splits more than two ways. A cell where one splits is a fork.
3. A tip, where a branch ends, has rank 1. Two branches of the same rank join to make the next rank,
   and unequal ones keep the higher.
4. A number in a cell is its rank, and a Y marks a fork. A cell has at most one of these clues, and
   one with no Y may still fork.
5. The clues allow just one answer.

## Starting the page

The page is written in Stet, whose pages are experimental, and it has only been tried in Chromium.

    stet run --watch    # serves it at http://127.0.0.1:8080
    stet test           # runs the tests, which need Chromium
    stet prove          # proves the claims
    stet release        # writes the site to site/dist

## A first game

The page opens on Mouse 1. Here a dot is a cell with no clue, and W is the windpipe's cell.

        .   .
      . .   1 .
    1 . 3 W 1 1 .
    . 1 .   . . 1
    . .       . .

1. Drag from W to the 3. The page says "2 of 23 cells have air".
2. Drag from W through the two 1s on its right. It says "4 of 23 cells have air".
3. Tap the border below the first of those 1s. Two tips now meet there, so the 1 turns red, and the
   page says "The branches beyond a 1 already make rank 2."
4. Press Hint. It puts letters on the two 1s, and says "The passage between A and B is a mistake."
5. Press "Rub it out". The warning goes, and the page says "4 of 23 cells have air".

## Playing

These are the page's rules and limits. Those in bold must always hold, as the puzzle's five must.

### Drawing

- Drag from cell to cell to draw a passage, and along a passage to rub it out. A tap on a border
  does either. The arrows move a cursor, and draw with Shift. The page lists the other keys.
- Walls are optional reminders of where no passage goes. Use the Wall tool or the right button.
- Tap a cell, and then 1 to 5, to note the ranks that it could have.
- Passages that reach the windpipe fill with air, and take the color and width of their rank so far.
  A clue fills in while it's true of them, and turns red when they've broken it.
- The page refuses a passage that would close a loop or split three ways, and says why. It takes
  other mistakes, and shows one warning at a time about what they've broken.
- Hint points out a mistake if there is one, and that includes notes that leave out a cell's real
  rank. Otherwise it argues for one more border, a line at a time, so that you can take over.
- Undo goes back 1,000 steps at most, and lasts until you reload or open another lung.
- Start over asks first, and is one step of Undo. Escape means "Keep drawing", and no key draws,
  undoes or asks for a hint while the question is open.
- **A click that you aimed at a dialog never changes your drawing.** For 0.6 seconds after a dialog
  closes in any way, a click or a touch that begins anywhere does nothing. The keys work at once.
- **A lung that breathes is counted as finished, and Next lung never stays on it.** It takes no more
  marks, and it's still counted after Start over.

### Choosing a lung

Press the lung's title to open the list. It has 32 puzzles, which are eight in each of four sizes: a
mouse has 23 cells, a fox 34, a human 49 and a whale 76. Next lung opens the next of these that
isn't finished, or the list if there's none.

Every lung has a level, which shows in the list and beside its title. It goes by the longest hint
when you follow Hint from blank to the end, whatever you've drawn. With up to 4 lines the lung is
Gentle, with 5 to 7 it's Steady, and with 8 or more it's Tough.

### Growing a fresh lung

Each size in the list has a button with a sprout on it. That runs the setter, which is the part of
the page that makes puzzles, and opens the fresh lung that it grows. On a four-core Linux machine
that usually took under 3 seconds, and the longest of 480 took 11.

- The list also chooses the level that the sprouts grow. It's Steady at first, lasts through reloads
  and is the same in every tab. It's saved apart from your work, as "airways.level".
- A fresh lung has exactly that level, and no clue to spare. Without any one, the page's solver
  couldn't finish the lung, or it would have another level. The level is worked out again once a
  visit, so it may take a moment to appear.
- It has an outline of its own, of which the list shows a picture. These are the rules of shape:
  1. It has its size's number of cells, all in one piece.
  2. The windpipe's cell is the only one in its column. Each half has at least a third of the cells,
     has no gap within a row or a column, and is narrower in its top row than in its widest.
  3. It reaches at most one column further from the windpipe than its size's eight do, and is at
     most one row taller.
  4. Lined up at the windpipe's cell, it's at least two moved cells away from every lung of its size
     that's listed when it arrives, even one that it replaces or that another tab has just listed.
- The setter gives up after 20 outlines. The list then says so, as in "The setter found no gentle
  whale. Try again.", and nothing else changes.
- Closing the list calls the setter off, and so does choosing another level in any tab.

A size's fresh lungs are on its shelf, which is a row under the eight that ends with the sprout.

- **The five that were grown most recently are on the shelf, oldest first, and each opens as you
  left it.** That's in any tab and at any level, and the latest has a leaf. Opening, finishing or
  starting one over doesn't move it. There's one limit. A lung is saved under a name that spells out
  its cells and clues, and damage that turns the latest fresh lung's name into another puzzle's
  isn't noticed. The next growing can then clear one of the five newest.
- **Growing a lung never changes the 32 or a lung of another size, and never costs you work that
  you're partway through.** So a shelf can have more than five.
- A lung leaves only when another of its size arrives. Then any that's older than the five, and is
  finished or blank, goes with all that's saved of it, even if another tab is showing it.
- A fresh lung that has marks but no place on the shelf is listed as the oldest. That happens after
  damage, or if you draw on one that has left, in a tab that's still showing it. If there are
  several, as in an older page's save, they're in the order of their names.

### On a small screen

A phone is any screen from 360 by 640 up, held either way. The lung stays put, and only the panel of
words and buttons scrolls.

- **On a phone, you can read a hint's newest line, a new warning and the finish without scrolling.**
  The hint's button is in sight with its line, even if you turn the phone.
- A refusal, a new warning and the finish come into sight as they appear, or as their lung is
  opened. So does Hint, when a hint ends on an unfinished lung. No other mark scrolls the panel.
- A warning is new if its words differ from those of the last that showed, so one that comes back
  from behind a refusal isn't.
- The whole lung shows in any window from 320 by 256 up, and no button has to be scrolled to
  sideways. Mouse 1's cells are at least 16 pixels wide, and at least 25 from 400 by 400 up.
- In a window that's smaller than a phone, you may have to scroll down through a hint's line. If
  there's no room for both a warning and Hint when they come together, Hint is the one that shows.

### Saved work

Your work is kept in the browser's local storage, as one value called "airways". The tabs keep up
with each other, and a reload opens the lung that was last chosen in any of them.

- Damage to one lung's saved work costs that lung's work at most, apart from the shelf's limit
  above. Where it can't be pinned to one lung, the page keeps those that it can still find, and
  otherwise starts afresh. An outline that breaks any of the first three rules of shape counts as
  damage.
- A lung whose saved drawing is its answer counts as finished, even if the record of that is lost.
- After damage, every tab says that some saved work couldn't be read, through reloads, until you
  dismiss that in one. It isn't said again for the same damage.
- The damaged text is copied to "airways.unread", and later ones to "airways.unread.2" and so on.
  The page never loads or removes them.
- Damage isn't noticed if it leaves work that could have been saved, such as a passage changed to a
  wall. If it turns one lung's name into exactly another's, the work is taken for that other lung's.
- If storage is full, the page says that it couldn't save, and damaged text may not get its copy.
- A browser that's killed can lose about its last minute of saves, and the page can't tell.
- If two tabs save within a few milliseconds, one of the changes can be lost.
- Reload any tab that's still running an older page. It takes what's new to it for damage, so it
  copies the text and then drops those parts. They are the shelf's order, its blank earlier lungs
  and, for the oldest pages, any lung with an outline of its own.

## What's proved

The proofs are about the functions that hold the rules. That the page calls them with the right
things, and shows what they return, is only tested.

### Puzzles

- Every puzzle that can be played has exactly one answer, whether it's one of the 32, fresh or
  loaded from storage. That rests on a proof that none of the solver's 17 rules ever rules out a
  real answer, and it holds for ranks of any size.
- A tree that passes the check of rules 1 to 3 gives every cell a route and has no loop. Working out
  a tree's ranks follows rule 3, and succeeds for every legal tree.
- A fresh puzzle is put on the shelf exactly when it passes the checks of the four rules of shape,
  so it never has a listed lung's answer. One that's turned away changes nothing. The setter's
  puzzles pass those checks too, against the eight and any others that it's told of. That the checks
  match the rules' words is only tested.
- The setter gives the level that it's asked for or nothing, and never a clue to spare. The levels'
  limits are proved too, but following the hints to find the longest is only tested.
- No text makes the reading of a puzzle panic. That it always ends is only tested.

### Drawing and warnings

- A drawing never has a loop or a three-way split.
- On an unfinished lung, a mark is refused only if it's not between two of the lung's cells, or is a
  new passage that would split three ways or close a loop. The refusal gives the right reason, and
  someone who's drawing a legal tree is never refused one of its passages.
- A mark that's taken changes that border alone, and one that's refused changes nothing. Changing a
  note changes no other note and no border.
- Air reaches just the cells that passages join to the windpipe, and their ranks follow rule 3.
  Working that out never panics.
- A drawing with only right passages and walls shows no warning. Once every cell has air, the lung
  is either finished or shows a warning, and never both. Which warning it is, and when one appears
  in a half-drawn lung that's wrong, are only tested.
- A lung breathes exactly when its passages are the answer's. The list and Next lung go by a saved
  record of that, and it's only tested that the page makes the record as you finish.
- Next lung never picks the open lung, or one that's recorded as finished. That it picks the first
  of the others is only tested.
- Nothing calls Start over but the function that asks. That it waits for a yes is only tested.

### Hints

- What a hint calls a mistake is one, and it argues only when there's no mistake.
- The fact behind each line of an argument is true of the answer, and so is the mark that it ends
  with.
- Following an argument never adds a mistake, or takes away a passage or a wall. Rubbing out a
  mistake changes no other border.

### Saving and the shelf

- Saving one lung never changes another's saved work, or forgets that one was finished. If the lung
  is listed, saving it never changes a shelf or its order.
- Growing a lung puts it last on its shelf, and keeps and clears just what the shelf's rules say.
  That goes by the shelf as it was loaded. Telling a saved lung's size, and whether it's partway
  done, is only tested.
- Every fresh lung that has marks on it is listed.
- Once the saved text has been split into lungs, one lung's part never affects which marks another
  is loaded with, or whether it's loaded as finished. Any marks that can be read make a legal
  drawing.
- Whatever the saved text is, a lung that's loaded with its answer drawn is loaded as finished.
  Mending the record adds just those lungs to it, and changes nothing else.

### What's checked as it runs

- A puzzle's answer is checked against rules 1 to 4, and one that fails isn't played.
- The setter checks each puzzle's outline and level, and tries it without each clue, which is why
  the proofs about it hold. The shelf checks the outline again as it's saved.
- If an unfinished lung had no hint, the page would report an error.
- Whenever warnings or a hint are worked out, the drawing is checked to fit the open lung, and their
  proofs start from that. It's proved of a new or loaded drawing, and that marks and hints keep it
  so, but not that the page swaps the puzzle and its drawing together.

## What's only tested

Everything else is only tested, including the hints' words and the saving and reloading of your
work.

- A model that lists every tree in a grid of 12 cells checks the rules, the solver, refusals, ranks
  so far, when a clue fills in and each kind of warning. Other models check the rules of shape, the
  levels and the shelf.
- The setter finds puzzles at each size and level.
- Hints finish the 32 and fresh puzzles of each size, from nothing or from a player's own marks.
  They keep the player's notes, and have no step to spare. A reader that shares no code with them
  checks their words and shading, and that each rank that they give a lettered cell comes from a
  clue, a note or the lines so far.
- Each character of each lung's saved text is dropped or changed in turn, and random stretches are
  replaced. The other lungs keep their work and their order.
- Tests play the page with the pointer, touch and keys, in two tabs and from older saves, and read
  back its words and pixels. They include the first game above, whole games on phones, and 112 sizes
  of window.

## The code

It's all in site/src. There a `Board` is a lung with its clues, a `name` is a board's text, a
`Sketch` is a drawing, and a `Species` is a size.

| Files | Job |
|-|-|
| lung, airway, clues, puzzle | The rules |
| knowledge, junction, routes, solver, soundness | Deduction, and its proof |
| subtrees, proofs/ | Lemmas and spec functions, none of which runs |
| species, shape, level | Sizes, the rules of shape, and levels |
| sculptor, setter, tuner, nursery | Making outlines and puzzles |
| atlas, lookup, next_lung | The 32, which puzzle a text is, and which comes next |
| borders, sketch, survey, stroke, wording | What the player draws, and what's said of it |
| progress, saved_sketch, shelf, salvage | What's saved, and reading it after damage |
| hint, relay, explanation, reasons | Finding a hint, and putting it in words |
| game, input, cursor, keys, tutor, sprouting | The page's state |
| app, controls, hint_card, guide, sight | The panel, and what's kept in sight |
| library, level_label, outline_picture | The list of lungs |
| shield | Catching a click that comes just after a dialog has gone |
| stage, geometry, motion, paint/ | The canvas |

The tests share their boards in helpers.tests, and play the page through player.tests. The models
are in model.tests, outlines.tests, reader.tests and shelf.tests, and `label_by_hints` is one too.
Keep them and the spec functions apart from the code that they check, however alike they look.

The page uses Stet's look, icons, dialog, shortcuts, tooltips and undo. It leaves out toasts, since
a warning should stay for as long as it's true and the notice of damage is shared by the tabs. It
leaves out zoomable, since dragging is how you draw.
