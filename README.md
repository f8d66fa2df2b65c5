# Airways by the Numbers

A logic puzzle on a canvas. Draw one branching airway through every cell of a lung, from a few
numbers and fork marks, and the finished lung swells with a breath. There are 32 puzzles in four
sizes, and the setter grows fresh ones in the page, in new shapes and at the level that you choose.

It's written in Stet, whose pages are experimental. It has only been tried in Chromium.

    stet run --watch    # serves it at http://127.0.0.1:8080
    stet test           # the page's tests need Chromium
    stet prove
    stet release        # writes the site to site/dist

## Playing

- Drag from cell to cell to draw a passage, and along a passage to rub it out. A tap on a border does
  either.
- Walls are reminders, and you needn't draw any. Use the Wall tool or the right button.
- Tap a cell, and then 1 to 5, to note the ranks that it could have.
- Passages that reach the windpipe fill with air, and take the color and width of their rank so far.
  A clue fills in while it's true of them, and turns red when they've broken it.
- Hint points out a mistake if there is one, and counts notes that leave out a cell's real rank as
  one. Otherwise it argues for one more border, a line at a time, so that you can take over.
- The arrows move a cursor, and draw with Shift. The page lists the other keys.
- Start over asks first. Escape means "Keep drawing", and no key draws, undoes or asks for a hint while
  the question is open. Clearing is one step of Undo, and a finished lung stays counted.
- For 0.6 seconds after a dialog closes, however it closed, a click or a touch that begins anywhere on
  the page does nothing. So a double click does just what one click does. The keys work at once.

## On a small screen

A phone is any screen from 360 by 640 up, held either way. The lung stays put, and only the panel scrolls.

- At every step of a hint, its newest line and its button are in sight, even if you turn the phone.
- A refusal, a new warning and the finish come into sight as they appear, or as their lung is opened.
  So does Hint, when a hint ends on an unfinished lung. No other mark scrolls the panel.
- One warning shows at a time. It's new if its words differ from those of the last that showed, so one
  that comes back from behind a refusal isn't.
- The whole lung shows in any window from 320 by 256 up. Mouse 1's cells are at least 16 pixels wide,
  and at least 25 from 400 by 400 up. No button has to be scrolled to sideways. In a window that's
  smaller than a phone, you may have to scroll down through a hint's line.

## Levels

- Begin with a lung blank, follow Hint until it's finished, and take the longest hint. With up to 4
  lines the lung is Gentle, with 5 to 7 Steady, and with 8 or more Tough. Your drawing never changes it.
- Every lung shows its level in words, beside its name when it's open and in the list. A saved fresh
  one's is worked out from its hints once a visit, so it may take a moment to appear.
- The dialog chooses the level that the sprouts grow. It's Steady at first, lasts through reloads,
  and is the same in every tab. It's kept apart from your work, as "airways.level".

## Fresh puzzles

- A sprout gives exactly the level that you chose, or nothing. No clue is to spare: without any one,
  the solver couldn't finish the lung, or it would have another level.
- Each has an outline of its own, of which the list shows a picture. These are the rules of shape:
  1. It has its size's 23, 34, 49 or 76 cells, all in one piece.
  2. The windpipe's cell is the only one in its column. Each half has at least a third of the cells,
     has no gap within a row or a column, and is narrower in its top row than in its widest.
  3. It reaches at most one column further from the windpipe than its size's usual outline, and is at
     most one row taller.
  4. Lined up at the windpipe's cell, it's at least two moved cells away from every lung of its size
     that's listed when it's grown. That includes the eight, the one that it replaces, and any that
     another tab has listed meanwhile. So it never has the answer of one of those.
- The setter gives up after 20 outlines. Then the dialog says "The setter found no gentle whale. Try
  again.", with the level and size that you asked for, and nothing else changes.
- Closing the dialog calls the setter off, and so does choosing another level, in any tab.
- Each size keeps the five that were grown most recently, in any tab and at any level. They're listed
  oldest first, on a row under the eight that ends with the sprout, and the latest has a leaf. Opening,
  finishing or starting one over doesn't change its place.
- A lung leaves only when another of its size arrives. Then any that's older than the five goes, with
  all that's saved of it, even if another tab is showing it, **unless you're partway through it.** That
  one keeps its place, so the row can have more than five. Once it's finished or blank, it goes when the
  next arrives. Damage that turns the latest fresh lung's name into another puzzle's isn't noticed, and
  the next growing can then clear one of the five newest.
- If you draw on a lung that has left, in a tab that's still showing it, it's listed again as the oldest.
- The earlier lungs that an older page saved count as grown in the order in which it listed them.

These are the seconds from pressing a sprout to having the lung, in the built site, in headless Chromium
on a four-core Linux machine, of which the setter uses one core. Each is the median, the time that nine
in ten were within, and the longest, of 40. The setter never gave up.

| | Gentle | Steady | Tough |
|-|-|-|-|
| Mouse | 0.2, 0.2, 0.3 | 0.2, 0.4, 1.9 | 0.6, 2.4, 11.2 |
| Fox | 0.4, 0.5, 0.7 | 0.3, 0.5, 0.6 | 0.6, 3.0, 3.4 |
| Human | 0.8, 1.0, 1.7 | 0.6, 0.7, 1.0 | 0.6, 1.2, 3.5 |
| Whale | 2.5, 3.4, 4.1 | 1.6, 2.5, 3.1 | 1.2, 1.8, 4.1 |

## Saved work

- Your work is kept in the browser, and the tabs keep up with each other. Undo goes back 1,000 steps
  at most, and lasts until you reload or open another lung.
- A reload opens the lung that was last chosen in any tab.
- Damage to one lung's saved work costs that lung's work at most. Where it can't be pinned to one lung,
  the page keeps the lungs that it can still find, and otherwise starts afresh. A fresh lung that
  loses its place in the list but keeps its marks is listed as the oldest.
- A lung whose saved drawing is its answer counts as finished, even if the record of that is lost.
- A saved lung whose outline breaks any of the first three rules of shape counts as damage.
- After any damage, every tab says that some saved work couldn't be read, through reloads, until that's
  dismissed in one. It isn't said again for the same damage.
- The damaged text is copied to "airways.unread" in local storage, and later ones to "airways.unread.2"
  and so on. The page never loads or removes them.

The work is all one value in local storage, "airways", which has these limits:

- A browser that's killed can lose about its last minute of saves, on any lung. Nothing is damaged
  then, so the page can't tell, and doesn't say.
- If two tabs save within a few milliseconds, one of the changes can be lost.
- Damage that leaves work which could have been saved, such as a passage changed to a wall, isn't
  noticed. If it turns one lung's name into exactly another's, the work is taken for that other lung's.
- A tab that's still running an older page takes what's new to it for damage, and drops that when it
  saves, though it keeps the copy. That's the order of the fresh lungs and the blank earlier ones, and
  in a page from before fresh outlines, those too. Reload such a tab first.
- If storage is full, the page says that it couldn't save, and the damaged text may not get its copy.

## The rules that it keeps

1. Every cell connects to the windpipe by exactly one route.
2. No passage splits more than two ways.
3. A tip has rank one. Two branches of the same rank make the next, and unequal ones keep the higher.
4. The clues force the tree.
5. The five newest fresh lungs of each size are listed in the order in which they were grown, and each
   opens as you left it.
6. Growing a lung never changes the 32 or a lung of another size, and never costs you work that you're
   partway through.
7. On a phone, you can read a hint's newest line, a new warning and the finish without scrolling.
8. A click that you aimed at a dialog never changes your drawing.
9. A lung that breathes is counted as finished, and Next lung never stays on it.

Where the brief is silent: a cell has at most one clue, and a cell with no fork mark may still fork.
The page refuses a passage that would close a loop or split three ways, and says why.

## What's proved

**Puzzles**

- **Every puzzle that can be played has exactly one answer.** That's a claim on the type `Puzzle`, so
  it covers the 32, the fresh ones and any that's loaded from storage. It rests on a proof that none
  of the solver's 17 rules ever rules out a real answer. It holds for ranks of any size, since no
  tree in this grid gets past rank 8.
- A tree that passes the check of rules 1 to 3 gives every cell a route and has no loop. Working out
  a tree's ranks follows rule 3, and succeeds for every legal tree.
- **A fresh puzzle is added to the list exactly when its outline passes the check of shape, and is at
  least two moved cells from every listed lung of its size.** So it never has the answer of one of
  those. One that's turned away changes nothing.
- The setter's outlines pass that check too, and are at least two moved cells from the eight and from
  any others that it's told of. Here and above, it's only tested that the check matches the first three
  rules of shape, and that moved cells are counted rightly.
- **The setter gives the level that it's asked for or nothing, and never a clue to spare.** The levels'
  limits of 4 and 7 lines are proved too. Following the hints to find the longest is only tested.
- No text makes the reading of a puzzle panic. That it always ends is only tested.

**Drawing**

- **A sketch never has a loop or a three-way split.** That's a claim on the type `Sketch`.
- **A mark is refused only if it's not between two of the lung's cells, or is a new passage that would
  split three ways or join cells that already have a route.** The refusal gives the right reason.
  Someone who's drawing a legal tree is never refused one of its passages. This is about an unfinished
  lung, since one that's breathing takes no more marks.
- A mark that's taken changes that border alone, and one that's refused changes nothing. Changing a
  note changes no other note and no border.
- Nothing calls Start over but the function that asks. That it waits for a yes is only tested.
- **A lung breathes exactly when its passages are the answer's.** The list, its counts and Next lung go
  by a saved record that it was finished, which outlasts Start over. That the page records it as you
  finish is only tested.
- **Next lung never picks the lung that's open,** or one that's recorded as finished. That it picks the
  first of the others is only tested.

**Air and warnings**

- Air reaches just the cells that passages join to the windpipe, and their ranks follow rule 3.
  Working that out never panics.
- **A sketch with only right passages and walls shows no warning.**
- **Once every cell has air, the lung is either finished or shows a warning,** and never both. Which
  warning it is, and when one appears in a half-drawn lung that's wrong, are only tested.

**Hints**

- **What a hint calls a mistake is one,** and it argues only when there's no mistake in the passages,
  walls or notes.
- **The fact behind each line of an argument is true of the answer,** and so is the mark that it ends
  with. The words that tell it are only tested.
- Following an argument never adds a mistake, or takes away a passage or a wall. Rubbing out a mistake
  changes no other border. That a hint gets the player any further, and keeps their notes, is only
  tested.

**Saving**

- Saving one lung never changes another's saved work, or forgets that one was finished.
- **Growing a fresh puzzle never erases one that's partway done,** one of the 32, or one of another
  size. The other sizes list the same lungs in the same order.
- **A new puzzle is listed last.** The four just before it stay, and so do any older ones that are
  partway done. They keep their order and their work. All that's saved of the other fresh ones of its
  size is cleared.
- Every fresh puzzle with marks on it is listed.
- Saving work on a listed lung, even to finish or clear it, never changes the list or its order.
- Once the saved text has been split into lungs, what one lung's part says never affects which marks
  another is loaded with, or whether it's loaded as finished.
- Any saved marks that can be read make a legal sketch.
- **Whatever the saved text is, a lung that's loaded with its answer drawn is loaded as finished.**
  Mending the record adds just those lungs to it, and changes nothing else.

These parts of saving are only tested:

- That your marks are saved at all, and that a reload brings back the same drawings in the same order.
- That each puzzle is saved under a name of its own.
- Telling a saved puzzle's size, and whether it's partway done.
- The order of the lungs that an older page saved.
- Splitting up damaged text, the order after damage, the notice and the copy. Growing goes by the list
  as it was loaded.

The proofs are about the functions in the rules' files. That the page calls them with the right
things, and shows what they return, is only tested.

## What's checked as it runs

- That a puzzle's answer keeps rules 1 to 3 and meets every clue. A board that fails isn't played.
- That a fresh puzzle has a legal outline that's far enough from the others, and the right level. The
  proofs above hold because the setter tests each puzzle, and tries it without each clue. The list tests
  the outline again as it's saved, in case another tab has listed one like it meanwhile.
- That an unfinished lung has a hint. If none were found, the page would report an error.
- That the sketch fits the lung that's open, whenever warnings or a hint are worked out. The proofs of
  air, warnings and hints start from that. It's proved of a new or loaded sketch, and that drawing and
  hints keep it so, but not that the page swaps the puzzle and its sketch together.

## What's only tested

- That the check of the rules and the solver agree with a brute-force model, which lists every tree in
  a grid of 12 cells. The model also checks refusals, ranks so far, when a clue fills in, and each
  kind of warning, on half-drawn lungs.
- That the setter finds puzzles at all, at each size and level. About 30% of the cells have clues in
  the 32. In a fresh one it's from a third, in a mouse, to a half, in a gentle whale.
- The rules of shape and the count of moved cells, against a model that reads a board's text.
- The levels of the 32, which are written in a table, against their hints.
- That hints finish the 32 and fresh puzzles of each size, from nothing or from a player's own
  passages, walls and notes, and that an argument has no step to spare.
- The hints' words and shading. A reader that shares no code with them checks the cells and ranks in
  each line against the answer, in all 32 puzzles and in fresh ones of each size. It also checks that
  each rank that a line gives a lettered cell comes from a clue, a note or the lines so far.
- The shelf of fresh lungs, against a model that numbers each lung as it's grown.
- That damage to one lung leaves the others' work and order exactly as they were. Each character of each
  lung's part of a saved text is dropped or changed in turn, and random stretches are replaced.
- What's in sight on a phone, through whole games of hints, and in random play with the panel scrolled
  before each move. The lung's size is measured in 112 windows, and the buttons' reach in six small ones.
- That a press does nothing just after a dialog closes, for each way of closing one.
- Everything else on the page: the pointer, touch, keys, undo, saving, two tabs, and the picture, from
  which tests read pixels back.

## The code

It's all in site/src.

| Files | Job |
|-|-|
| lung, airway, clues, puzzle | The rules |
| subtrees, proofs/ | Lemmas about trees, loops, warnings and the shelf's order, none of which runs |
| knowledge, junction, routes, solver, soundness | Deduction, and its proof |
| species, shape, level | Sizes, the rules of shape, and levels |
| sculptor, setter, tuner, atlas, nursery | Making outlines and puzzles |
| borders, sketch, survey, stroke, progress, salvage, wording | What the player draws, and what's saved and said of it |
| hint, relay, explanation, reasons | Finding a hint, and putting it in words |
| game, input, cursor, keys, tutor | The page's state |
| app, controls, hint_card, library, grades, guide | The panel |
| shield | Catching a click that comes just after a dialog has gone |
| stage, geometry, motion, paint/ | The canvas |

The page uses Stet's look, icons, dialog, shortcuts, tooltips and undo. It leaves out toasts, since a
warning should stay for as long as it's true and the notice of damage is shared by the tabs, and
zoomable, since dragging is how you draw.
