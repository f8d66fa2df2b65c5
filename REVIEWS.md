# Reviews

Mended since: the first review's bug 1, and the second's four bugs and its point 1. On the first
review's point 1, the owner has decided that a half-drawn lung stays. The rest needs no change.

## 2027-01-09, at 78bc3ee

Two small bugs, both of which need damaged saved work. None turned up in ordinary play.

### What was tried

All in the released site, in headless Chromium.

- Ninety random steps in two tabs (growing, drawing, finishing, starting over and reloading), with the
  shelf compared to a model after each. Two setters at once, a sprout pressed twice, and Escape.
- A save from the page before the shelf, which carried over in its order.
- A tab that comes back by Back or from being frozen, storage that's full or cleared, and a save that's
  cut short or has one character changed.
- Refused passages, a drag that ends off the canvas, two fingers, and keys in the dialogs and after
  their button is disabled. The list at 320, 390, 740 and 1200 pixels wide.
- 41 fresh lungs, 25 of them half-drawn whales: a reload took 0.4 s, and a drawing step 17 ms.
- A separate brute-force count found one answer in each of the 24 mice, foxes and humans, and in 16
  fresh ones. It was too slow for the whales.

### Bugs

**1. After damage, a lung can breathe without being counted, and then Next lung does nothing.**

- Input: finish Mouse 1, 2 and 3. In "airways" in local storage, change `"finished"` to `"finishel"`,
  and reload. Open Mouse 1, and press Next lung. Cutting the text short before `"finished"` does the
  same, and so does dropping a character of Mouse 1's name in that list.
- Right answer: the three drawings survived whole, so the three are finished, and Next lung opens
  Mouse 4. README.md said "A lung counts as finished exactly when its passages are the answer's".
  Whatever the count, Next lung has to leave a lung that's breathing.
- What it did: Mouse 1 says "It breathes.", but the list calls all three "started", and counts none as
  breathing. Next lung stays on Mouse 1 however often it's pressed, also after Dismiss and a reload.
  Start over and then Undo mends it, one lung at a time, but nothing tells the player so.

**2. Damage to the latest fresh lung's name can clear away another lung's work, without a word.**

- Input: list the first five of `grown_mice` in helpers.tests, in that order, and finish the second.
  Under `"fresh"` alone, change `-.2Y..2--` in the fifth's name to `-.2YY.2--`, which is still a puzzle.
  Reload, and grow a mouse.
- Right answer: only the first mouse leaves, as it does without the damage. The second is among the
  five newest that were grown, and README.md says that damage to one lung "costs that lung's work at
  most". Its limits say that such damage isn't noticed, but not that another lung pays for it.
- What it did: it listed six mice, the last of which was never grown. Growing then cleared the first
  and the finished second. There was no notice, and no copy.

### For the owner to decide

README.md gives the first five as rules or limits. Each was seen.

1. **A half-drawn lung stays beyond the five,** though the ticket has the oldest leave. One passage is
   enough, so the row has no limit, and it reached 25 whales. This is README.md's open question.
2. **Once you finish such a lung, it goes with the very next that's grown.** That's the ticket's "I
   finished a handsome fresh whale, grew another, and the first was gone", for the lung that took longest.
3. **A lung that leaves goes blank in a tab that's showing it,** with no word and no Undo, even while
   it's breathing.
4. **A tab that still runs the page from before the shelf empties the shelf of blank lungs.** With five
   blank mice listed, one passage drawn in the old tab left only the latest, and both tabs said that
   work couldn't be read. You accepted the limit about older tabs before it covered this.
5. **A browser that's killed loses recent work silently.** Mouse 1, finished two seconds before the
   kill, came back blank.
6. An open "Earlier mouse 1" is titled "Fresh mouse", like every other on its row.

## 2027-01-09, a second look, at c104f9b

Four bugs, all in ordinary play, and three of them on small screens. The puzzles and the hints'
reasoning held. The review above went through the shelf and saving, so this one took the rest.

### What was tried

All in the released site, in headless Chromium. The phones were emulated, with touch.

- A separate solver found one answer in each of the 32, this time with the whales, and in a fresh lung
  of each size and level. Those twelve had the level that was asked for, and the right tips and rank.
- Hint finished 174 games, 162 of them from random right passages, walls and notes. None of its 5,028
  hints failed to change the drawing, none took over 0.1 s, and no right start showed a warning.
- Mouse 1 and Mouse 7 by hints alone, on seven phone screens and two desktop ones, looking at what was
  in sight after each tap. The layout at 14 sizes of window.
- The setter's files failing to load and then coming back, the site in a subfolder, storage that's
  blocked, and a damaged level.
- Double clicks, two buttons at once, Undo in a drag, other keyboard layouts, forced colors, a change of
  pixel density, and Next lung with all 32 finished.

### Bugs

**1. On a phone, some hints show no words.**

- Input: a first visit at 390 by 844. Tap the hint's pink button 21 times, and do nothing else. That
  opens Mouse 1's eighth hint.
- Right answer: "A has nowhere to send air, so it's a tip, of rank 1." is in sight. SPEC.md has hints
  explain, and guide.tests says that on a phone "the lung and a hint's newest line are in sight together".
- What it did: the card has "Go on", "1 of 3" and "Close", and no sentence. It's hidden behind that row
  until you swipe the panel down, and nothing says so. The tenth hint has only one line, so it offers
  to draw with no reason in sight.
- It happened on all seven phone screens, to the first line of 2 to 6 of the 22 hints, and often to
  later lines too. At 360 by 640, Mouse 7 can also have nearly all of the pink button out of sight. It
  never happened on the desktop.

**2. On a phone, a long hint leaves the panel scrolled past the warnings and "It breathes."**

- Input: at 390 by 844, open Mouse 7 and follow its first five hints, without scrolling. Then drag round
  the four cells in the bottom left corner, back to the first.
- Right answer: "That would close a loop…" is in sight, since README.md says that the page refuses such
  a passage "and says why". Hint is in sight for the next one.
- What it did: the panel shows the rules. The passage is refused with its reason 285 pixels above the
  panel's top, and Hint is out of sight too.
- Follow the hints to the end, swiping back to the button when need be. The lung swells, but "It
  breathes." and Next lung are wholly out of sight, on all seven phone screens. So they are if you
  scroll down to read the rules, and then draw the last passage by hand.

**3. A double click on a lung in the list changes its drawing.**

- Input: at 1200 by 800, with Mouse 1 open, open the list and double-click Fox 2. Or first draw all of
  Fox 3 but the passage to the right of the windpipe, go to Mouse 1, and double-click Fox 3.
- Right answer: the lung opens as it was left. The player never aimed at the drawing.
- What it did: the blank Fox 2 gained a passage, and Fox 3 lost one of its 32. Both changes were saved
  without a word. Undo mends it only if you notice before you reload or open another lung. At that size
  of window, 8 of the 32 gain a passage when they're blank.

**4. In a small window that's wider than it's tall, the lung is too small to play.**

- Input: 412 by 400, as in half of a phone's split screen. Or 320 by 256, which is a 1280 by 1024
  window at 400% zoom.
- Right answer: a lung that can be read and drawn on. At 412 by 412, a mouse's cells are 31 pixels wide.
- What it did: at 412 by 400 the canvas is 76 pixels wide, so a mouse's cells are 9 and a whale's are 6.
  At 320 by 256 its width is 0, and there's no lung at all.

### For the owner to decide

Each was seen.

1. **With touch, Start over runs off the side of the panel** at 844 by 390, where 18 of its 44 pixels
   are cut off, and at 320 by 568, where 34 are. The panel has to be scrolled sideways.
2. **A finished lung never stops breathing.** A whale kept the page's thread busy for all of 90 seconds,
   on this machine with no GPU. That may drain a phone that's left on it.
3. With forced colors, as in Windows' high contrast, the list shows a finished lung just like a blank one.
4. With a Russian keyboard layout, neither H nor Ctrl+Z does anything.
5. Undo stops after 1,000 steps, though README.md says that it lasts until you reload or open another lung.
