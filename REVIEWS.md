# Reviews

## 2027-01-09, at 78bc3ee

Two small bugs, both of which need damaged saved work. None turned up in ordinary play.

### What was tried

All in the released site, in headless Chromium.

- Ninety random steps in two tabs (growing, drawing, finishing, starting over and reloading), with the
  shelf compared to a model after each. Two setters at once, a sprout pressed twice, and Escape.
- A save from the page before the shelf, which carried over in its order.
- A tab that comes back by Back or from being frozen, storage that's full or cleared, and a save that's
  cut short or has one character changed.
- Refused passages, a drag that ends off the canvas, two fingers, and keys in the dialogs and after
  their button is disabled. The list at 320, 390, 740 and 1200 pixels wide.
- 41 fresh lungs, 25 of them half-drawn whales: a reload took 0.4 s, and a drawing step 17 ms.
- A separate brute-force count found one answer in each of the 24 mice, foxes and humans, and in 16
  fresh ones. It was too slow for the whales.

### Bugs

**1. After damage, a lung can breathe without being counted, and then Next lung does nothing.**

- Input: finish Mouse 1, 2 and 3. In "airways" in local storage, change `"finished"` to `"finishel"`,
  and reload. Open Mouse 1, and press Next lung. Cutting the text short before `"finished"` does the
  same, and so does dropping a character of Mouse 1's name in that list.
- Right answer: the three drawings survived whole, so the three are finished, and Next lung opens
  Mouse 4. README.md said "A lung counts as finished exactly when its passages are the answer's".
  Whatever the count, Next lung has to leave a lung that's breathing.
- What it did: Mouse 1 says "It breathes.", but the list calls all three "started", and counts none as
  breathing. Next lung stays on Mouse 1 however often it's pressed, also after Dismiss and a reload.
  Start over and then Undo mends it, one lung at a time, but nothing tells the player so.

**2. Damage to the latest fresh lung's name can clear away another lung's work, without a word.**

- Input: list the first five of `grown_mice` in helpers.tests, in that order, and finish the second.
  Under `"fresh"` alone, change `-.2Y..2--` in the fifth's name to `-.2YY.2--`, which is still a puzzle.
  Reload, and grow a mouse.
- Right answer: only the first mouse leaves, as it does without the damage. The second is among the
  five newest that were grown, and README.md says that damage to one lung "costs that lung's work at
  most". Its limits say that such damage isn't noticed, but not that another lung pays for it.
- What it did: it listed six mice, the last of which was never grown. Growing then cleared the first
  and the finished second. There was no notice, and no copy.

### For the owner to decide

README.md gives the first five as rules or limits. Each was seen.

1. **A half-drawn lung stays beyond the five,** though the ticket has the oldest leave. One passage is
   enough, so the row has no limit, and it reached 25 whales. This is README.md's open question.
2. **Once you finish such a lung, it goes with the very next that's grown.** That's the ticket's "I
   finished a handsome fresh whale, grew another, and the first was gone", for the lung that took longest.
3. **A lung that leaves goes blank in a tab that's showing it,** with no word and no Undo, even while
   it's breathing.
4. **A tab that still runs the page from before the shelf empties the shelf of blank lungs.** With five
   blank mice listed, one passage drawn in the old tab left only the latest, and both tabs said that
   work couldn't be read. You accepted the limit about older tabs before it covered this.
5. **A browser that's killed loses recent work silently.** Mouse 1, finished two seconds before the
   kill, came back blank.
6. An open "Earlier mouse 1" is titled "Fresh mouse", like every other on its row.
