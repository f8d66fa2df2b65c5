@import "stet/look";

@palette { color: #e5738f; gray: cool }

:root {
  --night: #0d1426;
  --hint: #1d2230;
  --font-heading: "Iowan Old Style", "Palatino Linotype", Palatino, Georgia, serif;
  --font-size: 15px;
  --radius: 10px;
}

body { background: var(--night) }

main, dialog {
  --background: #0d1426;
  --card: #172038;
  --popover: #172038;
  --muted: #1b2540;
  --secondary: #26324f;
  --accent: #303e60;
}

dialog.library { width: 33rem }

main {
  display: grid;
  grid-template: "stage header" auto "stage panel" minmax(0, 1fr) / minmax(0, 1fr) 27rem;
  height: 100dvh;
  background: radial-gradient(ellipse at 36% 45%, #1c2b4d, var(--night) 70%);
}

main > header {
  grid-area: header;
  display: flex;
  flex-wrap: wrap;
  align-items: center;
  justify-content: space-between;
  gap: 0.75rem;
  padding: 1.5rem 1.5rem 0;
}

h1 { flex: 1 1 100%; margin: 0; font-size: 1.55rem; font-weight: 600; color: #fff6e8 }
h1 em { font-weight: 400; color: #f2a3b6 }

.stage { grid-area: stage; position: relative }

.stage canvas { position: absolute; inset: 0; width: 100%; height: 100%; touch-action: none; cursor: pointer }

.shield { position: fixed; inset: 0; z-index: 1 }

aside {
  grid-area: panel;
  display: flex;
  flex-direction: column;
  gap: 1rem;
  padding: 1.25rem 1.5rem 1.5rem;
  overflow-y: auto;
  scroll-padding-block: 0.25rem;
  container-type: inline-size;
}

/* It stays above even a hint, which comes first on a phone. */
.lost-work { order: -2; display: flex; align-items: center; justify-content: space-between; gap: 0.75rem }

.breath-meter { display: flex; align-items: center; gap: 0.75rem; color: var(--muted-foreground) }
.breath-meter progress { flex: 1; width: 0 }
.breath-meter span { font-variant-numeric: tabular-nums; white-space: nowrap }

/* Trouble takes the place of the advice, so the buttons below never move. */
#trouble, .advice { margin: 0 }
#trouble:not(:empty), .advice { min-height: 2lh; margin-top: 0.5rem }
#trouble { color: #ffb0a8 }
#trouble:not(:empty) + .advice { display: none }
.advice { color: #b9c4da }

.tools { display: flex; flex-wrap: wrap; align-items: center; gap: 0.25rem }

.note-pad { display: flex; align-items: center; gap: 0.3rem }
.note-pad span { flex: 1 }

.note-pad button {
  width: 2.25rem;
  height: 2.25rem;
  min-height: 0;
  padding: 0;
  border: 2px solid var(--rank);
  border-radius: 50%;
  background: var(--night);
  color: var(--rank);
  font-weight: 700;
}

.note-pad button[aria-pressed="true"] { background: var(--rank); color: var(--night) }

/* The canvas has these too, in paint/colors.stet. */
.rank-1 { --rank: #fff6e8 }
.rank-2 { --rank: #a0eede }
.rank-3 { --rank: #68c4ff }
.rank-4 { --rank: #b2a4ff }
.rank-5 { --rank: #ffbef0 }

.hint { display: flex; flex-direction: column; gap: 0.6rem }

.hint.open {
  padding: 0.75rem;
  border: 1px solid #ffd16659;
  border-radius: var(--radius);
  background: var(--hint);
}

/* The buttons stay on one row above the lines, and a line that's scrolled to stops short of them.
   The row is at its tallest on a touch screen, where the look makes a button 2.75rem high. The
   headroom is for what can be above the row: the panel's top padding, which it sticks below and
   which is 1.25rem at most, or else the card's own border and padding. */
.hint { --row-padding: 0.25rem; --row-height: calc(2.75rem + 2 * var(--row-padding)); --headroom: 1.25rem }
.hint.open > .row { position: sticky; top: -1px; flex-wrap: nowrap; padding-block: var(--row-padding); background: var(--hint) }
.hint.open > .row button { flex: none }
.hint li { scroll-margin-top: calc(var(--row-height) + var(--headroom)) }

.hint ol { display: grid; gap: 0.5rem; margin: 0; padding: 0; list-style: none }
.hint:not(.open) { gap: 0 }
.hint li { margin: 0; color: var(--muted-foreground) }
.hint li[aria-current="true"] { color: #fff6e8 }
.hint li button { display: block; text-align: start; line-height: 1.5; white-space: normal }

.letter { padding: 0 0.3em; border-radius: 4px; background: #ffd166; color: var(--night) }

.finish {
  display: grid;
  gap: 0.6rem;
  justify-items: start;
  padding: 1rem;
  border: 1px solid #f2a3b666;
  border-radius: var(--radius);
  background: #e5738f1f;
}

/* The smallest phone has room for the notice too, if this card's foot is left below the edge. */
.lost-work ~ .finish { scroll-margin-bottom: -1rem }

.finish > * { margin: 0 }
.finish h2 { font-family: var(--font-heading); font-size: 1.5rem; font-style: italic; color: #fff6e8 }

@container (width < 22rem) {
  /* Two lines are no taller than the buttons, so choosing a cell moves nothing. */
  .note-pad span { line-height: 1.1 }

  /* A button that has words does without its icon. */
  :is(.hint.open > .row, .tools .segmented) svg { display: none }
  :is(.hint.open > .row, .tools .segmented) button { padding-inline: 0.6rem }
}

/* The rules above are for a wide window. Any other is compact, and has the panel either beside the
   lung or below it. No two of the blocks below set the same thing in the same window, so their
   order doesn't matter. */

/* Compact. A hint or the finish needs the room, so it comes first. */
@media (orientation: portrait), (width <= 900px) {
  main > header { padding: 0.6rem 1rem 0 }
  aside { gap: 0.6rem }
  .hint.open, .finish { order: -1 }

  /* The lung's name and level leave no room for the title on one line. */
  @media (orientation: landscape), (width <= 500px) {
    h1 { flex-basis: auto; font-size: 1rem; line-height: 1.05 }
    h1 em { display: block }
  }

  @media (orientation: portrait) and (width > 500px) { h1 { font-size: min(5vw, 1.7rem) } }
}

/* Compact, with the panel beside the lung. That takes 540px, or 480px if the window is too short
   to have it below. */
@media (orientation: landscape) and (540px <= width <= 900px), (480px <= width < 540px) and (height < 340px) {
  main { grid-template-columns: minmax(0, 1fr) 21rem }
  aside { padding: 0.6rem 1rem 1rem }
}

/* Compact, with the panel below the lung, in just the windows that the last block leaves out. */
@media (orientation: portrait), (width < 480px), (width < 540px) and (height >= 340px) {
  main {
    grid-template: "header" auto "stage" minmax(0, 3fr) "panel" minmax(0, 2fr) / minmax(0, 1fr);
    background: radial-gradient(ellipse at 50% 32%, #1c2b4d, var(--night) 70%);
  }

  main > header { flex-wrap: nowrap }
  aside { padding: 0 max(1rem, 50% - 16rem) 1rem }

  /* This panel has no top padding. Below a phone's height, a hint's words come before its border. */
  @media (height < 640px) { .hint { --headroom: 0rem } }
}
