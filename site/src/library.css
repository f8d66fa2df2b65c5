.open-lung { display: flex; flex: none; align-items: center; gap: 0.5rem }

header { display: flex; align-items: center; justify-content: space-between }
h2 { margin: 0; font-family: var(--font-heading); font-size: 1.4rem }

.shelf { display: grid; gap: 0.5rem; margin-top: 1.1rem }
.shelf h3 { margin: 0 }
.shelf small { margin-inline-start: 0.6rem; color: var(--muted-foreground); font-weight: 400 }
.shelf > div { display: flex; flex-wrap: wrap; align-items: start; gap: 0.6rem 0.4rem; margin: 0 }

/* Five pictures and the sprout fit across a phone. */
.fresh { --picture: 3.4rem; padding-top: 0.25rem }
@media (max-width: 450px) { .fresh { --picture: 2.85rem } }

.tile { display: grid; justify-items: center; gap: 0.3rem }
.tile :global(.level) { font-size: 0.75rem; line-height: 1 }

.choice, .grow { scroll-margin-bottom: 9rem }
.choice { width: 2.5rem; height: 2.5rem; padding: 0; border-radius: 50%; background: #4a3050; color: #fff6e8 }
.choice.started { background: linear-gradient(to top, #b8486a 45%, #4a3050 45%) }
.choice.finished { background: #ffbec4; color: var(--night) }
.choice[aria-current="true"] { box-shadow: 0 0 0 2px var(--night), 0 0 0 4px #ffd166 }

.fresh .choice { position: relative; width: var(--picture); height: var(--picture); border-radius: var(--radius) }

/* The latest of each size has a leaf on its corner. */
.choice :global(.outline + svg) {
  position: absolute;
  inset: -0.35rem -0.3rem auto auto;
  padding: 2px;
  border-radius: 50%;
  background: #a0eede;
  color: var(--night);
}

.grow { width: 2.5rem; height: 2.5rem; padding: 0; border-style: dashed; border-radius: 50% }
.tile + .grow { margin-top: calc((var(--picture) - 2.5rem) / 2) }
.grow[aria-busy="true"] :global(svg) { display: none }

/* The level and the setter's word stay in sight of every sprout, however long the list is. */
.sprouting {
  position: sticky;
  bottom: -1.5rem;
  margin: 1.1rem -1.5rem -1.5rem;
  padding: 0.75rem 1.5rem 1rem;
  border-top: 1px solid var(--border);
  background: var(--popover);
}

/* In a window this short, they'd cover the list. */
@media (height < 360px) { .sprouting { position: static } }

p { min-height: 3em; margin: 0.6rem 0 0 }
