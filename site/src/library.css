.open-lung { display: flex; flex: none; align-items: center; gap: 0.5rem }

header { display: flex; align-items: center; justify-content: space-between }
h2 { margin: 0; font-family: var(--font-heading); font-size: 1.4rem }

.shelf { display: grid; gap: 0.5rem; margin-top: 1.1rem }
.shelf h3 { margin: 0 }
.shelf small { margin-inline-start: 0.6rem; color: var(--muted-foreground); font-weight: 400 }
.shelf > div { display: flex; flex-wrap: wrap; gap: 0.6rem 0.4rem; margin: 0 }

.tile { display: grid; justify-items: center; gap: 0.3rem }
.tile :global(.level) { font-size: 0.75rem; line-height: 1 }

.choice { width: 2.5rem; height: 2.5rem; padding: 0; border-radius: 50%; background: #4a3050; color: #fff6e8 }
.choice.started { background: linear-gradient(to top, #b8486a 45%, #4a3050 45%) }
.choice.finished { background: #ffbec4; color: var(--night) }
.choice[aria-current="true"] { box-shadow: 0 0 0 2px var(--night), 0 0 0 4px #ffd166 }

.grow { width: 2.5rem; height: 2.5rem; padding: 0; border-style: dashed; border-radius: 50% }
.grow[aria-busy="true"] :global(svg) { display: none }

p { min-height: 3em; margin-top: 1.1rem }
