.guide {
  display: grid;
  gap: 0.7rem;
  padding-top: 1rem;
  border-top: 1px solid #bed6f024;
  color: #b9c4da;
}

.guide > * { margin: 0 }
h2 { font-family: var(--font-heading); font-size: 1.15rem; color: #fff6e8 }

.figures { display: grid; grid-template-columns: 1fr 1fr; gap: 1rem }
figure { display: grid; align-content: start; justify-items: center; gap: 0.2rem; margin: 0 }
figcaption { margin: 0; text-align: center; color: inherit }

svg { width: 7.5rem }
path { fill: none; stroke: var(--rank); stroke-linecap: round }
circle { fill: var(--rank); stroke: var(--night); stroke-width: 2 }
text { fill: var(--night); font: 700 15px system-ui, sans-serif; text-anchor: middle }

.fork {
  display: inline-block;
  width: 1.5em;
  border: 1.5px solid;
  border-radius: 50%;
  color: #ffd166;
  line-height: 1.3;
  text-align: center;
}

details p { margin: 0.5rem 0 }
