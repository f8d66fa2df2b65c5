// The rules, as the player reads them.
import widgets/shortcuts
import ./keys

pub view Guide() {
  <section class="guide">
    <h2>"Bring air to every cell"</h2>
    <p>
      "Grow one tree from the windpipe. It has no loops, and no passage splits more than two ways. "
      "Ranks count up from the tips, and change only at forks."
    </p>
    <div class="figures">
      <Figure left={1} right={1} made={2}>"Tips are rank 1, and equal ranks make the next."</Figure>
      <Figure left={2} right={1} made={2}>"Unequal ranks keep the higher of the two."</Figure>
    </div>
    <p>
      "A number is its cell's rank, and " <b class="fork">"Y"</b>
      " marks a fork. Other cells may fork too. Each lung has one answer, and you never need to guess."
    </p>
    <details>
      <summary>"Mouse and keyboard"</summary>
      <p>"Drag along a passage to rub it out. The right button draws walls, which are optional."</p>
      <shortcuts.Sheet commands={keys.commands}/>
    </details>
  </section>
}

// Two branches, and the one that they join to make.
view Figure(left: Int, right: Int, made: Int, children: view()) {
  <figure>
    <svg viewBox="0 0 120 84" role="img" aria-label="Ranks {left} and {right} make {made}">
      <path class="rank-{right}" d="M60 34 Q 60 44 74 50 T 96 68" stroke-width={right * 5}/>
      <path class="rank-{left}" d="M60 34 Q 60 44 46 50 T 24 68" stroke-width={left * 5}/>
      <path class="rank-{made}" d="M60 5 V 32" stroke-width={made * 5}/>
      <Badge x={60} y={32} rank={made}/>
      <Badge x={24} y={68} rank={left}/>
      <Badge x={96} y={68} rank={right}/>
    </svg>
    <figcaption>children()</figcaption>
  </figure>
}

view Badge(x: Int, y: Int, rank: Int) {
  <circle class="rank-{rank}" cx={x} cy={y} r="12"/>
  <text x={x} y={y + 5}>"{rank}"</text>
}
