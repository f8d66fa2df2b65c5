// Which puzzle is which, and the dialog for choosing one.
import icons { Icon }
import storage
import worker
import widgets/dialog
import ./atlas
import ./clues { Board }
import ./game
import ./grades { Grade }
import ./level { Level }
import ./lookup
import ./lung { Lung, column_of, row_of }
import ./next_lung
import ./nursery
import ./shelf
import ./species { Species }

// Another tab may list an outline while the setter is at work on one like it. Then it starts again.
const rounds = 3

type Setback = gave_up(Level, Species) | unfinished

var is_choosing = false

// The level that the sprouts grow. It's kept apart from the work, which choosing one never touches.
live chosen = storage.slot("airways.level", Level.steady, on.outside_change: call_off())

// The species that the setter was last asked for, and why it came back with nothing, if it did.
var ordered: Species? = none
var setback: Setback? = none

live species = Species.of(game.lung) else panic("only a species' lung is played")
live name = game.puzzle.board.to_text()

live next_name = next_lung.after(@name, @species, game.progress.finished)

fn choose(board: Str) {
  game.open(board)
  close()
}

// A lung that arrived later would take the place of the one that's being played.
fn close() {
  call_off()
  @is_choosing = false
}

fn choose_level(level: Level) {
  if level == @chosen.value { return }
  call_off()
  @chosen.set(level)
}

fn call_off() {
  grow.stop()
  @setback = none
}

action grow(wanted: Species) {
  restart if running

  @ordered = wanted
  @setback = none
  level = @chosen.value
  for _ in 0..rounds {
    seed = Random.below(1_000_000_000)
    earlier = shelf.listed(game.progress, wanted)
    found = await worker.run(() => nursery.fresh_board(wanted, level, seed, earlier)) else {
      @setback = :unfinished
      return
    }

    board = found else break
    grades.remember(board, level)
    if game.open_fresh(wanted, board) {
      @is_choosing = false
      return
    }
  }

  @setback = :gave_up(level, wanted)
}

pub view NextButton() {
  <button
    class="primary"
    on.click={if @next_name is some(next) { choose(next) } else { @is_choosing = true }}
  >
    "Next lung"
    <Icon name={icons.arrow_right}/>
  </button>
}

pub view Chooser() {
  <div class="open-lung">
    <button id="chooser" aria-haspopup="dialog" on.click={@is_choosing = true}>
      {lookup.title(@name, @species)}
      <Icon name={icons.chevron_down}/>
    </button>
    <Grade id="level" board={@name}/>
  </div>
  if @is_choosing {
    <dialog.Dialog class="library" aria-label="Choose a lung" on.close={close()}>
      <header>
        <h2>"Choose a lung"</h2>
        <button class="ghost icon" aria-label="Close" on.click={close()}>
          <Icon name={icons.x}/>
        </button>
      </header>
      for size in Species.all { <Shelf shelved={size}/> }
      <Sprouting/>
    </dialog.Dialog>
  }
}

view Sprouting() {
  <div class="sprouting">
    <div class="row">
      <span id="sprouts-grow">"Sprouts grow"</span>
      <div class="segmented" role="group" aria-labelledby="sprouts-grow">
        for level in Level.all {
          <button aria-pressed={@chosen.value == level} on.click={choose_level(level)}>
            {level.label}
          </button>
        }
      </div>
    </div>
    <p class="muted" role="status">
      if grow.running {
        "The setter is shaping a lung, and taking away the clues that it can spare…"
      } else if @setback is some(:gave_up(level, asked)) {
        "The setter found no {level.name} {asked.name}. Try again."
      } else if @setback is some(:unfinished) {
        "The setter couldn't finish that one. Try again."
      } else {
        "The sprout grows a fresh puzzle. Each size keeps its last five, and any that you're partway through."
      }
    </p>
  </div>
}

view Shelf(shelved: Species) {
  live eight = atlas.entries.filter(entry => entry.species == shelved)
  live done = @eight.count(entry => game.progress.finished.has(entry.name))
  live latest = shelf.latest(game.progress, shelved)

  fn label_of(index: Int, fresh: Str) -> Text {
    if fresh == @latest { "Fresh {shelved.name}" } else { "Earlier {shelved.name} {index + 1}" }
  }

  <section class="shelf">
    <h3>
      {shelved.label} <small>
        "{shelved.lung().cells.size} cells, {@done} of {@eight.size} breathing"
      </small>
    </h3>
    <div>
      for entry in @eight {
        <Choice board={entry.name} label={entry.title()}>"{entry.number}"</Choice>
      }
    </div>
    <div class="fresh">
      for index, fresh in shelf.listed(game.progress, shelved) key label_of(index, fresh) {
        <Choice board={fresh} label={label_of(index, fresh)}>
          <Outline board={fresh} usual={shelved.lung()}/>
          if fresh == @latest { <Icon name={icons.leaf}/> }
        </Choice>
      }
      <button
        class="grow"
        aria-label="Grow a fresh {shelved.name}"
        data-tip="Grow a fresh {shelved.name}"
        aria-busy={grow.running and @ordered == shelved}
        on.click={grow(shelved)}
      >
        <Icon name={icons.sprout}/>
      </button>
    </div>
  </section>
}

view Choice(board: Str, label: Str, children: view()) {
  live is_finished = game.progress.finished.has(board)
  live is_started = game.progress.sketches.has(board) and not @is_finished
  live slug = label.lower_ascii().replace(" ", "-")

  <div class="tile">
    <button
      class="choice"
      class.finished={@is_finished}
      class.started={@is_started}
      aria-label={
        if @is_finished {
          "{label}, finished"
        } else if @is_started {
          "{label}, started"
        } else {
          "{label}"
        }
      }
      aria-describedby="level-of-{@slug}"
      aria-current={board == @name}
      autofocus={board == @name}
      on.click={choose(board)}
    >
      children()
    </button>
    <Grade id="level-of-{@slug}" board={board}/>
  </div>
}

// A small picture of a lung's cells. All those of a size have one scale, so they can be compared.
view Outline(board: Str, usual: Lung) {
  live lung = (Board.parse(board) else panic("only a board is listed")).lung
  live top = @lung.cells.map(row_of).min() else 0
  live side = usual.width() + 2
  live x = F64(column_of(@lung.windpipe)) + 0.5
  live y = F64(@top + @lung.height() + 1) / 2.0

  <svg
    class="outline"
    aria-hidden="true"
    viewBox="{@x - F64(@side) / 2.0} {@y - F64(@side) / 2.0} {@side} {@side}"
  >
    <line x1={@x} y1={F64(@top) - 0.3} x2={@x} y2={row_of(@lung.windpipe)}/>
    for cell in @lung.cells {
      <rect x={column_of(cell)} y={row_of(cell)} width="1" height="1"/>
    }
  </svg>
}
