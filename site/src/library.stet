// The open lung's title, and the dialog that lists the lungs to choose from.
import icons { Icon }
import widgets/dialog
import ./atlas
import ./game
import ./level { Level }
import ./level_label { LevelLabel }
import ./lookup
import ./next_lung
import ./outline_picture { OutlinePicture }
import ./shelf
import ./species { Species }
import ./sprouting { sprouting }

var is_choosing = false

live sprouts = sprouting(on.grown: @is_choosing = false)

live species = Species.of(game.lung) else panic("only a species' lung is played")
live open_name = game.puzzle.board.to_text()

live next_name = next_lung.after(@open_name, @species, game.progress.finished)

fn choose(name: Str) {
  game.open(name)
  close()
}

// A lung that arrived later would take the place of the one that's being played.
fn close() {
  @sprouts.call_off()
  @is_choosing = false
}

pub view NextButton() {
  <button
    class="primary"
    on.click={if @next_name is some(next) { choose(next) } else { @is_choosing = true }}
  >
    "Next lung"
    <Icon name={icons.arrow_right}/>
  </button>
}

pub view Chooser() {
  <div class="open-lung">
    <button id="chooser" aria-haspopup="dialog" on.click={@is_choosing = true}>
      {lookup.title(@open_name, @species)}
      <Icon name={icons.chevron_down}/>
    </button>
    <LevelLabel id="level" name={@open_name}/>
  </div>
  if @is_choosing {
    <dialog.Dialog class="library" aria-label="Choose a lung" on.close={close()}>
      <header>
        <h2>"Choose a lung"</h2>
        <button class="ghost icon" aria-label="Close" on.click={close()}>
          <Icon name={icons.x}/>
        </button>
      </header>
      for size in Species.all { <Shelf shelved={size}/> }
      <Sprouting/>
    </dialog.Dialog>
  }
}

view Sprouting() {
  <div class="sprouting">
    <div class="row">
      <span id="sprouts-grow">"Sprouts grow"</span>
      <div class="segmented" role="group" aria-labelledby="sprouts-grow">
        for level in Level.all {
          <button aria-pressed={@sprouts.chosen == level} on.click={@sprouts.choose_level(level)}>
            {level.label}
          </button>
        }
      </div>
    </div>
    <p class="muted" role="status">
      if @sprouts.growing is not none {
        "The setter is shaping a lung, and taking away the clues that it can spare…"
      } else if @sprouts.setback is some(:gave_up(level, asked)) {
        "The setter found no {level.name} {asked.name}. Try again."
      } else if @sprouts.setback is some(:unfinished) {
        "The setter couldn't finish that one. Try again."
      } else {
        "The sprout grows a fresh puzzle. Each size keeps its last five, and any that you're partway through."
      }
    </p>
  </div>
}

view Shelf(shelved: Species) {
  live eight = atlas.entries.filter(entry => entry.species == shelved)
  live done = @eight.count(entry => game.progress.finished.has(entry.name))
  live latest = shelf.latest(game.progress, shelved)

  fn label_of(index: Int, fresh: Str) -> Text {
    if fresh == @latest { "Fresh {shelved.name}" } else { "Earlier {shelved.name} {index + 1}" }
  }

  <section class="shelf">
    <h3>
      {shelved.label} <small>
        "{shelved.lung().cells.size} cells, {@done} of {@eight.size} breathing"
      </small>
    </h3>
    <div>
      for entry in @eight {
        <Choice name={entry.name} label={entry.title()}>"{entry.number}"</Choice>
      }
    </div>
    <div class="fresh">
      for index, fresh in shelf.listed(game.progress, shelved) key label_of(index, fresh) {
        <Choice name={fresh} label={label_of(index, fresh)}>
          <OutlinePicture name={fresh} usual={shelved.lung()}/>
          if fresh == @latest { <Icon name={icons.leaf}/> }
        </Choice>
      }
      <button
        class="grow"
        aria-label="Grow a fresh {shelved.name}"
        data-tip="Grow a fresh {shelved.name}"
        aria-busy={@sprouts.growing == shelved}
        on.click={@sprouts.grow(shelved)}
      >
        <Icon name={icons.sprout}/>
      </button>
    </div>
  </section>
}

view Choice(name: Str, label: Str, children: view()) {
  live is_finished = game.progress.finished.has(name)
  live is_started = game.progress.sketches.has(name) and not @is_finished
  live slug = label.lower_ascii().replace(" ", "-")

  <div class="tile">
    <button
      class="choice"
      class.finished={@is_finished}
      class.started={@is_started}
      aria-label={
        if @is_finished {
          "{label}, finished"
        } else if @is_started {
          "{label}, started"
        } else {
          "{label}"
        }
      }
      aria-describedby="level-of-{@slug}"
      aria-current={name == @open_name}
      autofocus={name == @open_name}
      on.click={choose(name)}
    >
      children()
    </button>
    <LevelLabel id="level-of-{@slug}" name={name}/>
  </div>
}
