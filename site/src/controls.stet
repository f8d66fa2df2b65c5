// The panel's status line and buttons.
import icons { Icon }
import widgets/dialog
import ./clues { all_ranks }
import ./cursor
import ./game
import ./input
import ./library { NextButton }
import ./stroke { Tool }
import ./wording { cell_text, problem_text, refusal_text, tool_text }

pub view LostWork() {
  if game.progress.has_lost_work {
    <div class="alert warning lost-work" role="alert">
      <span>"Some saved work couldn't be read."</span>
      <button class="small" on.click={game.dismiss_lost_work()}>"Dismiss"</button>
    </div>
  }
}

pub view Status() {
  live aired = game.survey.aired.cells.size
  live total = game.lung.cells.size

  <section id="status" class="status-area">
    <div class="breath-meter">
      <progress aria-label="Cells with air" value={@aired} max={@total}></progress>
      <span id="aired">"{@aired} of {@total} cells have air"</span>
    </div>
    <p id="trouble" role="status">
      if game.refusal is some(refusal) {
        {refusal_text(refusal)}
      } else if game.warning is some(problem) {
        {problem_text(problem)}
      }
    </p>
    if not game.is_complete { <p class="advice">{tool_text(input.tool)}</p> }
  </section>
}

pub action ask_to_start_over() {
  skip if running

  is_sure = await dialog.confirm(
    "Start over?",
    "This rubs out all of this lung's passages, walls and notes.",
    accept: "Clear this lung",
    decline: "Keep drawing",
    is_destructive: true,
  )

  if is_sure { game.start_over() }
}

pub view Tools() {
  <div class="tools">
    <div class="segmented" role="group" aria-label="What to draw">
      for tool in Tool.all {
        <button aria-pressed={input.tool == tool} on.click={input.choose_tool(tool)}>
          <Icon name={if tool == :wall { icons.brick_wall } else { icons.spline }}/>
          {tool.label}
        </button>
      }
    </div>
    <button
      class="ghost icon end"
      aria-label="Undo"
      data-tip="Undo"
      disabled={not game.can_undo}
      on.click={game.undo_step()}
    >
      <Icon name={icons.undo_2}/>
    </button>
    <button
      class="ghost icon"
      aria-label="Redo"
      data-tip="Redo"
      disabled={not game.can_redo}
      on.click={game.redo_step()}
    >
      <Icon name={icons.redo_2}/>
    </button>
    <button
      class="ghost icon"
      aria-label="Start over"
      data-tip="Start over"
      disabled={game.is_blank}
      on.click={ask_to_start_over()}
    >
      <Icon name={icons.eraser}/>
    </button>
  </div>
}

pub view NotePad() {
  live noted = if cursor.cell is some(cell) { game.sketch.noted_ranks(cell) } else { [] }

  <div class="note-pad" role="group" aria-label="Notes">
    <span class="muted">
      if cursor.takes_notes { "It could be rank" } else { "Tap a cell for notes" }
    </span>
    for rank in all_ranks {
      <button
        class="rank-{rank}"
        aria-label="Note rank {rank}"
        aria-pressed={@noted.has(rank)}
        disabled={not cursor.takes_notes}
        on.click={cursor.note(rank)}
      >
        "{rank}"
      </button>
    }
  </div>
  <p id="cursor" class="sr-only" aria-live="polite">
    if cursor.cell is some(cell) {
      {cell_text(game.puzzle.board, game.sketch, game.survey, cell)}
    }
  </p>
}

pub view Finish() {
  live tips = game.survey.tips().size.with_noun("tip", "tips")
  live rank = game.survey.tree.ranks[game.lung.windpipe]

  <section id="finish" class="finish" role="status">
    <h2>"It breathes."</h2>
    <p>
      "One tree fills all {game.lung.cells.size} cells, from {@tips} to a windpipe of rank {@rank}."
    </p>
    <NextButton/>
  </section>
}
