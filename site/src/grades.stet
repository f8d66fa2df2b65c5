// Shows a lung's level. A fresh one's isn't saved, but is worked out from its hints once a visit,
// so the two can't disagree.
import worker
import ./atlas
import ./level { Level }
import ./nursery
import ./puzzle { Puzzle }

var known = Map<Text, Level>()

// The setter has just followed this lung's hints, so there's no need to again.
pub fn remember(board: Str, level: Level) { @known[board] = level }

pub view Grade(board: Str, ...span) {
  live shown = atlas.find(board)?.level else @known.get(board)

  // Following a whale's hints would hold up the page, so that's done here only if there's no
  // worker.
  task measure {
    restart on board

    if @shown is not none { return }
    name: Text = board
    found = await worker.run(() => nursery.level_of(name)) else Puzzle.parse(name).map(Level.of)
    @known[name] = found else panic("only a puzzle is listed")
  }

  <span class="level {@shown?.name else "unknown"}" ...>{@shown?.label else "…"}</span>
}
