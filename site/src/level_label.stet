// Shows a lung's level. A fresh one's isn't saved, but is worked out from its hints once a visit,
// so the two can't disagree.
import worker
import ./atlas
import ./level { Level }
import ./nursery
import ./puzzle { Puzzle }

var known = Map<Text, Level>()

// The setter has just followed this lung's hints, so there's no need to again.
pub fn remember(name: Str, level: Level) { @known[name] = level }

pub view LevelLabel(name: Str, ...span) {
  live shown = atlas.find(name)?.level else @known.get(name)

  // Following a whale's hints would hold up the page, so that's done here only if there's no
  // worker.
  task measure {
    restart on name

    if @shown is not none { return }
    text: Text = name
    found = await worker.run(() => nursery.level_of(text)) else Puzzle.parse(text).map(Level.of)
    @known[text] = found else panic("only a puzzle is listed")
  }

  <span class="level {@shown?.name else "unknown"}" ...>{@shown?.label else "…"}</span>
}
