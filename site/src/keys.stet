// The keyboard's commands.
import widgets/shortcuts { Command, Keys }
import ./clues { ClueRank, all_ranks }
import ./cursor
import ./game
import ./input
import ./lung { Side }
import ./stroke { Tool }
import ./tutor

pub type Action =
  | move(Side)
  | draw(Side)
  | note(ClueRank)
  | choose(Tool)
  | hint
  | deselect
  | undo
  | redo

fn command(id: Action, label: Str, keys: Str) -> Command<Action> {
  Command { id, label, keys: Keys.of(keys) else panic("that isn't a shortcut") }
}

pub const commands: List<Command<Action>> = Side.all.map(
  side => command(:move(side), "Move {side.name}", side.name)
)
  + Side.all.map(side => command(:draw(side), "Draw {side.name}", "shift+{side.name}"))
  + all_ranks.map(rank => command(:note(rank), "Note rank {rank}", "{rank}"))
  + [
    command(:choose(:passage), "Draw passages", "p"),
    command(:choose(:wall), "Draw walls", "w"),
    command(:hint, "Hint, or its next line", "h"),
    command(:deselect, "Put away the cursor and the hint", "escape"),
    command(:undo, "Undo", "mod+z"),
    command(:redo, "Redo", "mod+shift+z"),
  ]

pub fn run(action: Action) {
  match action {
    :move(side) => cursor.move(side)
    :draw(side) => cursor.draw(side, input.tool.mark)
    :note(rank) => cursor.note(rank)
    :choose(tool) => input.choose_tool(tool)
    :hint => tutor.advance()
    :deselect => {
      cursor.clear()
      tutor.dismiss()
    }
    :undo => game.undo_step()
    :redo => game.redo_step()
  }
}
