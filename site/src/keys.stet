// The keyboard's commands.
import widgets/shortcuts { Command, Keys }
import ./clues { ClueRank, all_ranks }
import ./cursor
import ./game
import ./input
import ./lung { Side }
import ./stroke { Tool }

pub type Action = move(Side) | draw(Side) | note(ClueRank) | choose(Tool) | deselect | undo | redo

fn command(id: Action, label: Str, keys: Str) -> Command<Action> {
  Command { id, label, keys: Keys.of(keys) else panic("that isn't a shortcut") }
}

pub const commands: List<Command<Action>> = Side.all.map(
  side => command(:move(side), "Move {side.name}", side.name)
)
  + Side.all.map(side => command(:draw(side), "Draw {side.name}", "shift+{side.name}"))
  + all_ranks.map(rank => command(:note(rank), "Note rank {rank}", "{rank}"))
  + [
    command(:choose(:passage), "Draw passages", "p"),
    command(:choose(:wall), "Draw walls", "w"),
    command(:deselect, "Put the cursor away", "escape"),
    command(:undo, "Undo", "mod+z"),
    command(:redo, "Redo", "mod+shift+z"),
  ]

pub fn run(action: Action) {
  match action {
    :move(side) => cursor.move(side)
    :draw(side) => cursor.draw(side, input.tool.mark)
    :note(rank) => cursor.note(rank)
    :choose(tool) => input.choose_tool(tool)
    :deselect => cursor.clear()
    :undo => game.undo_step()
    :redo => game.redo_step()
  }
}
