import site
import widgets/dialog
import widgets/shortcuts
import widgets/tooltips
import ./controls { Finish, LostWork, NotePad, Status, Tools }
import ./game
import ./guide { Guide }
import ./hint_card { HintCard }
import ./keys
import ./library { Chooser }
import ./shield { Shield }
import ./stage { Stage }

const config = site.Config { base: "./", wasm: ["site/src/nursery"] }

// No button or key can start a lung over without going through the question.
claim never uses game.start_over except [controls.ask_to_start_over]

view Page() {
  var listener = shortcuts.Listener()

  <main
    class="dark"
    on.keydown={if @listener.press(event, keys.commands) is some(action) { keys.run(action) }}
  >
    <header><h1>"Airways " <em>"by the Numbers"</em></h1><Chooser/></header>
    <div class="stage"><Stage/></div>
    <aside>
      <LostWork/>
      <Status/>
      <Tools/>
      if game.is_complete {
        <Finish/>
      } else {
        <NotePad/>
        <HintCard/>
      }
      <Guide/>
    </aside>
    <Shield/>
    <dialog.ConfirmDialog/>
    <tooltips.Tooltips/>
  </main>
}
