// A clear sheet over the page, for a click that was aimed at a dialog but comes after it has gone.
// That's the second half of a double click, or one that comes just as the setter closes the list.
import browser

// This is a little longer than the half second that most systems allow for a double click.
const shield_time = 600ms

pub view Shield() {
  var has_dialog = false
  var is_up = false

  // It watches the page itself, so that a dialog that's added later is covered too.
  task watch_dialogs {
    MutationObserver(_ => @has_dialog = document.query_selector("dialog") is not none)
      .observe(document, child_list: true, subtree: true)
    await until false
  }

  // It goes up behind the dialog, so that there's no moment with neither.
  task follow_dialogs {
    restart on @has_dialog

    if not @has_dialog { await sleep(shield_time) }
    @is_up = @has_dialog
  }

  // A press mustn't move the focus or select words, or become a click once the sheet has gone.
  if @is_up {
    <div
      class="shield"
      on.mousedown={event.prevent_default()}
      on.touchstart={event.prevent_default()}
    ></div>
  }
}
