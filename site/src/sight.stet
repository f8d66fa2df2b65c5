// Keeps what's new in sight, where the panel shows only a part of itself at a time. The tasks watch
// for news, and `show` is all that ever scrolls the panel.
import ./clues { Board }
import ./game
import ./sketch { Refusal }
import ./survey { Problem }
import ./tutor

// News that comes together is scrolled to in this order, so the last wins if the panel can't show
// both. That happens when one move ends a hint and brings a warning or a refusal.
type News = trouble | hint_ended | hint_line | finish

var unshown = Set<News>()

action show(news: News) {
  restart if running

  @unshown.add(news)
  await next_draw()
  for due in News.all {
    if @unshown.swap_remove(due) { scroll_to(due) }
  }
}

// The ids are in controls.stet and hint_card.stet.
fn scroll_to(news: News) {
  match news {
    :trouble => Window.scroll_into_view("trouble")
    // The panel goes back up to its controls, as far as it can with Hint in sight.
    :hint_ended => {
      Window.scroll_into_view("status")
      Window.scroll_into_view("hint")
    }
    :hint_line => if tutor.lesson is some(lesson) {
      Window.scroll_into_view("line-{lesson.lines_shown - 1}")
    }
    :finish => Window.scroll_into_view("finish")
  }
}

// The warning as it stood when there was last no refusal to hide it, and the board that it was on.
var last_warning: (Board, Problem)? = none

// A refusal is always news. A warning isn't, if it's only coming back from behind one.
task watch_trouble {
  restart on game.puzzle, game.refusal, game.warning

  if game.refusal is not none { return show(:trouble) }

  warning = game.warning.map(problem => (game.puzzle.board, problem))
  is_new = warning is not none and warning != @last_warning
  @last_warning = warning
  if is_new { show(:trouble) }
}

// A refusal that has the same reason as the last changes no var, so whoever makes a mark has to
// pass on what became of it.
pub fn notice(refused: Refusal?) {
  if refused is not none { watch_trouble.restart() }
}

// Turning the phone moves the line, so it's shown again then.
task watch_hint_lines {
  run while tutor.lesson is not none
  restart on tutor.lesson?.lines_shown

  loop {
    show(:hint_line)
    await Window.wait_for(["resize"])
  }
}

// A finished lung has no Hint to go back to.
task watch_hint_ends {
  loop {
    await until tutor.lesson is not none
    await until tutor.lesson is none
    if not game.is_complete { show(:hint_ended) }
  }
}

task watch_finish {
  run while game.is_complete
  restart on game.puzzle

  show(:finish)
}
