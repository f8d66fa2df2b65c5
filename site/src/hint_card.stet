import icons { Icon }
import ./tutor { Lesson }

pub view HintCard() {
  <section id="hint" class="hint" class.open={tutor.lesson is not none} aria-label="Hint">
    <div class="row">
      <button class="primary" on.click={tutor.advance()}>
        <Icon name={icons.lightbulb}/>
        if tutor.lesson is some(lesson) { {next_move(lesson)} } else { "Hint" }
      </button>
      if tutor.lesson is some(lesson) {
        <span class="muted">"{lesson.lines_shown} of {lesson.explanation.lines.size}"</span>
        <button class="ghost end" on.click={tutor.dismiss()}>"Close"</button>
      }
    </div>
    <ol aria-live="polite">
      if tutor.lesson is some(lesson) {
        for index, line in lesson.explanation.lines[..lesson.lines_shown] key index {
          <li id="line-{index}" aria-current={index == lesson.line_in_focus}>
            <button class="plain" on.click={tutor.focus_on(index)}>
              <Lettered text={line.text}/>
            </button>
          </li>
        }
      }
    </ol>
  </section>
}

fn next_move(lesson: Lesson) -> Text {
  if not lesson.is_all_shown() { return "Go on" }
  if lesson.hint is :argument(argument) { "Draw the {argument.mark.name}" } else { "Rub it out" }
}

// Whatever is between stars is a cell's letter.
view Lettered(text: Str) {
  for index, part in text.split('*').list() key index {
    if index % 2 == 1 { <b class="letter">{part}</b> } else { {part} }
  }
}
