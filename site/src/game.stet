// The puzzle that's being played, and every change that can be made to its sketch.
import json
import storage
import extra/undo
import ./atlas
import ./clues { ClueRank }
import ./hint { Hint }
import ./lookup { playable }
import ./lung { Cell }
import ./progress { Progress }
import ./salvage
import ./shelf
import ./sketch { Mark, Refusal, Sketch }
import ./species { Species }
import ./stroke { Border }
import ./survey { Survey }

const saved_key = "airways"

live saved =
  storage.slot(saved_key, Progress {}, from_text: salvage.read, on.outside_change: catch_up())

pub var puzzle = playable(@saved.value.current)?.puzzle
  else playable(atlas.all_names[0])?.puzzle
  else panic("Mouse 1 is a puzzle")

pub var sketch = @saved.value.sketch_of(@puzzle.board)

// Why a mark of the latest step wasn't made.
pub var refusal: Refusal? = none

// The sketch as it was after the last whole step. The two differ only during a drag.
var settled = @sketch
var history = undo.History<Sketch>.new()

pub live progress = @saved.value
pub live lung = @puzzle.board.lung
pub live survey = Survey(@puzzle.board, @sketch)

// Only the first of the problems is put in words.
pub live warning = @survey.problems.values().first()
pub live is_complete = @sketch.completes(@puzzle)
pub live is_blank = @sketch == Sketch(@lung)
pub live can_undo = @history.can_undo()
pub live can_redo = @history.can_redo()

pub fn open(name: Str) {
  settle()
  chosen = playable(name)?.puzzle else return
  change_saved(it => it.current = name)
  if chosen.board == @puzzle.board { return }
  @puzzle = chosen
  begin_at(@saved.value.sketch_of(@puzzle.board))
}

// Returns false, and changes nothing, if a lung that's listed has nearly the same outline.
pub fn open_fresh(species: Species, name: Str) -> Bool {
  settle()
  is_added = change_saved(it => shelf.add(edit it, species, name))
  if is_added { open(name) }
  is_added
}

pub fn begin_step() {
  settle()
  @refusal = none
}

// Makes one mark of a step, which `settle` ends. A finished lung takes no more marks. It returns
// the reason if this mark was refused.
pub fn mark(border: Border, wanted: Mark) -> Refusal? {
  if @is_complete or not @lung.spans(border.cell, border.side) { return none }
  refused = @sketch.draw(@puzzle.board.lung, border.cell, border.side, wanted)

  // A drag goes on past a refusal, and the reason has to outlast it, unless it finishes the lung.
  if refused is not none or @is_complete { @refusal = refused }
  refused
}

// Makes a mark, or rubs it out if it's there already.
pub fn toggle(border: Border, wanted: Mark) -> Refusal? {
  begin_step()
  is_there = @sketch.mark(border.cell, border.side) == wanted
  refused = mark(border, if is_there { :blank } else { wanted })
  settle()
  refused
}

pub fn toggle_note(cell: Cell, rank: ClueRank) {
  begin_step()
  @sketch.toggle_note(cell, rank)
  settle()
}

pub fn follow(advice: Hint) {
  begin_step()
  hint.follow(advice, @puzzle.board, edit @sketch)
  settle()
}

pub fn settle() {
  if @sketch == @settled { return }
  @history.record(replace(edit @settled, @sketch))
  save()
}

pub fn abandon_step() { show(@settled) }

pub fn start_over() {
  begin_step()
  @sketch = Sketch(@lung)
  settle()
}

pub fn undo_step() {
  settle()
  if not @history.undo(edit @settled) { return }
  show(@settled)
  save()
}

pub fn redo_step() {
  settle()
  if not @history.redo(edit @settled) { return }
  show(@settled)
  save()
}

pub fn dismiss_lost_work() { change_saved(it => it.has_lost_work = false) }

fn show(take shown: Sketch) {
  @sketch = shown
  @refusal = none
}

fn save() {
  (board, drawn, is_done) = (copy @puzzle.board, copy @settled, @is_complete)
  change_saved(it => it.keep(board, drawn, is_done))

  // If the slot only now noticed another tab's write, `catch_up` has shown the lung without this
  // step.
  if @settled != drawn { begin_at(drawn) }
}

// Every save comes through here, since it writes over any text that couldn't be read.
fn change_saved<R: Owned>(make_change: pure fn(edit Progress) -> R) -> R {
  copy_damaged_text()
  @saved.change(make_change)
}

task copy_damage_when_found {
  run while @saved.value.has_lost_work

  copy_damaged_text()
}

// Each damaged text gets a key of its own, so that no copy takes the place of an earlier one.
fn copy_damaged_text() {
  text = Storage.get(:local, saved_key) else return
  if text == json.encode(@saved.value) or not salvage.is_damaged(text) { return }
  var key = "{saved_key}.unread", count = 1
  while Storage.get(:local, key) is some(other) and other != text {
    count += 1
    key = "{saved_key}.unread.{count}"
  }

  _ = Storage.set(:local, key, text)
}

// Another tab has saved something. If that changed this lung, an undo here would wipe out its work.
fn catch_up() {
  theirs = @saved.value.sketch_of(@puzzle.board)
  if theirs != @settled { begin_at(theirs) }
}

fn begin_at(take start: Sketch) {
  @settled = start
  @history.clear()
  show(@settled)
}
