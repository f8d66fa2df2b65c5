// Reads the text that's saved in the browser, and gets what it can from one that's damaged.
import json
import ./atlas
import ./clues { Board }
import ./lookup { species_of }
import ./progress { Progress }
import ./saved_sketch { SavedCell, redraw }

// It's never none, since the slot would then give up on every lung.
pub fn read(text: Str) -> Progress? {
  // Whatever the text, a lung whose drawing is its answer is loaded as finished.
  claim result is some(loaded) and every name, _ in loaded.sketches {
    if loaded.has_answer(name) { loaded.finished.has(name) }
  }

  var loaded = recover(text).kept
  loaded.count_answers()
  loaded
}

pub fn is_damaged(text: Str) -> Bool { recover(text).has_damage }

data Recovery { kept: Progress, has_damage: Bool }

fn recover(text: Str) -> Recovery {
  whole = decode<Progress>(text)
  var kept = sound_part(whole else pick_through(text))
  has_damage = whole != kept
  if has_damage { kept.has_lost_work = true }
  Recovery { kept, has_damage }
}

// It's strict, or a misspelled field would be skipped without a word.
fn decode<T: json.Json + Owned>(text: [u8]) -> T? {
  some(json.decode_strict<T>(text)) catch _ { none }
}

// One lost quote or bracket spoils all the JSON after it. So this finds each lung by its name,
// wherever that stands between two quotes, and reads its drawing from there.
fn pick_through(text: Str) -> Progress {
  var found = Progress {}, heading: Str = "", rest: Str = text
  while rest.cut('"') is (word, some(after)) {
    before = text[..text.size - rest.size]
    value = after.trim().strip_prefix(":")
    rest = after
    if value is not none and word is "current" | "sketches" | "grown" | "finished" | "fresh" {
      heading = word
    }

    // The first list of names after the drawings is the grown ones, even if its heading is damaged.
    if heading == "sketches" and word == ":[" { heading = "grown" }

    species = species_of(word) else continue
    if value is some(drawing) {
      found.sketches[word] = decode<List<SavedCell>>(leading_list(drawing)) else continue
    } else if heading == "fresh" or before.ends_with("\"{species.name}\":\"") {
      found.fresh[species.name] = word
    } else if heading == "grown" {
      found.grown.push(word)
    } else if heading == "finished" {
      found.finished.push(word)
    } else if heading == "current" {
      found.current = word
    }
  }

  found
}

// The text up to the bracket that closes its first list.
fn leading_list(text: [u8]) -> [u8] {
  var depth = 0
  for at, byte in text {
    if byte == '[' { depth += 1 }
    if byte == ']' { depth -= 1 }
    if byte == ']' and depth == 0 { return text[..at + 1] }
  }

  text
}

// Leaves out what's well formed but couldn't have been saved, such as work on a puzzle that isn't
// one.
fn sound_part(found: Progress) -> Progress {
  // What a lung keeps depends on nothing but its own work.
  claim every name: Text {
    (result.sketches.get(name) else []) == sound_cells(name, found.sketches.get(name) else [])
      and result.finished.has(name) == (found.finished.has(name) and species_of(name) is not none)
  }

  var kept = Progress { has_lost_work: found.has_lost_work }
  if species_of(found.current) is not none { kept.current = found.current }
  for name, cells in found.sketches {
    sound = sound_cells(name, cells)
    if not sound.is_empty() { kept.sketches[name] = sound }
  }

  for name in found.grown {
    if species_of(name) is none or atlas.has(name) or kept.grown.has(name) { continue }
    kept.grown.push(name)
  }

  kept.finished = found.finished.filter(name => species_of(name) is not none)
  for size, name in found.fresh {
    if species_of(name)?.name == size { kept.fresh[size] = name }
  }

  kept
}

// The cells whose marks can be drawn as they're written.
fn sound_cells(name: Str, cells: [SavedCell]) -> List<SavedCell> {
  if species_of(name) is none { return [] }
  lung = Board.parse(name)?.lung else return []
  drawn = redraw(lung, cells)
  cells.filter(saved => {
    lung.has(saved.cell)
      and drawn.mark(saved.cell, :right) == saved.right
      and drawn.mark(saved.cell, :down) == saved.down
  })
}
