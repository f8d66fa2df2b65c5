// The shelf: each size's list of fresh puzzles, oldest first. `listed` reads it, and `add` puts a
// new puzzle on it.
//
// Older pages saved less of the list, so a Progress holds it in three places. In order, they are:
//
// 1. The fresh puzzles that have marks in `sketches` but aren't in `grown`, sorted by name. Either
//    an older page saved them, or one tab drew on them after another had cleared them away.
// 2. `grown`, which has every size in the order of growing.
// 3. `fresh`, which has each size's latest, by the species' name. That one comes last, whether or
//    not it's in the other places too.
//
// The claims are in terms of proofs/shelf.stet, where `spec_listed` checks `listed`, and so on.
import ./atlas
import ./clues { Board }
import ./lookup { fresh_lung }
import ./progress { Progress }
import ./puzzle { Puzzle }
import ./shape
import ./species { Species }

part proofs/shelf

// How many of its newest fresh puzzles each size keeps, counting the latest.
const shelf_size = 5

// All the fresh puzzles of this size that the player can choose.
pub fn listed(work: Progress, species: Species) -> List<Text> {
  claim result == spec_listed(work, species)

  // So all that's saved can be opened again.
  claim every name: Text {
    if work.sketches.has(name) and spec_is_fresh(name, species) { result.has(name) }
  }

  newest = latest(work, species)
  var names = oldest_first(work).filter(name => newest != name and is_fresh(name, species))
  if newest is some(name) { names.push(name) }
  names
}

// It's none if none has been grown, or if damage has cost the record of it.
pub fn latest(work: Progress, species: Species) -> Text? { work.fresh.get(species.name) }

// The first two places, as one list of every size.
pub fn oldest_first(work: Progress) -> List<Text> {
  claim result == spec_oldest_first(work)

  work.sketches.keys().filter(name => not atlas.has(name) and not work.grown.has(name)).sorted()
    + work.grown
}

fn is_fresh(name: Str, species: Species) -> Bool {
  claim result == spec_is_fresh(name, species)

  fresh_lung(name, species) is not none
}

// Returns false if the outline won't do. Otherwise those that are too old for the shelf are
// forgotten, unless they're partway done.
pub fn add(edit work: Progress, species: Species, name: Str) -> Bool {
  // A puzzle is taken exactly when its outline is legal, and two cells from all that can be chosen.
  claim result
    == (Puzzle.parse(name) is some(added)
      and shape.fits(added.board.lung, species.lung())
      and every other: Text {
        if spec_can_choose(old work, species, other) and Board.parse(other) is some(known) {
          shape.moved_cells(added.board.lung, known.lung) >= 2
        }
      })

  // So nobody is given an answer that they already have.
  claim every other: Text {
    if result and spec_can_choose(old work, species, other) and Puzzle.parse(other) is some(known) {
      Puzzle.parse(name) is some(added) and not added.shares_answer_with(known)
    }
  }

  claim if result { work.fresh.get(species.name) == name } else { identical(work, old work) }
  claim every size: Text {
    size == species.name or work.fresh.get(size) == (old work.fresh).get(size)
  }

  // The new one is listed last, after the four before it. Of the rest, just those under way stay.
  claim if result {
    spec_listed(work, species) == spec_staying(old work, species) + [name]
  }

  // One that stays opens as it was left, and nothing is saved of one that has gone.
  claim every other: Text {
    if result and other != name and spec_is_fresh(other, species) {
      if spec_listed(work, species).has(other) {
        spec_has_same_work(work, old work, other)
      } else {
        not work.sketches.has(other) and not work.finished.has(other) and not work.grown.has(other)
      }
    }
  }

  // The other sizes list the same lungs, in the same order.
  claim every size: Species {
    size == species or spec_listed(work, size) == spec_listed(old work, size)
  }

  // Nobody loses a lung that they're partway through, or anything on one that comes with the page.
  claim every other: Text {
    if (old work).is_under_way(other) or atlas.has(other) or not spec_is_fresh(other, species) {
      spec_has_same_work(work, old work, other)
    }
  }

  lung = Puzzle.parse(name)?.board.lung else return false
  choices = atlas.names(species).list() + listed(work, species)
  prove every other: Text { choices.has(other) == spec_can_choose(work, species, other) }
  if not shape.fits(lung, species.lung()) or not shape.is_apart_from(lung, choices) { return false }

  kept = staying(work, species)
  relist(edit work, species, kept, name)
  true
}

// The fresh puzzles of this size that stay when one more arrives, oldest first.
fn staying(work: Progress, species: Species) -> List<Text> {
  claim result == spec_staying(work, species)
  claim every name in result {
    spec_is_fresh(name, species) and spec_listed(work, species).has(name)
  }

  claim every name: Text {
    if spec_is_fresh(name, species) and work.is_under_way(name) { result.has(name) }
  }

  names = listed(work, species).filter(name => is_fresh(name, species))
  too_old = max(names.size - (shelf_size - 1), 0)
  prove every name: Text {
    if spec_is_fresh(name, species) and work.sketches.has(name) {
      spec_listed(work, species).has(name) and names.has(name)
    }
  }

  prove names == names[..too_old] + names[too_old..]
  prove every name in names { names[..too_old].has(name) or names[too_old..].has(name) }
  names[..too_old].filter(name => work.is_under_way(name)) + names[too_old..]
}

// Lists those that are kept and then the newest, and clears away the other fresh ones of this size.
fn relist(edit work: Progress, species: Species, kept: [Text], newest: Str) {
  proved require not kept.has(newest) and every other in kept { spec_is_fresh(other, species) }
  proved require Board.parse(newest) is some(it) and shape.fits(it.lung, species.lung())
  claim spec_listed(work, species) == kept + [newest]
  claim every size: Species {
    size == species or spec_listed(work, size) == spec_listed(old work, size)
  }

  claim work.fresh.get(species.name) == newest
  claim every size: Text {
    size == species.name or work.fresh.get(size) == (old work.fresh).get(size)
  }

  claim every other: Text {
    if kept.has(other) or not spec_is_fresh(other, species) {
      spec_has_same_work(work, old work, other)
    } else {
      not work.sketches.has(other)
        and not work.finished.has(other)
        and (other == newest or not work.grown.has(other))
    }
  }

  others = oldest_first(work).filter(other => not is_fresh(other, species))
  prove others == spec_of_other_sizes(spec_oldest_first(work), species)
  forget_all_but(edit work, species, kept)
  work.grown = others + kept
  work.grown.push(newest)
  work.fresh[species.name] = newest

  prove every other, _ in work.sketches { atlas.has(other) or work.grown.has(other) }
  proof all_are_placed(work)
  proof lists_its_own(old work, work, species, kept, newest)
  prove every size: Species {
    size == species or spec_earlier(work, size) == spec_earlier(old work, size)
  } by {
    if size != species { lists_another(old work, work, species, kept, newest, size) }
  }
}

fn forget_all_but(edit work: Progress, species: Species, kept: [Text]) {
  claim identical(work.fresh, old work.fresh)
  claim every other: Text {
    if kept.has(other) or not spec_is_fresh(other, species) {
      spec_has_same_work(work, old work, other)
    } else {
      not work.sketches.has(other) and not work.finished.has(other)
    }
  }

  spent = (work.sketches.keys() + work.finished).filter(
    other => is_fresh(other, species) and not kept.has(other)
  )
  prove every other in spent { spec_is_fresh(other, species) and not kept.has(other) }
  prove every other in work.sketches.keys() + work.finished {
    spent.has(other) or kept.has(other) or not spec_is_fresh(other, species)
  }

  work.sketches.retain((other, _) => not spent.has(other))
  work.finished.retain(other => not spent.has(other))
}
