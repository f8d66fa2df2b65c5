// The shelf as its claims see it, and lemmas about its order. None of this runs.
//
// A `spec_` function that's named after one in shelf.stet says what that one has to return. The two
// are kept apart however alike they look, so that one slip can't change both.
part of shelf

pub spec fn spec_listed(work: Progress, species: Species) -> [Text] {
  newest = work.fresh.get(species.name) else return spec_earlier(work, species)
  spec_earlier(work, species) + [newest]
}

pub spec fn spec_oldest_first(work: Progress) -> [Text] {
  claim every name: Text {
    result.has(name) == (work.grown.has(name) or (work.sketches.has(name) and not atlas.has(name)))
  }

  spec_unplaced(work) + work.grown
}

// A text in a proof can be of any length, but a function of the program takes none that's longer
// than `Size.max_items()`. So a spec function has to test for that before it calls one.
pub spec fn spec_is_fresh(name: Str, species: Species) -> Bool {
  opaque

  claim if result { name.size <= Size.max_items() and not atlas.has(name) }

  name.size <= Size.max_items() and fresh_lung(name, species) is not none
}

// The last four, and those before them that are under way. A latest that's also one of the 32 takes
// no place on the shelf. The test of a name's size is there for the reason above.
spec fn spec_staying(work: Progress, species: Species) -> [Text] {
  names = spec_listed(work, species).filter(name => spec_is_fresh(name, species))
  older = max(names.size - 4, 0)
  names[..older].filter(name => name.size <= Size.max_items() and work.is_under_way(name))
    + names[older..]
}

// The rest have no twin in the code.

spec fn spec_can_choose(work: Progress, species: Species, name: Text) -> Bool {
  atlas.names(species).has(name)
    or work.fresh.get(species.name) == name
    or spec_earlier(work, species).has(name)
}

spec fn spec_has_same_work(after: Progress, before: Progress, name: Text) -> Bool {
  after.sketches.get(name) == before.sketches.get(name)
    and after.finished.has(name) == before.finished.has(name)
}

spec fn spec_unplaced(work: Progress) -> [Text] {
  work.sketches.keys().filter(name => not atlas.has(name) and not work.grown.has(name)).sorted()
}

// All of a size but its latest.
spec fn spec_earlier(work: Progress, species: Species) -> [Text] {
  spec_earlier_among(spec_oldest_first(work), species, work.fresh.get(species.name))
}

spec fn spec_earlier_among(names: [Text], species: Species, newest: Text?) -> [Text] {
  names.filter(name => newest != name and spec_is_fresh(name, species))
}

spec fn spec_of_other_sizes(names: [Text], species: Species) -> [Text] {
  names.filter(name => not spec_is_fresh(name, species))
}

proof fn all_are_placed(work: Progress) {
  require every other, _ in work.sketches { atlas.has(other) or work.grown.has(other) }
  claim spec_oldest_first(work) == work.grown
}

pub proof fn keeps_its_order(before: Progress, after: Progress, species: Species, name: Text) {
  require after.grown == spec_oldest_first(before) and identical(after.fresh, before.fresh)
  require every other: Text {
    other == name or after.sketches.has(other) == before.sketches.has(other)
  }

  require spec_listed(before, species).has(name) or not spec_is_fresh(name, species)
  claim spec_listed(after, species) == spec_listed(before, species)

  newest = before.fresh.get(species.name)
  prove every other in spec_unplaced(after) { other == name and not after.grown.has(other) }
  filter_none(spec_unplaced(after), other => newest != other and spec_is_fresh(other, species))
}

proof fn lists_its_own(
  before: Progress,
  after: Progress,
  species: Species,
  kept: [Text],
  newest: Str,
) {
  require spec_oldest_first(after)
    == spec_of_other_sizes(spec_oldest_first(before), species) + kept + [newest]
  require after.fresh.get(species.name) == newest
  require not kept.has(newest) and every other in kept { spec_is_fresh(other, species) }
  claim spec_earlier(after, species) == kept

  filter_none(
    spec_of_other_sizes(spec_oldest_first(before), species),
    other => newest != other and spec_is_fresh(other, species),
  )
  filter_all(kept, other => newest != other and spec_is_fresh(other, species))
}

proof fn lists_another(
  before: Progress,
  after: Progress,
  species: Species,
  kept: [Text],
  newest: Str,
  size: Species,
) {
  require spec_oldest_first(after)
    == spec_of_other_sizes(spec_oldest_first(before), species) + kept + [newest]
  require size != species and after.fresh.get(size.name) == before.fresh.get(size.name)
  require every other in kept { spec_is_fresh(other, species) }
  require Board.parse(newest) is some(it) and shape.fits(it.lung, species.lung())
  claim spec_earlier(after, size) == spec_earlier(before, size)

  prove size.lung().cells.size != species.lung().cells.size
  prove every other: Text {
    not spec_is_fresh(other, size) or not spec_is_fresh(other, species)
  }

  prove not spec_is_fresh(newest, size)

  theirs = before.fresh.get(size.name)
  filter_none(kept, other => theirs != other and spec_is_fresh(other, size))
  sizes_are_apart(spec_oldest_first(before), species, size, theirs)
}

proof fn sizes_are_apart(names: [Text], species: Species, size: Species, newest: Text?) {
  require every other: Text {
    not spec_is_fresh(other, size) or not spec_is_fresh(other, species)
  }

  claim spec_earlier_among(spec_of_other_sizes(names, species), size, newest)
    == spec_earlier_among(names, size, newest)

  if names.size > 0 {
    sizes_are_apart(names[..names.size - 1], species, size, newest)
  }
}
