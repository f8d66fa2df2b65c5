// The lists of progress.stet as a proof sees them, and lemmas about their order.
part of progress

spec fn fresh_of(board: Str, species: Species) -> Bool {
  opaque

  claim if result { board.size <= Size.max_items() and not atlas.has(board) }

  board.size <= Size.max_items() and fresh_lung(board, species) is not none
}

spec fn Progress.ages(self) -> [Text] {
  claim every board: Text {
    result.has(board) == (@grown.has(board) or (@sketches.has(board) and not atlas.has(board)))
  }

  @unplaced() + @grown
}

spec fn Progress.unplaced(self) -> [Text] {
  @sketches.keys().filter(board => not atlas.has(board) and not @grown.has(board)).sorted()
}

spec fn Progress.earlier(self, species: Species) -> [Text] {
  earlier_among(@ages(), species, @fresh.get(species.name))
}

spec fn earlier_among(boards: [Text], species: Species, latest: Text?) -> [Text] {
  boards.filter(board => latest != board and fresh_of(board, species))
}

spec fn Progress.listing(self, species: Species) -> [Text] {
  latest = @fresh.get(species.name) else return @earlier(species)
  @earlier(species) + [latest]
}

spec fn of_other_sizes(boards: [Text], species: Species) -> [Text] {
  boards.filter(board => not fresh_of(board, species))
}

proof fn all_are_placed(progress: Progress) {
  require every board, _ in progress.sketches { atlas.has(board) or progress.grown.has(board) }
  claim progress.ages() == progress.grown
}

proof fn keeps_its_order(before: Progress, after: Progress, species: Species, name: Text) {
  require after.grown == before.ages() and identical(after.fresh, before.fresh)
  require every other: Text {
    other == name or after.sketches.has(other) == before.sketches.has(other)
  }

  require before.listing(species).has(name) or not fresh_of(name, species)
  claim after.earlier(species) == before.earlier(species)

  latest = before.fresh.get(species.name)
  prove every board in after.unplaced() { board == name and not after.grown.has(board) }
  filter_none(after.unplaced(), board => latest != board and fresh_of(board, species))
}

proof fn lists_its_own(
  before: Progress,
  after: Progress,
  species: Species,
  staying: [Text],
  latest: Str,
) {
  require after.ages() == of_other_sizes(before.ages(), species) + staying + [latest]
  require after.fresh.get(species.name) == latest
  require not staying.has(latest) and every other in staying { fresh_of(other, species) }
  claim after.earlier(species) == staying

  filter_none(
    of_other_sizes(before.ages(), species),
    other => latest != other and fresh_of(other, species),
  )
  filter_all(staying, other => latest != other and fresh_of(other, species))
}

proof fn lists_another(
  before: Progress,
  after: Progress,
  species: Species,
  staying: [Text],
  latest: Str,
  size: Species,
) {
  require after.ages() == of_other_sizes(before.ages(), species) + staying + [latest]
  require size != species and after.fresh.get(size.name) == before.fresh.get(size.name)
  require every other in staying { fresh_of(other, species) }
  require Board.parse(latest) is some(it) and shape.fits(it.lung, species.lung())
  claim after.earlier(size) == before.earlier(size)

  prove size.lung().cells.size != species.lung().cells.size
  prove every other: Text { not fresh_of(other, size) or not fresh_of(other, species) }
  prove not fresh_of(latest, size)

  theirs = before.fresh.get(size.name)
  filter_none(staying, other => theirs != other and fresh_of(other, size))
  sizes_are_apart(before.ages(), species, size, theirs)
}

proof fn sizes_are_apart(boards: [Text], species: Species, size: Species, latest: Text?) {
  require every other: Text { not fresh_of(other, size) or not fresh_of(other, species) }
  claim earlier_among(of_other_sizes(boards, species), size, latest)
    == earlier_among(boards, size, latest)

  if boards.size > 0 {
    sizes_are_apart(boards[..boards.size - 1], species, size, latest)
  }
}
