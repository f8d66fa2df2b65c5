// Reads a line of a hint as a player would, and says whether its words are true of the answer. It
// goes by the text and the shading alone, so it shares nothing with the code that wrote them.
import ./explanation { Explanation, Line, letter }
import ./knowledge { Knowledge }
import ./lung { Cell, Side, neighbor }
import ./puzzle { Puzzle }

// The ranks that "rank 2", "rank 2 at most" or "rank 2 or more" allows.
data Ranks { named: Int, low: Int, high: Int }

// A line's words, with @ in place of each cell's letter, and # in place of each rank.
pub data Reading { shape: Text, cells: List<Cell>, ranks: List<Ranks>, shaded: List<Cell> }

pub fn Reading.new(line: Line, explanation: Explanation) -> Reading {
  var reading = Reading { shape: "", cells: [], ranks: [], shaded: line.shaded }
  for index, part in line.text.split('*').list() {
    if index % 2 == 0 {
      reading.add_words(part)
      continue
    }

    letters = List.filled_by(explanation.named.size, letter)
    reading.cells.push(explanation.named[letters.find(part) else panic("no cell has that letter")])
    reading.shape.add("@")
  }

  reading
}

fn Reading.add_words(edit self, words: Str) {
  (before, rest) = words.cut_text("rank ")
  @shape.add(before)
  after = rest else return
  digits = after.bytes.find_where(byte => not byte.is_digit()) else after.size
  named = after[..digits].to_int() else {
    @shape.add("rank ")
    return @add_words(after)
  }

  @shape.add("#")
  tail = after[digits..]
  if tail.strip_prefix(" at most") is some(more) {
    @ranks.push(Ranks { named, low: 1, high: named })
    @add_words(more)
  } else if tail.strip_prefix(" or more") is some(more) {
    @ranks.push(Ranks { named, low: named, high: Int.max_value() })
    @add_words(more)
  } else {
    @ranks.push(Ranks { named, low: named, high: named })
    @add_words(tail)
  }
}

fn rank(puzzle: Puzzle, cell: Cell) -> Int { puzzle.answer.ranks[cell] }

fn has_rank(puzzle: Puzzle, cell: Cell, ranks: Ranks) -> Bool {
  ranks.low <= rank(puzzle, cell) <= ranks.high
}

fn branches(puzzle: Puzzle, cell: Cell) -> List<Cell> {
  puzzle.board.lung.cells.filter(other => puzzle.answer.parent(other) == cell)
}

// The cell, and all that get their air through it.
fn subtree(puzzle: Puzzle, top: Cell) -> List<Cell> {
  [top] + branches(puzzle, top).flat_map(branch => subtree(puzzle, branch))
}

fn are_joined(puzzle: Puzzle, a: Cell, b: Cell) -> Bool {
  puzzle.answer.parent(a) == b or puzzle.answer.parent(b) == a
}

// Whether the branch from `top` gets as far as `end`, if it gets there at all, without a fork.
fn runs_straight(puzzle: Puzzle, top: Cell, end: Cell) -> Bool {
  next = branches(puzzle, top)
  top == end or (next.size <= 1 and next.all(cell => runs_straight(puzzle, cell, end)))
}

pub fn Reading.is_true_of(self, puzzle: Puzzle) -> Bool {
  // A line is about one cell or two. `a` is the one that it names first.
  a = @cells[0]
  b = @cells.first_where(cell => cell != a) else a
  ranks = @ranks
  out = branches(puzzle, a)
  is_marked_fork = puzzle.board.clues[a] == :fork
  are_adjacent = Side.all.any(side => neighbor(a, side) == b)
  is_wall = are_adjacent and not are_joined(puzzle, a, b)
  cannot_feed = are_adjacent and not out.has(b)
  is_fed = puzzle.answer.parent(a) == b
  has_room = subtree(puzzle, b).all(cell => @shaded.has(cell))
  reach = subtree(puzzle, a)

  if @shape.strip_prefix("To reach #, @ needs one branch of # or two of #. ") is some(rest) {
    needed = ranks[0].named
    is_needed = rank(puzzle, a) >= needed and ranks[1].named == needed == ranks[2].named + 1
    return is_needed and out.has(b) and has_room and match rest {
      "It has no room for that unless it feeds @. That branch could grow into the shaded cells." =>
        true
      "Any other branch is #. So the branch through @ needs #, and could find room in the shaded cells." =>
        out.all(cell => has_rank(puzzle, cell, ranks[if cell == b { 4 } else { 3 }]))
      else => panic("the reader doesn't know: {@shape}")
    }
  }

  match @shape {
    "@ is #, so it can't fork, and it has its two passages. There's a wall between it and @." =>
      has_rank(puzzle, a, ranks[0]) and out.size == 1 and is_wall
    "@ already has three passages, so there's a wall between it and @." => out.size == 2 and is_wall
    "@ is a fork, which takes three passages, and it has only three open sides. One of them leads to @." =>
      is_marked_fork and are_joined(puzzle, a, b)
    "@ is above #, so it can't be a tip. It has only two open sides, and one of them leads to @." =>
      rank(puzzle, a) > ranks[0].named and out.size == 1 and are_joined(puzzle, a, b)
    "@ gets its air from another side, so @ can't feed it." => are_adjacent and not is_fed
    "No other neighbor can give @ its air, so @ feeds it." => is_fed
    "@ already splits two ways, so it can't feed @." => out.size == 2 and cannot_feed
    "@ is a fork with room for just two branches, so one of them goes to @." =>
      is_marked_fork and out.has(b)
    "@ is a fork, so it's #." => out.size == 2 and has_rank(puzzle, a, ranks[0])
    "@ is #, so it can't feed @, which is #." => has_rank(puzzle, a, ranks[0])
      and has_rank(puzzle, b, ranks[1])
      and cannot_feed
      and ranks[0].high < ranks[1].low
    "Two branches of # meet at @, so it's #." =>
      out.count(cell => has_rank(puzzle, cell, ranks[0])) == 2 and has_rank(puzzle, a, ranks[1])
    "Every neighbor that could feed @ is #, so @ is too." =>
      has_rank(puzzle, puzzle.answer.parent(a), ranks[0]) and has_rank(puzzle, a, ranks[0])
    "@ has nowhere to send air, so it's a tip, of #." =>
      out.is_empty() and has_rank(puzzle, a, ranks[0])
    "The branches that @ has room for can't make more than #." => rank(puzzle, a) <= ranks[0].named
    "@ is # and already has a branch, so it can't feed @ as well." =>
      has_rank(puzzle, a, ranks[0]) and out.size == 1 and cannot_feed
    "@ is # and already has a branch of #. A second would raise it, so @ is #." => has_rank(
      puzzle,
      a,
      ranks[0],
    )
      and has_rank(puzzle, b, ranks[2])
      and out.any(cell => cell != b and has_rank(puzzle, cell, ranks[1]))
    "@ is # and already has a branch of #. A second would raise it, so it can't feed @, which is #." =>
      has_rank(puzzle, a, ranks[0])
        and has_rank(puzzle, b, ranks[2])
        and cannot_feed
        and out.any(cell => has_rank(puzzle, cell, ranks[1]))
    "A passage from @ to @ would close a loop through the shaded cells, so there's a wall." =>
      is_wall
        and [@shaded[0], @shaded[@shaded.size - 1]].sorted() == [a, b].sorted()
        and List
          .filled_by(@shaded.size - 1, at => at)
          .all(at => are_joined(puzzle, @shaded[at], @shaded[at + 1]))
    "The shaded cells are all that @ could reach, and none of them can fork. So @ is #." =>
      reach.all(cell => @shaded.has(cell))
        and has_rank(puzzle, a, ranks[0])
        and @shaded.all(cell => branches(puzzle, cell).size < 2)
    "The shaded cells are all that @ could reach, and nowhere there can two branches of # meet. So @ is #." =>
      reach.all(cell => @shaded.has(cell))
        and has_rank(puzzle, a, ranks[1])
        and @shaded.all(
          cell => branches(puzzle, cell).count(it => has_rank(puzzle, it, ranks[0])) < 2
        )
    "@ needs a route to the windpipe. Its other sides lead only to the shaded cells, so its air comes from @." =>
      is_fed and not @shaded.has(puzzle.board.lung.windpipe)
    "@ needs a route to the windpipe that's # all the way. Its other sides lead only to the shaded cells, so its air comes from @." =>
      is_fed and not @shaded.has(puzzle.board.lung.windpipe) and has_rank(puzzle, a, ranks[0])
    "@ is #, and its air comes through @. So @ is at least # too." => has_rank(puzzle, a, ranks[0])
      and subtree(puzzle, b).has(a)
      and rank(puzzle, b) >= ranks[1].named
    "@ is #, and ranks never rise on the way out from the windpipe. So @ is # too." =>
      has_rank(puzzle, a, ranks[0]) and reach.has(b) and has_rank(puzzle, b, ranks[1])
    "@ is #, and a branch from @ can't split before it gets there. So @ is # too." => has_rank(
      puzzle,
      a,
      ranks[0],
    )
      and runs_straight(puzzle, b, a)
      and has_rank(puzzle, b, ranks[1])
    "@ needs #, and its branch can't split before @. So @ needs # too, and could find room in the shaded cells." =>
      rank(puzzle, a) >= ranks[0].named
        and reach.has(b)
        and runs_straight(puzzle, a, b)
        and rank(puzzle, b) >= ranks[1].named
        and has_room
    "Air can't go either way between @ and @, so there's a wall." => is_wall
    else => panic("the reader doesn't know: {@shape}")
  }
}

// Whether each rank that the line gives a cell is one that the player has been shown.
pub fn Reading.keeps_to(self, shown: Knowledge) -> Bool {
  for at, byte in @shape.bytes {
    if byte != '#' { continue }
    before = @shape[..at]
    ranks = @ranks[before.bytes.count(it => it == '#')]
    cells_before = before.bytes.count(it => it == '@')
    cell = @cells[max(cells_before - 1, 0)]
    if before.ends_with("@ is ") or before.ends_with("@, which is ") {
      if max(shown.least[cell], 1) < ranks.low or shown.most[cell] > ranks.high { return false }
    } else if before.ends_with("@ is above ") {
      if shown.least[cell] <= ranks.named { return false }
    } else if ["To reach ", "@ needs ", "the windpipe that's "].any(it => before.ends_with(it)) {
      if shown.least[cell] < ranks.named { return false }
    }
  }

  true
}
