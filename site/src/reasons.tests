// Each case sets up one rule by hand, in the middle of an open board, and reads what's said of it.
import ./explanation { Explanation }
import ./helpers { at, board }
import ./hint { Argument }
import ./knowledge { Fact, Knowledge }
import ./sketch { Sketch }
import ./solver { Rule, deduce }

const middle = at(1, 1)
const above = at(1, 0)
const below = at(1, 2)
const left = at(0, 1)
const right = at(2, 1)

// Applies the rule at each cell in turn, on its right side.
fn explain(facts: [Fact], rule: Rule, cells: [Cell]) -> Explanation {
  open = board("...../...../.....")
  var known = Knowledge(open), steps = List<Step>()
  for fact in facts { known.learn(fact) }
  for cell in cells {
    fact = deduce(known, open, rule, cell, :right) else panic("the rule doesn't apply")
    steps.push(Step { rule, cell, side: :right, fact, known: Frozen.of(copy known) })
    known.learn(fact)
  }

  argument = Argument { steps, mark: :passage, ground: Frozen.of(known) }
  Explanation(open, Sketch(open.lung), :argument(argument))
}

fn said(facts: [Fact], rule: Rule) -> Text {
  explain(facts, rule, [middle]).lines[0].text.replace("*", "")
}

expect said([:at_most(middle, 2), :at_least(right, 3)], :outranked)
  == "A is rank 2 at most, so it can't feed B, which is rank 3 or more."

expect said(
  [:feeds(middle, :left), :feeds(middle, :down), :at_least(left, 2), :at_least(below, 2)],
  :carries,
) == "Two branches of rank 2 or more meet at A, so it's rank 3 or more."

expect said(
  [:at_most(above, 2), :at_most(below, 1), :at_most(left, 1), :at_most(right, 2)],
  :supply,
) == "Every neighbor that could feed A is rank 2 at most, so A is too."

expect said(
  [:at_most(above, 2), :at_most(below, 1), :at_most(left, 1), :at_most(right, 2)],
  :lacks_room,
) == "The branches that A has room for can't make more than rank 3."

expect said(
  [:at_most(middle, 3), :feeds(middle, :left), :at_least(left, 3), :feeds(middle, :right)],
  :would_rise,
)
  == "A is rank 3 at most and already has a branch of rank 3. A second would raise it, so B is rank 2 at most."

test "a branch is told which rank it needs, by what the other sides have room for" {
  facts: List<Fact> = [
    :at_least(middle, 4),
    :feeds(above, :down),
    :feeds(middle, :right),
    :wall(middle, :down),
  ]
  start = "To reach rank 4, A needs one branch of rank 4 or two of rank 3. Any other branch is"
  end = "or more, and could find room in the shaded cells."
  expect said(facts + [Fact.at_most(left, 3)], :needs_rank)
    == "{start} rank 3 at most. So the branch through B needs rank 3 {end}"
  expect said(facts + [Fact.at_most(left, 2)], :needs_rank)
    == "{start} rank 2 at most. So the branch through B needs rank 4 {end}"
}

test "a rank that's handed along a passage takes one line, from its start to its end" {
  facts: List<Fact> = [:feeds(left, :right), :feeds(middle, :right), :at_least(right, 3)]
  explanation = explain(facts, :carries, [middle, left])
  expect explanation.named == [right, left]
  expect explanation.lines.map(line => line.text)
    == ["*A* is rank 3 or more, and its air comes through *B*. So *B* is at least rank 3 too."]
}
