import ./helpers { steady_fox }

test "the next lung is the first unfinished one after this, and there's none if this is the last" {
  (mice, whales) = (atlas.names(:mouse), atlas.names(:whale))
  two: List<Text> = [mice[0], mice[2]]
  expect after(mice[1], :mouse, two) == mice[3]
  expect after(whales[7], :whale, two) == mice[1]
  expect after(steady_fox, :fox, two) == atlas.names(:fox)[0]
  all_but_one = atlas.all_names.filter(name => name != mice[1])
  expect after(mice[2], :mouse, all_but_one) == mice[1]
  expect after(mice[1], :mouse, all_but_one) is none
}
