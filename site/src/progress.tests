import ./helpers { board }
import ./survey { Survey }

test "any saved cells make a legal sketch, which is then kept exactly" (
  cells: List<(Int, SavedCell)>,
) {
  small = board("-.-.-/...../...-.")
  moved = cells.map(((place, saved)) => SavedCell {
    ..saved,
    cell: small.lung.cells[place.floor_mod(11)],
  })

  var progress = Progress {}
  progress.sketches[small.to_text()] = moved
  sketch = progress.sketch_of(small)
  expect Survey(small, sketch).aired.has(small.lung.windpipe)

  var again = Progress {}
  again.keep(small, sketch, false)
  expect json.decode<Progress>(json.encode(again)).sketch_of(small) == sketch
}
