import ./clues { Board }
import ./helpers { board }
import ./outlines { faults }
import ./species { Species }

test "an outline keeps the rules of shape, and reads back from its text" (seed: u16) {
  set_time_limit(120s)
  species = Species.all[seed % 4]
  lung = carve(species.lung(), seed)
  text = Board { lung }.to_text()
  expect faults(text, species).is_empty() and board(text).lung == lung
}
