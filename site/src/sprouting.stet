// What a sprout does when it's pressed: it runs the setter in a worker, and opens what that grows.
import storage
import worker
import ./game
import ./level { Level }
import ./level_label
import ./nursery
import ./shelf
import ./species { Species }

// Another tab may list an outline while the setter is at work on one like it. Then it starts again.
const rounds = 3

pub type Setback = gave_up(Level, Species) | unfinished

pub helper sprouting(on.grown) {
  // The species that the setter was last asked for, and why it came back with nothing, if it did.
  var ordered: Species? = none
  pub var setback: Setback? = none

  // The level to grow is kept apart from the work, which choosing one never touches.
  live saved_level = storage.slot("airways.level", Level.steady, on.outside_change: call_off())

  pub live chosen = @saved_level.value
  pub live growing: Species? = if grow.running { @ordered } else { none }

  pub fn choose_level(level: Level) {
    if level == @chosen { return }
    call_off()
    @saved_level.set(level)
  }

  pub fn call_off() {
    grow.stop()
    @setback = none
  }

  pub action grow(species: Species) {
    restart if running

    @ordered = species
    @setback = none
    level = @chosen
    for _ in 0..rounds {
      seed = Random.below(1_000_000_000)
      earlier = shelf.listed(game.progress, species)
      found = await worker.run(
        () => nursery.fresh_puzzle_name(species, level, seed, earlier)
      ) else {
        @setback = :unfinished
        return
      }

      name = found else break
      level_label.remember(name, level)
      if game.open_fresh(species, name) { return on.grown() }
    }

    @setback = :gave_up(level, species)
  }
}
