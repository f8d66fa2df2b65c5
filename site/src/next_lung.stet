// Where the Next lung button goes.
import ./atlas
import ./species { Species }

// The next of the 32 that isn't finished, going round to the start if need be. After a fresh
// puzzle, it looks from the first of that size.
pub fn after(open: Str, species: Species, finished: [Text]) -> Text? {
  // Next lung never stays where it is, whatever has been recorded.
  claim if result is some(next) { next != open and not finished.has(next) }

  all = atlas.all_names
  start = if atlas.has(open) { open } else { atlas.names(species)[0] }
  here = all.find(start) else panic("it's in the atlas")
  (all[here..] + all[..here]).first_where(name => name != open and not finished.has(name))
}
