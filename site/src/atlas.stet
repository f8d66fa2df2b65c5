// The 32 puzzles that come with the page. The setter made each with far more effort than a visitor
// would wait for, so they have fewer clues than a fresh one. Each size runs from easier to harder
// only roughly, as `levels` shows.
import ./level { Level }
import ./species { Species }

// The number counts from 1 within the size.
pub data Entry { key name: Text, species: Species, number: Int, level: Level }

pub fn Entry.title(self) -> Text { "{@species.label} {@number}" }

// These two have all 32, from Mouse 1 to Whale 8.
pub const all_names: List<Text> = Species.all.flat_map(species => names(species))

pub const entries: List<Entry> = Species.all.flat_map(species => {
  List.filled_by(names(species).size, index => Entry {
    name: names(species)[index],
    species,
    number: index + 1,
    level: levels(species)[index],
  })
})

pub fn has(name: Str) -> Bool { all_names.has(name) }
pub fn find(name: Str) -> Entry? { entries.first_where(entry => entry.name == name) }

pub fn names(species: Species) -> [Text] {
  match species {
    :mouse => mice
    :fox => foxes
    :human => humans
    :whale => whales
  }
}

// Following all their hints takes too long for a constant, so atlas.tests checks these.
table levels(species: Species) -> [Level; 8] {
  :mouse => [:gentle, :gentle, :gentle, :steady, :gentle, :gentle, :tough, :tough]
  :fox   => [:gentle, :steady, :steady, :gentle, :steady, :steady, :tough, :tough]
  :human => [:steady, :steady, :steady, :tough, :tough, :tough, :tough, :steady]
  :whale => [:tough, :steady, :tough, :tough, :tough, :tough, :tough, :tough]
}

const mice: List<Text> = [
  "--.-.--/-..-1.-/1.3.11./.1.-..1/..---..",
  "--.-.--/-2Y-..-/..Y.3.1/2Y.-.1./..---..",
  "--.-.--/-..-22-/1.3.Y../.1.-.Y2/..---..",
  "--.-.--/-1.-Y.-/..3.3../21.-.1Y/..---..",
  "--.-.--/-..-.1-/1.3.3.2/.1.-.1./..---..",
  "--.-.--/-..-..-/1.3.321/.1.-1.2/..---..",
  "--.-.--/-..-..-/1..4..1/.1.-.1./..---..",
  "--.-.--/-..-..-/.2.4..1/21.-.1./..---..",
]

const foxes: List<Text> = [
  "--.-.--/-12-Y2-/.Y...../..2-Y../Y..-.../YY1--YY/..---..",
  "--.-.--/-22-Y2-/2....../.Y2-Y../...-.../YY.--2Y/..---..",
  "--.-.--/-.Y-Y2-/.Y2..../..2-Y../...-.../..2--2Y/.2---..",
  "--.-.--/-.1-22-/.1Y..../...-Y../12.-.../..3--YY/1.---..",
  "--.-.--/-.1-Y2-/.1Y..../...-Y../.3Y-.../2Y.--2Y/..---..",
  "--.-.--/-..-22-/..Y..../22.-Y../3..-.../Y2.--YY/..---..",
  "--.-.--/-..-1.-/2.Y.Y1./.1.-.../.3.-3../Y2.--YY/..---..",
  "--.-.--/-.3-22-/3....../...-Y../1Y.-.../YY.--YY/..---..",
]

const humans: List<Text> = [
  "---.-.---/--..-3.--/-.1.-...-/.32....../2...-..23/....-..1./....--2../2.2----.2",
  "---.-.---/--.2-..--/-3Y1-.1.-/2.Y...232/....-..../....-..../.Y..--.YY/.2.----..",
  "---.-.---/--2.-3.--/-...-...-/........./..YY-..23/..2.-..1./1..3--2../.1.----.2",
  "---.-.---/--2.-..--/-.2.-2..-/..3...2../..2.-.3../..2.-2.../213.--2../...----2.",
  "---.-.---/--.2-.2--/-.Y3-.3.-/.2.4.Y.Y3/..Y.-..../....-..../.12.--.2Y/2..----..",
  "---.-.---/--..-.2--/-..Y-.3.-/.123.Y.Y./.1..-..33/3...-..../.2..--.2Y/2..----..",
  "---.-.---/--2.-..--/-...-Y.2-/2....4.../....-.1.1/32..-...2/2Y..--.2Y/.2.----..",
  "---.-.---/--..-..--/-..2-Y2.-/........./....-Y.../..12-..23/..3.--.2Y/.2.----..",
]

const whales: List<Text> = [
  "---..-..---/--.Y2-2Y.--/-..1.-....-/-..2...2..-/.....-Y43../.....-..2../Y.Y3.--..../...4.--3.../Y2.3----2Y./..-------2.",
  "---..-2.---/--..1-...--/-.2..-32..-/-..4......-/.Y3.2-Y..../..Y.1-...1Y/...1.--..Y./...3.--..../2Y.2----.Y2/..-------..",
  "---.3-.1---/--...-.32--/-2.2Y-1.Y.-/-.......22-/2...1-.1.../..3..-...../.1...--..Y2/..12.--..2./...2----3../.2-------.1",
  "---.1-..---/--.3.-2Y.--/-..21-..32-/-.........-/....Y-.3.1./...1.-.4.../.4...--.1.1/1.12.--..1./....----.YY/.1-------..",
  "---.4-..---/--...-YY.--/-3..Y-..32-/-......31.-/2.1..-....2/....2-...1./....1--..../1.2..--..2./YY..----3../..-------.1",
  "---..-2.---/--.Y2-...--/-....-32..-/-23.......-/.3...-Y..../4..4.-...1Y/.2.4.--..Y./3....--..../Y2..----.YY/..-------..",
  "---.4-3.---/--...-...--/-....-....-/-.2.....1.-/4.2..-...../.3.1.-2321./3.Y..--..Y./1....--2.../Y...----.YY/..-------..",
  "---.3-2.---/--...-...--/-..34-213.-/-2........-/.1..2-.2.../.....-.YY../.....--.2../2..Y.--23../YY..----2Y2/..-------..",
]
