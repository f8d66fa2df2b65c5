// The puzzles that come with the page. The setter made each with far more effort than a visitor
// would wait for, so they have fewer clues than a fresh one. They're in order of how long their
// hints run.
import ./level { Level }
import ./species { Species }

pub fn boards(species: Species) -> [Text] {
  match species {
    :mouse => mice
    :fox => foxes
    :human => humans
    :whale => whales
  }
}

pub fn has(board: Str) -> Bool { Species.all.any(species => boards(species).has(board)) }

// It's none unless this is one of the 32.
pub fn level_of(board: Str) -> Level? {
  species = try Species.all.first_where(it => boards(it).has(board))
  levels(species)[try boards(species).find(board)]
}

// Following all their hints takes too long for a constant, so atlas.tests checks these.
table levels(species: Species) -> [Level; 8] {
  :mouse => [:gentle, :gentle, :gentle, :steady, :gentle, :gentle, :tough, :tough]
  :fox   => [:gentle, :steady, :steady, :gentle, :steady, :steady, :tough, :tough]
  :human => [:steady, :steady, :steady, :tough, :tough, :tough, :tough, :steady]
  :whale => [:tough, :steady, :tough, :tough, :tough, :tough, :tough, :tough]
}

const mice: List<Text> = [
  "--.-.--/-..-1.-/1.3.11./.1.-..1/..---..",
  "--.-.--/-2Y-..-/..Y.3.1/2Y.-.1./..---..",
  "--.-.--/-..-22-/1.3.Y../.1.-.Y2/..---..",
  "--.-.--/-1.-Y.-/..3.3../21.-.1Y/..---..",
  "--.-.--/-..-.1-/1.3.3.2/.1.-.1./..---..",
  "--.-.--/-..-..-/1.3.321/.1.-1.2/..---..",
  "--.-.--/-..-..-/1..4..1/.1.-.1./..---..",
  "--.-.--/-..-..-/.2.4..1/21.-.1./..---..",
]

const foxes: List<Text> = [
  "--.-.--/-12-Y2-/.Y...../..2-Y../Y..-.../YY1--YY/..---..",
  "--.-.--/-22-Y2-/2....../.Y2-Y../...-.../YY.--2Y/..---..",
  "--.-.--/-.Y-Y2-/.Y2..../..2-Y../...-.../..2--2Y/.2---..",
  "--.-.--/-.1-22-/.1Y..../...-Y../12.-.../..3--YY/1.---..",
  "--.-.--/-.1-Y2-/.1Y..../...-Y../.3Y-.../2Y.--2Y/..---..",
  "--.-.--/-..-22-/..Y..../22.-Y../3..-.../Y2.--YY/..---..",
  "--.-.--/-..-1.-/2.Y.Y1./.1.-.../.3.-3../Y2.--YY/..---..",
  "--.-.--/-.3-22-/3....../...-Y../1Y.-.../YY.--YY/..---..",
]

const humans: List<Text> = [
  "---.-.---/--..-3.--/-.1.-...-/.32....../2...-..23/....-..1./....--2../2.2----.2",
  "---.-.---/--.2-..--/-3Y1-.1.-/2.Y...232/....-..../....-..../.Y..--.YY/.2.----..",
  "---.-.---/--2.-3.--/-...-...-/........./..YY-..23/..2.-..1./1..3--2../.1.----.2",
  "---.-.---/--2.-..--/-.2.-2..-/..3...2../..2.-.3../..2.-2.../213.--2../...----2.",
  "---.-.---/--.2-.2--/-.Y3-.3.-/.2.4.Y.Y3/..Y.-..../....-..../.12.--.2Y/2..----..",
  "---.-.---/--..-.2--/-..Y-.3.-/.123.Y.Y./.1..-..33/3...-..../.2..--.2Y/2..----..",
  "---.-.---/--2.-..--/-...-Y.2-/2....4.../....-.1.1/32..-...2/2Y..--.2Y/.2.----..",
  "---.-.---/--..-..--/-..2-Y2.-/........./....-Y.../..12-..23/..3.--.2Y/.2.----..",
]

const whales: List<Text> = [
  "---..-..---/--.Y2-2Y.--/-..1.-....-/-..2...2..-/.....-Y43../.....-..2../Y.Y3.--..../...4.--3.../Y2.3----2Y./..-------2.",
  "---..-2.---/--..1-...--/-.2..-32..-/-..4......-/.Y3.2-Y..../..Y.1-...1Y/...1.--..Y./...3.--..../2Y.2----.Y2/..-------..",
  "---.3-.1---/--...-.32--/-2.2Y-1.Y.-/-.......22-/2...1-.1.../..3..-...../.1...--..Y2/..12.--..2./...2----3../.2-------.1",
  "---.1-..---/--.3.-2Y.--/-..21-..32-/-.........-/....Y-.3.1./...1.-.4.../.4...--.1.1/1.12.--..1./....----.YY/.1-------..",
  "---.4-..---/--...-YY.--/-3..Y-..32-/-......31.-/2.1..-....2/....2-...1./....1--..../1.2..--..2./YY..----3../..-------.1",
  "---..-2.---/--.Y2-...--/-....-32..-/-23.......-/.3...-Y..../4..4.-...1Y/.2.4.--..Y./3....--..../Y2..----.YY/..-------..",
  "---.4-3.---/--...-...--/-....-....-/-.2.....1.-/4.2..-...../.3.1.-2321./3.Y..--..Y./1....--2.../Y...----.YY/..-------..",
  "---.3-2.---/--...-...--/-..34-213.-/-2........-/.1..2-.2.../.....-.YY../.....--.2../2..Y.--23../YY..----2Y2/..-------..",
]
