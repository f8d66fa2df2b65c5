// The sizes of lung that there are to play.
import ./clues { Board }
import ./lung { Lung }

pub table Species | label: Str {
  mouse           | "Mouse"
  fox             | "Fox"
  human           | "Human"
  whale           | "Whale"
}

table outline(species: Species) -> Str {
  :mouse => "--.-.--/-..-..-/......./...-.../..---.."
  :fox   => "--.-.--/-..-..-/......./...-.../...-.../...--../..---.."
  :human => "---.-.---/--..-..--/-...-...-/........./....-..../....-..../....--.../...----.."
  :whale => "---..-..---/--...-...--/-....-....-/-.........-/.....-...../.....-...../.....--..../.....--..../....----.../..-------.."
}

pub fn Species.lung(self) -> Lung {
  (Board.parse(outline(self)) else panic("every outline is a board")).lung
}

pub fn Species.of(lung: Lung) -> Species? { Species.all.first_where(it => it.lung() == lung) }
