// The sizes of lung that there are to play.
import ./clues { Board }
import ./lung { Lung }
import ./shape

pub table Species | label: Str {
  mouse           | "Mouse"
  fox             | "Fox"
  human           | "Human"
  whale           | "Whale"
}

table outline(species: Species) -> Str {
  :mouse => "--.-.--/-..-..-/......./...-.../..---.."
  :fox   => "--.-.--/-..-..-/......./...-.../...-.../...--../..---.."
  :human => "---.-.---/--..-..--/-...-...-/........./....-..../....-..../....--.../...----.."
  :whale => "---..-..---/--...-...--/-....-....-/-.........-/.....-...../.....-...../.....--..../.....--..../....----.../..-------.."
}

const usual_lungs: List<Lung> = Species.all.map(species => {
  (Board.parse(outline(species)) else panic("every outline is a board")).lung
})

// The usual outline, which the 32 have.
pub fn Species.lung(self) -> Lung { usual_lungs[Int(self)] }

// It's none if the lung breaks a rule of shape.
pub fn Species.of(lung: Lung) -> Species? {
  Species.all.first_where(it => shape.fits(lung, it.lung()))
}
