// The picture's colors.

pub data Color { red: F64, green: F64, blue: F64 }
pub Color is vector

fn rgb(red: F64, green: F64, blue: F64) -> Color { Color { red, green, blue } }

pub fn Color.mix(self, other: Color, share: F64) -> Color { self + (other - self) * share }

pub fn Color.css(self, alpha: F64 = 1.0) -> Text {
  "rgb({@red.round()} {@green.round()} {@blue.round()} / {alpha})"
}

pub const night = rgb(13.0, 20.0, 38.0)
pub const bone = rgb(190.0, 214.0, 240.0)
pub const ivory = rgb(255.0, 246.0, 232.0)
pub const gold = rgb(255.0, 209.0, 102.0)
pub const alarm = rgb(235.0, 40.0, 50.0)
pub const airless_tissue = rgb(74.0, 48.0, 80.0)
pub const aired_tissue = rgb(196.0, 84.0, 112.0)
pub const alveolus = rgb(255.0, 190.0, 196.0)
pub const pleura = rgb(48.0, 30.0, 58.0)
pub const airless_passage = rgb(168.0, 150.0, 182.0)

// style.css has these too, for the note buttons.
const rank_colors = [
  ivory,
  rgb(160.0, 238.0, 222.0),
  rgb(104.0, 196.0, 255.0),
  rgb(178.0, 164.0, 255.0),
  rgb(255.0, 190.0, 240.0),
]

// A rank between two whole ones, as in an animation, gets a color between theirs.
pub fn rank_color(rank: F64) -> Color {
  lower = (rank - 1.0).floor().to_int_clamped(0, rank_colors.size - 2)
  rank_colors[lower].mix(rank_colors[lower + 1], (rank - 1.0 - F64(lower)).clamp(0.0, 1.0))
}
