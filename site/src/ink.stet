// The studio's inks, and how they mix on paper.
import json { Json }

pub type Level = Int where 0 <= it <= 255
pub data Color { red: Level, green: Level, blue: Level }

pub const paper = Color { red: 250, green: 243, blue: 226 }

// How much of what's underneath an ink hides, in percent. None hides all of it.
pub type Opacity = Int where 0 < it < 100

pub table Ink | label: Str  | pigment: Color                          | opacity: Opacity {
  yellow      | "yellow"    | Color { red: 255, green: 196, blue: 0 } | 72
  marigold    | "marigold"  | Color { red: 250, green: 140, blue: 0 } | 76
  pink        | "pink"      | Color { red: 226, green: 0, blue: 110 } | 75
  turquoise   | "turquoise" | Color { red: 0, green: 150, blue: 160 } | 80
  indigo      | "indigo"    | Color { red: 4, green: 20, blue: 70 }   | 88
  black       | "black"     | Color { red: 12, green: 10, blue: 14 }  | 90
}

pub Ink is Json

fn mix(under: Level, over: Level, opacity: Opacity) -> Level {
  claim min(under, over) <= result <= max(under, over)
  claim (result * 100 - (over * opacity + under * (100 - opacity))).abs() <= 50

  (over * opacity + under * (100 - opacity) + 50) / 100
}

pub fn Color.covered_by(self, top: Color, opacity: Opacity) -> Color {
  Color {
    red: mix(@red, top.red, opacity),
    green: mix(@green, top.green, opacity),
    blue: mix(@blue, top.blue, opacity),
  }
}

// The color that's left when this ink is printed on `under`.
pub fn Ink.over(self, under: Color) -> Color {
  claim is_blend(result.red, under.red, @pigment.red, @opacity)
    and is_blend(result.green, under.green, @pigment.green, @opacity)
    and is_blend(result.blue, under.blue, @pigment.blue, @opacity)

  under.covered_by(@pigment, @opacity)
}

// Whether a level is this many percent of the way from one to another, to the nearest level.
spec fn is_blend(level: Int, from: Int, to: Int, percent: Int) -> Bool {
  ((level - from) * 100 - (to - from) * percent).abs() <= 50
}

// The color of paper that has taken these inks, from the first to the last.
pub fn layered(inks: [Ink]) -> Color {
  top = inks.last() else return paper
  top.over(layered(inks[..inks.size - 1]))
}

pub proof fn no_ink_hides_another(under: Ink, top: Ink) {
  claim top.over(under.over(paper)) != top.over(paper)
}

pub proof fn order_matters(a: Ink, b: Ink) {
  claim a == b or a.over(b.over(paper)) != b.over(a.over(paper))
}

expect layered([]) == paper
expect layered([:yellow]) == Color { red: 254, green: 209, blue: 63 }
expect layered([:yellow, :turquoise]) == Color { red: 51, green: 162, blue: 141 }
expect layered([:turquoise, :yellow]) == Color { red: 198, green: 188, blue: 48 }
