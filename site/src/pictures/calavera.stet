// A sugar skull with marigolds and a candle, in four inks.
import ../design { Design }
import ../ink { Ink }
import ../shapes { Point, at, circle, leaf, path, rosette, star }
import ./drawing { Drawing }

pub const inks: List<Ink> = [:yellow, :marigold, :pink, :black]

const paper: u8 = 0
const yellow: u8 = 1
const orange: u8 = 2
const pink: u8 = 3
const dark: u8 = 4

pub fn design() -> Design {
  var drawing = Drawing(dark)
  drawing.fill(pink, rosette(at(252, 258), 232, 20, depth: 0.08))
  draw_skull(edit drawing)
  draw_candle(edit drawing)
  draw_marigold(edit drawing, at(128, 122), 70)
  draw_marigold(edit drawing, at(104, 494), 82)
  drawing.write(yellow, "VIDA", at(288, 502), 72)
  drawing.finish(inks)
}

fn draw_skull(edit drawing: Drawing) {
  skull = path(
    "252,88 398,88~398,232 398,280~384,308 380,346~338,352 340,440~252,440 164,440~166,352 124,346~120,308 106,280~106,232 106,88~252,88"
  )
  drawing.outline(paper, dark, skull, width: 7)
  for eye in [at(188, 246), at(316, 246)] {
    drawing.fill(orange, rosette(eye, 56, 10))
    drawing.fill(dark, circle(eye, 36))
    drawing.fill(yellow, star(eye, 7, 20, 4))
  }

  drawing.fill(
    dark,
    path("252,286 282,322~270,334 260,340~252,328 244,340~234,334 222,322~252,286"),
  )
  drawing.line(dark, 6, path("186,366 252,398~318,366"))
  for tooth in [at(204, 373), at(228, 380), at(252, 382), at(276, 380), at(300, 373)] {
    drawing.line(dark, 5, [tooth - at(0, 15), tooth + at(0, 15)])
  }

  brow = at(252, 192)
  drawing.fill(pink, leaf(brow, brow.toward(-90, 84), 30))
  for angle in [-138.0, -42.0] {
    drawing.fill(orange, leaf(brow.toward(angle, 12), brow.toward(angle, 76), 22))
  }
}

fn draw_candle(edit drawing: Drawing) {
  drawing.outline(orange, dark, star(at(520, 214), 44, 68, 12))
  drawing.fill(yellow, leaf(at(520, 254), at(522, 172), 38, bend: 3))
  drawing.outline(paper, dark, path("492,296 520,304~548,288 550,478 490,478"))
  drawing.line(dark, 5, path("520,300 522,270~520,236"))
  for drop in [0.0, 50.0, 100.0] {
    drawing.fill(pink, path("490,344 550,320 550,340 490,364").map(it => it + at(0, drop)))
  }
}

fn draw_marigold(edit drawing: Drawing, middle: Point, radius: F64) {
  drawing.outline(orange, dark, rosette(middle, radius, 14))
  drawing.outline(yellow, dark, rosette(middle, radius * 0.62, 10), width: 3)
  drawing.fill(pink, rosette(middle, radius * 0.26, 6))
}
