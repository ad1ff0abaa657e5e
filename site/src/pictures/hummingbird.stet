// A hummingbird at a flower, in three inks. Its green is turquoise over yellow.
import ../design { Design }
import ../ink { Ink }
import ../shapes { Point, at, circle, leaf, path, rosette, star }
import ./drawing { Drawing }

pub const inks: List<Ink> = [:yellow, :turquoise, :indigo]

const paper: u8 = 0
const yellow: u8 = 1
const green: u8 = 2
const dark: u8 = 3

pub fn design() -> Design {
  var drawing = Drawing(dark)
  drawing.fill(yellow, circle(at(248, 256), 218))
  draw_plant(edit drawing)
  draw_feathers(edit drawing)
  draw_body(edit drawing)
  for middle in [at(52, 56), at(452, 52), at(48, 452)] {
    drawing.fill(paper, star(middle, 8, 24, 4))
  }

  drawing.write(paper, "FLOR", at(44, 500), 68)
  drawing.finish(inks)
}

fn draw_plant(edit drawing: Drawing) {
  drawing.line(green, 10, path("470,600 560,400~510,200"))
  for (base, tip) in [
    (at(486, 560), at(352, 508)), (at(486, 564), at(586, 486)), (at(522, 388), at(584, 272)),
  ] {
    drawing.fill(green, leaf(base, tip, 46))
    drawing.fill(yellow, leaf(base * 0.8 + tip * 0.2, base * 0.2 + tip * 0.8, 10))
  }

  drawing.line(green, 8, path("506,490 490,450~450,430"))
  draw_flower(edit drawing, at(506, 178), 76)
  draw_flower(edit drawing, at(440, 410), 54)
}

fn draw_flower(edit drawing: Drawing, middle: Point, radius: F64) {
  drawing.outline(paper, dark, rosette(middle, radius, 6, depth: 0.42))
  drawing.fill(yellow, star(middle, radius * 0.28, radius * 0.46, 12))
  drawing.fill(dark, circle(middle, radius * 0.13))
}

fn draw_feathers(edit drawing: Drawing) {
  rump = at(204, 340)
  for angle in [152.0, 104.0, 128.0] {
    drawing.outline(green, dark, leaf(rump, rump.toward(angle, 132), 28))
  }

  shoulder = at(258, 254)
  for index, length in [140.0, 180.0, 208.0, 220.0] {
    feather = leaf(shoulder, shoulder.toward(178.0 + 19.0 * F64(index), length), 40, bend: 8)
    drawing.outline(if index % 2 == 0 { paper } else { green }, dark, feather)
  }
}

fn draw_body(edit drawing: Drawing) {
  drawing.fill(dark, path("346,170 410,164~476,178 410,176~348,192"))
  body = path(
    "352,174 336,142~302,150 272,158~266,204 214,252~184,366 290,344~322,270 334,240~332,218 338,202~352,188"
  )
  drawing.outline(green, dark, body)
  drawing.outline(
    paper,
    dark,
    path("204,360 292,338~322,270 334,240~332,218 296,224~286,262 268,320~204,360"),
    width: 4,
  )
  drawing.fill(paper, circle(at(316, 180), 13))
  drawing.fill(dark, circle(at(318, 180), 7))
  for top in [at(270, 228), at(248, 258), at(262, 276), at(232, 296)] {
    drawing.fill(dark, leaf(top, top + at(-16, 30), 6))
  }
}
