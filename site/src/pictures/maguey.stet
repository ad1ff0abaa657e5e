// An agave under the sun, in two inks.
import ../design { Design }
import ../ink { Ink }
import ../shapes { at, circle, leaf, path, star }
import ./drawing { Drawing }

pub const inks: List<Ink> = [:marigold, :indigo]

const paper: u8 = 0
const orange: u8 = 1
const dark: u8 = 2

// Each leaf's angle, length and bend, from the back of the plant to the front.
const leaves = [
  (-92.0, 335.0, 4.0), (-111.0, 305.0, 12.0), (-72.0, 290.0, -12.0), (-131.0, 245.0, 16.0),
  (-51.0, 255.0, -16.0), (-155.0, 190.0, 16.0), (-27.0, 215.0, -18.0),
]

pub fn design() -> Design {
  var drawing = Drawing(orange)
  draw_sky(edit drawing)
  draw_land(edit drawing)
  draw_plant(edit drawing)
  drawing.fill(dark, path("0,470 300,440~600,478 600,600 0,600"))
  drawing.write(paper, "OAXACA", at(88, 494), 75)
  drawing.frame(dark)
  drawing.finish(inks)
}

fn draw_sky(edit drawing: Drawing) {
  sun = at(438, 156)
  drawing.fill(paper, star(sun, 76, 126, 16))
  drawing.fill(orange, circle(sun, 60))
  drawing.fill(paper, circle(sun, 48))
  drawing.fill(paper, path("42,112 44,84~76,86 84,46~124,56 148,58~156,82 192,74~204,112"))
  drawing.fill(dark, path("226,66 248,48~264,66 274,42~300,48 276,54~266,82 248,60~226,66"))
}

fn draw_land(edit drawing: Drawing) {
  drawing.fill(
    dark,
    path("290,470 380,420~440,350 456,334~472,352 498,380 548,316 560,304~572,320 600,350 600,490"),
  )
  drawing.fill(orange, leaf(at(452, 366), at(404, 446), 13, bend: -5))
  drawing.fill(orange, leaf(at(470, 390), at(452, 450), 11, bend: -3))
  drawing.fill(orange, leaf(at(556, 338), at(500, 450), 14, bend: -5))
  drawing.fill(orange, leaf(at(568, 380), at(548, 456), 11, bend: -3))
}

fn draw_plant(edit drawing: Drawing) {
  root = at(202, 478)
  for (angle, length, bend) in leaves {
    drawing.fill(dark, leaf(root, root.toward(angle, length), 54, bend: bend))
  }

  for (angle, length, bend) in leaves {
    spine = root.toward(angle + 90.0, bend * 0.6)
    vein = leaf(
      spine.toward(angle, length * 0.26),
      spine.toward(angle, length * 0.84),
      13,
      bend: bend * 0.4,
    )
    drawing.fill(orange, vein)
  }
}
