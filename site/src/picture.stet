// The pictures that a newcomer can choose from.
import json { Json }
import ./design { Design }
import ./ink { Ink }
import ./pictures/calavera
import ./pictures/hummingbird
import ./pictures/maguey

pub table Picture | title: Str | lesson: Str {
  maguey          | "Maguey"   | "Start here. Two rounds of cutting, and a word to carve backward."
  hummingbird     | "Colibrí"  | "There's no green ink. Turquoise has to land on yellow."
  calavera        | "Calavera" | "Four rounds, with small areas that are easy to cut too soon."
}

pub Picture is Json

pub fn Picture.inks(self) -> List<Ink> {
  match self {
    :maguey => maguey.inks
    :hummingbird => hummingbird.inks
    :calavera => calavera.inks
  }
}

pub fn Picture.design(self) -> Design {
  claim result.inks == @inks()

  match self {
    :maguey => maguey.design()
    :hummingbird => hummingbird.design()
    :calavera => calavera.design()
  }
}
