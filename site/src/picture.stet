// The pictures that a newcomer can choose from: our three, or one of their own.
import json { Json }
import ./design { Design }
import ./ink { Ink }
import ./pictures/calavera
import ./pictures/hummingbird
import ./pictures/maguey

// It holds the finished target, so that a save never depends on a file or on how one is read.
pub data OwnPicture is Json { title: Text, design: Design }
  where design.tones.all(tone => tone <= design.inks.size)

pub type Picture = maguey | hummingbird | calavera | own(OwnPicture)

pub Picture is Json

pub const ours: List<Picture> = [:maguey, :hummingbird, :calavera]

pub fn Picture.title(self) -> Str {
  match self {
    :maguey => "Maguey"
    :hummingbird => "Colibrí"
    :calavera => "Calavera"
    :own(own) => own.title
  }
}

// What its saved prints are named after.
pub fn Picture.file_name(self) -> Str {
  match self {
    :maguey => "maguey"
    :hummingbird => "hummingbird"
    :calavera => "calavera"
    :own(own) => own.title
  }
}

pub fn Picture.inks(self) -> List<Ink> {
  match self {
    :maguey => maguey.inks
    :hummingbird => hummingbird.inks
    :calavera => calavera.inks
    :own(own) => own.design.inks
  }
}

pub fn Picture.design(self) -> Design {
  claim result.inks == @inks()
  claim if self is :own(own) { result == own.design }

  match self {
    :maguey => maguey.design()
    :hummingbird => hummingbird.design()
    :calavera => calavera.design()
    :own(own) => own.design
  }
}

// So a reload or another tab gets the very same title, inks and target.
pub proof fn a_saved_picture_reads_back(picture: Picture) {
  claim json.try_decode<Picture>(json.encode(picture)) == picture
}
