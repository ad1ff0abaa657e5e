// A newcomer for generated tests, who cuts anywhere, rolls carelessly and prints in any order.
import ../demonstration { finish_round }
import ../edition { SheetIndex }
import ../grid { Spot }
import ../ink { Ink }
import ../picture { Picture }
import ../rehearsal { Act, Place, Rehearsal }
import ./maguey_places
import ./own_pictures

pub type Subject = maguey | hummingbird | calavera | tiles

pub fn Subject.picture(self) -> Picture {
  match self {
    :maguey => :maguey
    :hummingbird => :hummingbird
    :calavera => :calavera
    :tiles => own_pictures.tiles()
  }
}

// With only a few places, the strokes and the roller's tracks often cross.
pub table Landmark | place: Place {
  upper_right      | Place { x: 520, y: 180 }
  upper_left       | Place { x: 161, y: 156 }
  middle           | Place { x: 330, y: 320 }
  lower_right      | Place { x: 540, y: 530 }
}

pub data Track { from: Landmark, to: Landmark }
pub type InkChoice = Int where 0 <= it < 4

pub type Step =
  | cut(Track)
  | print_sheet(InkChoice)
  | print_strip(InkChoice, Track)
  | print_and_touch_up(InkChoice, Track)
  | print_stack(InkChoice)
  | ask_maestra

pub type Steps = [Step; 6]

pub fn after(take rehearsal: Rehearsal, step: Step) -> Rehearsal {
  acts: List<Act> = match step {
    :cut(track) => [:cut(:sweep, false, track.from.place), :drag(track.to.place)]
    :print_sheet(ink) => [load(rehearsal, ink), :roll_all, :pull]
    :print_strip(ink, track) => [
      load(rehearsal, ink),
      :roll(track.from.place),
      :drag(track.to.place),
      :pull,
    ]
    :print_and_touch_up(ink, track) => [
      load(rehearsal, ink),
      :roll(track.from.place),
      :drag(track.to.place),
      :pull,
      :touch_up,
    ]
    :print_stack(ink) => [load(rehearsal, ink)] + maguey_places.whole_stack
    :ask_maestra => finish_round(rehearsal)
  }

  for act in acts { rehearsal.perform(act) }
  rehearsal
}

fn load(rehearsal: Rehearsal, choice: InkChoice) -> Act {
  :load(rehearsal.design.inks[choice % rehearsal.design.inks.size])
}

// The first ink that a spot of a sheet is still waiting for. The page works that out in its own
// way, and this is what it's checked against.
pub fn awaited(rehearsal: Rehearsal, sheet: SheetIndex, spot: Spot) -> Ink? {
  rehearsal.design.inks_at(spot)
    .first_where(ink => not rehearsal.edition.sheets[sheet].has_printed(ink))
}
