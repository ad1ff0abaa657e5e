// A picture of one's own, while its inks are being chosen. Nothing here touches the block, and it's
// kept apart from the views so that another tab's save doesn't lose it.
import ./ink { Ink }
import ./photo { Photo }
import ./separation { Separation }

pub var source: Photo? = none
pub var choice = Separation()

pub fn begin(take chosen: Photo) {
  @source = chosen
  @choice = Separation()
}

pub fn discard() { @source = none }
pub fn toggle(ink: Ink) { @choice.toggle(ink) }
pub fn set_level(index: Size, level: Int) { @choice.set_level(index, level) }
