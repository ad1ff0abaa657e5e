// Questions about the plan's pages.
import test_tabs { BrowserTab }
import ../plan { Fate }
import ../rehearsal { Place }
import ./at_the_bench { color_in }

// What a round's page shows at a place on the block, going by its gray.
pub fn shown_fate(tab: BrowserTab, round: Int, place: Place) -> Fate {
  (red, green, blue) = color_in(tab, "canvas[aria-label='The block in round {round}']", place)
  expect red == green and green == blue
  if red > 240 { :gone } else if red > 160 { :standing } else { :cut }
}

pub fn on_small_sheet(tab: BrowserTab, round: Int, place: Place) -> (Int, Int, Int) {
  color_in(tab, "canvas[aria-label='The sheet after round {round}']", place)
}
