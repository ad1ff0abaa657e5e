// How the page says amounts and colors.
import ./grid { spots_per_mm }
import ./ink { Ink }

// It's rounded up, so that no area reads as nothing.
pub fn area(spots: Int) -> Text {
  square_mm = spots.ceil_div(spots_per_mm * spots_per_mm)
  tenths = square_mm.ceil_div(10)
  if square_mm < 100 { "{square_mm} mm²" } else { "{tenths / 10}.{tenths % 10} cm²" }
}

expect [1, 9, 10, 891].map(area) == ["1 mm²", "1 mm²", "2 mm²", "99 mm²"]
expect [900, 901, 360_000].map(area) == ["1.0 cm²", "1.1 cm²", "400.0 cm²"]

pub fn listed(items: [Text]) -> Text {
  if items.size < 2 { return items.join("") }
  "{items[..items.size - 1].join(", ")} and {items[items.size - 1]}"
}

expect listed(["1"]) == "1" and listed(["1", "2", "3"]) == "1, 2 and 3"

// What a spot needs, and so when to cut it.
pub fn recipe(needed: [Ink], ink_count: Int) -> Text {
  last = needed.last() else return "Bare paper. Cut it before any ink."
  if needed.size == ink_count { return "Needs every ink. Never cut it." }
  "Needs {listed(needed.map(it => "{it.label}"))}. Cut it after the {last.label}."
}

expect recipe([:yellow, :pink], 3) == "Needs yellow and pink. Cut it after the pink."
