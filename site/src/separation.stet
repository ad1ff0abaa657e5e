// Separates a picture of one's own into inks, by how light each spot is.
import ./design { Design }
import ./grid { Spot, spot_count }
import ./ink { Color, Ink, Level, layered }
import ./tidying { tidy }

pub const light_to_dark: List<Ink> = [:yellow, :marigold, :turquoise, :pink, :indigo, :black]
pub const fewest_inks = 2
pub const most_inks = 4

// It's in thousandths of a level, so that nothing is rounded.
pub fn lightness(color: Color) -> Int { 299 * color.red + 587 * color.green + 114 * color.blue }

// The inks in the order that they're printed, each with the level below which a spot needs it.
pub type Separation { pub readonly inks: List<Ink>, pub readonly levels: List<Level> }
  claim fewest_inks <= @inks.size <= most_inks and @levels.size == @inks.size
  claim is_light_to_dark(@inks)
  claim every later, level in @levels {
    every earlier in 0..later { @levels[earlier] >= level }
  }

spec fn is_light_to_dark(inks: [Ink]) -> Bool {
  every later, ink in inks {
    every earlier in 0..later { rank(inks[earlier]) < rank(ink) }
  }
}

spec fn rank(ink: Ink) -> Int { light_to_dark.find(ink) else 0 }

// Whether each level is the nearest to halfway between the print's colors before and after its ink.
spec fn has_halfway_levels(separation: Separation) -> Bool {
  every index, level in separation.levels {
    (before, after) = (layered(separation.inks[..index]), layered(separation.inks[..index + 1]))
    (2000 * level - lightness(before) - lightness(after)).abs() <= 1000
  }
}

pub fn Separation.new() -> Separation { with_halfway_levels([:marigold, :indigo]) }

fn with_halfway_levels(take inks: List<Ink>) -> Separation {
  proved require fewest_inks <= inks.size <= most_inks and is_light_to_dark(inks)
  claim result.inks == inks and has_halfway_levels(result)

  prove every count in 1..=inks.size {
    lightness(layered(inks[..count])) < lightness(layered(inks[..count - 1]))
  } by {
    the_last_ink_darkens(inks[..count])
  }

  Separation { levels: List.filled_by(inks.size, index => halfway(inks, index)), inks }
}

// A print stays about as light as its top ink's pigment, or lighter, and the next one is much
// darker.
proof fn the_last_ink_darkens(inks: [Ink]) {
  require inks.size > 0 and is_light_to_dark(inks)

  spec (under, top) = (inks[..inks.size - 1], inks[inks.size - 1])
  claim lightness(top.pigment) - 500 <= lightness(layered(inks)) < lightness(layered(under))

  if inks.size > 1 { the_last_ink_darkens(under) }
  prove lightness(layered(under)) >= lightness(top.pigment) + 5000
}

fn halfway(inks: [Ink], index: Int) -> Level {
  (lightness(layered(inks[..index])) + lightness(layered(inks[..index + 1])) + 1000) / 2000
}

pub fn Separation.can_toggle(self, ink: Ink) -> Bool {
  if @inks.has(ink) { @inks.size > fewest_inks } else { @inks.size < most_inks }
}

// Adds an ink or takes it away, and resets every level.
pub fn Separation.toggle(edit self, ink: Ink) {
  claim if (old self).can_toggle(ink) { has_halfway_levels(self) } else { self == old self }

  if not @can_toggle(ink) { return }
  self = with_halfway_levels(light_to_dark.filter(it => @inks.has(it) != (it == ink)))
}

// A level stops at its neighbors'.
pub fn Separation.set_level(edit self, index: Size, wanted: Int) {
  require index < @inks.size
  claim @inks == old @inks
  claim every other, level in old @levels { other == index or @levels[other] == level }
  claim @levels[index] == wanted
    or (wanted > @levels[index] and @levels[index] == (@levels.get(index - 1) else 255))
    or (wanted < @levels[index] and @levels[index] == (@levels.get(index + 1) else 0))

  highest = if index == 0 { 255 } else { @levels[index - 1] }
  lowest = @levels.get(index + 1) else 0
  @levels[index] = wanted.clamp(lowest, highest)
}

// How many of the inks a spot of this lightness needs.
fn Separation.tone_for(self, thousandths: Int) -> u8 {
  claim result <= @inks.size
  claim every index, level in @levels { (index < result) == (thousandths < 1000 * level) }

  for index, level in @levels {
    if thousandths >= 1000 * level { return u8(index) }
  }

  u8(@levels.size)
}

pub fn Separation.target(self, lightnesses: [Int]) -> Design {
  var tones = List.filled_by(spot_count, spot => @tone_for(lightnesses[spot]))
  tidy(edit tones)
  Design { inks: @inks, tones }
}

pub fn unneeded_inks(design: Design) -> List<Ink> {
  claim every ink in design.inks {
    result.has(ink) == every spot: Spot { not design.needs(spot, ink) }
  }

  design.inks[min(design.tones.max() else 0, design.inks.size)..]
}
