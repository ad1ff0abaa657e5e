// The picture to aim for, as it should look on paper.
import json { Json }
import ./grid { Spot, mirror, spot_count }
import ./ink { Color, Ink, layered }

// `inks` is the plan, from the first ink to the last, with none twice. A spot's tone is how many of
// them it needs, so tone 0 is bare paper. That's the only kind of picture that one block can print
// by reduction.
pub data Design { inks: List<Ink>, tones: List<u8> }
  where tones.size == spot_count
    and inks.size > 0
    and every later, ink in inks { not inks[..later].has(ink) }

pub Design is Json

pub fn Design.inks_at(self, spot: Spot) -> [Ink] { @inks.first_items(@tones[spot]) }

pub fn Design.needs(self, spot: Spot, ink: Ink) -> Bool {
  // Most claims about losses and faults call this, so a slip here would change them too.
  claim result == (@inks.find(ink) is some(position) and position < @tones[spot])

  @inks_at(spot).has(ink)
}

pub fn Design.color_at(self, spot: Spot) -> Color { layered(@inks_at(spot)) }

pub fn Design.comes_before(self, earlier: Ink, later: Ink) -> Bool {
  claim result
    == (@inks.has(later) and @inks.first_where(it => it == earlier or it == later) != later)

  @inks.find(later) is some(position) and @inks[..position].has(earlier)
}

// How the picture should look when only its first few inks have been printed.
pub fn Design.after(self, ink_count: Int) -> Design {
  Design { inks: @inks, tones: @tones.map(tone => min(tone, u8(ink_count))) }
}

// The tones as they're transferred to the block.
pub fn Design.traced(self) -> List<u8> {
  claim result.size == spot_count
  claim every spot: Spot { result[mirror(spot)] == @tones[spot] }

  List.filled_by(spot_count, spot => @tones[mirror(spot)])
}
