// The linoleum. Its fields are private, so the methods here are all that can ever happen to it.
import ./grid { Spot, mirror, spot_count }

// Strokes are numbered from 1, in the order that they're made.
pub type StrokeNumber = u32 where it >= 1

// `cuts` has the stroke that removed each spot, or 0 where the surface still stands.
pub type Block { cuts: List<u32>, wet: List<Bool> }
  claim @cuts.size == spot_count and @wet.size == spot_count
  // There's never ink on a carved spot.
  claim every spot in 0..spot_count {
    if @wet[spot] { @cuts[spot] == 0 }
  }

pub fn Block.new() -> Block {
  claim every spot: Spot { not result.is_carved(spot) and not result.is_wet(spot) }

  Block { cuts: List.filled(spot_count, u32(0)), wet: List.filled(spot_count, false) }
}

pub fn Block.is_carved(self, spot: Spot) -> Bool { @cuts[spot] != 0 }
pub fn Block.carved_by(self, spot: Spot) -> StrokeNumber? { StrokeNumber.of(@cuts[spot]) }
pub fn Block.is_wet(self, spot: Spot) -> Bool { @wet[spot] }
pub fn Block.is_all_carved(self) -> Bool { not @cuts.has(0) }
pub fn Block.has_ink(self) -> Bool { @wet.has(true) }

// How many spots are standing, with no ink on them.
pub fn Block.dry_count(self) -> Int { @cuts.count(stroke => stroke == 0) - @wet.count(it => it) }

pub fn Block.carve(edit self, spots: [Spot], stroke: StrokeNumber) {
  // Nothing is put back, and a spot always remembers the first stroke that took it.
  claim every spot: Spot {
    if (old self).is_carved(spot) or not spots.has(spot) {
      @carved_by(spot) == (old self).carved_by(spot)
    } else {
      @carved_by(spot) == stroke
    }
  }

  for spot in spots {
    if @cuts[spot] == 0 { @cuts[spot] = stroke }
    @wet[spot] = false
  }
}

// The roller rides on the surface, so it passes over whatever is carved.
pub fn Block.roll(edit self, spots: [Spot]) {
  claim @cuts == old @cuts
  claim every spot: Spot {
    @is_wet(spot) == ((old self).is_wet(spot) or (spots.has(spot) and not @is_carved(spot)))
  }

  for spot in spots {
    if @cuts[spot] == 0 { @wet[spot] = true }
  }
}

pub fn Block.wipe(edit self) {
  claim @cuts == old @cuts
  claim every spot: Spot { not @is_wet(spot) }

  @wet.fill(false)
}

// What a spot of paper meets when it's pressed on the block.
pub type Contact = ink | dry_lino | groove

pub fn Block.contact(self, spot: Spot) -> Contact {
  if @is_carved(spot) { :groove } else if @is_wet(spot) { :ink } else { :dry_lino }
}

// Gives up its ink to a sheet, and returns what each of the sheet's spots met.
pub fn Block.press(edit self) -> List<Contact> {
  claim @cuts == old @cuts
  claim result.size == spot_count
  claim every spot: Spot { result[spot] == (old self).contact(mirror(spot)) }
  claim every spot: Spot { not @is_wet(spot) }

  contacts = List.filled_by(spot_count, spot => @contact(mirror(spot)))
  @wipe()
  contacts
}
