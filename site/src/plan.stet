// The plan that's taken to a real block, with a page for each round. It's worked out from the
// design alone, so nothing that has been carved can change it.
import ./design { Design }
import ./grid { Spot, mirror, spot_count }

pub table Fate | label: Str {
  gone         | "Already gone"
  cut          | "Cut now"
  standing     | "Stays standing"
}

// What a round's page says of a spot of the block. Rounds are counted from 0.
pub fn fate_of(design: Design, round: Int, spot: Spot) -> Fate {
  tone = design.tones[mirror(spot)]
  if tone < round { :gone } else if tone == round { :cut } else { :standing }
}

pub fn spots_to_cut(design: Design, round: Int) -> List<Spot> {
  claim every spot: Spot { result.has(spot) == (fate_of(design, round, spot) == :cut) }

  // A page gives this size, so no spot counts twice.
  claim result.size == range_list(0, spot_count).count(spot => fate_of(design, round, spot) == :cut)

  var spots = List<Spot>()
  for spot in 0..spot_count {
    invariant every other: Spot {
      spots.has(other) == (other < spot and fate_of(design, round, other) == :cut)
    }

    if fate_of(design, round, spot) == :cut { spots.push(spot) }
  }

  spots
}

pub proof fn no_spot_is_cut_twice(design: Design, round: Int, other: Int, spot: Spot) {
  require fate_of(design, round, spot) == :cut
  claim (fate_of(design, other, spot) == :cut) == (other == round)
}

pub proof fn what_is_gone_was_cut_before(design: Design, round: Int, spot: Spot) {
  claim (fate_of(design, round, spot) == :gone)
    == any earlier in 0..round { fate_of(design, earlier, spot) == :cut }

  prove fate_of(design, design.tones[mirror(spot)], spot) == :cut
}

// Nobody is told to cut lino that needs this round's ink, or any later one.
pub proof fn no_needed_lino_is_cut(design: Design, round: Size, later: Size, spot: Spot) {
  require round <= later < design.inks.size and fate_of(design, round, spot) == :cut
  claim not design.needs(mirror(spot), design.inks[later])
}

pub proof fn what_stands_needs_the_ink(design: Design, round: Size, spot: Spot) {
  require round < design.inks.size
  claim (fate_of(design, round, spot) == :standing)
    == design.needs(mirror(spot), design.inks[round])
}
