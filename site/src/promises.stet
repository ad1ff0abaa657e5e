// What "lost" and a red groove have to mean to someone at the bench, said in terms of the moves
// that they could go on to make. The page never runs any of this.
import ./design { Design }
import ./edition { Edition, Move, SheetIndex }
import ./grid { Spot, mirror }
import ./ink { Ink }
import ./losses { is_cut_early, is_waiting }

fn after(take edition: Edition, move: Move) -> Edition {
  edition.apply(move)
  edition
}

// Nobody is told to give up on a spot that they could have saved. A lost ink isn't on the paper,
// and it's still lost after any move, and so after any number of them.
pub proof fn a_lost_ink_never_arrives(
  edition: Edition,
  move: Move,
  sheet: SheetIndex,
  spot: Spot,
  ink: Ink,
) {
  require edition.has_lost(sheet, spot, ink)
  claim not edition.sheets[sheet].inks_at(spot).has(ink)
  claim after(edition, move).has_lost(sheet, spot, ink)
}

// An ink that isn't lost is there already, or can be printed with three more moves.
pub proof fn any_other_ink_can_arrive(edition: Edition, sheet: SheetIndex, spot: Spot, ink: Ink) {
  require not edition.has_lost(sheet, spot, ink)

  spec inked = after(after(edition, :load(ink)), :roll([mirror(spot)]))
  claim after(inked, :pull(sheet)).sheets[sheet].inks_at(spot).has(ink)
}

// A groove is red if some sheet was waiting for it as it was cut. No later move changes that, so
// neither the roller nor the order of the inks can turn a good cut red.
pub proof fn only_its_cut_makes_a_groove_red(
  edition: Edition,
  design: Design,
  move: Move,
  spot: Spot,
) {
  require after(edition, move).block.is_carved(mirror(spot))

  spec is_red = is_cut_early(after(edition, move), design, spot)
  claim if edition.block.is_carved(mirror(spot)) {
    is_red == is_cut_early(edition, design, spot)
  } else {
    is_red == any sheet in edition.sheets { is_waiting(sheet, design, spot) }
  }
}
