// What "lost", a red groove and the plan have to mean to someone at the bench, said in terms of the
// moves that they could go on to make. The page never runs any of this.
import ./design { Design }
import ./edition { Edition, Move, SheetIndex, sheet_count }
import ./grid { Spot, mirror, spot_count }
import ./ink { Ink }
import ./losses { is_cut_early, is_waiting }
import ./plan { fate_of, spots_to_cut }

fn after(take edition: Edition, move: Move) -> Edition {
  edition.apply(move)
  edition
}

// Nobody is told to give up on a spot that they could have saved. A lost ink isn't on the paper,
// and it's still lost after any move, and so after any number of them. Only an open miss can be
// touched up.
pub proof fn a_lost_ink_never_arrives(
  edition: Edition,
  move: Move,
  sheet: SheetIndex,
  spot: Spot,
  ink: Ink,
  is_miss_open: Bool,
) {
  require edition.has_lost(sheet, spot, ink, is_miss_open: is_miss_open)
  require is_miss_open or move != :touch_up
  claim not edition.sheets[sheet].inks_at(spot).has(ink)
  claim after(edition, move).has_lost(sheet, spot, ink, is_miss_open: is_miss_open)
}

// An ink that isn't lost is there already, or can be printed with three more moves, or comes with
// a touch-up of an open miss.
pub proof fn any_other_ink_can_arrive(
  edition: Edition,
  sheet: SheetIndex,
  spot: Spot,
  ink: Ink,
  is_miss_open: Bool,
) {
  require not edition.has_lost(sheet, spot, ink, is_miss_open: is_miss_open)

  spec inked = after(after(edition, :load(ink)), :roll([mirror(spot)]))
  claim after(inked, :pull(sheet)).sheets[sheet].inks_at(spot).has(ink)
    or (is_miss_open and after(edition, :touch_up).sheets[sheet].inks_at(spot).has(ink))
}

// A touch-up leaves the block, the roller and every sheet as if the whole block had been rolled
// for that pull, even if the roller has gone on to the next ink.
pub proof fn a_touch_up_is_a_whole_roll(edition: Edition, sheet: SheetIndex, next: Ink) {
  require edition.can_pull(sheet)

  spec rolled = after(edition, :roll(List.filled_by(spot_count, spot => Spot(spot))))
  spec (careless, careful) = (after(edition, :pull(sheet)), after(rolled, :pull(sheet)))
  claim after(careless, :touch_up) == careful
  claim after(after(careless, :load(next)), :touch_up) == after(careful, :load(next))

  spec touched = after(careless, :touch_up)
  prove every spot: Spot {
    rolled.block.is_carved(spot) == edition.block.is_carved(spot)
  }

  prove every spot: Spot { rolled.block.is_wet(spot) != rolled.block.is_carved(spot) }
  prove rolled.can_pull(sheet)
  proof a_pull_leaves_one_impression(edition, sheet)
  proof a_pull_leaves_one_impression(rolled, sheet)
  proof a_touch_up_fills_the_last_impression(careless, sheet)
  spec count = edition.sheets[sheet].impressions.size
  spec (missed, whole) =
    (careless.sheets[sheet].impressions[count], careful.sheets[sheet].impressions[count])
  prove every spot: Spot { whole.contacts[spot] != :dry_lino }
  prove every spot: Spot { missed.touched_up().contacts[spot] == whole.contacts[spot] }
  prove missed.touched_up() == whole
  prove touched.block == careful.block
  prove touched.sheets[sheet].impressions == careful.sheets[sheet].impressions
  prove touched.sheets == careful.sheets
  prove touched.missed_sheet is none and careful.missed_sheet is none
  prove touched == careful
}

proof fn a_pull_leaves_one_impression(edition: Edition, sheet: SheetIndex) {
  require edition.can_pull(sheet)

  spec pulled = after(edition, :pull(sheet))
  spec (was, now) = (edition.sheets[sheet].impressions, pulled.sheets[sheet].impressions)
  claim now.size == was.size + 1 and now[..was.size] == was
  claim now[was.size].ink == edition.ink and now[was.size].inking == edition.inking_count() + 1
  claim every spot: Spot {
    now[was.size].contacts[spot] == edition.block.contact(mirror(spot))
  }

  claim if now[was.size].contacts.has(:dry_lino) {
    pulled.missed_sheet == sheet
  } else {
    pulled.missed_sheet is none
  }
}

proof fn a_touch_up_fills_the_last_impression(edition: Edition, sheet: SheetIndex) {
  spec was = edition.sheets[sheet].impressions

  require was.size > 0
  require edition.missed_sheet == sheet or not edition.sheets[sheet].has_miss()

  spec now = after(edition, :touch_up).sheets[sheet].impressions
  spec last = was.size - 1
  claim now.size == was.size and now[..last] == was[..last] and now[last] == was[last].touched_up()
}

// However often a sheet is pulled or touched up, no spot gets the same ink twice.
pub proof fn no_ink_comes_twice(edition: Edition, sheet: SheetIndex, spot: Spot) {
  spec inks = edition.sheets[sheet].inks_at(spot)
  claim every later in 0..inks.size {
    every earlier in 0..later { inks[earlier] != inks[later] }
  }
}

// A groove is red if some sheet was waiting for it as it was cut. No later move changes that, so
// neither the roller nor the order of the inks can turn a good cut red.
pub proof fn only_its_cut_makes_a_groove_red(
  edition: Edition,
  design: Design,
  move: Move,
  spot: Spot,
) {
  require after(edition, move).block.is_carved(mirror(spot))

  spec is_red = is_cut_early(after(edition, move), design, spot)
  claim if edition.block.is_carved(mirror(spot)) {
    is_red == is_cut_early(edition, design, spot)
  } else {
    is_red == any sheet in edition.sheets { is_waiting(sheet, design, spot) }
  }

  // Neither a pull nor a touch-up changes whether paper has met lino where there's now a groove.
  spec moved = after(edition, move)
  if move is :pull(_) | :touch_up {
    prove edition.block.is_carved(mirror(spot))
    prove every sheet: SheetIndex {
      every ink: Ink {
        moved.sheets[sheet].has_met_lino(spot, ink) == edition.sheets[sheet].has_met_lino(spot, ink)
      }
    }

    prove is_red == is_cut_early(edition, design, spot)
  } else {
    prove identical(moved.sheets, edition.sheets)
  }
}

// Cuts what each page of the plan marks, and then prints its ink on every sheet. That gives exactly
// the target, whatever the picture is.
pub fn following_the_plan(design: Design) -> Edition {
  claim every sheet: SheetIndex {
    every spot: Spot { result.sheets[sheet].inks_at(spot) == design.inks_at(spot) }
  }

  var edition = Edition(design.inks[0])
  for round, ink in design.inks {
    invariant every spot: Spot {
      edition.block.is_carved(spot) == (fate_of(design, round, spot) == :gone)
    }

    invariant every sheet: SheetIndex {
      every it: Ink {
        edition.sheets[sheet].has_printed(it) == design.inks[..round].has(it)
      }
    }

    invariant every sheet: SheetIndex {
      every spot: Spot {
        edition.sheets[sheet].inks_at(spot)
          == design.inks.first_items(min(design.tones[spot], round))
      }
    }

    edition.apply(:carve(spots_to_cut(design, round), u32(round + 1)))
    edition.apply(:load(ink))
    print_stack(edit edition)
  }

  edition
}

fn print_stack(edit edition: Edition) {
  spec before = old edition
  proved require every sheet: SheetIndex { not edition.sheets[sheet].has_printed(edition.ink) }
  claim every spot: Spot {
    edition.block.is_carved(spot) == before.block.is_carved(spot)
  }

  claim every sheet: SheetIndex { has_taken_all(before, edition, sheet) }

  for next in 0..sheet_count {
    invariant edition.ink == before.ink
    invariant every spot: Spot {
      edition.block.is_carved(spot) == before.block.is_carved(spot)
    }

    invariant every sheet in 0..next { has_taken_all(before, edition, sheet) }
    invariant every sheet in next..sheet_count {
      identical(edition.sheets[sheet], before.sheets[sheet])
    }

    print_sheet(edit edition, next)
  }
}

fn print_sheet(edit edition: Edition, sheet: SheetIndex) {
  spec before = old edition
  proved require not edition.sheets[sheet].has_printed(edition.ink)
  claim edition.ink == before.ink
  claim every spot: Spot {
    edition.block.is_carved(spot) == before.block.is_carved(spot)
  }

  claim has_taken_all(before, edition, sheet)
  claim every other: SheetIndex {
    other == sheet or identical(edition.sheets[other], before.sheets[other])
  }

  edition.apply(:roll(List.filled_by(spot_count, spot => Spot(spot))))
  prove every spot: Spot { edition.block.is_wet(spot) != edition.block.is_carved(spot) }
  edition.apply(:pull(sheet))
}

// Whether a sheet has since taken the roller's ink, and no other, from all the standing lino.
spec fn has_taken_all(before: Edition, now: Edition, index: SheetIndex) -> Bool {
  (was, sheet) = (before.sheets[index], now.sheets[index])
  (every ink: Ink {
    sheet.has_printed(ink) == (was.has_printed(ink) or ink == before.ink)
  })
    and every spot: Spot {
      if before.block.is_carved(mirror(spot)) {
        sheet.inks_at(spot) == was.inks_at(spot)
      } else {
        sheet.inks_at(spot) == was.inks_at(spot) + [before.ink]
      }
    }
}
