// One block, one roller and a stack of sheets. Everything that a person does comes down to moves,
// and `Edition.apply` is the only way to make one.
import ./block { Block, StrokeNumber }
import ./design { Design }
import ./grid { Spot, mirror }
import ./ink { Ink }
import ./sheet { Sheet }

pub const sheet_count = 3
pub type SheetIndex = Int where 0 <= it < sheet_count

// A move's spots are on the block.
pub type Move =
  | carve(spots: List<Spot>, stroke: StrokeNumber)
  | load(Ink)
  | roll(spots: List<Spot>)
  | pull(SheetIndex)
  | touch_up

// `missed_sheet` is the one that was pulled last, if some standing lino was dry then. It can be
// touched up until the block is next cut or rolled.
pub type Edition {
  pub readonly block: Block,
  pub readonly sheets: List<Sheet>,
  pub readonly ink: Ink,
  pub readonly missed_sheet: SheetIndex? = none,
}
  claim @sheets.size == sheet_count
  // A sheet takes each ink once.
  claim every sheet in @sheets {
    every later in 0..sheet.impressions.size {
      every earlier in 0..later {
        sheet.impressions[earlier].ink != sheet.impressions[later].ink
      }
    }
  }
  // Inkings are numbered from 1 in the order that they're pulled, and no two share a number.
  claim every sheet in @sheets {
    every it in sheet.impressions { 1 <= it.inking <= @sheets.sum(each => each.impressions.size) }
  }
  claim every sheet in @sheets {
    every later in 0..sheet.impressions.size {
      every earlier in 0..later {
        sheet.impressions[earlier].inking < sheet.impressions[later].inking
      }
    }
  }
  claim every index, sheet in @sheets {
    every earlier in 0..index { share_no_inking(@sheets[earlier], sheet) }
  }
  // A groove that a sheet once met is still there.
  claim every sheet in @sheets {
    every impression in sheet.impressions {
      every spot: Spot {
        if impression.contacts[spot] == :groove { @block.is_carved(mirror(spot)) }
      }
    }
  }
  // What a touch-up mends is the newest inking, and all the lino that it missed is still standing.
  claim if @missed_sheet is some(index) {
    @sheets[index].impressions.last() is some(it)
      and it.inking == @sheets.sum(each => each.impressions.size)
      and it.contacts.has(:dry_lino)
      and every spot: Spot {
        (it.contacts[spot] == :groove) == @block.is_carved(mirror(spot))
      }
  }

spec fn share_no_inking(sheet: Sheet, other: Sheet) -> Bool {
  every mine in sheet.impressions {
    every theirs in other.impressions { mine.inking != theirs.inking }
  }
}

pub fn Edition.new(ink: Ink) -> Edition {
  Edition { block: Block(), sheets: List.filled(sheet_count, Sheet()), ink }
}

pub fn Edition.inking_count(self) -> Int { @sheets.sum(sheet => sheet.impressions.size) }

// The sheet that took the newest inking.
pub fn Edition.last_pulled(self) -> SheetIndex? {
  newest = @inking_count()
  SheetIndex.of(try @sheets.find_where(sheet => sheet.impressions.last()?.inking == newest))
}

// A sheet goes through the press once for each ink. A dry block is refused, unless there's nothing
// left of it to ink, since the edition could then never be finished.
pub fn Edition.can_pull(self, sheet: SheetIndex) -> Bool {
  not @sheets[sheet].has_printed(@ink) and (@block.has_ink() or @block.is_all_carved())
}

// The ink that a touch-up would bring to this spot of a sheet.
pub fn Edition.missed_ink(self, sheet: SheetIndex, spot: Spot) -> Ink? {
  if @missed_sheet != sheet { return none }
  pull = try @sheets[sheet].impressions.last()
  if pull.contacts[spot] == :dry_lino { pull.ink } else { none }
}

pub fn Edition.apply(edit self, move: Move) {
  // A carved spot stays carved, and never puts ink on any sheet again.
  claim every spot: Spot {
    if (old @block).is_carved(spot) { @block.carved_by(spot) == (old @block).carved_by(spot) }
  }

  claim every sheet: SheetIndex {
    every spot: Spot {
      if (old @block).is_carved(mirror(spot)) {
        @sheets[sheet].inks_at(spot) == (old @sheets)[sheet].inks_at(spot)
      }
    }
  }

  // A pull adds the exact mirror image of the inked block to one sheet, and a touch-up adds what
  // the roller missed. Nothing else marks paper.
  claim every sheet: SheetIndex {
    every spot: Spot {
      before = (old @sheets)[sheet].inks_at(spot)
      is_pulled = move == :pull(sheet) and not (old @sheets)[sheet].has_printed(old @ink)
      if is_pulled and (old @block).is_wet(mirror(spot)) {
        @sheets[sheet].inks_at(spot) == before + [old @ink]
      } else if move == :touch_up and (old self).missed_ink(sheet, spot) is some(missed) {
        @sheets[sheet].inks_at(spot) == before + [missed]
      } else {
        @sheets[sheet].inks_at(spot) == before
      }
    }
  }

  // Only carving takes lino away, and it takes just its own spots.
  claim every spot: Spot {
    if move is :carve(spots, stroke) and spots.has(spot) and not (old @block).is_carved(spot) {
      @block.carved_by(spot) == stroke
    } else {
      @block.carved_by(spot) == (old @block).carved_by(spot)
    }
  }

  claim every sheet: SheetIndex {
    move is :pull(_)
      or (move == :touch_up and old @missed_sheet == sheet)
      or @sheets[sheet] == (old @sheets)[sheet]
  }

  if move is :carve(_, _) | :roll(_) { @missed_sheet = none }
  match move {
    :carve(spots, stroke) => @block.carve(spots, stroke)
    :load(ink) => if ink != @ink {
      @block.wipe()
      @ink = ink
    }
    :roll(spots) => @block.roll(spots)
    :pull(sheet) => if @can_pull(sheet) {
      inking = @inking_count() + 1
      @sheets[sheet].print(edit @block, @ink, inking)
      @missed_sheet = if @sheets[sheet].has_miss() { sheet } else { none }
    }
    :touch_up => if @missed_sheet.take() is some(sheet) { @sheets[sheet].touch_up() }
  }
}

// From here on, a spot is on the sheet. This is whether a later pull could bring it an ink.
pub fn Edition.can_receive(self, sheet: SheetIndex, spot: Spot, ink: Ink) -> Bool {
  not @block.is_carved(mirror(spot)) and not @sheets[sheet].has_printed(ink)
}

// What the roller has just missed isn't lost while that miss is open, which is while some tab could
// still touch it up.
pub fn Edition.has_lost(
  self,
  sheet: SheetIndex,
  spot: Spot,
  ink: Ink,
  is_miss_open: Bool = false,
) -> Bool {
  not @can_receive(sheet, spot, ink)
    and not @sheets[sheet].has_received(spot, ink)
    and not (is_miss_open and @missed_ink(sheet, spot) == ink)
}

// The first ink that this spot needs and will never get, if there is one.
pub fn Edition.lost_ink(
  self,
  design: Design,
  sheet: SheetIndex,
  spot: Spot,
  is_miss_open: Bool = false,
) -> Ink? {
  claim if result is some(lost) {
    design.needs(spot, lost) and @has_lost(sheet, spot, lost, is_miss_open: is_miss_open)
  } else {
    every needed in design.inks_at(spot) {
      not @has_lost(sheet, spot, needed, is_miss_open: is_miss_open)
    }
  }

  design.inks_at(spot)
    .first_where(needed => @has_lost(sheet, spot, needed, is_miss_open: is_miss_open))
}
