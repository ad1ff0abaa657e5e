// One attempt at a picture. It turns what a hand does into the edition's moves, and keeps a journal
// from which the whole attempt can be played again.
import json { Json }
import ./advice
import ./areas { number_areas }
import ./block { Block }
import ./design { Design }
import ./edition { Edition, SheetIndex }
import ./grid { Spot, mirror, side, spot_count }
import ./ink { Ink }
import ./picture { Picture }
import ./shapes { Point, at, distance_to_line, middle_of, swept }
import ./sheet { Impression }
import ./tools { Gouge, roller_track }

// A tool can go this far past the block's edge, which takes even the roller clear of it.
const overhang = 120

// A guided stroke that starts this close to an area that's due is taken to be meant for it.
const guide_reach = 9.0

type Position = Int where -overhang <= it <= side + overhang

// Where a hand is, in whole spots, so that a journal is short and plays back exactly.
pub data Place is Json { x: Position, y: Position }

pub fn Place.near(point: Point) -> Place {
  Place {
    x: point.x.floor().to_int_clamped(-overhang, side + overhang),
    y: point.y.floor().to_int_clamped(-overhang, side + overhang),
  }
}

pub fn Place.point(self) -> Point { at(F64(@x) + 0.5, F64(@y) + 0.5) }

// The places to drag a tool through as the hand goes straight from one point to another. While the
// hand is past the overhang, the tool runs along that border, clear of the block. So it turns
// wherever the hand crosses a border's line.
pub fn route(from: Point, to: Point) -> List<Place> {
  var shares = List<F64>()
  for (start, end) in [(from.x, to.x), (from.y, to.y)] {
    for border in [F64(-overhang), F64(side + overhang)] {
      if (start < border) != (end < border) { shares.push((border - start) / (end - start)) }
    }
  }

  turns = shares.sorted().map(share => from + (to - from) * share)
  var places = List<Place>()
  for place in (turns + [to]).map(Place.near) {
    if place != (places.last() else Place.near(from)) { places.push(place) }
  }

  places
}

// `drag` goes on with the cut or the roll that came just before it.
pub type Act =
  | transfer
  | cut(gouge: Gouge, is_guided: Bool, place: Place)
  | roll(Place)
  | drag(Place)
  | roll_all
  | load(Ink)
  | pull
  | touch_up

pub Act is Json

pub fn Act.place(self) -> Place? {
  match self {
    :cut(_, _, place) | :roll(place) | :drag(place) => place
    else => none
  }
}

// A guided stroke has an `area`, and cuts nothing outside it.
pub data Stroke { gouge: Gouge, area: u32?, points: List<Point> }

type Hand = idle | cutting(Point) | rolling(Point)

// `areas` is the tracing as it lies on the block, and `depths` has the shape of its grooves.
// `strokes_before` has the number of strokes that came before each inking.
pub type Rehearsal {
  pub readonly picture: Picture,
  pub readonly design: Design,
  pub readonly areas: List<u32>,
  pub readonly edition: Edition,
  pub readonly depths: List<u8>,
  pub readonly strokes: List<Stroke> = [],
  pub readonly strokes_before: List<Int> = [],
  pub readonly journal: List<Act> = [],
  hand: Hand = :idle,
}
  // Only the picture's own inks reach the roller or the paper.
  claim @design.inks == @picture.inks() and @design.inks.has(@edition.ink)
  claim every sheet in @edition.sheets {
    every impression in sheet.impressions { @design.inks.has(impression.ink) }
  }
  // Each stroke and inking that the debrief can name is on record.
  claim every spot: Spot { (@edition.block.carved_by(spot) else 0) <= @strokes.size }
  claim @strokes_before.size == @edition.inking_count()
  // No stroke goes on past a pull.
  claim every count in @strokes_before {
    if @hand is :cutting(_) { count < @strokes.size } else { count <= @strokes.size }
  }
  claim every sheet in @edition.sheets {
    every it in sheet.impressions {
      met_grooves_up_to(@strokes_before[it.inking - 1], it, @edition.block)
    }
  }
  // These cover any method that's added later, too.
  claim every method {
    @picture == old @picture and @design == old @design and @areas == old @areas
  }
  claim every method { puts_no_lino_back(old @edition, @edition) }
  claim every method { takes_no_ink_back(old @edition, @edition) }

// Whether the paper met the grooves of this stroke and those before it, and no others. That's how
// the debrief redraws the block as it was.
spec fn met_grooves_up_to(last: Int, impression: Impression, block: Block) -> Bool {
  every spot: Spot {
    (impression.contacts[spot] == :groove)
      == (block.carved_by(mirror(spot)) is some(stroke) and stroke <= last)
  }
}

// A carved spot stays carved by the same stroke, and never puts ink on any sheet again.
spec fn puts_no_lino_back(before: Edition, after: Edition) -> Bool {
  every spot: Spot {
    if before.block.is_carved(mirror(spot)) {
      after.block.carved_by(mirror(spot)) == before.block.carved_by(mirror(spot))
        and every sheet: SheetIndex {
          after.sheets[sheet].inks_at(spot) == before.sheets[sheet].inks_at(spot)
        }
    }
  }
}

// Each sheet keeps all of its impressions, in their order. Only the newest inking can change, by
// having its miss touched up.
spec fn takes_no_ink_back(before: Edition, after: Edition) -> Bool {
  every sheet: SheetIndex {
    every index, was in before.sheets[sheet].impressions {
      can_change = before.missed_sheet == sheet and was.inking == before.inking_count()
      after.sheets[sheet].impressions.get(index) is some(now)
        and (now == was or (can_change and now == was.touched_up()))
    }
  }
}

pub fn Rehearsal.new(picture: Picture, journal: [Act] = []) -> Rehearsal {
  claim result.picture == picture
  claim if picture is :own(own) { result.design == own.design }

  // With no journal, the block is whole and dry, and the sheets are bare.
  claim if journal.is_empty() { result.edition == Edition(picture.inks()[0]) }

  design = picture.design()
  var rehearsal = Rehearsal {
    picture,
    areas: number_areas(design.traced()),
    edition: Edition(design.inks[0]),
    depths: List.filled(spot_count, u8(0)),
    design,
  }

  for act in journal { rehearsal.perform(act) }
  rehearsal
}

pub fn Rehearsal.is_transferred(self) -> Bool { not @journal.is_empty() }
pub fn Rehearsal.round(self) -> Int { advice.round(@edition, @design) }

pub fn Rehearsal.is_finished(self) -> Bool {
  claim result == every sheet in @edition.sheets { sheet.has_printed_all(@design.inks) }

  @round() == @design.inks.size
}

// Where the last work starts in the journal. A drag only goes on with the act before it.
pub fn Rehearsal.last_work_index(self) -> Int? {
  @journal.find_last_where(act => act is not :drag(_))
}

pub fn Rehearsal.last_work(self) -> Act? { @journal[try @last_work_index()] }

// Whether the last act was a pull with a miss, which a touch-up may follow. The page only offers
// one while that miss is open, too.
pub fn Rehearsal.ends_in_miss(self) -> Bool {
  @journal.last() == :pull and @edition.missed_sheet is not none
}

// The transfer comes first and only once, and nothing comes after the last pull but its touch-up.
fn Rehearsal.allows(self, act: Act) -> Bool {
  if act == :touch_up { return @ends_in_miss() }
  if @is_transferred() { act != :transfer and not @is_finished() } else { act == :transfer }
}

// Whether a pull would go to this sheet: the first that hasn't had the ink on the roller.
spec fn is_next(edition: Edition, sheet: SheetIndex) -> Bool {
  not edition.sheets[sheet].has_printed(edition.ink)
    and every earlier in 0..sheet { edition.sheets[earlier].has_printed(edition.ink) }
}

pub fn Rehearsal.perform(edit self, act: Act) {
  spec before = old @edition

  // A pull adds the exact mirror image of the inked block to the next sheet, on top of the inks
  // that it has. A touch-up straight after it adds what the roller missed. Nothing else marks
  // paper.
  claim every sheet: SheetIndex {
    every spot: Spot {
      inks = before.sheets[sheet].inks_at(spot)
      is_pulled = act == :pull and (old self).is_transferred() and is_next(before, sheet)
      is_touched_up = act == :touch_up and (old @journal).last() == :pull
      if is_pulled and before.block.is_wet(mirror(spot)) {
        @edition.sheets[sheet].inks_at(spot) == inks + [before.ink]
      } else if is_touched_up and before.missed_ink(sheet, spot) is some(missed) {
        @edition.sheets[sheet].inks_at(spot) == inks + [missed]
      } else {
        @edition.sheets[sheet].inks_at(spot) == inks
      }
    }
  }

  // A pull can be touched up just if some standing lino was dry, and only until the next act.
  claim if @edition.inking_count() > before.inking_count() {
    @ends_in_miss() == any spot: Spot { before.block.contact(spot) == :dry_lino }
  }

  claim if act != :pull and (old self).allows(act) { not @ends_in_miss() }

  // A touch-up is no new inking, and leaves the block and the roller alone.
  claim if act == :touch_up {
    @edition.inking_count() == before.inking_count()
      and @edition.block == before.block
      and @edition.ink == before.ink
  }

  // An ink that's lost stays lost. A touch-up needs an open miss, which isn't lost.
  claim every sheet: SheetIndex {
    every spot: Spot {
      every ink: Ink {
        if before.has_lost(sheet, spot, ink, is_miss_open: act == :touch_up) {
          @edition.has_lost(sheet, spot, ink)
        }
      }
    }
  }

  // Only a gouge takes lino away, and what it takes belongs to the newest stroke.
  claim @strokes.size
    == (old @strokes).size + if act is :cut(_, _, _) and (old self).allows(act) { 1 } else { 0 }
  claim every spot: Spot {
    if @edition.block.is_carved(spot) and not before.block.is_carved(spot) {
      (act is :cut(_, _, _) or (act is :drag(_) and (old @hand) is :cutting(_)))
        and @edition.block.carved_by(spot) is some(stroke)
        and stroke == @strokes.size
    }
  }

  // Whatever changes the rehearsal is in its journal, so that it's saved.
  claim if (old self).allows(act) {
    @journal == old @journal + [act]
  } else {
    identical(self, old self)
  }

  if not @allows(act) { return }
  @journal.push(act)
  hand = replace(edit @hand, :idle)
  match act {
    :transfer => {}
    :cut(gouge, is_guided, place) => @start_stroke(gouge, is_guided, place.point())
    :roll(place) => @roll(place.point(), place.point())
    :drag(place) => match hand {
      :cutting(from) => @cut(from, place.point())
      :rolling(from) => @roll(from, place.point())
      :idle => {}
    }
    :roll_all => @edition.apply(:roll(List.filled_by(spot_count, spot => Spot(spot))))
    :load(ink) => if @design.inks.has(ink) { @edition.apply(:load(ink)) }
    :pull => @pull()
    :touch_up => @edition.apply(:touch_up)
  }
}

// The spot whose area a guided stroke from here would keep to.
pub fn Rehearsal.aim(self, point: Point) -> Spot {
  round = @round()
  nearby = swept(point, point, 2.0 * guide_reach)
  due = nearby.filter(spot => advice.is_due(@edition, @design, round, spot))
  due.min_by(spot => (middle_of(spot) - point).length()) else point.nearest_spot()
}

fn Rehearsal.start_stroke(edit self, gouge: Gouge, is_guided: Bool, point: Point) {
  area: u32? = if is_guided and gouge.can_be_guided { @areas[@aim(point)] } else { none }
  @strokes.push(Stroke { gouge, area, points: [] })
  @cut(point, point)
}

fn Rehearsal.cut(edit self, from: Point, to: Point) {
  proved require every count in @strokes_before { count < @strokes.size }

  number = @strokes.size
  (gouge, area) = (@strokes[number - 1].gouge, @strokes[number - 1].area)
  spots = swept(from, to, gouge.width()).filter(spot => area is none or area == @areas[spot])
  for spot in spots {
    @depths[spot] = max(@depths[spot], gouge.depth_at(distance_to_line(middle_of(spot), from, to)))
  }

  @edition.apply(:carve(spots, u32(number)))
  @strokes[number - 1].points.push(to)
  @hand = :cutting(to)
}

fn Rehearsal.roll(edit self, from: Point, to: Point) {
  @edition.apply(:roll(roller_track(from, to)))
  @hand = :rolling(to)
}

// Once the whole stack has had an ink, the roller gets the one that's due next.
fn Rehearsal.pull(edit self) {
  proved require @hand is :idle

  sheet = advice.next_sheet(@edition, @edition.ink) else return
  if not @edition.can_pull(sheet) { return }
  @edition.apply(:pull(sheet))
  @strokes_before.push(@strokes.size)
  if advice.next_sheet(@edition, @edition.ink) is none and not @is_finished() {
    @edition.apply(:load(@design.inks[@round()]))
  }
}
