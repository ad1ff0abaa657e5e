import ./hints
import ./support/maguey_places {
  ground, moved, on_block, one_sheet, rehearsed, sky, strip, sun, whole_stack,
}
import ./support/newcomer { InkChoice, Step, Subject, Track }

fn carved_count(rehearsal: Rehearsal) -> Int {
  List.filled_by(spot_count, spot => rehearsal.edition.block.is_carved(spot)).count(it => it)
}

fn carved(acts: List<Act>, places: [Place]) -> List<Bool> {
  block = rehearsed(acts).edition.block
  places.map(place => block.is_carved(on_block(place)))
}

test "a guided stroke keeps to its area, and a free one doesn't" {
  expect carved([:cut(:wide, true, sun), :drag(sky)], [sun, sky]) == [true, false]
  expect carved([:cut(:wide, true, sky), :drag(sun)], [sun, sky]) == [false, true]
  expect carved([:cut(:wide, false, sun), :drag(sky)], [sun, sky]) == [true, true]
}

test "the sweep jumps the lines even when it's guided" {
  expect carved([:cut(:sweep, true, sun), :drag(sky)], [sun, sky]) == [true, true]
}

test "a guided stroke that just misses an area that's due cuts that area" {
  (inside, outside) = (moved(sun, 45, 0), moved(sun, 51, 0))
  expect carved([:cut(:wide, true, outside)], [inside, outside]) == [true, false]
}

test "a gouge cuts as wide as its label says" {
  gouge = each(Gouge.all)
  reach = gouge.mm * 3 / 2
  acts: List<Act> = [:cut(gouge, false, sun), :drag(moved(sun, 100, 0))]
  expect carved(acts, [moved(sun, 50, reach), moved(sun, 50, reach + 1)]) == [true, false]
}

test "nothing happens before the transfer or after the last pull" {
  expect carved_count(Rehearsal(:maguey, journal: [:cut(:wide, false, sun)])) == 0
  finished = rehearsed(whole_stack + whole_stack + [:cut(:wide, false, sun)])
  expect finished.is_finished() and carved_count(finished) == 0
}

test "a pull ends the stroke that it interrupts" {
  expect carved([:roll_all, :cut(:wide, false, sun), :pull, :drag(ground)], [ground]) == [false]
}

test "the roller moves on to the first ink that's still due, once the stack has had this one" {
  expect rehearsed([:roll_all, :pull]).edition.ink == :marigold
  expect rehearsed(whole_stack).edition.ink == :indigo
  backward = rehearsed([Act.load(:indigo)] + whole_stack)
  expect backward.edition.ink == :marigold and backward.round() == 0
}

test "a journal plays back to the same block and sheets" (acts: List<Act>) {
  set_time_limit(180s)
  first = rehearsed(acts)
  saved = json.decode<List<Act>>(json.encode(first.journal))
  expect Rehearsal(:maguey, journal: saved) == first
  expect first.strokes_before.size == first.edition.inking_count()
}

test "whatever came before, a touch-up leaves all as if the whole block had been rolled" (
  subject: Subject,
  steps: [Step; 4],
  ink: InkChoice,
  track: Track,
) {
  set_time_limit(120s)
  var start = Rehearsal(subject.picture(), journal: [:transfer])
  for step in steps { start = newcomer.after(start, step) }
  touched = newcomer.after(start, :print_and_touch_up(ink, track))

  // There's no print to touch up if the stack has had this ink, or the roller met only grooves.
  if touched.edition.inking_count() == start.edition.inking_count() { return }
  whole = newcomer.after(start, :print_sheet(ink))
  expect Rehearsal { ..touched, journal: whole.journal } == whole
  expect hints.on_last_act(touched) == hints.on_last_act(whole)
}

test "any pull can be touched up once, and the edition's last too" {
  earlier = List.filled(each(0..6), one_sheet).flat_map(it => it)
  touched = rehearsed(earlier + strip + [Act.pull, Act.touch_up])
  expect touched.edition == rehearsed(earlier + one_sheet).edition
  expect rehearsed(earlier + strip + [Act.pull]).ends_in_miss() and not touched.ends_in_miss()
  expect not rehearsed(earlier + one_sheet).ends_in_miss()
}

test "nothing can come between a pull and its touch-up" {
  between = each(Act.cut(:veiner, false, sun), Act.roll(sun), Act.roll_all, Act.load(:indigo))
  acts = strip + [Act.pull, between]
  expect rehearsed(acts + [Act.touch_up]) == rehearsed(acts)
}

test "a block that's carved away entirely can still be taken to its debrief" {
  var acts = List<Act>()
  for y in 0..=600 by 60 {
    acts += [:cut(:sweep, false, Place { x: 0, y }), :drag(Place { x: 600, y })]
  }

  rehearsal = rehearsed(acts + whole_stack + whole_stack)
  expect carved_count(rehearsal) == spot_count and rehearsal.is_finished()
}

// Lines through these pass over the block from every side and corner, and all around it.
type Offset = Int where -100 <= it <= 100

table Scale | spots: F64 {
  near      | 3.7
  off       | 11.3
  far       | 97.1
  remote    | 1e7
}

data Aim { x: Offset, y: Offset, scale: Scale }

fn Aim.point(self) -> Point { at(300, 300) + at(F64(@x), F64(@y)) * @scale.spots }

// Whether a line comes within these distances of a spot, across and down at the same moment.
fn passes_within(from: Point, to: Point, spot: Point, across: F64, down: F64) -> Bool {
  var first = 0.0, last = 1.0
  for (start, end, reach) in [
    (from.x - spot.x, to.x - spot.x, across),
    (from.y - spot.y, to.y - spot.y, down),
  ] {
    if start == end {
      if start.abs() > reach { return false }
    } else {
      (one, other) = ((-reach - start) / (end - start), (reach - start) / (end - start))
      first = max(first, min(one, other))
      last = min(last, max(one, other))
    }
  }

  first <= last
}

// With no gouge, it's the roller. A margin makes the tool that much larger all round.
fn is_under(tool: Gouge?, margin: F64, path: [Point], spot: Point) -> Bool {
  for leg in 1..path.size {
    is_reached = match tool {
      some(gouge) =>
        distance_to_line(spot, path[leg - 1], path[leg]) <= F64(gouge.mm) * 1.5 + margin
      none => passes_within(path[leg - 1], path[leg], spot, 110.0 + margin, 24.0 + margin)
    }

    if is_reached { return true }
  }

  false
}

test "however far off the hand goes, a tool touches just what it was taken over" (
  tool: Gouge?,
  start: Place,
  aims: [Aim; 4],
) {
  set_time_limit(120s)
  path = [start.point()] + aims.map(it => it.point())
  var acts: List<Act> = [if tool is some(gouge) { :cut(gouge, false, start) } else { :roll(start) }]
  for leg in 1..path.size {
    acts += route(path[leg - 1], path[leg]).map(place => Act.drag(place))
  }

  block = rehearsed(acts).edition.block

  // The margin is one spot, which is a third of the millimeter that's allowed.
  for spot in 0..spot_count by 7 {
    if block.is_carved(spot) or block.is_wet(spot) {
      expect is_under(tool, 1.0, path, middle_of(spot))
    } else {
      expect not is_under(tool, -1.0, path, middle_of(spot))
    }
  }
}
