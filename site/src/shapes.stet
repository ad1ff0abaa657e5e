// Plane geometry, measured in spots, with y pointing down. A shape is its outline's points.
import math { tau }
import ./grid { Coordinate, Spot, side, spot_at }

pub data Point { x: F64 = 0.0, y: F64 = 0.0 }
pub Point is vector

pub fn at(x: F64, y: F64) -> Point { Point { x, y } }
pub fn Point.dot(self, other: Point) -> F64 { @x * other.x + @y * other.y }
pub fn Point.length(self) -> F64 { @dot(self).sqrt() }

// An angle of 0 points right, and 90 points down.
pub fn Point.toward(self, degrees: F64, distance: F64) -> Point {
  self + at(degrees.to_radians().cos(), degrees.to_radians().sin()) * distance
}

// The row or column that holds this position, or else the nearest one.
pub fn coordinate(position: F64) -> Coordinate { position.floor().to_int_clamped(0, side - 1) }
pub fn Point.nearest_spot(self) -> Spot { spot_at(coordinate(@x), coordinate(@y)) }

pub fn distance_to_line(point: Point, from: Point, to: Point) -> F64 {
  along = to - from
  share = if from == to { 0.0 } else { (point - from).dot(along) / along.dot(along) }
  (point - from - along * share.clamp(0.0, 1.0)).length()
}

// The few points of a path that a line from `start` needs, to pass within `slack` of all the rest.
// The last is always one of them.
pub fn corners(start: Point, points: [Point], slack: F64) -> List<Point> {
  if points.is_empty() { return [] }
  path = [start] + points
  var kept = List<Point>(), from = 0, goals: List<Int> = [points.size]
  while goals.last() is some(to) {
    distances = path[from + 1..to].map(point => distance_to_line(point, path[from], path[to]))
    if distances.max() is some(furthest) and furthest > slack {
      goals.push(from + 1 + (distances.find(furthest) else panic("it came from this list")))
    } else {
      kept.push(path[to])
      from = to
      _ = goals.pop()
    }
  }

  kept
}

pub fn middle_of(spot: Spot) -> Point {
  at(F64(grid.column_of(spot)) + 0.5, F64(grid.row_of(spot)) + 0.5)
}

// The spots that a round tool of this width passes over, on a straight line.
pub fn swept(from: Point, to: Point, width: F64) -> List<Spot> {
  reach = width / 2.0
  var spots = List<Spot>()
  for y in coordinate(min(from.y, to.y) - reach)..=coordinate(max(from.y, to.y) + reach) {
    for x in coordinate(min(from.x, to.x) - reach)..=coordinate(max(from.x, to.x) + reach) {
      spot = spot_at(x, y)
      if distance_to_line(middle_of(spot), from, to) <= reach { spots.push(spot) }
    }
  }

  spots
}

// The spots whose middles are inside an outline. Where it loops twice, it leaves a hole.
pub fn enclosed(outline: [Point]) -> List<Spot> {
  heights = outline.map(point => point.y)
  var spots = List<Spot>()
  for y in coordinate(heights.min() else 0.0)..=coordinate(heights.max() else 0.0) {
    edges = crossings(outline, F64(y) + 0.5)
    for pair in edges.chunks(2) {
      for x in pair[0]..pair[1] { spots.push(spot_at(x, y)) }
    }
  }

  spots
}

// The columns where an outline crosses a level line, from left to right.
fn crossings(outline: [Point], y: F64) -> List<Int> {
  var columns = List<Int>()
  for index, from in outline {
    to = outline[(index + 1) % outline.size]
    if (from.y <= y) != (to.y <= y) {
      x = from.x + (to.x - from.x) * (y - from.y) / (to.y - from.y)
      columns.push(x.round().to_int_clamped(0, side))
    }
  }

  columns.sorted()
}

pub fn circle(middle: Point, radius: F64) -> List<Point> {
  List.filled_by(72, step => middle.toward(F64(step) * 5.0, radius))
}

// A circle with rounded petals.
pub fn rosette(middle: Point, radius: F64, petals: Int, depth: F64 = 0.2) -> List<Point> {
  List.filled_by(petals * 12, step => {
    bulge = (F64(step) * tau / 24.0).sin().abs()
    middle.toward(F64(step) * 30.0 / F64(petals), radius * (1.0 - depth + depth * bulge))
  })
}

pub fn star(middle: Point, inner: F64, outer: F64, rays: Int) -> List<Point> {
  List.filled_by(rays * 2, step => {
    middle.toward(F64(step) * 180.0 / F64(rays), if step % 2 == 0 { outer } else { inner })
  })
}

// A curve that leans toward `pull`. It leaves out its first point, so that curves can be joined.
fn curve(from: Point, pull: Point, to: Point) -> List<Point> {
  List.filled_by(16, step => {
    t = F64(step + 1) / 16.0
    from * ((1.0 - t) * (1.0 - t)) + pull * (2.0 * t * (1.0 - t)) + to * (t * t)
  })
}

// Pointed at both ends. `bend` moves its middle to the right, as seen from its base.
pub fn leaf(base: Point, tip: Point, width: F64, bend: F64 = 0.0) -> List<Point> {
  along = (tip - base) / (tip - base).length()
  right = at(-along.y, along.x)
  middle = (base + tip) / 2.0 + right * (2.0 * bend)
  curve(base, middle + right * width, tip) + curve(tip, middle - right * width, base)
}

// Reads an outline such as "0,0 10,0 15,5~10,10". A "~" joins a curve's pull to its end.
pub fn path(text: Str) -> List<Point> {
  var points = List<Point>()
  for word in text.words() {
    (first, second) = word.cut('~')
    if second is some(end) {
      from = points.last() else panic("a path starts with a plain point")
      points.append(curve(from, read_point(first), read_point(end)))
    } else {
      points.push(read_point(first))
    }
  }

  points
}

fn read_point(text: Str) -> Point {
  (x, some(y)) = text.cut(',') else panic("a point has a comma")
  at(x.to_float() else panic("x is a number"), y.to_float() else panic("y is a number"))
}
