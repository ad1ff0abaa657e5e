test "an outline encloses the spots whose middles are inside it" {
  expect enclosed(path("1,1 3,1 3,3 1,3")) == [601, 602, 1201, 1202]
  expect enclosed(path("-9,-9 700,-9 700,700 -9,700")).size == 360_000
  expect enclosed([]) == []
  expect (enclosed(circle(at(300, 300), 100)).size - 31_416).abs() < 100
}

test "a curve passes halfway to its pull" {
  points = path("0,0 10,20~20,0")
  expect points[8] == at(10, 10) and points.last() == at(20, 0)
}

test "a tool sweeps a band of its own width, with round ends" {
  spots = swept(at(100, 100), at(200, 100), 10)
  expect spots.count(spot => grid.column_of(spot) == 150) == 10
  expect spots.has(spot_at(204, 100)) and not spots.has(spot_at(204, 104))
  expect swept(at(10, 10), at(10, 10), 2).size == 4
}

test "a tool that's off the block touches nothing, and doesn't wrap round" {
  expect swept(at(-50, 10), at(-20, 300), 10) == []
  expect swept(at(590, 10), at(700, 10), 4).all(spot => grid.column_of(spot) > 580)
}

// Small steps make runs that are nearly straight, and turns that only just matter.
type Stride = Int where -6 <= it <= 6

fn distance_to_path(point: Point, path: [Point]) -> F64 {
  List.filled_by(path.size, leg => distance_to_line(point, path[max(leg - 1, 0)], path[leg])).min()
    else panic("a path has a start")
}

test "a line through a path's corners goes everywhere that it does, and nowhere else" (
  strides: List<(Stride, Stride)>,
) {
  var path: List<Point> = [at(0, 0)]
  for (x, y) in strides { path.push(path[path.size - 1] + at(F64(x), F64(y)) * 0.7) }
  line = [path[0]] + corners(path[0], path[1..], 2.0)
  expect line.last() == path.last() and path.all(point => distance_to_path(point, line) <= 2.0)
  for leg in 1..line.size {
    for tenth in 0..=10 {
      point = line[leg - 1] + (line[leg] - line[leg - 1]) * (F64(tenth) / 10.0)
      expect distance_to_path(point, path) <= 2.0
    }
  }
}

test "a straight path has one corner, however often it's reported, unless it turns back" {
  out = List.filled_by(10_000, step => at(F64(step) / 20.0, F64(step % 2)))
  expect corners(at(0, 0), out, 2.0) == [out[9999]]
  expect corners(at(0, 0), out + [at(100, 0)], 2.0) == [out[9999], at(100, 0)]
}
