test "an outline encloses the spots whose middles are inside it" {
  expect enclosed(path("1,1 3,1 3,3 1,3")) == [601, 602, 1201, 1202]
  expect enclosed(path("-9,-9 700,-9 700,700 -9,700")).size == 360_000
  expect enclosed([]) == []
  expect (enclosed(circle(at(300, 300), 100)).size - 31_416).abs() < 100
}

test "a curve passes halfway to its pull" {
  points = path("0,0 10,20~20,0")
  expect points[8] == at(10, 10) and points.last() == at(20, 0)
}

test "a tool sweeps a band of its own width, with round ends" {
  spots = swept(at(100, 100), at(200, 100), 10)
  expect spots.count(spot => grid.column_of(spot) == 150) == 10
  expect spots.has(spot_at(204, 100)) and not spots.has(spot_at(204, 104))
  expect swept(at(10, 10), at(10, 10), 2).size == 4
}

test "a tool that's off the block touches nothing, and doesn't wrap round" {
  expect swept(at(-50, 10), at(-20, 300), 10) == []
  expect swept(at(590, 10), at(700, 10), 4).all(spot => grid.column_of(spot) > 580)
}
