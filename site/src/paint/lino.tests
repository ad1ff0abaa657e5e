import ../grid { column_of, row_of }
import ../maguey_places { rehearsed }
import ../rehearsal { Place }

test "repainting the changed region is as good as repainting everything" {
  (from, to) = (Place { x: 200, y: 400 }, Place { x: 380, y: 190 })
  start = each(Act.cut(:sweep, false, from), Act.roll(from))
  before = of_block(rehearsed([start]), Marks {}, everywhere)
  rehearsal = rehearsed([start, :drag(to)])
  region = changed_by(rehearsal.journal, 2)
  expect region != everywhere
  for index, byte in of_block(rehearsal, Marks {}, everywhere).bytes {
    if byte == before.bytes[index] { continue }
    expect region.left <= column_of(index / 4) <= region.right
    expect region.top <= row_of(index / 4) <= region.bottom
  }
}
