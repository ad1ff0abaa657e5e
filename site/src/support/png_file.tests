// Reads the kind of PNG that a canvas writes, so that a test can check every pixel of a saved
// print.
import ./inflate { inflate }

// There are four bytes to a pixel: red, green, blue and opacity.
pub data Png { width: Int, height: Int, bytes: List<u8> }

pub fn Png.pixel(self, x: Int, y: Int) -> [u8] { @bytes[4 * (y * @width + x)..][..4] }

pub fn decode(file: [u8]) -> Png {
  // That's 8 bits to a level, with opacity, and not interlaced.
  expect file[1..4] == "PNG".bytes and file[24..29] == [8, 6, 0, 0, 0]
  (width, height) = (number_at(file, 16), number_at(file, 20))
  var packed = List<u8>(), at = 8
  while at < file.size {
    size = number_at(file, at)
    if file[at + 4..].starts_with("IDAT") { packed.extend(file[at + 8..][..size]) }
    at += size + 12
  }

  Png { width, height, bytes: unfiltered(inflate(packed[2..]), 4 * width) }
}

fn number_at(file: [u8], at: Int) -> Int { file.be32(at) else panic("the file is cut short") }

// Each row begins by saying how its bytes were guessed, and has only their errors.
fn unfiltered(rows: [u8], row_size: Int) -> List<u8> {
  var bytes = List<u8>()
  for row in rows.chunks(1 + row_size) {
    for index, error in row[1..] {
      (has_left, has_above) = (index >= 4, bytes.size >= row_size)
      left: Int = if has_left { bytes[bytes.size - 4] } else { 0 }
      above: Int = if has_above { bytes[bytes.size - row_size] } else { 0 }
      corner: Int = if has_left and has_above { bytes[bytes.size - row_size - 4] } else { 0 }
      bytes.push(u8.wrap(guess(row[0], left, above, corner) + error))
    }
  }

  bytes
}

fn guess(filter: u8, left: Int, above: Int, corner: Int) -> Int {
  match filter {
    0 => 0
    1 => left
    2 => above
    3 => (left + above) / 2
    else => [left, above, corner].min_by(it => (left + above - corner - it).abs()) else never
  }
}
