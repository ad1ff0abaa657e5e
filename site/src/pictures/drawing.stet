// Builds a design by laying shapes over each other, each in a tone.
import ../areas { remove_specks }
import ../design { Design }
import ../grid { spot_count }
import ../ink { Ink }
import ../shapes { Point, at, enclosed, path, swept }

const smallest_area = 60

pub type Drawing { tones: List<u8> }

pub fn Drawing.new(ground: u8) -> Drawing { Drawing { tones: List.filled(spot_count, ground) } }

pub fn Drawing.fill(edit self, tone: u8, shape: [Point]) {
  for spot in enclosed(shape) { @tones[spot] = tone }
}

pub fn Drawing.line(edit self, tone: u8, width: F64, points: [Point]) {
  for index in 1..points.size {
    for spot in swept(points[index - 1], points[index], width) { @tones[spot] = tone }
  }
}

pub fn Drawing.outline(edit self, tone: u8, edge: u8, shape: [Point], width: F64 = 5.0) {
  @line(edge, 2.0 * width, shape.list() + [shape[0]])
  @fill(tone, shape)
}

pub fn Drawing.frame(edit self, tone: u8) { @line(tone, 28, path("0,0 600,0 600,600 0,600 0,0")) }

// Every picture has a word in it, since nothing else shows a mirror image so plainly.
pub fn Drawing.write(edit self, tone: u8, word: Str, corner: Point, height: F64) {
  scale = height / 14.0
  for index, letter in word.bytes {
    origin = corner + at(F64(index) * 13.5 * scale, 0)
    @fill(tone, path(glyph(letter)).map(point => origin + point * scale))
  }
}

// Each letter is 12 wide and 14 high.
table glyph(letter: u8) -> Str {
  'A'  => "4,0 8,0 12,14 8.4,14 7.8,11.4 4.2,11.4 3.6,14 0,14 4,0 6,4 4.8,8.8 7.2,8.8 6,4"
  'C'  => "11.5,1 10.4,4 3.8,1.4~3.8,7 3.8,12.6~10.6,10 11.6,13 0.2,16.6~0.2,7 0.2,-2.6~11.5,1"
  'D'  => "0.5,0 5,0 12,0~12,7 12,14~5,14 0.5,14 0.5,0 4,3 4,11 8.4,11.4~8.4,7 8.4,2.6~4,3"
  'F'  => "1,0 11.5,0 11.2,3.2 4.6,3.2 4.6,6 10,5.8 10,9 4.6,9 4.7,14 1,14"
  'I'  => "1.5,0 10.5,0 10.5,3 7.8,3 7.8,11 10.5,11 10.5,14 1.5,14 1.5,11 4.2,11 4.2,3 1.5,3"
  'L'  => "1,0 4.7,0 4.6,10.8 11.5,10.6 11.3,14 1,14"
  'O'  => "6,0 12,0~12,7 12,14~6,14 0,14~0,7 0,0~6,0 6,3 3.5,3~3.5,7 3.5,11~6,11 8.5,11~8.5,7 8.5,3~6,3"
  'R'  => "1,0 6,0 11.4,0~11.4,4.4 11.4,7.4~8.8,8.3 12,14 8,14 5.4,9 4.5,9 4.5,14 1,14 1,0 4.5,2.8 4.5,6.3 8,6.5~8,4.5 8,2.6~4.5,2.8"
  'V'  => "0,0 3.8,0 6,9.5 8.2,0 12,0 8,14 4,14"
  'X'  => "0,0 4,0 6,4.2 8,0 12,0 8.2,7 12,14 8,14 6,9.8 4,14 0,14 3.8,7"
  else => panic("no picture has needed this letter yet")
}

pub fn Drawing.finish(take self, take inks: List<Ink>) -> Design {
  remove_specks(edit @tones, smallest_area)
  Design { inks, tones: @tones }
}
