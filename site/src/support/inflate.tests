// Undoes DEFLATE (RFC 1951), so that a test can look inside a saved PNG. This copy of Stet has no
// library for either. It's only given what a browser wrote, so it doesn't look for damage.
import codec
import cursor/low_bits { Reader }

pub fn inflate(packed: [u8]) -> List<u8> {
  var bits = low_bits.reader(packed), out = List<u8>()
  loop {
    is_last = bits.unsigned(1) == 1
    match bits.unsigned(2) {
      0 => copy_stored(edit bits, edit out)
      1 => expand(edit bits, edit out, Code(List.filled_by(288, fixed_length)), Code([5; 30]))
      else => {
        (literals, distances) = read_codes(edit bits)
        expand(edit bits, edit out, literals, distances)
      }
    }

    if is_last { return out }
  }
}

fn copy_stored(edit bits: Reader, edit out: List<u8>) {
  _ = bits.align()
  size = bits.unsigned(16)
  bits.skip(16)
  for _ in 0..size { out.push(u8(bits.unsigned(8))) }
}

// A Huffman code, as the symbols that take one bit, then those that take two, and so on.
type Code { symbols_by_length: List<List<Int>> }

fn Code.new(lengths: [Int]) -> Code {
  var symbols_by_length = List.filled(15, List<Int>())
  for symbol, length in lengths {
    if length > 0 { symbols_by_length[length - 1].push(symbol) }
  }

  Code { symbols_by_length }
}

fn Code.next(self, edit bits: Reader) -> Int {
  var rank = 0
  for symbols in @symbols_by_length {
    rank = 2 * rank + bits.unsigned(1)
    if rank < symbols.size { return symbols[rank] }
    rank -= symbols.size
  }

  panic("no symbol takes over 15 bits")
}

table fixed_length(symbol: Int) -> Int {
  144..=255 => 9
  256..=279 => 7
  else      => 8
}

const length_order = [16, 17, 18, 0, 8, 7, 9, 6, 10, 5, 11, 4, 12, 3, 13, 2, 14, 1, 15]

// A block's own codes, for its literals and its distances.
fn read_codes(edit bits: Reader) -> (Code, Code) {
  literal_count = 257 + bits.unsigned(5)
  distance_count = 1 + bits.unsigned(5)
  var length_lengths = List.filled(19, 0)
  for symbol in length_order[..4 + bits.unsigned(4)] { length_lengths[symbol] = bits.unsigned(3) }

  code = Code(length_lengths)
  var lengths = List<Int>()
  while lengths.size < literal_count + distance_count {
    match code.next(edit bits) {
      16 => lengths.grow_by(3 + bits.unsigned(2), lengths[lengths.size - 1])
      17 => lengths.grow_by(3 + bits.unsigned(3), 0)
      18 => lengths.grow_by(11 + bits.unsigned(7), 0)
      length => lengths.push(length)
    }
  }

  (Code(lengths[..literal_count]), Code(lengths[literal_count..]))
}

fn expand(edit bits: Reader, edit out: List<u8>, literals: Code, distances: Code) {
  loop {
    symbol = literals.next(edit bits)
    if symbol == 256 { return }
    if symbol < 256 {
      out.push(u8(symbol))
      continue
    }

    length = if symbol == 285 { 258 } else { 3 + read_amount(edit bits, symbol - 257, 4) }
    distance_symbol = distances.next(edit bits)
    distance = 1 + read_amount(edit bits, distance_symbol, 2)
    for _ in 0..length { out.push(out[out.size - distance]) }
  }
}

// The first two groups of symbols stand for themselves, and each later group takes one more bit.
fn read_amount(edit bits: Reader, symbol: Int, group_size: Int) -> Int {
  extra = symbol / group_size - 1
  if extra <= 0 { return symbol }
  ((group_size + symbol % group_size) << extra) + bits.unsigned(extra)
}

test "the two kinds of block that a large picture seldom has are read too" {
  hex = each("011000efff6c696e6f2c206c696e6f2c206c696e6f", "cbc9cccbd751c8819300")
  expect inflate(codec.from_hex(hex) else []) == "lino, lino, lino".bytes
}
