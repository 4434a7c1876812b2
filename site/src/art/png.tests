// Just enough of a PNG reader to look at the saved picture. It panics at anything unexpected.
import test_tabs { TestColor }

// Each row of `bytes` begins with its filter's number, which is of no more use.
pub type Picture {
  pub readonly width: Int,
  pub readonly height: Int,
  channels: Int,
  bytes: List<u8>,
}

pub fn Picture.color_at(self, x: F64, y: F64) -> TestColor {
  at = y.to_int_clamped() * (@width * @channels + 1) + 1 + x.to_int_clamped() * @channels
  a = if @channels == 4 { Int(@bytes[at + 3]) } else { 255 }
  TestColor { r: @bytes[at], g: @bytes[at + 1], b: @bytes[at + 2], a }
}

pub fn decode(file: [u8]) -> Picture {
  (width, height) = (number_at(file, 16), number_at(file, 20))
  channels = match (file[24], file[25], file[28]) {
    (8, 2, 0) => 3
    (8, 6, 0) => 4
    else => panic("it isn't plain 8-bit color")
  }

  var packed = List<u8>(), at = 8
  while at < file.size {
    size = number_at(file, at)
    if file[at + 4..at + 8] == "IDAT".bytes { packed.extend(file[at + 8..at + 8 + size]) }
    at += size + 12
  }

  var bytes = inflate(packed[2..])
  if bytes.size != height * (width * channels + 1) { panic("it has the wrong number of pixels") }
  unfilter(edit bytes, width * channels + 1, channels)
  Picture { width, height, channels, bytes }
}

fn number_at(file: [u8], at: Int) -> Int { file.be32(at) else panic("it's cut short") }

fn unfilter(edit bytes: [u8], row_size: Int, channels: Int) {
  for row in 0..bytes.size by row_size {
    for at in row + 1..row + row_size {
      (has_left, has_above) = (at - row > channels, row > 0)
      left = if has_left { Int(bytes[at - channels]) } else { 0 }
      above = if has_above { Int(bytes[at - row_size]) } else { 0 }
      corner = if has_left and has_above { Int(bytes[at - row_size - channels]) } else { 0 }
      bytes[at] = u8.wrap(bytes[at] + guess(bytes[row], left, above, corner))
    }
  }
}

fn guess(filter: u8, left: Int, above: Int, corner: Int) -> Int {
  match filter {
    0 => 0
    1 => left
    2 => above
    3 => (left + above) / 2
    4 => {
      (to_left, to_above, to_corner) =
        ((above - corner).abs(), (left - corner).abs(), (left + above - 2 * corner).abs())
      if to_left <= min(to_above, to_corner) {
        left
      } else if to_above <= to_corner {
        above
      } else {
        corner
      }
    }
    else => panic("there's no such filter")
  }
}

// The rest is DEFLATE, from RFC 1951.
type Bits { bytes: [u8], at: Int = 0 }

fn Bits.read(edit self, count: Int) -> Int {
  var number = 0
  for place in 0..count {
    number += ((Int(@bytes[@at / 8]) >> (@at % 8)) & 1) << place
    @at += 1
  }

  number
}

// A Huffman code, as the symbols that have each length.
type Code = List<List<Int>>

fn code_of(lengths: [Int]) -> Code {
  var code = List.filled(16, List<Int>())
  for symbol, length in lengths { code[length].push(symbol) }
  code
}

fn Bits.symbol(edit self, code: Code) -> Int {
  var rank = 0
  for length in 1..16 {
    rank = 2 * rank + @read(1)
    if rank < code[length].size { return code[length][rank] }
    rank -= code[length].size
  }

  panic("there's no such symbol")
}

fn fixed_codes() -> (Code, Code) {
  lengths = List.filled(144, 8) + List.filled(112, 9) + List.filled(24, 7) + List.filled(8, 8)
  (code_of(lengths), code_of(List.filled(30, 5)))
}

const length_order = [16, 17, 18, 0, 8, 7, 9, 6, 10, 5, 11, 4, 12, 3, 13, 2, 14, 1, 15]

fn Bits.codes(edit self) -> (Code, Code) {
  literals = @read(5) + 257
  distances = @read(5) + 1
  listed = @read(4) + 4
  var first_lengths = List.filled(19, 0), lengths = List<Int>()
  for i in 0..listed { first_lengths[length_order[i]] = @read(3) }

  code = code_of(first_lengths)
  while lengths.size < literals + distances {
    symbol = @symbol(code)
    (count, length) = match symbol {
      16 => (3 + @read(2), lengths[lengths.size - 1])
      17 => (3 + @read(3), 0)
      18 => (11 + @read(7), 0)
      else => (1, symbol)
    }

    lengths.grow_by(count, length)
  }

  (code_of(lengths[..literals]), code_of(lengths[literals..]))
}

// Lengths and distances come in groups of symbols, and each group has one more extra bit.
fn Bits.amount(edit self, symbol: Int, group: Int) -> Int {
  if symbol < 2 * group { return symbol }

  extra = symbol / group - 1
  ((group + symbol % group) << extra) + @read(extra)
}

fn inflate(packed: [u8]) -> List<u8> {
  var bits = Bits { bytes: packed }, out = List<u8>()
  loop {
    is_last = bits.read(1) == 1
    kind = bits.read(2)
    if kind == 0 {
      bits.at = bits.at.round_up(8)
      size = bits.read(32) & 0xffff
      for _ in 0..size { out.push(u8(bits.read(8))) }
    } else {
      (literals, distances) = if kind == 1 { fixed_codes() } else { bits.codes() }
      inflate_block(edit bits, literals, distances, edit out)
    }

    if is_last { return out }
  }
}

fn inflate_block(edit bits: Bits, literals: Code, distances: Code, edit out: List<u8>) {
  loop {
    symbol = bits.symbol(literals)
    if symbol == 256 { return }
    if symbol < 256 {
      out.push(u8(symbol))
      continue
    }

    length = if symbol == 285 { 258 } else { 3 + bits.amount(symbol - 257, 4) }
    distance_symbol = bits.symbol(distances)
    back = 1 + bits.amount(distance_symbol, 2)
    for _ in 0..length { out.push(out[out.size - back]) }
  }
}
