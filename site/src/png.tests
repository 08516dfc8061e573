// Reads the PNGs that a canvas saves, so that a test can look at a download. This copy of Stet has
// no library for that. The formats are RFC 2083's and RFC 1951's.

// Each pixel is four bytes: red, green, blue and opacity.
pub data Picture { width: Int, height: Int, bytes: List<u8> }

// A pixel's color as "#rrggbb".
pub fn Picture.color_at(self, x: Int, y: Int) -> Text {
  at = 4 * (y * @width + x)
  "#{@bytes[at].hex(2)}{@bytes[at + 1].hex(2)}{@bytes[at + 2].hex(2)}"
}

pub fn read_png(file: [u8]) -> Picture {
  expect file[1..4] == "PNG".bytes

  // It has eight bits for each of four channels, and isn't interlaced.
  expect file[24..29] == [8, 6, 0, 0, 0]
  var packed = List<u8>(), at = 8
  while at < file.size {
    size = number_at(file, at)
    if file[at + 4..at + 8] == "IDAT".bytes { packed.extend(file[at + 8..at + 8 + size]) }
    at += size + 12
  }

  (width, height) = (number_at(file, 16), number_at(file, 20))
  bytes = unfiltered(inflated(packed[2..]), 4 * width)
  expect bytes.size == 4 * width * height
  Picture { width, height, bytes }
}

fn number_at(file: [u8], at: Int) -> Int { Int(file.be32(at) else panic("the file is cut short")) }

// A row holds each byte's difference from a guess, and begins by saying how to guess.
fn unfiltered(rows: [u8], row_size: Int) -> List<u8> {
  var bytes = List<u8>()
  for row in rows.chunks(row_size + 1) {
    has_row_above = not bytes.is_empty()
    for x in 0..row_size {
      at = bytes.size
      left = if x >= 4 { Int(bytes[at - 4]) } else { 0 }
      above = if has_row_above { Int(bytes[at - row_size]) } else { 0 }
      corner = if x >= 4 and has_row_above { Int(bytes[at - row_size - 4]) } else { 0 }
      guess = match row[0] {
        0 => 0
        1 => left
        2 => above
        3 => (left + above) / 2
        4 => nearest_to(left + above - corner, [left, above, corner])
        else => panic("no such filter")
      }

      bytes.push(u8.wrap(guess + row[x + 1]))
    }
  }

  bytes
}

fn nearest_to(aim: Int, choices: [Int]) -> Int {
  choices.min_by(choice => (choice - aim).abs()) else panic("there's a choice")
}

data Bits { bytes: [u8], at: Int = 0 }

fn Bits.number(edit self, size: Int) -> Int {
  var value = 0
  for place in 0..size {
    value += ((Int(@bytes[@at / 8]) >> (@at % 8)) & 1) << place
    @at += 1
  }

  value
}

// A Huffman code: for each length from 1 to 15, the symbols that take so many bits.
type Code = List<List<Int>>

fn code_of(lengths: [Int]) -> Code {
  symbols = List.filled_by(lengths.size, symbol => symbol)
  List.filled_by(15, index => symbols.filter(symbol => lengths[symbol] == index + 1))
}

fn Bits.symbol(edit self, code: Code) -> Int {
  var rank = 0
  for symbols in code {
    rank = 2 * rank + @number(1)
    if rank < symbols.size { return symbols[rank] }
    rank -= symbols.size
  }

  panic("no such symbol")
}

table fixed_length(symbol: Int) -> Int {
  144..=255 => 9
  256..=279 => 7
  else      => 8
}

// The codes for bytes and lengths, and for distances, that a block spells out for itself.
fn Bits.own_codes(edit self) -> (Code, Code) {
  symbol_count = 257 + @number(5)
  distance_count = 1 + @number(5)
  order = [16, 17, 18, 0, 8, 7, 9, 6, 10, 5, 11, 4, 12, 3, 13, 2, 14, 1, 15]
  var length_lengths = List.filled(order.size, 0), lengths = List<Int>()
  for symbol in order[..4 + @number(4)] { length_lengths[symbol] = @number(3) }
  length_code = code_of(length_lengths)
  while lengths.size < symbol_count + distance_count {
    (count, length) = match @symbol(length_code) {
      16 => (3 + @number(2), lengths[lengths.size - 1])
      17 => (3 + @number(3), 0)
      18 => (11 + @number(7), 0)
      other => (1, other)
    }

    lengths.grow_by(count, length)
  }

  (code_of(lengths[..symbol_count]), code_of(lengths[symbol_count..]))
}

// A length or a distance, where each `group` of symbols takes one more bit than the one before.
fn Bits.amount(edit self, symbol: Int, group: Int) -> Int {
  extra = symbol / group - 1
  if extra <= 0 { symbol } else { ((group + symbol % group) << extra) + @number(extra) }
}

fn Bits.read_plain_block(edit self, edit bytes: List<u8>) {
  @at = 8 * @at.ceil_div(8)
  size = @number(16)
  expect size + @number(16) == 0xffff
  for _ in 0..size { bytes.push(u8(@number(8))) }
}

fn Bits.read_coded_block(edit self, edit bytes: List<u8>, symbols: Code, distances: Code) {
  loop {
    symbol = @symbol(symbols)
    if symbol == 256 { return }
    if symbol < 256 {
      bytes.push(u8(symbol))
      continue
    }

    length = if symbol == 285 { 258 } else { 3 + @amount(symbol - 257, 4) }
    distance_symbol = @symbol(distances)
    distance = 1 + @amount(distance_symbol, 2)
    for _ in 0..length { bytes.push(bytes[bytes.size - distance]) }
  }
}

fn inflated(packed: [u8]) -> List<u8> {
  fixed = (code_of(List.filled_by(288, fixed_length)), code_of(List.filled(30, 5)))
  var bits = Bits { bytes: packed }, bytes = List<u8>()
  loop {
    is_last = bits.number(1) == 1
    kind = bits.number(2)
    if kind == 0 {
      bits.read_plain_block(edit bytes)
    } else {
      (symbols, distances) = if kind == 1 { fixed } else { bits.own_codes() }
      bits.read_coded_block(edit bytes, symbols, distances)
    }

    if is_last { return bytes }
  }
}
