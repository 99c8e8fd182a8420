// Reads the pixels of a PNG that a canvas has saved, since a test can't ask the browser to.
import test_tabs { TestColor }

pub type Picture { pub readonly width: Int, pub readonly height: Int, rgba: List<u8> }

pub fn Picture.color_at(self, x: Int, y: Int) -> TestColor {
  at = 4 * (y * @width + x)
  TestColor { r: @rgba[at], g: @rgba[at + 1], b: @rgba[at + 2], a: @rgba[at + 3] }
}

pub fn read_png(file: [u8]) -> Picture {
  // It has 8 bits each of red, green, blue and opacity, and isn't interlaced.
  expect file[24] == 8 and file[25] == 6 and file[28] == 0

  var packed = List<u8>(), at = 8
  while at < file.size {
    size = number_at(file, at)
    if file[at + 4..].starts_with("IDAT") { packed.extend(file[at + 8..at + 8 + size]) }
    at += size + 12
  }

  (width, height) = (number_at(file, 16), number_at(file, 20))
  rgba = unfiltered(inflated(packed[2..]), 4 * width)
  expect rgba.size == 4 * width * height
  Picture { width, height, rgba }
}

fn number_at(file: [u8], at: Int) -> Int { Int(file.be32(at) else panic("the file is cut short")) }

// Each row begins with the number of a way to guess a byte from its neighbors, and has the errors.
fn unfiltered(rows: [u8], stride: Int) -> List<u8> {
  var bytes = List<u8>()
  for start in 0..rows.size by stride + 1 {
    for x in 0..stride {
      left: Int = if x >= 4 { bytes[bytes.size - 4] } else { 0 }
      up: Int = if start > 0 { bytes[bytes.size - stride] } else { 0 }
      guess = match rows[start] {
        0 => 0
        1 => left
        2 => up
        3 => (left + up) / 2
        else => {
          corner: Int = if x >= 4 and start > 0 { bytes[bytes.size - stride - 4] } else { 0 }
          [left, up, corner].min_by(it => (left + up - corner - it).abs()) else panic("three")
        }
      }

      bytes.push(u8.wrap(guess + rows[start + 1 + x]))
    }
  }

  bytes
}

// The rest is DEFLATE, as RFC 1951 gives it.
type Bits { bytes: [u8], at: Int = 0 }

fn Bits.next(edit self, count: Int) -> Int {
  var number = 0
  for i in 0..count {
    number += ((Int(@bytes[@at / 8]) >> (@at % 8)) & 1) << i
    @at += 1
  }

  number
}

// A Huffman code: for each length, the symbols whose codes are that long.
type Code = List<List<Int>>

fn code_of(lengths: [Int]) -> Code {
  var code = List.filled(16, List<Int>())
  for symbol, length in lengths { code[length].push(symbol) }
  code
}

fn Bits.symbol(edit self, code: Code) -> Int {
  var index = 0
  for symbols in code[1..] {
    index = 2 * index + @next(1)
    if index < symbols.size { return symbols[index] }
    index -= symbols.size
  }

  panic("no such code")
}

// A block's two codes. One is for bytes and the lengths of repeats, and the other for distances.
fn Bits.codes(edit self) -> (Code, Code) {
  firsts = @next(5) + 257
  seconds = @next(5) + 1
  var short = List.filled(19, 0), lengths = List<Int>()
  order = [16, 17, 18, 0, 8, 7, 9, 6, 10, 5, 11, 4, 12, 3, 13, 2, 14, 1, 15]
  for i in 0..@next(4) + 4 { short[order[i]] = @next(3) }
  code = code_of(short)
  while lengths.size < firsts + seconds {
    (length, times) = match @symbol(code) {
      16 => (lengths[lengths.size - 1], 3 + @next(2))
      17 => (0, 3 + @next(3))
      18 => (0, 11 + @next(7))
      plain => (plain, 1)
    }

    lengths.grow_by(times, length)
  }

  (code_of(lengths[..firsts]), code_of(lengths[firsts..]))
}

table fixed_length(symbol: Int) -> Int {
  144..=255 => 9
  256..=279 => 7
  else      => 8
}

// A length or a distance. After the first two groups, each group of symbols takes one more bit.
fn Bits.amount(edit self, symbol: Int, group: Int) -> Int {
  if symbol < group { return symbol }
  extra = symbol / group - 1
  ((group + symbol % group) << extra) + @next(extra)
}

fn inflated(packed: [u8]) -> List<u8> {
  var bits = Bits { bytes: packed }, bytes = List<u8>(), is_last = false
  while not is_last {
    is_last = bits.next(1) == 1
    (symbols, distances) = match bits.next(2) {
      0 => {
        bits.at = bits.at.ceil_div(8) * 8
        size = bits.next(16)
        expect size + bits.next(16) == 0xffff
        for _ in 0..size { bytes.push(u8(bits.next(8))) }
        continue
      }
      1 => (code_of(List.filled_by(288, fixed_length)), code_of(List.filled(30, 5)))
      2 => bits.codes()
      else => panic("no such kind of block")
    }

    loop {
      symbol = bits.symbol(symbols)
      if symbol == 256 { break }
      if symbol < 256 {
        bytes.push(u8(symbol))
        continue
      }

      length = if symbol == 285 { 258 } else { 3 + bits.amount(symbol - 257, 4) }
      distance_symbol = bits.symbol(distances)
      distance = 1 + bits.amount(distance_symbol, 2)
      for _ in 0..length { bytes.push(bytes[bytes.size - distance]) }
    }
  }

  bytes
}
