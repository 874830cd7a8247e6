// Reads the PNG files that a browser's canvas writes, so that tests can look at a download.
import test_tabs { TestColor }

pub type Png { pub readonly width: Int, pub readonly height: Int, channels: Int, samples: List<u8> }

pub fn Png.new(file: [u8]) -> Png {
  expect file[1..4] == "PNG".bytes and file[24] == 8 and file[25] is 2 | 6
  var packed = List<u8>(), at = 8
  while at < file.size {
    size = number_at(file, at)
    if file[at + 4..at + 8] == "IDAT".bytes { packed.extend(file[at + 8..at + 8 + size]) }
    at += size + 12
  }

  (width, height) = (number_at(file, 16), number_at(file, 20))
  channels = if file[25] == 6 { 4 } else { 3 }
  Png { width, height, channels, samples: unfiltered(inflate(packed[2..]), width, channels) }
}

pub fn Png.color_at(self, x: Int, y: Int) -> TestColor {
  at = (y * @width + x) * @channels
  TestColor { r: @samples[at], g: @samples[at + 1], b: @samples[at + 2], a: 255 }
}

fn number_at(file: [u8], at: Int) -> Int { file.be32(at) else panic("it's cut short") }

// Each row begins with a byte that says how its samples were guessed from their neighbors.
fn unfiltered(rows: [u8], width: Int, channels: Int) -> List<u8> {
  stride = width * channels
  var samples = List<u8>()
  for row in rows.chunks(stride + 1) {
    for x, difference in row[1..] {
      at = samples.size
      left: Int = if x >= channels { samples[at - channels] } else { 0 }
      up: Int = if at >= stride { samples[at - stride] } else { 0 }
      corner: Int = if x >= channels and at >= stride { samples[at - stride - channels] } else { 0 }
      guess = match row[0] {
        0 => 0
        1 => left
        2 => up
        3 => (left + up) / 2
        else => [left, up, corner].min_by(near => (left + up - corner - near).abs()) else 0
      }

      samples.push(u8.wrap(guess + difference))
    }
  }

  samples
}

type Bits { packed: [u8], at: Int = 0 }

fn Bits.read(edit self, count: Int) -> Int {
  var number = 0
  for k in 0..count {
    number += Int((@packed[@at / 8] >> (@at % 8)) & 1) << k
    @at += 1
  }

  number
}

// A Huffman code, as the symbols that have each length of code.
type Code = List<List<Int>>

fn code_of(lengths: [Int]) -> Code {
  var code: Code = List.filled(16, [])
  for symbol, length in lengths { code[length].push(symbol) }
  code
}

fn Bits.symbol(edit self, code: Code) -> Int {
  var rank = 0
  for symbols in code[1..] {
    rank = rank * 2 + @read(1)
    if rank < symbols.size { return symbols[rank] }
    rank -= symbols.size
  }

  panic("there's no such code")
}

// The codes of a block, for its literals and lengths, and for its distances.
fn Bits.codes(edit self) -> (Code, Code) {
  (literals, distances, given) = (@read(5) + 257, @read(5) + 1, @read(4) + 4)
  var first_lengths = List.filled(19, 0), lengths = List<Int>()
  for symbol in [16, 17, 18, 0, 8, 7, 9, 6, 10, 5, 11, 4, 12, 3, 13, 2, 14, 1, 15][..given] {
    first_lengths[symbol] = @read(3)
  }

  first = code_of(first_lengths)
  while lengths.size < literals + distances {
    (times, length) = match @symbol(first) {
      16 => (3 + @read(2), lengths[lengths.size - 1])
      17 => (3 + @read(3), 0)
      18 => (11 + @read(7), 0)
      other => (1, other)
    }

    lengths.grow_by(times, length)
  }

  (code_of(lengths[..literals]), code_of(lengths[literals..]))
}

fn fixed_codes() -> (Code, Code) {
  lengths = List.filled(144, 8) + List.filled(112, 9) + List.filled(24, 7) + List.filled(8, 8)
  (code_of(lengths), code_of(List.filled(30, 5)))
}

// Lengths and distances come in ranges that double after every `group` of symbols.
fn Bits.amount(edit self, symbol: Int, group: Int) -> Int {
  extra = symbol / group - 1
  if extra < 0 { symbol } else { ((group + symbol % group) << extra) + @read(extra) }
}

// RFC 1951.
fn inflate(packed: [u8]) -> List<u8> {
  var bits = Bits { packed }, output = List<u8>()
  loop {
    is_last = bits.read(1) == 1
    match bits.read(2) {
      0 => bits.copy_block(edit output)
      1 => bits.expand_block(fixed_codes(), edit output)
      else => {
        codes = bits.codes()
        bits.expand_block(codes, edit output)
      }
    }

    if is_last { return output }
  }
}

fn Bits.copy_block(edit self, edit output: List<u8>) {
  @at = @at.ceil_div(8) * 8
  (size, _) = (@read(16), @read(16))
  for _ in 0..size { output.push(u8(@read(8))) }
}

fn Bits.expand_block(edit self, codes: (Code, Code), edit output: List<u8>) {
  loop {
    symbol = @symbol(codes.0)
    if symbol == 256 { return }
    if symbol < 256 {
      output.push(u8(symbol))
      continue
    }

    length = if symbol == 285 { 258 } else { 3 + @amount(symbol - 257, 4) }
    distance_symbol = @symbol(codes.1)
    distance = 1 + @amount(distance_symbol, 2)
    for _ in 0..length { output.push(output[output.size - distance]) }
  }
}
