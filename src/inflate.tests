// A slow, plain zlib reader for tests, written from RFC 1950 and 1951. It shares nothing with the
// writer, and panics at anything that the writer isn't meant to produce.

const length_bases = [
  3, 4, 5, 6, 7, 8, 9, 10, 11, 13, 15, 17, 19, 23, 27, 31, 35, 43, 51, 59, 67, 83, 99, 115, 131,
  163, 195, 227, 258,
]

const length_extra_bits = [
  0, 0, 0, 0, 0, 0, 0, 0, 1, 1, 1, 1, 2, 2, 2, 2, 3, 3, 3, 3, 4, 4, 4, 4, 5, 5, 5, 5, 0,
]

const length_code_order = [16, 17, 18, 0, 8, 7, 9, 6, 10, 5, 11, 4, 12, 3, 13, 2, 14, 1, 15]

type Bits { bytes: [u8], at: Int }

fn Bits.number(edit self, count: Int) -> Int {
  var value = 0
  for place in 0..count {
    value += ((Int(@bytes[@at / 8]) >> (@at % 8)) & 1) << place
    @at += 1
  }

  value
}

// Returns the symbols that have each length of code.
fn by_length(lengths: [Int]) -> List<List<Int>> {
  var groups = List.filled(16, List<Int>())
  for symbol, length in lengths { groups[length].push(symbol) }
  groups
}

fn Bits.symbol(edit self, groups: [List<Int>]) -> Int {
  var rank = 0
  for group in groups[1..] {
    rank = rank * 2 + @number(1)
    if rank < group.size { return group[rank] }
    rank -= group.size
  }

  panic("no symbol has this code")
}

fn Bits.read_dynamic_block(edit self, edit output: List<u8>) {
  literal_count = @number(5) + 257
  distance_count = @number(5) + 1
  var code_lengths = [0; 19], lengths = List<Int>()
  for index in 0..@number(4) + 4 { code_lengths[length_code_order[index]] = @number(3) }
  length_codes = by_length(code_lengths)
  for _ in 0..literal_count + distance_count { lengths.push(@symbol(length_codes)) }

  literals = by_length(lengths[..literal_count])
  distances = by_length(lengths[literal_count..])
  loop {
    symbol = @symbol(literals)
    if symbol == 256 { return }
    if symbol < 256 {
      output.push(u8(symbol))
      continue
    }

    length = length_bases[symbol - 257] + @number(length_extra_bits[symbol - 257])
    if @symbol(distances) != 0 { panic("the distance isn't 1") }
    for _ in 0..length { output.push(output[output.size - 1]) }
  }
}

pub fn inflate(stream: [u8]) -> List<u8> {
  if stream[0] != 0x78 or stream.load_be16(0) % 31 != 0 { panic("the header is wrong") }
  var bits = Bits { bytes: stream, at: 16 }, output = List<u8>(), is_last = false
  while not is_last {
    is_last = bits.number(1) == 1
    match bits.number(2) {
      0 => {
        bits.at = bits.at.round_up(8)
        if bits.number(32) != 0xffff_0000 { panic("a stored block isn't empty") }
      }
      2 => bits.read_dynamic_block(edit output)
      else => panic("the kind of block is unexpected")
    }
  }

  var low = 1, high = 0
  for byte in output {
    low = (low + byte) % 65521
    high = (high + low) % 65521
  }

  if stream[bits.at / 8..] != u32(high * 65536 + low).be_bytes() { panic("the checksum is wrong") }
  output
}
