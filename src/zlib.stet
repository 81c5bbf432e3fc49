// Writes a zlib stream (RFC 1950 and 1951) in parts that can be compressed on separate cores.
//
// A stream is `header`, each part's `compress` in order, and then `trailer`. The only matches are
// repeats of the previous byte, since a filtered photograph has few others that would pay.
import ./huffman { Code }

pub const header: [u8; 2] = [0x78, 0x01]

const end_of_block = 256
const symbol_count = 286
const min_repeat = 8  // A shorter repeat costs about as much as its bytes do.
const max_repeat = 258

// Returns blocks that end on a byte boundary, and that refer to nothing before them.
pub fn compress(bytes: [u8]) -> List<u8> {
  require not bytes.is_empty()

  repeats = find_repeats(bytes)
  codes = huffman.codes_for(count_symbols(bytes, repeats))

  // No byte takes more than 15 bits. The rest is for the block's header and the writer's slack.
  var writer = BitWriter { bytes: List.filled(2 * bytes.size + 256, u8(0)) }, at = 0
  writer.put_block_header(codes)
  for repeat in repeats {
    writer.put_literals(bytes[at..repeat.start], codes)
    length = encode_length(repeat.size)
    writer.put_code(codes[length.symbol])
    writer.put(u64(length.extra), length.extra_bits)
    writer.put(0, 1)  // This is the code for a distance of 1.
    at = repeat.start + repeat.size
  }

  writer.put_literals(bytes[at..], codes)
  writer.put_code(codes[end_of_block])

  // An empty stored block pads the part to a whole byte.
  writer.put(0, 3)
  concat([writer.written(), [0, 0, 0xff, 0xff]])
}

// Returns an empty final block, and the checksum of everything that was compressed.
pub fn trailer(checksum: Checksum) -> List<u8> {
  var bytes: List<u8> = [1, 0, 0, 0xff, 0xff]
  bytes.put_be16(u16((checksum.weighted_sum + checksum.size) % modulus))
  bytes.put_be16(u16((checksum.sum + 1) % modulus))
  bytes
}

// A stretch of bytes that all equal the one before it.
data Repeat { start: Int, size: Int }

fn find_repeats(bytes: [u8]) -> List<Repeat> {
  var repeats = List<Repeat>(), at: Size = 1
  while at + min_repeat <= bytes.size {
    differences = bytes.load_le64(at) ^ bytes.load_le64(at - 1)
    if differences != 0 {
      at += 8 - differences.leading_zeros() / 8  // No repeat can include a byte that differs.
      continue
    }

    limit = min(at + max_repeat, bytes.size)
    var end = at + min_repeat
    while end < limit and bytes[end] == bytes[at] { end += 1 }
    repeats.push(Repeat { start: at, size: end - at })
    at = end
  }

  repeats
}

fn count_symbols(bytes: [u8], repeats: [Repeat]) -> List<Int> {
  var counts = [0; symbol_count], at = 0
  for repeat in repeats {
    for byte in bytes[at..repeat.start] { counts[byte] += 1 }
    counts[encode_length(repeat.size).symbol] += 1
    at = repeat.start + repeat.size
  }

  for byte in bytes[at..] { counts[byte] += 1 }
  counts[end_of_block] = 1
  copy counts[..]
}

data EncodedLength { symbol: Int, extra: Int, extra_bits: Int }

// Computes the table in RFC 1951, section 3.2.5, where each four symbols take one more extra bit.
fn encode_length(length: Int) -> EncodedLength {
  require min_repeat <= length <= max_repeat

  if length == max_repeat {
    return EncodedLength { symbol: 285, extra: 0, extra_bits: 0 }
  }

  offset = length - 3
  extra_bits = offset.bit_width() - 3
  symbol = 257 + 4 * extra_bits + (offset >> extra_bits)
  EncodedLength { symbol, extra: offset % (1 << extra_bits), extra_bits }
}

// `bytes` is made large enough in advance, so that each `put` is one store with no branch.
type BitWriter { bytes: List<u8>, at: Size = 0, pending: u64 = 0, pending_bits: BitOffset = 0 }
type BitOffset = Int where 0 <= it < 8

inline fn BitWriter.put(edit self, bits: u64, count: Int) {
  require 0 <= count <= 56

  word = @pending | (bits <<% @pending_bits)
  total = @pending_bits + count
  @bytes.store_le64(@at, word)
  @at += total >> 3
  @pending = word >> (total & 56)
  @pending_bits = total & 7
}

inline fn BitWriter.put_code(edit self, code: Code) { @put(u64(code.bits), code.length) }

// Joins three codes for each store, which shortens the chain of dependent instructions.
inline fn BitWriter.put_literals(edit self, literals: [u8], codes: [Code]) {
  require codes.size == symbol_count

  var at: Size = 0
  while at + 3 <= literals.size {
    (a, b, c) = (codes[literals[at]], codes[literals[at + 1]], codes[literals[at + 2]])
    bits = u64(a.bits) | (u64(b.bits) << a.length) | (u64(c.bits) << (a.length + b.length))
    @put(bits, a.length + b.length + c.length)
    at += 3
  }

  for literal in literals[at..] { @put_code(codes[literal]) }
}

// Starts a block with its own codes (RFC 1951, section 3.2.7).
fn BitWriter.put_block_header(edit self, codes: [Code]) {
  @put(0b100, 3)  // It has dynamic codes, and isn't the last.
  @put(symbol_count - 257, 5)
  @put(1, 5)   // There are two distance codes, since some readers refuse just one.
  @put(15, 4)  // All 19 code length codes follow.

  // The three for repeated lengths are unused, and each length is written as a plain 4-bit number.
  for index in 0..19 {
    @put(if index < 3 { 0 } else { 4 }, 3)
  }

  for length in codes.map(code => u8(code.length)) + [1, 1] {
    @put(u64(length.reverse_bits() >> 4), 4)
  }
}

fn BitWriter.written(self) -> [u8] { @bytes[..@at + Int(@pending_bits > 0)] }

const modulus = 65521

type Residue = Int where 0 <= it < modulus

// The parts of an Adler-32 checksum, in a form that can be joined. In `weighted_sum`, the last byte
// counts once, the one before it twice, and so on.
pub type Checksum { size: Residue = 0, sum: Residue = 0, weighted_sum: Residue = 0 }

pub fn Checksum.empty() -> Checksum { Checksum {} }

pub simd fn Checksum.of(bytes: [u8]) -> Checksum {
  var checksum = Checksum {}
  for block in bytes.chunks(4096) {
    // These can't wrap, as 255 * 4096 * 4097 / 2 is under 2^32.
    var sum = u32(0), weighted_sum = u32(0)
    for at, byte in block {
      sum +%= u32(byte)
      weighted_sum +%= u32(byte) *% u32.wrap(block.size - at)
    }

    checksum = checksum.followed_by(Checksum {
      size: block.size,
      sum: Int(sum) % modulus,
      weighted_sum: Int(weighted_sum) % modulus,
    })
  }

  checksum
}

pub fn Checksum.followed_by(self, next: Checksum) -> Checksum {
  Checksum {
    size: (@size + next.size) % modulus,
    sum: (@sum + next.sum) % modulus,
    weighted_sum: (@weighted_sum + @sum * next.size + next.weighted_sum) % modulus,
  }
}
