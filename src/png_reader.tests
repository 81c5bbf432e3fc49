// A slow, plain PNG reader for tests, which shares nothing with the writer.
import crc
import ./inflate { inflate }

// `density` is the pixels a meter that the file states.
pub data Picture { width: Int, height: Int, bytes: List<u8>, density: Int? = none }

pub fn Picture.pixel(self, x: Int, y: Int) -> [u8; 3] {
  require 0 <= x < @width

  at = (y * @width + x) * 3
  [@bytes[at], @bytes[at + 1], @bytes[at + 2]]
}

pub fn read_png(file: [u8]) -> Picture {
  if file.load_be64(0) != 0x8950_4e47_0d0a_1a0a { panic("the signature is wrong") }
  var stream = List<u8>(), at = 8, density: Int? = none
  while at < file.size {
    end = at + 8 + Int(file.load_be32(at))
    if crc.crc32(0, file[at + 4..end]) != file.load_be32(end) { panic("a chunk's CRC is wrong") }
    if file[at + 4..].starts_with("IDAT") { stream.extend(file[at + 8..end]) }
    if file[at + 4..].starts_with("pHYs") {
      if not stream.is_empty() or density is not none { panic("a pHYs chunk is out of place") }
      density = read_density(file[at + 8..end])
    }

    at = end + 4
  }

  (width, height) = (Int(file.load_be32(16)), Int(file.load_be32(20)))
  filtered = inflate(stream)
  if filtered.size != height * (1 + 3 * width) { panic("the picture's size is wrong") }
  Picture { width, height, bytes: unfilter(filtered, 3 * width), density }
}

fn read_density(chunk: [u8]) -> Int {
  if chunk.size != 9 or chunk[8] != 1 { panic("the density isn't in pixels a meter") }
  if chunk[..4] != chunk[4..8] { panic("the pixels aren't square") }
  chunk.load_be32(0)
}

fn unfilter(filtered: [u8], stride: Int) -> List<u8> {
  var bytes = List<u8>()
  for line in filtered.chunks(1 + stride) {
    if line[0] != 4 { panic("a line doesn't use the Paeth filter") }
    for x, byte in line[1..] {
      at = bytes.size
      a = if x >= 3 { Int(bytes[at - 3]) } else { 0 }
      b = if at >= stride { Int(bytes[at - stride]) } else { 0 }
      c = if x >= 3 and at >= stride { Int(bytes[at - stride - 3]) } else { 0 }
      nearest = [a, b, c].min_by(each => (a + b - c - each).abs()) else panic("there are three")
      bytes.push(u8((byte + nearest) % 256))
    }
  }

  bytes
}
