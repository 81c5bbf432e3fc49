// A slow, plain PNG reader for tests, which shares nothing with the writer.
import crc
import ./inflate { inflate }

pub data Picture { width: Int, height: Int, bytes: List<u8> }

pub fn Picture.pixel(self, x: Int, y: Int) -> [u8; 3] {
  require 0 <= x < @width

  at = (y * @width + x) * 3
  [@bytes[at], @bytes[at + 1], @bytes[at + 2]]
}

pub fn read_png(file: [u8]) -> Picture {
  if file.load_be64(0) != 0x8950_4e47_0d0a_1a0a { panic("the signature is wrong") }
  var stream = List<u8>(), at = 8
  while at < file.size {
    end = at + 8 + Int(file.load_be32(at))
    if crc.crc32(0, file[at + 4..end]) != file.load_be32(end) { panic("a chunk's CRC is wrong") }
    if file[at + 4..].starts_with("IDAT") { stream.extend(file[at + 8..end]) }
    at = end + 4
  }

  (width, height) = (Int(file.load_be32(16)), Int(file.load_be32(20)))
  filtered = inflate(stream)
  if filtered.size != height * (1 + 3 * width) { panic("the picture's size is wrong") }
  Picture { width, height, bytes: unfilter(filtered, 3 * width) }
}

fn unfilter(filtered: [u8], stride: Int) -> List<u8> {
  var bytes = List<u8>()
  for line in filtered.chunks(1 + stride) {
    if line[0] != 4 { panic("a row doesn't use the Paeth filter") }
    for x, byte in line[1..] {
      at = bytes.size
      a = if x >= 3 { Int(bytes[at - 3]) } else { 0 }
      b = if at >= stride { Int(bytes[at - stride]) } else { 0 }
      c = if x >= 3 and at >= stride { Int(bytes[at - stride - 3]) } else { 0 }
      nearest = [a, b, c].min_by(each => (a + b - c - each).abs()) else panic("there are three")
      bytes.push(u8((byte + nearest) % 256))
    }
  }

  bytes
}
