// Writes an 8-bit RGB picture as a PNG file.
//
// The picture is painted, filtered and compressed in bands on all cores, so it's never in memory
// whole, however wide it is.
import crc
import parallel
import ./zlib { Checksum }

// These limits come from the format.
pub type Side = Int where 1 <= it < 1 << 31
pub type Density = Int where 1 <= it < 1 << 31  // pixels a meter, in print

const signature: [u8; 8] = [0x89, 'P', 'N', 'G', '\r', '\n', 0x1a, '\n']
const paeth_filter = 4
const band_bytes = 1 << 19  // A band of about this size stays in a core's cache.
const max_chunk_bytes = 1 << 30

data Band { chunks: List<u8>, checksum: Checksum }

// Passes the file's bytes to `add`. `paint(y, line)` has to set every byte of the line.
pub fn write<E>(
  width: Side,
  height: Side,
  density: Density?,
  paint: pure fn(Int, edit [u8]),
  add: fn([u8]) fails E,
) fails E {
  band_lines = band_bytes.ceil_div(3 * width)
  bands = parallel.filled_by(height.ceil_div(band_lines), index => {
    top = index * band_lines
    filtered = filtered_lines(width, top, min(top + band_lines, height), paint)
    Band { chunks: data_chunks(zlib.compress(filtered)), checksum: Checksum.of(filtered) }
  })

  printed_size = density.map(each => density_chunk(each)) else []
  add(concat([signature, header_chunk(width, height), printed_size, data_chunks(zlib.header)]))
  var checksum = Checksum.empty()
  for band in bands {
    add(band.chunks)
    checksum = checksum.followed_by(band.checksum)
  }

  add(data_chunks(zlib.trailer(checksum)) + chunk("IEND", []))
}

fn filtered_lines(width: Side, top: Int, bottom: Int, paint: pure fn(Int, edit [u8])) -> List<u8> {
  // Each line has a black pixel before it, which is what the filter takes to be left of the
  // picture.
  var above = List.filled(3 + 3 * width, u8(0)), line = List.filled(3 + 3 * width, u8(0))
  if top > 0 { paint(top - 1, edit above[3..]) }

  stride = 1 + 3 * width
  var filtered = List.filled((bottom - top) * stride, u8(paeth_filter))
  for y in top..bottom {
    paint(y, edit line[3..])
    at = (y - top) * stride
    filter_line(above, line, edit filtered[at + 1..at + stride])
    swap(edit above, edit line)
  }

  filtered
}

simd fn filter_line(above: [u8], line: [u8], edit filtered: [u8]) {
  require above.size == filtered.size + 3, line.size == filtered.size + 3

  for at in 0..filtered.size {
    filtered[at] = line[at + 3] -% paeth(line[at], above[at + 3], above[at])
  }
}

// Returns whichever neighbor is nearest to `left + up - corner`.
inline fn paeth(left: u8, up: u8, corner: u8) -> u8 {
  vertical = i16(up) - i16(corner)
  horizontal = i16(left) - i16(corner)
  (to_left, to_up, to_corner) = (vertical.abs(), horizontal.abs(), (vertical + horizontal).abs())
  if to_left <= min(to_up, to_corner) { left } else if to_up <= to_corner { up } else { corner }
}

fn header_chunk(width: Side, height: Side) -> List<u8> {
  eight_bit_rgb: [u8; 5] = [8, 2, 0, 0, 0]
  chunk("IHDR", concat([u32(width).be_bytes(), u32(height).be_bytes(), eight_bit_rgb]))
}

fn density_chunk(density: Density) -> List<u8> {
  in_meters: [u8; 1] = [1]
  chunk("pHYs", concat([u32(density).be_bytes(), u32(density).be_bytes(), in_meters]))
}

fn data_chunks(bytes: [u8]) -> List<u8> {
  var chunks = List<u8>()
  for piece in bytes.chunks(max_chunk_bytes) { chunks.append(chunk("IDAT", piece)) }
  chunks
}

fn chunk(kind: Str, contents: [u8]) -> List<u8> {
  checksum = crc.crc32(crc.crc32(0, kind), contents)
  concat([u32(contents.size).be_bytes(), kind, contents, checksum.be_bytes()])
}
