import ./inflate { inflate }

fn stream_of(parts: [List<u8>]) -> List<u8> {
  var stream = copy header[..], checksum = Checksum.empty()
  for part in parts {
    stream.append(compress(part))
    checksum = checksum.followed_by(Checksum.of(part))
  }

  stream + trailer(checksum)
}

type Part = List<u8> where it.size > 0

test "parts read back as one stream" (parts: List<Part>) {
  expect inflate(stream_of(parts)) == parts.flat_map(part => copy part[..])
}

test "a repeat of every length reads back" {
  bytes = List.filled_by(270, size => List.filled(size + 1, u8(size % 3))).join([])
  expect inflate(stream_of([bytes])) == bytes
}

test "mixed repeats and single bytes read back" (stretches: List<(u8, u8)>) {
  var bytes: List<u8> = [0]
  for (byte, size) in stretches { bytes.grow_by(size % 20, byte) }
  expect inflate(stream_of([bytes])) == bytes
}

test "a flat area is small, and the checksum holds at its largest sums" {
  bytes = List.filled(70_000, u8(255))
  stream = stream_of([bytes, bytes])
  expect stream.size < 600
  expect inflate(stream) == bytes + bytes
}
