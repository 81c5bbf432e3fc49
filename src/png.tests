import random
import ./png_reader { Picture, read_png }

fn round_trip(picture: Picture) -> Picture {
  stride = 3 * picture.width
  var file = List<u8>()
  write(
    picture.width,
    picture.height,
    picture.density.map(density => Density.of(density) else panic("a PNG can't hold that")),
    (y, edit line) => line.copy_from(picture.bytes[y * stride..(y + 1) * stride]),
    bytes => file.extend(bytes),
  )

  read_png(file)
}

type SmallSide = Int where 1 <= it <= 40

// With few levels, the filter meets many ties.
test "a picture reads back" (width: SmallSide, height: SmallSide, brightest: u8, seed: u64) {
  var rng = random.new(seed)
  bytes = List.filled_by(3 * width * height, _ => u8(rng.below(Int(brightest) + 1)))
  picture = Picture { width, height, bytes }
  expect round_trip(picture) == picture
}

test "a picture's printed size reads back" {
  picture = Picture { width: 1, height: 1, bytes: [1, 2, 3], density: each(1, 4316, (1 << 31) - 1) }
  expect round_trip(picture) == picture
}

test "a picture of several bands reads back" {
  (width, height) = (band_bytes / 6, 4)
  bytes = List.filled_by(3 * width * height, at => u8(at / 5000 % 256))
  picture = Picture { width, height, bytes }
  expect round_trip(picture) == picture
}
