import random
import system { FakeDisk }
import ./clip { FrameSize }
import ./drawn_clips { clip_of }

with Fs, Disk, FileInfo, FileControl = FakeDisk.new()

type Width = Int where 1 <= it <= 150
type Length = Int where 1 <= it <= 300

fn plain_count(frames: [List<u8>], background: [u8], threshold: Int) -> Int {
  List.filled_by(background.size / 3, pixel => 3 * pixel).count(red => {
    changes = frames.count(frame => {
      [red, red + 1, red + 2].any(at => (Int(frame[at]) - background[at]).abs() > threshold)
    })

    changes >= frames.size - changes
  })
}

// One byte in five is 21 from the background's and the rest are within 20, so with a threshold of
// 20, each pixel differs in about half of the frames.
fn expect_plain_count(size: FrameSize, before: Size, length: Size, after: Size, seed: u64) {
  var rng = random.new(seed)
  background = List.filled_by(size.bytes(), _ => u8(21 + rng.below(214)))
  frames = List.filled_by(before + length + after, _ => {
    background.map(
      level => u8(Int(level) + [-21, -20, -20, -1, 0, 0, 1, 20, 20, 21][rng.below(10)])
    )
  })

  expect count(clip_of(frames, size), before, before + length - 1, background, 20)
    == plain_count(frames[before..before + length], background, 20)
}

test "a pixel is unsure if it differs in half of the period's frames" (
  width: Width,
  before: u8,
  length: Length,
  after: u8,
  seed: u64,
) {
  expect_plain_count(FrameSize { width, height: 1 }, before, length, after, seed)
}

test "a frame may be several parts, and end with a whole one or a short one" {
  size = FrameSize { width: each(part_pixels, part_pixels + 1), height: 2 }
  expect_plain_count(size, 1, 4, 1, 1)
}

test "one frame still decides when the tallies are past 16 bits" {
  (background, dancer) = (concat(["AAA"]), concat(["AzA"]))
  clip = clip_of(List.filled(70_000, dancer) + List.filled(70_001, background), FrameSize {
    width: 1,
    height: 1,
  })

  expect count(clip, 0, 139_999, background, 30) == 1
  expect count(clip, 0, 140_000, background, 30) == 0
}
