import random
import system { FakeDisk }
import ./clip { FrameSize }
import ./drawn_clips { clip_of }

with Fs, Disk, FileInfo, FileControl = FakeDisk.new()

type Width = Int where 1 <= it <= 50
type Length = Int where 1 <= it <= 1200

// Sorts each channel of each pixel, and takes the middle value or the darker of two.
fn sorted_medians(frames: [List<u8>]) -> List<u8> {
  List.filled_by(
    frames[0].size,
    at => frames.map(frame => frame[at]).sorted()[(frames.size - 1) / 2],
  )
}

test "the background is the median of every frame in its period" (
  width: Width,
  length: Length,
  before: u8,
  after: u8,
  darkest: u8,
  spread: u8,
  seed: u64,
) {
  var rng = random.new(seed)
  frames = List.filled_by(length + before + after, _ => {
    List.filled_by(3 * width, _ => darkest +% u8(rng.below(Int(spread) + 1)))
  })

  clip = clip_of(frames, FrameSize { width, height: 1 })
  expect build(clip, before, before + length - 1) == sorted_medians(frames[before..before + length])
}

test "no dancer marks a spot that's clear in most frames, even by one" (
  stage: [[u8; 3]; 4],
  dancer: [u8; 3],
  length: Length,
  seed: u64,
) {
  var rng = random.new(seed), frames = List.filled(length, List<u8>())
  for color in stage {
    var is_clear = List.filled_by(length, frame => frame <= length / 2)
    rng.shuffle(edit is_clear)
    for at, edit frame in frames {
      frame.extend(if is_clear[at] { color } else { dancer })
    }
  }

  clip = clip_of(frames, FrameSize { width: 2, height: 2 })
  expect build(clip, 0, length - 1) == stage.flat_map(color => copy color[..])
}

test "a frame may be several parts, and end partway through the lanes" {
  size = FrameSize { width: 111, height: 2 * part_bytes / 333 + 1 }
  var rng = random.new(1)
  frames = List.filled_by(6, _ => List.filled_by(size.bytes(), _ => u8(rng.below(256))))
  expect build(clip_of(frames, size), 1, 4) == sorted_medians(frames[1..5])
}

test "one frame still decides when the counts are past 16 bits" {
  (stage, dancer) = (concat([[255, 0, 128]]), concat([[0, 255, 127]]))
  last = each(stage, dancer)
  frames = List.filled(70_000, dancer) + List.filled(70_000, stage) + [last]
  expect build(clip_of(frames, FrameSize { width: 1, height: 1 }), 0, 140_000) == last
}
