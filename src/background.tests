import random
import system { FakeDisk }
import ./clip { FrameSize }

with Fs, Disk, FileInfo, FileControl = FakeDisk.new()

type Width = Int where 1 <= it <= 50
type Length = Int where 1 <= it <= 1200

fn clip_of(frames: [List<u8>], size: FrameSize) -> Clip {
  Fs.files["clip"] = frames.join([])
  Clip.open("clip", size)
}

// Sorts each channel of each pixel, and takes the middle value or the darker of two.
fn sorted_medians(frames: [List<u8>]) -> List<u8> {
  List.filled_by(
    frames[0].size,
    at => frames.map(frame => frame[at]).sorted()[(frames.size - 1) / 2],
  )
}

test "the background is the median of every frame in its period" (
  width: Width,
  length: Length,
  before: u8,
  after: u8,
  darkest: u8,
  spread: u8,
  seed: u64,
) {
  var rng = random.new(seed)
  frames = List.filled_by(length + before + after, _ => {
    List.filled_by(3 * width, _ => darkest +% u8(rng.below(Int(spread) + 1)))
  })

  clip = clip_of(frames, FrameSize { width, height: 1 })
  expect build(clip, before, before + length - 1) == sorted_medians(frames[before..before + length])
}

test "no dancer marks a spot that's clear in most frames, even by one" (
  stage: [[u8; 3]; 4],
  dancer: [u8; 3],
  length: Length,
  seed: u64,
) {
  var rng = random.new(seed), frames = List.filled(length, List<u8>())
  for color in stage {
    var is_clear = List.filled_by(length, frame => frame <= length / 2)
    rng.shuffle(edit is_clear)
    for at, edit frame in frames {
      frame.extend(if is_clear[at] { color } else { dancer })
    }
  }

  clip = clip_of(frames, FrameSize { width: 2, height: 2 })
  expect build(clip, 0, length - 1) == stage.flat_map(color => copy color[..])
}

test "each median is the middle of its sorted column" (
  count: SampleCount,
  darkest: u8,
  spread: u8,
  seed: u64,
) {
  stride = lanes + 5
  var rng = random.new(seed)
  samples = List.filled_by(count * stride, _ => darkest +% u8(rng.below(Int(spread) + 1)))
  for column, median in column_medians(samples, stride, count) {
    sorted = List.filled_by(count, row => samples[row * stride + column]).sorted()
    expect median == sorted[(count - 1) / 2]
  }
}

test "a short clip uses every frame" (count: SampleCount) {
  expect sample_frames(count) == List.filled_by(count, frame => frame)
}

test "a long clip's samples are distinct, and reach both of its ends" (extra: u32) {
  count = max_samples + Int(extra)
  frames = sample_frames(count)
  expect frames.is_sorted() and Set.of(frames).size == max_samples
  expect 0 <= frames[0] <= count / 100
  expect count * 99 / 100 - 1 <= frames[max_samples - 1] < count
}

test "the samples don't fall in step with a dance that repeats every 15 frames" {
  frames = sample_frames(15 * max_samples)
  for phase in 0..15 { expect frames.count(frame => frame % 15 == phase) < 20 }
}
