import random
import ./drawings { drawn, shape_where }

type SmallSide = Int where 1 <= it <= 70

test "a pose is the pixels that changed, with the frame's own bytes" (
  width: SmallSide,
  threshold: u8,
  seed: u64,
) {
  size = FrameSize { width, height: 3 }
  var rng = random.new(seed)
  background = List.filled_by(size.bytes(), _ => u8(rng.below(256)))
  frame = background.map(byte => if rng.below(3) == 0 { u8(rng.below(256)) } else { byte })
  changed = shape_where(width, 3, (x, y) => [0, 1, 2].any(channel => {
    at = (y * width + x) * 3 + channel
    (Int(frame[at]) - background[at]).abs() > threshold
  }))

  pose = cut_out(frame, background, size, Cutting { threshold, min_area: 0 }) else {
    expect changed.area() == 0
    return
  }

  expect pose.shape == changed
  for y, strip in pose.strips {
    for run in pose.shape.lines[y] {
      expect strip.bytes[3 * (run.start - strip.left)..3 * (run.end - strip.left)]
        == frame[3 * (y * width + run.start)..3 * (y * width + run.end)]
    }
  }
}

// Each digit is a gray pixel, against a black background.
fn cut_gray(lines: [Str]) -> Pose? {
  frame = lines.join("").bytes.flat_map(digit => List.filled(3, digit - '0'))
  size = FrameSize { width: lines[0].size, height: lines.size }
  cut_out(frame, List.filled(frame.size, u8(0)), size, Cutting { threshold: 4, min_area: 2 })
}

test "noise is dropped, and a spot of the background's color in a costume is kept" {
  pose = cut_gray([
    "0599009",
    "0919440",
    "0999440",
  ]) else panic("there's a dancer")

  expect pose.shape == drawn([".###...", ".###...", ".###..."])
  expect pose.strips[1] == Strip { left: 1, bytes: [9, 9, 9, 1, 1, 1, 9, 9, 9] }
}

expect cut_gray(["090", "000"]) is none
