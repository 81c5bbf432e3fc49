// The two ways that tests make a clip. `film` has whole dancers, and `sketch` has single pixels.
import io
import ./clip { Clip, FrameSize }

// A dancer is a rectangle, so that a test can say exactly where each of its pixels belongs.
pub data Dancer { left: Int, top: Int, wide: Int = 8, tall: Int = 12 }

fn Dancer.covers(self, x: Int, y: Int) -> Bool {
  @left <= x < @left + @wide and @top <= y < @top + @tall
}

// One dancer, who is at each of these columns in turn.
pub fn steps(lefts: [Int], wide: Int, top: Int = 0, tall: Int = 1) -> List<Dancer?> {
  List.filled_by(lefts.size, at => some(Dancer { left: lefts[at], top, wide, tall }))
}

// One dancer crosses the stage in five frames, and leaps in the middle.
pub const crossing: List<Dancer?> = [
  Dancer { left: 2, top: 16 },
  Dancer { left: 14, top: 16 },
  Dancer { left: 26, top: 3 },
  Dancer { left: 38, top: 16 },
  Dancer { left: 50, top: 16 },
]

// A stamp and a leap on one spot, and then an empty stage.
pub const on_the_spot: List<Dancer?> = [
  Dancer { left: 20, top: 16, wide: 20 },
  Dancer { left: 20, top: 9, wide: 20 },
  none,
  none,
  none,
]

// The stage is dark and a dancer is bright. Both have a pattern, and a dancer's tells the frame.
pub fn stage_color(x: Int, y: Int) -> [u8; 3] { [u8(x), u8(2 * y % 256), u8(x * y % 50)] }
pub fn dancer_color(frame: Int, x: Int, y: Int) -> [u8; 3] { [u8(255 - frame), u8(150 + x), u8(y)] }

pub const film_width = 60
pub const film_height = 30

// Has a frame for each dancer, and then `empty_count` of the bare stage.
pub fn film(
  dancers: [Dancer?],
  width: Int = film_width,
  height: Int = film_height,
  empty_count: Int = 0,
) -> List<u8> {
  var bytes = List<u8>()
  for frame in 0..dancers.size + empty_count {
    for y in 0..height {
      for x in 0..width {
        is_dancer = frame < dancers.size and dancers[frame] is some(each) and each.covers(x, y)
        bytes.extend(if is_dancer { dancer_color(frame, x, y) } else { stage_color(x, y) })
      }
    }
  }

  bytes
}

// The stage is a plain gray. The default --threshold is 30.
table color_of(mark: u8) -> [u8; 3] {
  '.'  => [65, 65, 65]     // the stage
  '#'  => [122, 122, 122]  // a dancer
  '!'  => [33, 33, 33]     // a dancer who's darker than the stage
  'r'  => [122, 65, 65]
  'g'  => [65, 122, 65]
  'b'  => [65, 65, 122]
  '='  => [95, 95, 95]  // exactly 30 from the stage, in every channel
  '+'  => [65, 96, 65]  // 31 from it, in one channel
  else => panic("that mark has no color")
}

// Each mark is a pixel. The frames are drawn side by side, with spaces between them.
pub fn sketch(drawing: Str) -> List<u8> {
  lines = drawing.lines().map(line => line.words().list())
  var bytes = List<u8>()
  for frame in 0..lines[0].size {
    for line in lines {
      for mark in line[frame].bytes { bytes.extend(color_of(mark)) }
    }
  }

  bytes
}

// Saves the frames, so the test needs a disk.
pub fn clip_of(frames: [List<u8>], size: FrameSize) -> Clip {
  io.save("clip", frames.join([]))
  Clip.open("clip", size)
}
