// Cuts the dancers out of one frame.
import ./clip { FrameSize }
import ./shape { Line, Run, Shape, has_column, is_in_order }

// A pixel is a dancer's if any of its channels is more than `threshold` from the background's.
// A piece or a gap of fewer than `min_area` pixels is noise.
pub data Cutting { threshold: u8, min_area: Size }

// A line of the frame's own bytes, from column `left` to the end of the line's last run.
pub data Strip { left: Size, bytes: List<u8> }

// Line y of the shape, and strip y, are line y of the frame.
pub data Pose { shape: Shape, strips: List<Strip> }

pub spec fn Strip.level(self, x: Int, channel: Int) -> u8 {
  @bytes.get(3 * (x - @left) + channel) else 0
}

pub spec fn Strip.is_under(self, runs: [Run]) -> Bool {
  every run in runs { @left <= run.start and 3 * (run.end - @left) <= @bytes.size }
}

pub spec fn Pose.level(self, x: Int, y: Int, channel: Int) -> u8 {
  if 0 <= y < @strips.size { @strips[y].level(x, channel) } else { 0 }
}

// Whether the pose has some pixels, all in a frame of this size, and a color for each.
pub spec fn Pose.fits(self, size: FrameSize) -> Bool {
  not @shape.is_empty()
    and @shape.fits(size.width, size.height)
    and @strips.size == size.height
    and every y, strip in @strips { strip.is_under(@shape.lines[y]) }
}

// Whether each of the pose's pixels has the color that the frame has, at the same column and line.
pub spec fn Pose.has_colors_of(self, frame: [u8], size: FrameSize) -> Bool {
  every y in 0..size.height {
    every x in 0..size.width {
      every channel in 0..3 {
        if @shape.has(x, y) { @level(x, y, channel) == size.level(frame, x, y, channel) }
      }
    }
  }
}

pub spec fn stands_out(
  frame: [u8],
  background: [u8],
  size: FrameSize,
  threshold: Int,
  x: Int,
  y: Int,
) -> Bool {
  0 <= x < size.width and 0 <= y < size.height and any channel in 0..3 {
    (Int(size.level(frame, x, y, channel)) - size.level(background, x, y, channel)).abs()
      > threshold
  }
}

// Whether `shape` is the pixels that stand out from the background, but for specks and pinholes.
pub spec fn is_outline(
  shape: Shape,
  frame: [u8],
  background: [u8],
  size: FrameSize,
  cutting: Cutting,
) -> Bool {
  any changed: Shape, solid: Shape {
    has_changes(changed, frame, background, size, cutting.threshold)
      and solid.lines.size == size.height
      and solid.lacks_only_specks_of(changed, cutting.min_area)
      and shape.adds_only_pinholes_to(solid, cutting.min_area, size.width)
  }
}

spec fn has_changes(
  shape: Shape,
  frame: [u8],
  background: [u8],
  size: FrameSize,
  threshold: Int,
) -> Bool {
  shape.fits(size.width, size.height) and every y in 0..size.height {
    every x in 0..size.width {
      shape.has(x, y) == stands_out(frame, background, size, threshold, x, y)
    }
  }
}

pub spec fn Pose.is_cut_from(
  self,
  frame: [u8],
  background: [u8],
  size: FrameSize,
  cutting: Cutting,
) -> Bool {
  @has_colors_of(frame, size) and is_outline(@shape, frame, background, size, cutting)
}

// Dancers seldom cover more than a third of a frame, so such a pose is probably the wall.
pub fn is_large(area: Int, size: FrameSize) -> Bool { 3 * area > size.area() }

// Returns none if nobody is in the frame.
pub fn cut_out(frame: [u8], background: [u8], size: FrameSize, cutting: Cutting) -> Pose? {
  require frame.size == size.bytes(), background.size == size.bytes()
  claim if result is some(pose) { pose.fits(size) }
  claim if result is some(pose) { pose.is_cut_from(frame, background, size, cutting) }
  claim if result is none {
    any nobody: Shape {
      nobody.is_empty() and is_outline(nobody, frame, background, size, cutting)
    }
  }

  shape = changed_pixels(frame, background, size, cutting.threshold)
    .without_specks(cutting.min_area)
    .without_pinholes(cutting.min_area, size.width)
  if shape.is_empty() { return none }

  stride = size.line_bytes()
  strips = List.filled_by(size.height, y => {
    strip_under(shape.lines[y], frame[y * stride..(y + 1) * stride])
  })

  Pose { shape, strips }
}

fn strip_under(runs: [Run], frame_line: [u8]) -> Strip {
  proved require is_in_order(runs)
  claim result.is_under(runs)
  claim every x: Size {
    every channel in 0..3 {
      if has_column(runs, x) { result.level(x, channel) == frame_line.get(3 * x + channel) }
    }
  }

  if runs.is_empty() { return Strip { left: 0, bytes: [] } }
  left = runs[0].start
  Strip { left, bytes: frame_line[3 * left..3 * runs[runs.size - 1].end] }
}

fn changed_pixels(frame: [u8], background: [u8], size: FrameSize, threshold: u8) -> Shape {
  require frame.size == size.bytes(), background.size == size.bytes()
  claim has_changes(result, frame, background, size, threshold)

  stride = size.line_bytes()
  var flags = List.filled(size.width, u8(0)), lines = List<Line>()
  for y in 0..size.height {
    invariant lines.size == y and every done in 0..y {
      every x in 0..size.width {
        has_column(lines[done], x) == stands_out(frame, background, size, threshold, x, done)
      }
    }

    at = y * stride
    flag_changes(frame[at..at + stride], background[at..at + stride], threshold, edit flags)
    lines.push(flagged_runs(flags))
  }

  Shape { lines }
}

// Sets each pixel's flag to 1 if it has changed, and to 0 if not.
pub simd fn flag_changes(line: [u8], background: [u8], threshold: u8, edit flags: [u8]) {
  require line.size == 3 * flags.size, background.size == line.size
  claim every x, flag in flags {
    flag == Int(any channel in 0..3 {
      (Int(line[3 * x + channel]) - background[3 * x + channel]).abs() > threshold
    })
  }

  for x in 0..flags.size {
    red = distance(line[3 * x], background[3 * x])
    green = distance(line[3 * x + 1], background[3 * x + 1])
    blue = distance(line[3 * x + 2], background[3 * x + 2])
    flags[x] = if max(red, max(green, blue)) > threshold { 1 } else { 0 }
  }
}

pub inline fn distance(a: u8, b: u8) -> u8 { max(a, b) - min(a, b) }

fn flagged_runs(flags: [u8]) -> Line {
  proved require every flag in flags { flag <= 1 }
  claim every run in result { run.end <= flags.size }
  claim every x, flag in flags { has_column(result, x) == (flag == 1) }

  var runs = List<Run>(), end = 0
  while flags[end..].find(1) is some(gap) {
    invariant every run in runs { run.end <= end }
    invariant 0 <= end <= flags.size
      and every x in 0..end { has_column(runs, x) == (flags[x] == 1) }

    start = end + gap
    end = start + flags[start..].find_or_end(0)
    runs.push(Run { start, end })
  }

  runs
}
