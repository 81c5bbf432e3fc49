// Cuts the dancers out of one frame.
import ./clip { FrameSize }
import ./shape { Row, Run, Shape }

// A pixel is a dancer's if any of its channels is more than `threshold` from the background's.
// A piece or a gap of fewer than `min_area` pixels is noise.
pub data Cutting { threshold: u8, min_area: Size }

// A row of the frame's own bytes, from column `left` to the end of the row's last run.
pub data Strip { left: Size, bytes: List<u8> }

// Row y of the shape, and strip y, are row y of the frame.
pub data Pose { shape: Shape, strips: List<Strip> }

// Returns none if nobody is in the frame.
pub fn cut_out(frame: [u8], background: [u8], size: FrameSize, cutting: Cutting) -> Pose? {
  require frame.size == size.bytes(), background.size == size.bytes()

  shape = changed_pixels(frame, background, size, cutting.threshold)
    .without_specks(cutting.min_area)
    .without_pinholes(cutting.min_area, size.width)
  if shape.is_empty() { return none }

  stride = size.row_bytes()
  strips = List.filled_by(size.height, y => {
    strip_under(shape.rows[y], frame[y * stride..(y + 1) * stride])
  })

  Pose { shape, strips }
}

fn strip_under(runs: [Run], frame_row: [u8]) -> Strip {
  if runs.is_empty() { return Strip { left: 0, bytes: [] } }
  left = runs[0].start
  Strip { left, bytes: frame_row[3 * left..3 * runs[runs.size - 1].end] }
}

fn changed_pixels(frame: [u8], background: [u8], size: FrameSize, threshold: u8) -> Shape {
  stride = size.row_bytes()
  var flags = List.filled(size.width, u8(0)), rows = List<Row>()
  for at in 0..frame.size by stride {
    flag_changes(frame[at..at + stride], background[at..at + stride], threshold, edit flags)
    rows.push(flagged_runs(flags))
  }

  Shape { rows }
}

// Sets each pixel's flag to 1 if it has changed, and to 0 if not.
simd fn flag_changes(row: [u8], background: [u8], threshold: u8, edit flags: [u8]) {
  require row.size == 3 * flags.size, background.size == row.size

  for x in 0..flags.size {
    red = distance(row[3 * x], background[3 * x])
    green = distance(row[3 * x + 1], background[3 * x + 1])
    blue = distance(row[3 * x + 2], background[3 * x + 2])
    flags[x] = if max(red, max(green, blue)) > threshold { 1 } else { 0 }
  }
}

pub inline fn distance(a: u8, b: u8) -> u8 { max(a, b) - min(a, b) }

fn flagged_runs(flags: [u8]) -> Row {
  var runs = List<Run>(), end = 0
  while flags[end..].find(1) is some(gap) {
    start = end + gap
    end = start + flags[start..].find_or_end(0)
    runs.push(Run { start, end })
  }

  runs
}
