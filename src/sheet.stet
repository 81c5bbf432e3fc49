// Paints the finished picture, one row at a time: the stage, and then a strip of paper with
// the counts.
import ./brackets { Bracket }
import ./clip { FrameSize }
import ./layout { Place }
import ./lettering { Label }
import ./png
import ./pose { Pose, Strip }
import ./shape { Run }

// An opacity is out of 256. The earlier poses go from the faintest to the strongest.
const faintest = 112
const strongest = 208

type Opacity = u16 where it <= 256

// `offset` and `label_offset` are the sheet's columns for column 0 of the pose and of its label.
data Figure { pose: Pose, offset: Int, label: Label, label_offset: Size }

pub type Sheet {
  pub readonly width: png.Side,
  pub readonly height: png.Side,
  frame_size: FrameSize,
  frame_offset: Size,  // the sheet's column for the frame's column 0
  background: List<u8>,
  mirrored_background: List<u8>,
  figures: List<Figure>,
  brackets: List<Bracket>,
}

pub type TooWide { width: Int }

TooWide is Shown {
  fn text(self) -> Text {
    "the sheet would be {@width} pixels wide, which is too wide for a PNG"
  }
}

// Below 16 pixels, a count can't be read.
pub fn label_height(frame_size: FrameSize) -> Size { max(frame_size.height / 12, 16) }

fn margin(frame_size: FrameSize) -> Size { label_height(frame_size) / 3 }

fn label_left(label: Label, place: Place) -> Int { place.center - label.width / 2 }

pub fn Sheet.new(
  take background: List<u8>,
  frame_size: FrameSize,
  take poses: List<Pose>,
  labels: [Label],
  places: [Place],
) -> Sheet {
  require background.size == frame_size.bytes(),
    poses.size == places.size,
    labels.size == places.size

  spans = poses.map(pose => pose.shape.span())
  var left = 0, right: Int = frame_size.width
  for index, place in places {
    span = spans[index]
    label_start = label_left(labels[index], place)
    left = min(left, min(span.start + place.shift, label_start))
    right = max(right, max(span.end + place.shift, label_start + labels[index].width))
  }

  if left < 0 { left -= margin(frame_size) }
  if right > frame_size.width { right += margin(frame_size) }
  width = png.Side.of(right - left) else fail TooWide { width: right - left }

  var figures = List<Figure>()
  for index, pose in take poses {
    (label, place) = (labels[index], places[index])
    label_offset = label_left(label, place) - left
    figures.push(Figure { pose, offset: place.shift - left, label, label_offset })
  }

  on_sheet = List.filled_by(figures.size, index => {
    offset = figures[index].offset
    Bracket { start: spans[index].start + offset, end: spans[index].end + offset }
  })

  centers = places.map(place => place.center - left)
  Sheet {
    width,
    height: frame_size.height + label_height(frame_size) + 2 * margin(frame_size),
    frame_size,
    frame_offset: -left,
    mirrored_background: mirrored(background, frame_size),
    background,
    figures,
    brackets: brackets.kept_apart(on_sheet, centers, margin(frame_size)),
  }
}

fn mirrored(picture: [u8], size: FrameSize) -> List<u8> {
  stride = size.row_bytes()
  var flipped = copy picture
  for at in 0..picture.size by stride {
    edit row = flipped[at..at + stride]
    row.reverse()
    for x in 0..size.width { row.swap(3 * x, 3 * x + 2) }  // That had put blue before red.
  }

  flipped
}

pub fn Sheet.paint_row(self, y: Size, edit row: [u8]) {
  require y < @height, row.size == 3 * @width

  // The last pose is on the sheet exactly as it was cut out, and in the same rows.
  claim if y < @frame_size.height and @figures.last() is some(last) {
    every run in last.pose.shape.rows[y] { is_copied(run, last.pose.strips[y], last.offset, row) }
  }

  if y < @frame_size.height {
    @paint_stage(y, edit row)
  } else {
    @paint_paper(y - @frame_size.height, edit row)
  }
}

// Whether the row has each of a run's bytes unchanged, `offset` pixels to the right.
spec fn is_copied(run: Run, strip: Strip, offset: Int, row: [u8]) -> Bool {
  every at in 3 * run.start..3 * run.end {
    row.get(at + 3 * offset) is some(byte) and strip.bytes.get(at - 3 * strip.left) == byte
  }
}

// Row y of the sheet only reads row y of each pose, which is what keeps a leap at its height.
fn Sheet.paint_stage(self, y: Size, edit row: [u8]) {
  @paint_background(y, edit row)
  for index, figure in @figures {
    (runs, strip) = (figure.pose.shape.rows[y], figure.pose.strips[y])
    paste(runs, strip, figure.offset, opacity(index, @figures.size), edit row)
  }
}

// Past the frame's edges, the stage is mirrored back and forth, so that its floor has no seam.
fn Sheet.paint_background(self, y: Size, edit row: [u8]) {
  stride = @frame_size.row_bytes()
  var at = 0
  while at < row.size {
    from_frame = at - 3 * @frame_offset
    is_mirrored = from_frame.floor_div(stride) % 2 != 0
    source = if is_mirrored { @mirrored_background[..] } else { @background[..] }
    start = from_frame.floor_mod(stride)
    size = min(stride - start, row.size - at)
    row[at..at + size].copy_from(source[y * stride + start..y * stride + start + size])
    at += size
  }
}

// The paper has the brackets in its top margin, then the counts, and then a bare margin.
fn Sheet.paint_paper(self, y: Size, edit row: [u8]) {
  row.fill(255)
  for bracket in @brackets { bracket.paint_row(y, margin(@frame_size) * 3 / 4, edit row) }
  @paint_counts(y - margin(@frame_size), edit row)
}

fn Sheet.paint_counts(self, y: Int, edit row: [u8]) {
  for figure in @figures {
    label = figure.label
    if not (0 <= y < label.height) { continue }
    for x, ink in label.ink[y * label.width..(y + 1) * label.width] {
      at = 3 * (figure.label_offset + x)
      row[at..at + 3].fill(255 - ink)
    }
  }
}

fn opacity(index: Size, pose_count: Size) -> Opacity {
  require index < pose_count

  if index == pose_count - 1 { return 256 }
  u16(faintest + (strongest - faintest) * index / max(pose_count - 2, 1))
}

fn paste(runs: [Run], strip: Strip, offset: Int, opacity: Opacity, edit row: [u8]) {
  claim if opacity == 256 {
    every run in runs { is_copied(run, strip, offset, row) }
  }

  for run in runs {
    blend(
      strip.bytes[3 * (run.start - strip.left)..3 * (run.end - strip.left)],
      opacity,
      edit row[3 * (run.start + offset)..3 * (run.end + offset)],
    )
  }
}

simd fn blend(over: [u8], opacity: Opacity, edit under: [u8]) {
  require over.size == under.size
  claim if opacity == 256 { under == over }

  for at in 0..under.size {
    under[at] = u8((u16(over[at]) * opacity + u16(under[at]) * (256 - opacity) + 128) >> 8)
  }
}
