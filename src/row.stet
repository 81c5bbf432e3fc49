// One row of the sheet: some beats' poses on the stage, above a strip of paper with their counts.
part proofs/row

import ./brackets { Bracket }
import ./layout { Order, Place }
import ./lettering { Label }
import ./measure { Extent, counts_top, full_height, label_height, margin }
import ./png
import ./pose { Pose, Strip }
import ./shape { Run, Shape, has_column, is_in_order }
import ./stage { Stage }

// An opacity is out of 256. The earlier poses go from the faintest to the strongest.
const faintest = 112
const strongest = 208

type Opacity = u16 where it <= 256

// `offset` and `label_offset` are the row's columns for column 0 of the pose and of its label.
pub data Figure { pose: Pose, offset: Int, label: Label, label_offset: Size }

// Whether the pose has a pixel at this column and line of the row.
pub spec fn Figure.covers(self, x: Int, y: Int) -> Bool { @pose.shape.has(x - @offset, y) }

// Whether all of the pose and its count are in a row of this width.
pub spec fn Figure.is_inside(self, width: Int) -> Bool {
  @label_offset + @label.width <= width and every line in @pose.shape.lines {
    every run in line { 0 <= run.start + @offset and run.end + @offset <= width }
  }
}

pub spec fn Figure.label_center(self) -> Int { @label_offset + @label.width / 2 }

// Whether this is the pose, with this count beneath its center.
pub spec fn Figure.is_of(self, pose: Pose, label: Label) -> Bool {
  @pose == pose
    and @label == label
    and not pose.shape.is_empty()
    and pose.shape.is_small()
    and @label_center() == pose.shape.center() + @offset
}

spec fn Figure.label_is_apart_from(self, other: Figure) -> Bool {
  @label_offset + @label.width <= other.label_offset
    or other.label_offset + other.label.width <= @label_offset
}

pub type Row {
  pub readonly width: png.Side,
  pub readonly height: png.Side,
  pub readonly stage: Stage,
  pub readonly frame_offset: Size,  // the row's column for the frame's column 0
  pub readonly figures: List<Figure>,
  brackets: List<Bracket>,
}
  claim @height == full_height(@stage.size)
  claim every bracket in @brackets { bracket.is_inside(@width) }
  claim every figure in @figures { figure.pose.fits(@stage.size) }
  claim every figure in @figures {
    figure.label.ink.size == figure.label.width * figure.label.height
  }
  // The edges cut off none of the stage, the poses or the counts.
  claim @frame_offset + @stage.size.width <= @width and @stage.size.height < @height
  claim every figure in @figures {
    figure.is_inside(@width) and counts_top(@stage.size) + figure.label.height <= @height
  }
  // No count is printed over another.
  claim every later, figure in @figures {
    every at in 0..later { figure.label_is_apart_from(@figures[at]) }
  }

pub type TooWide { width: Int }

TooWide is Shown {
  fn text(self) -> Text {
    "the sheet would be {@width} pixels wide, which is too wide for a PNG"
  }
}

pub fn Row.new(stage: Stage, take poses: List<Pose>, labels: [Label], places: [Place]) -> Row {
  require poses.size == places.size, labels.size == places.size
  proved require poses.size == places.size, labels.size == places.size
  proved require every pose in poses { pose.fits(stage.size) }
  proved require every at, place in places {
    place.shift.abs() <= layout.max_shift and place.center == poses[at].shape.center() + place.shift
  }

  proved require every at in 1..places.size {
    (places[at].center - places[at - 1].center).abs() >= label_height(stage.size)
  }

  proved require every label in labels {
    label.height <= label_height(stage.size) and label.ink.size == label.width * label.height
  }

  proved require every later, place in places {
    every at in 0..later {
      (place.center - places[at].center).abs() >= max(labels[later].width, labels[at].width)
    }
  }

  claim never panics
  claim if succeeds { result.stage == stage }
  claim every spans: List<Run> {
    if succeeds and spans == poses.map(pose => pose.shape.span()) {
      result.width == measure.width_for(stage.size, spans, labels, places, places.size)
    }
  }

  claim if succeeds {
    result.figures.size == poses.size and every at, figure in result.figures {
      figure.is_placed(poses[at], labels[at], places[at], result.frame_offset)
    }
  }

  frame_size = stage.size
  spans = poses.map(pose => pose.shape.span())
  prove every at, span in spans {
    span.start <= places[at].center - places[at].shift < span.end <= frame_size.width
  }

  Extent { left, right } = measure.extents(frame_size, spans, labels, places)[places.size]
  width = png.Side.of(right - left) else fail TooWide { width: right - left }

  var figures = List<Figure>()
  for index, pose in take poses {
    invariant figures.size == index and every at, figure in figures {
      figure.is_placed((old poses)[at], labels[at], places[at], -left)
    }

    (label, place) = (labels[index], places[index])
    label_offset = measure.label_left(label, place) - left
    figures.push(Figure { pose, offset: place.shift - left, label, label_offset })
  }

  pose_spans = List.filled_by(figures.size, index => {
    offset = figures[index].offset
    Bracket { start: spans[index].start + offset, end: spans[index].end + offset }
  })

  centers = places.map(place => place.center - left)
  Row {
    width,
    height: full_height(frame_size),
    stage,
    frame_offset: -left,
    figures,
    brackets: brackets.kept_apart(pose_spans, centers, margin(frame_size)),
  }
}

pub fn Row.paint_line(self, y: Size, edit line: [u8]) {
  require y < @height, line.size == 3 * @width
  claim never panics
  claim @is_painted(line, y)

  // Wherever no pose has a pixel, there's only the stage.
  claim every x in 0..@width {
    every channel in 0..3 {
      if y < @stage.size.height and @is_clear_from(0, x, y) {
        line[3 * x + channel] == @stage_level(x, y, channel)
      }
    }
  }

  // Each pixel of each pose shows in its own line, unless a later pose lies over it. It's at least
  // 112/256 opaque, and the last pose's is unchanged.
  claim every index, figure in @figures {
    every x in 0..@width {
      every channel in 0..3 {
        if figure.covers(x, y) and @is_clear_from(index + 1, x, y) {
          shows(
            line[3 * x + channel],
            figure.pose.level(x - figure.offset, y, channel),
            @layered(index, x, y, channel),
            if index == @figures.size - 1 { 256 } else { 112 },
          )
        }
      }
    }
  }

  if y < @stage.size.height {
    @paint_poses(y, edit line)
    prove every x in 0..@width {
      every channel in 0..3 {
        every count in 0..@figures.size + 1 {
          if @is_clear_from(count, x, y) { line[3 * x + channel] == @layered(count, x, y, channel) }
        }
      }
    }
  } else {
    @paint_paper(y - @stage.size.height, edit line)
  }
}

// Above the paper, a line is the stage with each pose laid over it in turn. On the paper, every
// count is printed whole, in black on white.
pub spec fn Row.is_painted(self, line: [u8], y: Int) -> Bool {
  (y >= @stage.size.height or @is_layered(line, y, @figures.size))
    and every figure in @figures { figure.is_printed(line, y - counts_top(@stage.size)) }
}

spec fn Row.stage_level(self, x: Int, y: Int, channel: Int) -> u8 {
  @stage.level(x - @frame_offset, y, channel)
}

// A pixel's red, green or blue once the first `count` poses have been laid over the stage.
spec fn Row.layered(self, count: Int, x: Int, y: Int, channel: Int) -> Int {
  if not (0 < count <= @figures.size) { return @stage_level(x, y, channel) }
  (figure, under) = (@figures[count - 1], @layered(count - 1, x, y, channel))
  if not figure.covers(x, y) { return under }
  mixed(figure.pose.level(x - figure.offset, y, channel), under, strength(count - 1, @figures.size))
}

spec fn Row.is_layered(self, line: [u8], y: Int, count: Int) -> Bool {
  every x in 0..@width {
    every channel in 0..3 {
      line.get(3 * x + channel) is some(level) and level == @layered(count, x, y, channel)
    }
  }
}

// Whether no pose from number `first` on covers this pixel.
spec fn Row.is_clear_from(self, first: Int, x: Int, y: Int) -> Bool {
  every index, figure in @figures { index < first or not figure.covers(x, y) }
}

// Counts the pixels of pose `index` that no later one covers.
pub spec fn Row.visible_count(self, index: Int) -> Int {
  figure = @figures.get(index) else return 0
  range_list(0, @stage.size.height).sum(y => {
    range_list(0, @stage.size.width)
      .count(x => figure.pose.shape.has(x, y) and @is_clear_from(index + 1, x + figure.offset, y))
  })
}

// Whether the counts all go this way across the page.
pub spec fn Row.reads(self, order: Order) -> Bool {
  every at in 1..@figures.size {
    order.sign * (@figures[at].label_center() - @figures[at - 1].label_center()) > 0
  }
}

pub spec fn Row.hides_at_most(self, percent: Int) -> Bool {
  every index, figure in @figures {
    100 * @visible_count(index)
      >= (100 - percent) * figure.pose.shape.pixel_count(@stage.size.width)
  }
}

// Whether each pose comes wholly after the one before, with at least `gap` columns between them.
pub spec fn Row.leaves_clear(self, gap: Int, order: Order) -> Bool {
  every at in 1..@figures.size {
    spec (previous, next) = (@figures[at - 1], @figures[at])
    layout.are_apart(
      previous.pose.shape,
      next.pose.shape,
      next.offset - previous.offset,
      order,
      gap,
    )
  }
}

spec fn strength(index: Int, pose_count: Int) -> Int {
  if index == pose_count - 1 { 256 } else { 112 + 96 * index / max(pose_count - 2, 1) }
}

spec fn mixed(over: Int, under: Int, opacity: Int) -> Int {
  (over * opacity + under * (256 - opacity) + 128) / 256
}

spec fn shows(level: Int, over: Int, under: Int, min_opacity: Int) -> Bool {
  any opacity in min_opacity..257 { level == mixed(over, under, opacity) }
}

// Whether `line` has line y of the count, if there is one.
spec fn Figure.is_printed(self, line: [u8], y: Int) -> Bool {
  not (0 <= y < @label.height)
    or every at in 3 * @label_offset..3 * (@label_offset + @label.width) {
      @label.ink.get(y * @label.width + at / 3 - @label_offset) is some(ink)
        and line.get(at) is some(level)
        and level == 255 - ink
    }
}

// Line y of the row only reads line y of each pose, which is what keeps a leap at its height.
fn Row.paint_poses(self, y: Size, edit line: [u8]) {
  proved require y < @stage.size.height, line.size == 3 * @width
  claim never panics
  claim @is_layered(line, y, @figures.size)

  @stage.paint_line(y, @frame_offset, edit line)
  for index, figure in @figures {
    // Each pass lays one more pose over the ones before it.
    invariant @is_layered(line, y, index)

    (runs, strip) = (figure.pose.shape.lines[y], figure.pose.strips[y])
    paste(runs, strip, figure.offset, opacity(index, @figures.size), edit line)
  }
}

// The paper has the brackets in its top margin, then the counts, and then a bare margin.
fn Row.paint_paper(self, y: Size, edit line: [u8]) {
  proved require line.size == 3 * @width

  line.fill(255)
  for bracket in @brackets {
    bracket.paint_line(y, margin(@stage.size) * 3 / 4, edit line)
  }

  @paint_counts(y - margin(@stage.size), edit line)
}

fn Row.paint_counts(self, y: Int, edit line: [u8]) {
  proved require line.size == 3 * @width
  claim every figure in @figures { figure.is_printed(line, y) }

  for figure in @figures { figure.paint_count(y, edit line) }
}

fn Figure.paint_count(self, y: Int, edit line: [u8]) {
  proved require 3 * (@label_offset + @label.width) <= line.size,
    @label.ink.size == @label.width * @label.height
  claim never panics
  claim @is_printed(line, y)
  claim every at, level in line {
    3 * @label_offset <= at < 3 * (@label_offset + @label.width) or level == (old line)[at]
  }

  if not (0 <= y < @label.height) { return }
  for x, ink in @label.ink[y * @label.width..(y + 1) * @label.width] {
    at = 3 * (@label_offset + x)
    line[at..at + 3].fill(255 - ink)
  }
}

fn opacity(index: Size, pose_count: Size) -> Opacity {
  require index < pose_count
  claim result == strength(index, pose_count)

  if index == pose_count - 1 { return 256 }
  u16(faintest + (strongest - faintest) * index / max(pose_count - 2, 1))
}

fn paste(runs: [Run], strip: Strip, offset: Int, opacity: Opacity, edit line: [u8]) {
  proved require is_in_order(runs), strip.is_under(runs)
  proved require every run in runs {
    0 <= run.start + offset and 3 * (run.end + offset) <= line.size
  }

  claim never panics
  claim is_pasted(line, old line, runs, strip, offset, opacity)

  for run in runs {
    blend(
      strip.bytes[3 * (run.start - strip.left)..3 * (run.end - strip.left)],
      opacity,
      edit line[3 * (run.start + offset)..3 * (run.end + offset)],
    )
  }
}

simd fn blend(over: [u8], opacity: Opacity, edit under: [u8]) {
  require over.size == under.size
  claim every at, level in under { level == mixed(over[at], (old under)[at], opacity) }

  for at in 0..under.size {
    under[at] = u8((u16(over[at]) * opacity + u16(under[at]) * (256 - opacity) + 128) >> 8)
  }
}
