// One row of the sheet: some beats' poses on the stage, above a strip of paper with their counts.
part painting, proofs/row

import ./brackets { Bracket }
import ./layout { Order, Place }
import ./lettering { Label }
import ./measure { Extent, counts_top, full_height, label_height, margin }
import ./png
import ./pose { Pose, Strip }
import ./shape { Run, Shape, has_column, is_in_order }
import ./stage { Stage }

// `offset` and `label_offset` are the row's columns for column 0 of the pose and of its label.
pub data Figure { pose: Pose, offset: Int, label: Label, label_offset: Size }

// Whether the pose has a pixel at this column and line of the row.
pub spec fn Figure.covers(self, x: Int, y: Int) -> Bool { @pose.shape.has(x - @offset, y) }

// Whether all of the pose and its count are in a row of this width.
pub spec fn Figure.is_inside(self, width: Int) -> Bool {
  @label_offset + @label.width <= width and every line in @pose.shape.lines {
    every run in line { 0 <= run.start + @offset and run.end + @offset <= width }
  }
}

pub spec fn Figure.label_center(self) -> Int { @label_offset + @label.width / 2 }

// Whether this is the pose, with this count beneath its center.
pub spec fn Figure.is_of(self, pose: Pose, label: Label) -> Bool {
  @pose == pose
    and @label == label
    and not pose.shape.is_empty()
    and pose.shape.is_small()
    and @label_center() == pose.shape.center() + @offset
}

spec fn Figure.label_is_apart_from(self, other: Figure) -> Bool {
  @label_offset + @label.width <= other.label_offset
    or other.label_offset + other.label.width <= @label_offset
}

pub type Row {
  pub readonly width: png.Side,
  pub readonly height: png.Side,
  pub readonly stage: Stage,
  pub readonly frame_offset: Size,  // the row's column for the frame's column 0
  pub readonly figures: List<Figure>,
  brackets: List<Bracket>,
}
  claim @height == full_height(@stage.size)
  claim every bracket in @brackets { bracket.is_inside(@width) }
  claim every figure in @figures { figure.pose.fits(@stage.size) }
  claim every figure in @figures {
    figure.label.ink.size == figure.label.width * figure.label.height
  }
  // The edges cut off none of the stage, the poses or the counts.
  claim @frame_offset + @stage.size.width <= @width and @stage.size.height < @height
  claim every figure in @figures {
    figure.is_inside(@width) and counts_top(@stage.size) + figure.label.height <= @height
  }
  // No count is printed over another.
  claim every later, figure in @figures {
    every at in 0..later { figure.label_is_apart_from(@figures[at]) }
  }

pub type TooWide { width: Int }

TooWide is Shown {
  fn text(self) -> Text {
    "the sheet would be {@width} pixels wide, which is too wide for a PNG"
  }
}

pub fn Row.new(stage: Stage, take poses: List<Pose>, labels: [Label], places: [Place]) -> Row {
  require poses.size == places.size, labels.size == places.size
  proved require poses.size == places.size, labels.size == places.size
  proved require every pose in poses { pose.fits(stage.size) }
  proved require every at, place in places {
    place.shift.abs() <= layout.max_shift and place.center == poses[at].shape.center() + place.shift
  }

  proved require every at in 1..places.size {
    (places[at].center - places[at - 1].center).abs() >= label_height(stage.size)
  }

  proved require every label in labels {
    label.height <= label_height(stage.size) and label.ink.size == label.width * label.height
  }

  proved require every later, place in places {
    every at in 0..later {
      (place.center - places[at].center).abs() >= max(labels[later].width, labels[at].width)
    }
  }

  claim never panics
  claim if succeeds { result.stage == stage }
  claim every spans: List<Run> {
    if succeeds and spans == poses.map(pose => pose.shape.span()) {
      result.width == measure.width_for(stage.size, spans, labels, places, places.size)
    }
  }

  claim if succeeds {
    result.figures.size == poses.size and every at, figure in result.figures {
      figure.is_placed(poses[at], labels[at], places[at], result.frame_offset)
    }
  }

  frame_size = stage.size
  spans = poses.map(pose => pose.shape.span())
  prove every at, span in spans {
    span.start <= places[at].center - places[at].shift < span.end <= frame_size.width
  }

  Extent { left, right } = measure.extents(frame_size, spans, labels, places)[places.size]
  width = png.Side.of(right - left) else fail TooWide { width: right - left }

  var figures = List<Figure>()
  for index, pose in take poses {
    invariant figures.size == index and every at, figure in figures {
      figure.is_placed((old poses)[at], labels[at], places[at], -left)
    }

    (label, place) = (labels[index], places[index])
    label_offset = measure.label_left(label, place) - left
    figures.push(Figure { pose, offset: place.shift - left, label, label_offset })
  }

  pose_spans = List.filled_by(figures.size, index => {
    offset = figures[index].offset
    Bracket { start: spans[index].start + offset, end: spans[index].end + offset }
  })

  centers = places.map(place => place.center - left)
  Row {
    width,
    height: full_height(frame_size),
    stage,
    frame_offset: -left,
    figures,
    brackets: brackets.kept_apart(pose_spans, centers, margin(frame_size)),
  }
}

// Whether no pose from number `first` on covers this pixel.
spec fn Row.is_clear_from(self, first: Int, x: Int, y: Int) -> Bool {
  every index, figure in @figures { index < first or not figure.covers(x, y) }
}

// Counts the pixels of pose `index` that no later one covers.
pub spec fn Row.visible_count(self, index: Int) -> Int {
  figure = @figures.get(index) else return 0
  range_list(0, @stage.size.height).sum(y => {
    range_list(0, @stage.size.width)
      .count(x => figure.pose.shape.has(x, y) and @is_clear_from(index + 1, x + figure.offset, y))
  })
}

// Whether the counts all go this way across the page.
pub spec fn Row.reads(self, order: Order) -> Bool {
  every at in 1..@figures.size {
    order.sign * (@figures[at].label_center() - @figures[at - 1].label_center()) > 0
  }
}

pub spec fn Row.hides_at_most(self, percent: Int) -> Bool {
  every index, figure in @figures {
    100 * @visible_count(index)
      >= (100 - percent) * figure.pose.shape.pixel_count(@stage.size.width)
  }
}

// Whether each pose comes wholly after the one before, with at least `gap` columns between them.
pub spec fn Row.leaves_clear(self, gap: Int, order: Order) -> Bool {
  every at in 1..@figures.size {
    spec (previous, next) = (@figures[at - 1], @figures[at])
    layout.are_apart(
      previous.pose.shape,
      next.pose.shape,
      next.offset - previous.offset,
      order,
      gap,
    )
  }
}
