// What's settled once for the whole dance. Any run of its beats can be laid out from this, as a row
// of its own.
part proofs/lineup

import ./clip { FrameSize }
import ./layout { Place, Spreading }
import ./lettering { Label }
import ./measure
import ./pose { Pose }
import ./shape { Run, Shape }
import ./row { Row, same_is_visible }
import ./stage { Stage }

// There's a shape, a span and a label for each beat.
pub type Lineup {
  pub readonly frame_size: FrameSize,
  pub readonly shapes: List<Shape>,
  spans: List<Run>,
  pub readonly labels: List<Label>,
  pub readonly spreading: Spreading,
  pub readonly trim: Size,  // It makes every row shorter, and plays no part in laying one out.
}
  claim are_poses(@shapes, @frame_size)
  claim @spans.size == @shapes.size and every at, span in @spans { span == @shapes[at].span() }
  claim @labels.size == @shapes.size and have_room(@labels, @frame_size, @spreading)
  claim @trim < @frame_size.height

spec fn are_poses(shapes: [Shape], frame_size: FrameSize) -> Bool {
  1 <= shapes.size <= layout.max_poses and every shape in shapes {
    shape.fits(frame_size.width, frame_size.height) and not shape.is_empty()
  }
}

// Whether these counts fit on the paper beneath the stage, without running into each other.
spec fn have_room(labels: [Label], frame_size: FrameSize, spreading: Spreading) -> Bool {
  measure.label_height(frame_size) <= spreading.count_spacing <= layout.max_spacing
    and every label in labels {
      label.width <= spreading.count_spacing
        and label.height <= measure.label_height(frame_size)
        and label.ink.size == label.width * label.height
    }
}

pub fn Lineup.new(
  frame_size: FrameSize,
  take shapes: List<Shape>,
  take labels: List<Label>,
  spreading: Spreading,
  trim: Size,
) -> Lineup {
  proved require are_poses(shapes, frame_size), trim < frame_size.height
  proved require labels.size == shapes.size, have_room(labels, frame_size, spreading)
  claim result.frame_size == frame_size
    and result.shapes == shapes
    and result.labels == labels
    and result.spreading == spreading
    and result.trim == trim

  Lineup { frame_size, spans: shapes.map(shape => shape.span()), shapes, labels, spreading, trim }
}

// Whether the rules give these places to the beats from `first` up to, but not including, `end`, in
// a row of their own, and it's this wide.
spec fn Lineup.is_layout(self, first: Int, end: Int, places: [Place], width: Int) -> Bool {
  0 <= first <= end <= @shapes.size
    and layout.is_spread(@shapes[first..end], places, @frame_size.width, @spreading)
    and width == measure.width_for(
      @frame_size,
      @spans[first..end],
      @labels[first..end],
      places,
      end - first,
    )
}

pub spec fn Lineup.is_width(self, first: Int, end: Int, width: Int) -> Bool {
  opaque

  any places: List<Place> { @is_layout(first, end, places, width) }
}

pub spec fn Lineup.is_only_width(self, first: Int, end: Int, width: Int) -> Bool {
  @is_width(first, end, width) and every other: Int {
    if @is_width(first, end, other) { other == width }
  }
}

// Whether the row is laid out as those beats would be alone.
pub spec fn Lineup.is_row(self, first: Int, end: Int, row: Row) -> Bool {
  row.figures.size == end - first and any places: List<Place> {
    @is_layout(first, end, places, row.width)
      and every at, figure in row.figures { figure.offset == row.frame_offset + places[at].shift }
  }
}

// Whether each row has the next `row_size` beats, or all that are left.
pub spec fn Lineup.are_rows(self, rows: [Row], row_size: Int) -> Bool {
  every index, row in rows {
    @is_row(index * row_size, min((index + 1) * row_size, @shapes.size), row)
  }
}

// Item n is the width of a row that has the first n of these beats. A pose's place doesn't depend
// on later ones, so one layout measures them all.
pub fn Lineup.widths(self, first: Size, end: Size) -> List<Int> {
  require first <= end <= @shapes.size
  claim never panics
  claim result.size == end - first + 1
  claim every count, width in result { @is_only_width(first, first + count, width) }

  places = layout.spread(@shapes[first..end], @frame_size.width, @spreading)
  extents = measure.extents(@frame_size, @spans[first..end], @labels[first..end], places)
  prove every count, extent in extents {
    @is_only_width(first, first + count, extent.right - extent.left)
  } by {
    start_has_its_width(self, first, end, places, count, extent.right - extent.left)
  }

  extents.map(extent => extent.right - extent.left)
}

// Whether the row's poses are in order, hide little enough of each other, and keep any gap.
pub spec fn follows(row: Row, spreading: Spreading) -> Bool {
  row.reads(spreading.order)
    and row.hides_at_most(spreading.max_hidden)
    and if spreading.gap is some(gap) { row.leaves_clear(gap, spreading.order) } else { true }
}

// Whether these are the poses of the beats from `first` on, on this size of frame.
spec fn Lineup.has_poses(self, poses: [Pose], first: Int) -> Bool {
  0 <= first <= @shapes.size - poses.size
    and every at, pose in poses { pose.shape == @shapes[first + at] and pose.fits(@frame_size) }
}

// Breaks the dance into rows of `row_size` beats. The last may have fewer.
pub fn Lineup.rows(self, stage: Stage, take poses: List<Pose>, row_size: Size) -> List<Row> {
  proved require stage.size == @frame_size, poses.size == @shapes.size, @has_poses(poses, 0)
  proved require row_size >= 1
  claim never panics
  claim if succeeds {
    not result.is_empty()
      and every row in result { row.stage == stage and follows(row, @spreading) }
  }

  claim if succeeds {
    result.size == poses.size.ceil_div(row_size) and @are_rows(result, row_size)
  }

  claim if succeeds {
    spec figures = result.flat_map(row => row.figures)
    figures.size == poses.size
      and every beat, figure in figures { figure.is_of(poses[beat], @labels[beat]) }
  }

  var rows = List<Row>(), waiting = List<Pose>()
  for beat, pose in take poses {
    invariant waiting.size < row_size
      and waiting.size <= beat
      and waiting == (old poses)[beat - waiting.size..beat]
    invariant beat - waiting.size == min(rows.size * row_size, @shapes.size)
      and (rows.size - 1) * row_size < @shapes.size
    invariant rows.flat_map(row => row.figures).size == beat - waiting.size

    // The rows so far are the dance's first, and `waiting` has the poses that came after them.
    invariant @are_rows(rows, row_size)

    waiting.push(pose)
    if waiting.size == row_size or beat == @shapes.size - 1 {
      first = beat + 1 - waiting.size
      rows.push(@row(stage, replace(edit waiting, []), first))
    }
  }

  rows
}

// Makes one row, whose poses are those of the beats from `first` on.
fn Lineup.row(self, stage: Stage, take poses: List<Pose>, first: Size) -> Row {
  proved require stage.size == @frame_size, @has_poses(poses, first)
  claim never panics
  claim if succeeds { result.stage == stage and follows(result, @spreading) }
  claim if succeeds { @is_row(first, first + poses.size, result) }
  claim if succeeds {
    result.figures.size == poses.size
      and every at, figure in result.figures { figure.is_of(poses[at], @labels[first + at]) }
  }

  end = first + poses.size
  places = layout.spread(@shapes[first..end], @frame_size.width, @spreading)
  prove @spans[first..end] == poses.map(pose => pose.shape.span())
  row = Row(stage, poses, @labels[first..end], places)
  prove every index in 0..places.size {
    row.visible_count(index)
      == layout.visible_count(@shapes[first..end], places, index, @frame_size.width)
  } by {
    same_is_visible(row, @shapes[first..end], places, index)
  }

  row
}
