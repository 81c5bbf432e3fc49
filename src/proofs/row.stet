// The terms and lemmas that row.stet's helpers are proved with.
part of row

spec fn is_mirror(flipped: [u8], picture: [u8], size: FrameSize) -> Bool {
  flipped.size == picture.size
    and every y in 0..size.height { is_line_mirror(flipped, picture, size, y) }
}

spec fn is_line_mirror(flipped: [u8], picture: [u8], size: FrameSize, y: Int) -> Bool {
  every x in 0..size.width {
    every channel in 0..3 {
      size.level(flipped, x, y, channel) == size.level(picture, size.width - 1 - x, y, channel)
    }
  }
}

spec fn Row.is_stage_up_to(self, line: [u8], y: Int, end: Int) -> Bool {
  every x in 0..end {
    every channel in 0..3 { line.get(3 * x + channel) == @stage_level(x, y, channel) }
  }
}

// Whether `line` is `before` with the runs mixed in, `offset` pixels to the right.
spec fn is_pasted(
  line: [u8],
  before: [u8],
  runs: [Run],
  strip: Strip,
  offset: Int,
  opacity: Int,
) -> Bool {
  line.size == before.size and every at, level in line {
    level
      == if has_column(runs, at / 3 - offset) {
        mixed(strip.level(at / 3 - offset, at % 3), before[at], opacity)
      } else {
        Int(before[at])
      }
  }
}

proof fn same_turn(x: Int, next: Int, width: Int) {
  require width > 0, 0 <= next - x < width - x.floor_mod(width)
  claim next.floor_div(width) == x.floor_div(width)
  claim next.floor_mod(width) == x.floor_mod(width) + next - x
}

// Whether the first `count` poses and their counts are inside.
spec fn Extent.holds(self, spans: [Run], labels: [Label], places: [Place], count: Int) -> Bool {
  count <= min(spans.size, min(labels.size, places.size)) and every at in 0..count {
    @left <= spans[at].start + places[at].shift
      and spans[at].end + places[at].shift <= @right
      and @left <= places[at].center - labels[at].width / 2 <= @right - labels[at].width
  }
}

spec fn Figure.is_placed(self, pose: Pose, label: Label, place: Place, frame_offset: Int) -> Bool {
  @pose == pose
    and @offset == frame_offset + place.shift
    and @label == label
    and @label_center() == frame_offset + place.center
}

// What the layout counts as visible is what's visible on the row.
pub proof fn same_is_visible(row: Row, shapes: [Shape], places: [Place], index: Int) {
  require shapes.size == row.figures.size, places.size == shapes.size, 0 <= index < shapes.size
  require every at, figure in row.figures {
    figure.pose.shape == shapes[at] and figure.offset == row.frame_offset + places[at].shift
  }

  claim row.visible_count(index)
    == layout.visible_count(shapes, places, index, row.frame_size.width)

  (figure, width) = (row.figures[index], row.frame_size.width)
  prove every y in 0..row.frame_size.height {
    every x in 0..width {
      row.is_clear_from(index + 1, x + figure.offset, y)
        == not layout.is_hidden(shapes, places, index, x, y)
    }
  }

  prove every y in 0..row.frame_size.height {
    range_list(0, width).count(
      x => figure.pose.shape.has(x, y) and row.is_clear_from(index + 1, x + figure.offset, y)
    )
      == range_list(0, width)
        .count(x => shapes[index].has(x, y) and not layout.is_hidden(shapes, places, index, x, y))
  }
}

// The width that the first poses need doesn't depend on the later ones.
pub proof fn width_of_start(
  size: FrameSize,
  spans: [Run],
  labels: [Label],
  places: [Place],
  count: Int,
) {
  require 0 <= count <= places.size, spans.size == places.size, labels.size == places.size
  claim width_for(size, spans[..count], labels[..count], places[..count], count)
    == width_for(size, spans, labels, places, count)

  prove every fewer in 0..count + 1 {
    rightmost(size.width, spans[..count], labels[..count], places[..count], fewer)
      == rightmost(size.width, spans, labels, places, fewer)
  }
}
