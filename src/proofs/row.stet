// The terms and lemmas that row.stet's helpers are proved with.
part of row

// Whether `line` is `before` with the runs mixed in, `offset` pixels to the right.
spec fn is_pasted(
  line: [u8],
  before: [u8],
  runs: [Run],
  strip: Strip,
  offset: Int,
  opacity: Int,
) -> Bool {
  line.size == before.size and every at, level in line {
    level
      == if has_column(runs, at / 3 - offset) {
        mixed(strip.level(at / 3 - offset, at % 3), before[at], opacity)
      } else {
        Int(before[at])
      }
  }
}

spec fn Figure.is_placed(self, pose: Pose, label: Label, place: Place, frame_offset: Int) -> Bool {
  @pose == pose
    and @offset == frame_offset + place.shift
    and @label == label
    and @label_center() == frame_offset + place.center
}

// What the layout counts as visible is what's visible on the row.
pub proof fn same_is_visible(row: Row, shapes: [Shape], places: [Place], index: Int) {
  require shapes.size == row.figures.size, places.size == shapes.size, 0 <= index < shapes.size
  require every at, figure in row.figures {
    figure.pose.shape == shapes[at] and figure.offset == row.frame_offset + places[at].shift
  }

  claim row.visible_count(index)
    == layout.visible_count(shapes, places, index, row.stage.size.width)

  (figure, width) = (row.figures[index], row.stage.size.width)
  prove every y in 0..row.stage.size.height {
    every x in 0..width {
      row.is_clear_from(index + 1, x + figure.offset, y)
        == not layout.is_hidden(shapes, places, index, x, y)
    }
  }

  prove every y in 0..row.stage.size.height {
    range_list(0, width).count(
      x => figure.pose.shape.has(x, y) and row.is_clear_from(index + 1, x + figure.offset, y)
    )
      == range_list(0, width)
        .count(x => shapes[index].has(x, y) and not layout.is_hidden(shapes, places, index, x, y))
  }
}
