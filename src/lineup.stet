// What's settled once for the whole dance. Any run of its beats can be laid out from this, as a row
// of its own.
import ./clip { FrameSize }
import ./layout { Place, Spreading }
import ./lettering { Label }
import ./pose { Pose }
import ./shape { Shape }
import ./sheet { Sheet, Stage }

// There's a shape and a label for each beat.
pub data Lineup {
  frame_size: FrameSize,
  shapes: List<Shape>,
  labels: List<Label>,
  spreading: Spreading,
}

// Spreads out the beats from `first` up to, but not including, `end`.
fn Lineup.places(self, first: Size, end: Size) -> List<Place> {
  layout.spread(@shapes[first..end], @frame_size.width, @spreading)
}

// Item n is the width of a row that has the first n of these beats. A pose's place doesn't depend
// on later ones, so one layout measures them all.
pub fn Lineup.widths(self, first: Size, end: Size) -> List<Int> {
  spans = @shapes[first..end].map(shape => shape.span())
  extents = sheet.extents(@frame_size, spans, @labels[first..end], @places(first, end))
  extents.map(extent => extent.right - extent.left)
}

// Makes a sheet for each row of `row_size` beats. The last may have fewer.
pub fn Lineup.sheets(self, stage: Stage, take poses: List<Pose>, row_size: Size) -> List<Sheet> {
  var sheets = List<Sheet>(), row = List<Pose>()
  for beat, pose in take poses {
    row.push(pose)
    if row.size == row_size or beat == @shapes.size - 1 {
      (first, end) = (beat + 1 - row.size, beat + 1)
      sheets.push(Sheet(stage, replace(edit row, []), @labels[first..end], @places(first, end)))
    }
  }

  sheets
}
