// Makes up dances whose poses are already cut out.
import ./clip { FrameSize }
import ./layout { Spreading }
import ./lettering
import ./lineup { Lineup }
import ./pose { Pose, Strip }
import ./shape { Shape }
import ./row { Row }
import ./stage { Stage }

// Each pose has a one-digit count.
pub fn lineup_of(
  shapes: [Shape],
  frame_width: clip.Side,
  spreading: Spreading,
  trim: Size = 0,
) -> Lineup {
  frame_size = FrameSize { width: frame_width, height: shapes[0].lines.size }
  labels = List.filled(shapes.size, lettering.draw("1", 16))
  Lineup(frame_size, shapes, labels, spreading, trim)
}

// Makes the rows of black poses on a black stage.
pub fn rows_of(lineup: Lineup, row_size: Size) -> List<Row> {
  size = lineup.frame_size
  strips = List.filled(size.height, Strip { left: 0, bytes: List.filled(size.line_bytes(), u8(0)) })
  poses = lineup.shapes.map(shape => Pose { shape, strips })
  lineup.rows(Stage(List.filled(size.bytes(), u8(0)), size), poses, row_size)
}
