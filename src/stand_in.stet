// Keeps a stiller frame from losing the dancers. One that shows less of them has less that moves.
import ./clip { FrameSize }
import ./pose { Cutting }
import ./shape { Shape }

spec fn touches_column(shape: Shape, x: Int) -> Bool {
  any y in 0..shape.rows.size { shape.has(x, y) }
}

spec fn touches_line(shape: Shape, y: Int) -> Bool {
  any x: Size { shape.has(x, y) }
}

// Whether a pose may be pasted in place of `nearest`, the pose in its beat's nearest frame.
pub spec fn may_replace(shape: Shape, nearest: Shape, size: FrameSize) -> Bool {
  (width, height) = (size.width, size.height)
  if 3 * nearest.pixel_count(width) > width * height { return true }
  4 * shape.pixel_count(width) >= 3 * nearest.pixel_count(width)
    and (touches_column(nearest, 0) or not touches_column(shape, 0))
    and (touches_column(nearest, width - 1) or not touches_column(shape, width - 1))
    and (touches_line(nearest, 0) or not touches_line(shape, 0))
    and (touches_line(nearest, height - 1) or not touches_line(shape, height - 1))
}

// Whether a pose may replace the one in this frame, or else the frame has nobody.
pub spec fn keeps_dancers_of(
  shape: Shape,
  frame: [u8],
  background: [u8],
  size: FrameSize,
  cutting: Cutting,
) -> Bool {
  any nearest: Shape {
    pose.is_outline(nearest, frame, background, size, cutting)
      and (nearest.is_empty()
        or (nearest.fits(size.width, size.height) and may_replace(shape, nearest, size)))
  }
}
