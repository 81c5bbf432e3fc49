// Keeps a stiller frame from losing the dancers. One that shows less of them has less that moves.
import ./clip { FrameSize }
import ./pose { Cutting, Pose }
import ./shape { Shape }

spec fn touches_column(shape: Shape, x: Int) -> Bool {
  any y in 0..shape.lines.size { shape.has(x, y) }
}

spec fn touches_line(shape: Shape, y: Int) -> Bool {
  any x: Size { shape.has(x, y) }
}

// Whether a pose may be pasted in place of `nearest`, the pose in its beat's nearest frame.
pub spec fn may_replace(shape: Shape, nearest: Shape, size: FrameSize) -> Bool {
  (width, height) = (size.width, size.height)
  if 3 * nearest.pixel_count(width) > width * height { return true }
  4 * shape.pixel_count(width) >= 3 * nearest.pixel_count(width)
    and (touches_column(nearest, 0) or not touches_column(shape, 0))
    and (touches_column(nearest, width - 1) or not touches_column(shape, width - 1))
    and (touches_line(nearest, 0) or not touches_line(shape, 0))
    and (touches_line(nearest, height - 1) or not touches_line(shape, height - 1))
}

// Whether a pose may replace the one in this frame, or else the frame has nobody.
pub spec fn keeps_dancers_of(
  shape: Shape,
  frame: [u8],
  background: [u8],
  size: FrameSize,
  cutting: Cutting,
) -> Bool {
  any nearest: Shape {
    pose.is_outline(nearest, frame, background, size, cutting)
      and (nearest.is_empty()
        or (nearest.fits(size.width, size.height) and may_replace(shape, nearest, size)))
  }
}

// Whether a pose from another frame may stand in for the one in the beat's nearest frame.
pub fn is_allowed(rival: Pose, on_the_beat: Pose?, size: FrameSize) -> Bool {
  proved require rival.fits(size), if on_the_beat is some(nearest) { nearest.fits(size) }
  claim result
    == (on_the_beat is not some(nearest) or may_replace(rival.shape, nearest.shape, size))

  nearest = on_the_beat?.shape else return true  // There's nobody to lose.

  // So large a pose is probably a flash, and says nothing of where the dancers are.
  if pose.is_large(nearest.area(), size) { return true }
  (own, allowed) = (edges_touched(rival.shape, size), edges_touched(nearest, size))
  4 * rival.shape.area() >= 3 * nearest.area()
    and (allowed.left or not own.left)
    and (allowed.right or not own.right)
    and (allowed.top or not own.top)
    and (allowed.bottom or not own.bottom)
}

data Edges { left: Bool, right: Bool, top: Bool, bottom: Bool }

fn edges_touched(shape: Shape, size: FrameSize) -> Edges {
  proved require shape.fits(size.width, size.height), not shape.is_empty()
  claim result.left == touches_column(shape, 0)
  claim result.right == touches_column(shape, size.width - 1)
  claim result.top == touches_line(shape, 0)
  claim result.bottom == touches_line(shape, size.height - 1)

  span = shape.span()
  Edges {
    left: span.start == 0,
    right: span.end == size.width,
    top: not shape.lines[0].is_empty(),
    bottom: not shape.lines[size.height - 1].is_empty(),
  }
}
