// Measures a row of the sheet without making it, so that many ways to break a dance can be
// compared.
part proofs/measure

import ./clip { FrameSize }
import ./layout { Place }
import ./lettering { Label }
import ./png
import ./shape { Run }

// Below 16 pixels, a count can't be read.
pub fn label_height(frame_size: FrameSize) -> Size { max(frame_size.height / 12, 16) }

pub fn margin(frame_size: FrameSize) -> Size { label_height(frame_size) / 3 }

// A row has the frame's lines, and then paper with a margin above and below the counts.
pub fn full_height(frame_size: FrameSize) -> png.Side {
  frame_size.height + label_height(frame_size) + 2 * margin(frame_size)
}

// What's left of that height without the top `trim` lines of the frame.
pub fn trimmed_height(frame_size: FrameSize, trim: Size) -> Size {
  proved require trim < frame_size.height

  full_height(frame_size) - trim
}

pub spec fn counts_top(frame_size: FrameSize) -> Int { frame_size.height + margin(frame_size) }

pub fn label_left(label: Label, place: Place) -> Int { place.center - label.width / 2 }

// A row's columns from `left` up to, but not including, `right`, numbered as the frame's are.
pub data Extent { left: Int, right: Int }

// The first column of the frame, or of the first `count` poses and their counts.
spec fn leftmost(spans: [Run], labels: [Label], places: [Place], count: Int) -> Int {
  if not (0 < count <= min(spans.size, min(labels.size, places.size))) { return 0 }
  (span, label, place) = (spans[count - 1], labels[count - 1], places[count - 1])
  own = min(span.start + place.shift, place.center - label.width / 2)
  min(own, leftmost(spans, labels, places, count - 1))
}

// The column just past the last of theirs.
spec fn rightmost(width: Int, spans: [Run], labels: [Label], places: [Place], count: Int) -> Int {
  if not (0 < count <= min(spans.size, min(labels.size, places.size))) { return width }
  (span, label, place) = (spans[count - 1], labels[count - 1], places[count - 1])
  own = max(span.end + place.shift, place.center - label.width / 2 + label.width)
  max(own, rightmost(width, spans, labels, places, count - 1))
}

pub spec fn width_for(
  size: FrameSize,
  spans: [Run],
  labels: [Label],
  places: [Place],
  count: Int,
) -> Int {
  left = leftmost(spans, labels, places, count)
  right = rightmost(size.width, spans, labels, places, count)
  right - left + margin(size) * (Int(left < 0) + Int(right > size.width))
}

// Item n has room for the frame and the first n poses and counts, with a margin on any side where
// they go past the frame.
pub fn extents(
  frame_size: FrameSize,
  spans: [Run],
  labels: [Label],
  places: [Place],
) -> List<Extent> {
  proved require spans.size == places.size, labels.size == places.size
  proved require every span in spans { span.end <= frame_size.width }
  proved require every place in places {
    place.shift.abs() <= layout.max_shift and 0 <= place.center - place.shift < frame_size.width
  }

  claim never panics
  claim result.size == places.size + 1
  claim every extent in result {
    extent.left <= 0 and frame_size.width <= extent.right and extent.right - extent.left < 1 << 62
  }

  claim every count, extent in result {
    extent.right - extent.left == width_for(frame_size, spans, labels, places, count)
  }

  claim result[places.size].holds(spans, labels, places, places.size)

  var left = 0, right: Int = frame_size.width
  var extents: List<Extent> = [Extent { left, right }]
  for index, place in places {
    invariant -(1 << 60) < left <= 0 and frame_size.width <= right < 1 << 60
    invariant Extent { left, right }.holds(spans, labels, places, index)
    invariant left == leftmost(spans, labels, places, index)
      and right == rightmost(frame_size.width, spans, labels, places, index)

    span = spans[index]
    label_start = label_left(labels[index], place)
    left = min(left, min(span.start + place.shift, label_start))
    right = max(right, max(span.end + place.shift, label_start + labels[index].width))
    extents.push(Extent {
      left: if left < 0 { left - margin(frame_size) } else { left },
      right: if right > frame_size.width { right + margin(frame_size) } else { right },
    })
  }

  extents
}
