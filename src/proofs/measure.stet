// The terms and lemmas that measure.stet is proved with.
part of measure

// Whether the first `count` poses and their counts are inside.
spec fn Extent.holds(self, spans: [Run], labels: [Label], places: [Place], count: Int) -> Bool {
  count <= min(spans.size, min(labels.size, places.size)) and every at in 0..count {
    @left <= spans[at].start + places[at].shift
      and spans[at].end + places[at].shift <= @right
      and @left <= places[at].center - labels[at].width / 2 <= @right - labels[at].width
  }
}

// The width that the first poses need doesn't depend on the later ones.
pub proof fn width_of_start(
  size: FrameSize,
  spans: [Run],
  labels: [Label],
  places: [Place],
  count: Int,
) {
  require 0 <= count <= places.size, spans.size == places.size, labels.size == places.size
  claim width_for(size, spans[..count], labels[..count], places[..count], count)
    == width_for(size, spans, labels, places, count)

  prove every fewer in 0..count + 1 {
    rightmost(size.width, spans[..count], labels[..count], places[..count], fewer)
      == rightmost(size.width, spans, labels, places, fewer)
  }
}
