// The lemmas that lineup.stet is proved with.
part of lineup

// What the first `count` beats need in a longer row is what they need alone.
proof fn start_has_its_width(
  lineup: Lineup,
  first: Int,
  end: Int,
  places: [Place],
  count: Int,
  width: Int,
) {
  require 0 <= first, 0 <= count, first + count <= end <= lineup.shapes.size

  spec (shapes, spans, labels) =
    (lineup.shapes[first..end], lineup.spans[first..end], lineup.labels[first..end])

  require layout.is_spread(shapes, places, lineup.frame_size.width, lineup.spreading)
  require width == measure.width_for(lineup.frame_size, spans, labels, places, count)

  claim lineup.is_only_width(first, first + count, width)

  measure.width_of_start(lineup.frame_size, spans, labels, places, count)
  prove every others: List<Place>, other: Int {
    if lineup.is_layout(first, first + count, others, other) { other == width }
  } by {
    layout.only_one_spread(shapes, places, count, others, lineup.frame_size.width, lineup.spreading)
  }
}
