// The terms and lemmas that layout.stet's helpers are proved with.
part of layout

spec fn Layer.shows_enough(self, width: Int) -> Bool { @showing.pixel_count(width) >= @min_showing }

// Whether enough would still show with `cover` laid on top.
spec fn Layer.has_room(self, cover: Shape, shift: Int, width: Int) -> Bool {
  @showing.pixel_count(width) - @showing.count_under(cover, shift - @shift, width) >= @min_showing
}

spec fn Layer.has_room_from(self, cover: Shape, distance: Int, order: Order, width: Int) -> Bool {
  every shift: Int {
    if order.sign * shift >= distance { @has_room(cover, shift, width) }
  }
}

// Whether the layer and the next pose are in one size of frame, and the layer shows enough.
spec fn Layer.is_ready(self, cover: Shape, width: Int) -> Bool {
  cover.fits(width, cover.rows.size)
    and @showing.fits(width, cover.rows.size)
    and @shows_enough(width)
    and max(width, cover.rows.size) <= max_side
    and @shift.abs() <= max_shift
    and @min_showing >= 0
}

spec fn are_ready(layers: [Layer], cover: Shape, width: Int) -> Bool {
  every layer in layers { layer.is_ready(cover, width) }
}

// Whether this is `before` with `cover` laid on top.
spec fn Layer.remains_of(self, before: Layer, cover: Shape, shift: Int, width: Int) -> Bool {
  @shift == before.shift and @min_showing == before.min_showing and every y in 0..cover.rows.size {
    every x in 0..width {
      @showing.has(x, y) == (before.showing.has(x, y) and not cover.has(x - (shift - @shift), y))
    }
  }
}

// Whether this has just the pixels of pose `index` that the poses placed so far don't hide.
spec fn Layer.tracks(self, shapes: [Shape], places: [Place], index: Int, width: Int) -> Bool {
  0 <= index < places.size <= shapes.size
    and @shift == places[index].shift
    and every y in 0..shapes[index].rows.size {
      every x in 0..width {
        @showing.has(x, y)
          == (shapes[index].has(x, y) and not is_hidden(shapes, places, index, x, y))
      }
    }
}

proof fn covering_subtracts(before: Shape, after: Shape, cover: Shape, shift: Int, width: Int) {
  require after.rows.size == before.rows.size,
    every y in 0..before.rows.size {
      every x in 0..width {
        after.has(x, y) == (before.has(x, y) and not cover.has(x - shift, y))
      }
    }

  claim after.pixel_count(width)
    == before.pixel_count(width) - before.count_under(cover, shift, width)

  prove every y in 0..before.rows.size {
    range_list(0, width).count(x => before.has(x, y))
      == range_list(0, width).count(x => after.has(x, y))
        + range_list(0, width).count(x => before.has(x, y) and cover.has(x - shift, y))
  }
}

proof fn covering_tracks(
  before: Layer,
  after: Layer,
  shapes: [Shape],
  places: [Place],
  next: Place,
  index: Int,
  width: Int,
) {
  require before.tracks(shapes, places, index, width), places.size < shapes.size
  require shapes[index].rows.size == shapes[places.size].rows.size
  require after.remains_of(before, shapes[places.size], next.shift, width)
  claim after.tracks(shapes, places + [next], index, width)
}

proof fn tracking_counts(layer: Layer, shapes: [Shape], places: [Place], index: Int, width: Int) {
  require layer.tracks(shapes, places, index, width),
    layer.showing.rows.size == shapes[index].rows.size
  claim layer.showing.pixel_count(width) == visible_count(shapes, places, index, width)
}
