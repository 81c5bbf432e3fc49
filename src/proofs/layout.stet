// The terms and lemmas that layout.stet's helpers are proved with.
part of layout

spec fn Layer.shows_enough(self, width: Int) -> Bool { @showing.pixel_count(width) >= @min_showing }

// Whether enough would still show with `cover` laid on top.
spec fn Layer.has_room(self, cover: Cover, shift: Int) -> Bool {
  hidden = @showing.count_under(cover.shape, shift - @shift, cover.frame_width)
  @showing.pixel_count(cover.frame_width) - hidden >= @min_showing
}

spec fn Layer.has_room_from(self, cover: Cover, distance: Int, order: Order) -> Bool {
  every shift: Int {
    if order.sign * shift >= distance { @has_room(cover, shift) }
  }
}

// Whether the shape is in these columns, and they're in the frame.
spec fn lies_in(shape: Shape, span: Run, width: Int) -> Bool {
  shape.is_between(span.start, span.end) and span.end <= width
}

// Whether the layer and the next pose are in one size of frame, and the layer shows enough.
spec fn Layer.is_ready(self, cover: Cover) -> Bool {
  @showing.fits(cover.frame_width, cover.shape.lines.size)
    and lies_in(@showing, @span, cover.frame_width)
    and @shows_enough(cover.frame_width)
    and @shift.abs() <= max_shift
    and @min_showing >= 0
}

spec fn are_ready(layers: [Layer], cover: Cover) -> Bool {
  every layer in layers { layer.is_ready(cover) }
}

// Whether this is `before` with `cover` laid on top.
spec fn Layer.remains_of(self, before: Layer, cover: Shape, shift: Int, width: Int) -> Bool {
  @shift == before.shift and @min_showing == before.min_showing and every y in 0..cover.lines.size {
    every x in 0..width {
      @showing.has(x, y) == (before.showing.has(x, y) and not cover.has(x - (shift - @shift), y))
    }
  }
}

// Whether this has just the pixels of pose `index` that the poses placed so far don't hide.
spec fn Layer.tracks(self, shapes: [Shape], places: [Place], index: Int, width: Int) -> Bool {
  0 <= index < places.size <= shapes.size
    and @shift == places[index].shift
    and every y in 0..shapes[index].lines.size {
      every x in 0..width {
        @showing.has(x, y)
          == (shapes[index].has(x, y) and not is_hidden(shapes, places, index, x, y))
      }
    }
}

proof fn covering_subtracts(before: Shape, after: Shape, cover: Shape, shift: Int, width: Int) {
  require after.lines.size == before.lines.size,
    every y in 0..before.lines.size {
      every x in 0..width {
        after.has(x, y) == (before.has(x, y) and not cover.has(x - shift, y))
      }
    }

  claim after.pixel_count(width)
    == before.pixel_count(width) - before.count_under(cover, shift, width)

  prove every y in 0..before.lines.size {
    range_list(0, width).count(x => before.has(x, y))
      == range_list(0, width).count(x => after.has(x, y))
        + range_list(0, width).count(x => before.has(x, y) and cover.has(x - shift, y))
  }
}

proof fn covering_tracks(
  before: Layer,
  after: Layer,
  shapes: [Shape],
  places: [Place],
  next: Place,
  index: Int,
  width: Int,
) {
  require before.tracks(shapes, places, index, width), places.size < shapes.size
  require shapes[index].lines.size == shapes[places.size].lines.size
  require after.remains_of(before, shapes[places.size], next.shift, width)
  claim after.tracks(shapes, places + [next], index, width)
}

proof fn tracking_counts(layer: Layer, shapes: [Shape], places: [Place], index: Int, width: Int) {
  require layer.tracks(shapes, places, index, width),
    layer.showing.lines.size == shapes[index].lines.size
  claim layer.showing.pixel_count(width) == visible_count(shapes, places, index, width)
}

// Whether every layer has room from this shift on, and no nearer shift would do as well.
spec fn is_first_clear(
  layers: [Layer],
  cover: Cover,
  order: Order,
  min_distance: Int,
  shift: Int,
) -> Bool {
  order.sign * shift >= min_distance
    and every layer in layers { layer.has_room_from(cover, order.sign * shift, order) }
    and (order.sign * shift == min_distance
      or any layer in layers { not layer.has_room(cover, shift - order.sign) })
}

proof fn layer_counts_what_shows(
  layer: Layer,
  shapes: [Shape],
  turn: Turn,
  index: Int,
  shift: Int,
) {
  require layer.tracks(shapes, turn.places, index, turn.width),
    turn.earlier == shapes[..turn.places.size]
  require layer.showing.lines.size == shapes[index].lines.size
  claim turn.left_showing(index, shift)
    == layer.showing.pixel_count(turn.width)
      - layer.showing.count_under(turn.shape, shift - layer.shift, turn.width)

  prove every y in 0..layer.showing.lines.size {
    every x in 0..turn.width {
      is_hidden(turn.earlier, turn.places, index, x, y)
        == is_hidden(shapes, turn.places, index, x, y)
    }
  }

  prove every y in 0..layer.showing.lines.size {
    range_list(0, turn.width).count(x => layer.showing.has(x, y))
      == range_list(0, turn.width).count(
        x => turn.earlier[index].has(x, y)
          and not is_hidden(turn.earlier, turn.places, index, x, y)
          and not turn.shape.has(x + turn.places[index].shift - shift, y)
      )
        + range_list(0, turn.width)
          .count(x => layer.showing.has(x, y) and turn.shape.has(x - (shift - layer.shift), y))
  }
}

proof fn clear_shift_is_least(
  turn: Turn,
  shapes: [Shape],
  layers: [Layer],
  cover: Cover,
  min_distance: Int,
  shift: Int,
  spreading: Spreading,
) {
  require cover.shape == turn.shape, cover.frame_width == turn.width
  require layers.size == turn.places.size,
    layers.size <= shapes.size,
    turn.earlier == shapes[..layers.size]
  require every index, layer in layers {
    layer.tracks(shapes, turn.places, index, turn.width)
      and layer.showing.lines.size == shapes[index].lines.size
      and layer.min_showing
        == ((100 - spreading.max_hidden) * shapes[index].pixel_count(turn.width)).ceil_div(100)
  }

  require every any_shift: Int {
    turn.comes_after(any_shift, spreading) == (spreading.order.sign * any_shift >= min_distance)
  }

  require shift.abs() <= 2 * max_shift,
    is_first_clear(layers, cover, spreading.order, min_distance, shift)
  claim turn.is_least(shift, spreading)

  prove every any_shift: Int {
    every index, layer in layers {
      layer.has_room(cover, any_shift)
        == (100 * turn.left_showing(index, any_shift)
          >= (100 - spreading.max_hidden) * turn.earlier[index].pixel_count(turn.width))
    }
  } by {
    layer_counts_what_shows(layer, shapes, turn, index, any_shift)
  }
}

proof fn one_more_is_spread(
  shapes: [Shape],
  places: [Place],
  next: Place,
  width: Int,
  spreading: Spreading,
) {
  spec at = places.size

  require at < shapes.size, is_spread(shapes[..at], places, width, spreading)
  require shapes[at].is_small(),
    not shapes[at].is_empty(),
    next.center == shapes[at].center() + next.shift
  require Turn {
    earlier: shapes[..at],
    places,
    shape: shapes[at],
    center: next.center - next.shift,
    width,
  }.is_least(next.shift, spreading)

  claim is_spread(shapes[..at + 1], places + [next], width, spreading)
}

proof fn spreads_are_equal(
  shapes: [Shape],
  places: [Place],
  others: [Place],
  width: Int,
  spreading: Spreading,
) {
  require is_spread(shapes, places, width, spreading), is_spread(shapes, others, width, spreading)
  decreases shapes.size
  claim places == others

  if shapes.size == 0 { return }
  last = shapes.size - 1
  spreads_are_equal(shapes[..last], places[..last], others[..last], width, spreading)
}
