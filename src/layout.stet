// Decides how far sideways each pose moves. Nothing here can move one up or down.
//
// A shift is how far right a pose moves from where it was danced. A distance is that same move,
// measured the way that the counts read, so it's `order.sign * shift`.
part proofs/layout

import ./clip { max_side }
import ./shape { Run, Shape, Shifts }

// These are far beyond what a command line can hold, and keep the shifts from overflowing.
pub const max_poses = 1_000_000
pub const max_spacing = 1_000_000_000_000
const max_step = max_spacing + max_side
pub const max_shift = max_poses * max_step

// The way that the counts read, which is also the only way that a pose is shifted.
pub table Order | sign: Int {
  left_to_right | 1
  right_to_left | -1
}

// It stops short of 100, so that some of every pose shows.
pub type Percent = Int where 0 <= it <= 99

pub type Gap = Int where 0 <= it <= 10_000

pub data Spreading {
  order: Order,
  max_hidden: Percent,  // of each pose, by all the later ones together
  count_spacing: Size,  // the least distance from one pose's center to the next
  gap: Gap? = none,     // the fewest clear columns between neighbors. With none, they may overlap.
}

// `center` is the column of the pose's center after its shift. It may be outside the frame.
pub data Place { shift: Int, center: Int }

// Follows the dancers if they traveled left. Swaying on the spot doesn't count as traveling.
pub fn order_of_travel(first: Shape, last: Shape, frame_width: Size) -> Order {
  proved require first.is_small(), last.is_small()

  if first.center() - last.center() > frame_width / 20 { :right_to_left } else { :left_to_right }
}

// A pose that's been placed. `showing` is the part that isn't hidden yet, and `span` is the whole
// pose's columns, both before the shift.
type Layer { shift: Int, showing: Shape, span: Run, min_showing: Int }

// The pose that's being laid over the layers. `span` is its columns before it's shifted.
type Cover { shape: read Shape, span: Run, frame_width: Size }
  claim @shape.fits(@frame_width, @shape.lines.size) and lies_in(@shape, @span, @frame_width)
  claim max(@frame_width, @shape.lines.size) <= max_side

// Whether any later pose lies over pixel (x, y) of pose `index`.
pub spec fn is_hidden(shapes: [Shape], places: [Place], index: Int, x: Int, y: Int) -> Bool {
  0 <= index < places.size <= shapes.size and any later in index + 1..places.size {
    shapes[later].has(x + places[index].shift - places[later].shift, y)
  }
}

// Counts the pixels of pose `index` that no later one lies over.
pub spec fn visible_count(shapes: [Shape], places: [Place], index: Int, width: Int) -> Int {
  shape = shapes.get(index) else return 0
  range_list(0, shape.lines.size).sum(y => {
    range_list(0, width).count(x => shape.has(x, y) and not is_hidden(shapes, places, index, x, y))
  })
}

// Whether every pixel of `next` comes after every pixel of `previous`, with at least `gap` columns
// between them, once it's moved `shift` pixels to the right.
pub spec fn are_apart(previous: Shape, next: Shape, shift: Int, order: Order, gap: Int) -> Bool {
  every x: Size, y: Size, next_x: Size, next_y: Size {
    if previous.has(x, y) and next.has(next_x, next_y) { order.sign * (next_x + shift - x) > gap }
  }
}

// A pose that's about to be laid over the earlier ones, which have their places. `center` is its
// center before it's shifted.
spec data Turn { earlier: [Shape], places: [Place], shape: Shape, center: Int, width: Int }

// Counts the pixels of earlier pose `index` that would still show.
spec fn Turn.left_showing(self, index: Int, shift: Int) -> Int {
  under = @earlier.get(index) else return 0
  place = @places.get(index) else return 0
  range_list(0, under.lines.size).sum(y => {
    range_list(0, @width).count(x => {
      under.has(x, y)
        and not is_hidden(@earlier, @places, index, x, y)
        and not @shape.has(x + place.shift - shift, y)
    })
  })
}

// Whether the pose would move only the way that the counts read, and far enough past the one
// before.
spec fn Turn.comes_after(self, shift: Int, spreading: Spreading) -> Bool {
  order = spreading.order
  if order.sign * shift < 0 { return false }
  previous = @earlier.last() else return true
  place = @places.last() else return true
  if order.sign * (@center + shift - place.center) < spreading.count_spacing { return false }
  gap = spreading.gap else return true
  are_apart(previous, @shape, shift - place.shift, order, gap)
}

spec fn Turn.allows(self, shift: Int, spreading: Spreading) -> Bool {
  @comes_after(shift, spreading) and every index, under in @earlier {
    100 * @left_showing(index, shift) >= (100 - spreading.max_hidden) * under.pixel_count(@width)
  }
}

// Whether the rules allow this shift and every farther one, but not one that's a column less.
spec fn Turn.is_least(self, shift: Int, spreading: Spreading) -> Bool {
  opaque

  sign = spreading.order.sign
  not @allows(shift - sign, spreading) and every farther: Int {
    if sign * farther >= sign * shift { @allows(farther, spreading) }
  }
}

spec fn turn_at(at: Int, shapes: [Shape], places: [Place], width: Int) -> Turn {
  require 0 <= at < places.size, at < shapes.size

  center = places[at].center - places[at].shift
  Turn { earlier: shapes[..at], places: places[..at], shape: shapes[at], center, width }
}

// Whether each pose in turn has the least shift that the rules allow.
pub spec fn is_spread(shapes: [Shape], places: [Place], width: Int, spreading: Spreading) -> Bool {
  places.size == shapes.size and every at, place in places {
    shapes[at].is_small()
      and not shapes[at].is_empty()
      and place.center == shapes[at].center() + place.shift
      and turn_at(at, shapes, places, width).is_least(place.shift, spreading)
  }
}

// The rules leave no choice, and a pose's place doesn't depend on any later pose.
pub proof fn only_one_spread(
  shapes: [Shape],
  places: [Place],
  count: Int,
  others: [Place],
  width: Int,
  spreading: Spreading,
) {
  require 0 <= count <= shapes.size, is_spread(shapes, places, width, spreading)
  claim is_spread(shapes[..count], others, width, spreading) == (others == places[..count])

  if is_spread(shapes[..count], others, width, spreading) {
    spreads_are_equal(shapes[..count], places[..count], others, width, spreading)
  }
}

// Shifts each pose as little as it can, so that it comes far enough after the one before, and hides
// too much of no earlier one.
pub fn spread(shapes: [Shape], frame_width: Size, spreading: Spreading) -> List<Place> {
  proved require every shape in shapes { shape.fits(frame_width, shapes[0].lines.size) }
  proved require every shape in shapes { shape.is_small() and not shape.is_empty() }
  proved require frame_width <= max_side,
    shapes.size <= max_poses,
    spreading.count_spacing <= max_spacing
  claim never panics
  claim every place in result { place.shift.abs() <= max_shift }

  claim is_spread(shapes, result, frame_width, spreading)

  // Every pose gets one place, and the first stays where it was danced.
  claim result.size == shapes.size
  claim if result.size > 0 { result[0].shift == 0 }

  // Their centers are in order across the page, with room for the counts.
  claim every at, place in result { place.center == shapes[at].center() + place.shift }
  claim every later, place in result {
    every at in 0..later {
      spreading.order.sign * (place.center - result[at].center) >= spreading.count_spacing
    }
  }

  // Neighbors keep the gap, if there is one.
  claim if spreading.gap is some(gap) {
    every at in 1..result.size {
      are_apart(
        shapes[at - 1],
        shapes[at],
        result[at].shift - result[at - 1].shift,
        spreading.order,
        gap,
      )
    }
  }

  // No pose is hidden by more than its share.
  claim every index, shape in shapes {
    100 * visible_count(shapes, result, index, frame_width)
      >= (100 - spreading.max_hidden) * shape.pixel_count(frame_width)
  }

  sign = spreading.order.sign
  var places = List<Place>(), layers = List<Layer>()
  for at, shape in shapes {
    invariant places.size == at and layers.size == at
    invariant every place in places {
      place.shift.abs() <= at * max_step and 0 <= place.center - place.shift < max_side
    }

    invariant every layer in layers {
      layer.shift.abs() <= at * max_step and layer.min_showing >= 0
    }

    invariant every layer in layers { layer.showing.fits(frame_width, shapes[0].lines.size) }
    invariant every layer in layers { lies_in(layer.showing, layer.span, frame_width) }
    invariant every layer in layers { layer.shows_enough(frame_width) }
    invariant every index, layer in layers { layer.tracks(shapes, places, index, frame_width) }
    invariant every index, layer in layers {
      layer.min_showing
        == ((100 - spreading.max_hidden) * shapes[index].pixel_count(frame_width)).ceil_div(100)
    }

    // The poses so far are placed just as they would be if the dance ended here.
    invariant is_spread(shapes[..at], places, frame_width, spreading)

    (center, span) = (shape.center(), shape.span())
    var distance = 0
    if places.last() is some(previous) {
      distance = max(sign * (previous.center - center) + spreading.count_spacing, 0)
      if spreading.gap is some(gap) {
        clear = clear_columns(shapes[at - 1], previous.shift, shape, spreading.order)
        distance = max(distance, gap - clear)
      }
    }

    spec turn = Turn { earlier: shapes[..at], places, shape, center, width: frame_width }
    prove every any_shift: Int {
      turn.comes_after(any_shift, spreading) == (sign * any_shift >= distance)
    }

    cover = Cover { shape, span, frame_width }
    shift = clear_shift(layers, cover, spreading.order, distance)
    proof clear_shift_is_least(turn, shapes, layers, cover, distance, shift, spreading)
    spec before = layers
    cover_all(edit layers, cover, shift)
    place = Place { shift, center: center + shift }
    prove every index, layer in layers {
      layer.tracks(shapes, places + [place], index, frame_width)
    } by {
      covering_tracks(before[index], layer, shapes, places, place, index, frame_width)
    }

    proof one_more_is_spread(shapes, places, place, frame_width, spreading)
    min_showing = (shape.area() * (100 - spreading.max_hidden)).ceil_div(100)
    layers.push(Layer { shift, showing: shape, span, min_showing })
    places.push(place)
  }

  prove every index, layer in layers {
    layer.showing.pixel_count(frame_width) == visible_count(shapes, places, index, frame_width)
  } by {
    tracking_counts(layer, shapes, places, index, frame_width)
  }

  places
}

// Counts the columns between a shifted pose and the next, which hasn't been shifted yet. That's
// negative if the next one doesn't come wholly after it.
fn clear_columns(previous: Shape, shift: Int, next: Shape, order: Order) -> Int {
  proved require previous.is_small(), next.is_small(), not previous.is_empty(), not next.is_empty()
  proved require shift.abs() <= max_shift
  claim never panics
  claim (result + order.sign * shift).abs() <= max_side
  claim every next_shift: Int, gap: Int {
    are_apart(previous, next, next_shift - shift, order, gap)
      == (result + order.sign * next_shift >= gap)
  }

  match order {
    :left_to_right => next.span().start - (previous.span().end + shift)
    :right_to_left => previous.span().start + shift - next.span().end
  }
}

// Returns the least shift, of at least `min_distance`, from which on `cover` crowds no layer.
fn clear_shift(layers: [Layer], cover: Cover, order: Order, min_distance: Int) -> Int {
  proved require are_ready(layers, cover)
  proved require 0 <= min_distance <= max_shift
  claim never panics
  claim order.sign * result >= min_distance
  claim order.sign * result == min_distance
    or any layer in layers { (result - layer.shift).abs() <= cover.frame_width + 1 }
  claim if layers.is_empty() { result == order.sign * min_distance }
  claim every layer in layers { layer.has_room(cover, result) }
  claim is_first_clear(layers, cover, order, min_distance, result)

  // The latest layer usually pushes the farthest, which puts most of the others out of reach.
  var distance = min_distance
  for at, layer in reverse layers {
    invariant every done in at..layers.size { layers[done].has_room_from(cover, distance, order) }

    distance = layer.clear_distance(cover, order, distance)
  }

  order.sign * distance
}

// With the default overlap, a pose seldom slides more columns than this onto the one before.
const first_depth = 32

// Returns the least distance, of at least `min_distance`, from which on `cover` doesn't hide too
// much of this layer. A smaller one that happens to fit is no good, as it would put one line of
// dancers in the gaps of another.
//
// Counting the overlap at every distance would pair each run with all the others in its line, which
// is slow for stripes. So this starts where the two just touch, and goes twice as deep each time.
fn Layer.clear_distance(self, cover: Cover, order: Order, min_distance: Int) -> Int {
  proved require @is_ready(cover)
  proved require 0 <= min_distance <= 2 * max_shift
  claim never panics
  claim result >= min_distance and @has_room_from(cover, result, order)
  claim result == min_distance or not @has_room(cover, order.sign * (result - 1))
  claim result == min_distance or (order.sign * result - @shift).abs() <= cover.frame_width + 1

  touching = match order {
    :left_to_right => (@span.end + @shift) - cover.span.start
    :right_to_left => cover.span.end - (@span.start + @shift)
  }

  prove every shift: Int {
    if order.sign * shift >= touching {
      @showing.count_under(cover.shape, shift - @shift, cover.frame_width) == 0
    }
  }

  // A pose that's a whole frame short of the layer can't meet it either.
  least = max(min_distance, order.sign * @shift - cover.frame_width)
  var far = touching, depth = first_depth
  while far > least {
    invariant @has_room_from(cover, far, order)
    invariant far <= touching and (far <= least or depth == touching - far + first_depth)

    near = max(far - depth, least)
    if @last_crowded(cover, order, near, far) is some(distance) { return distance + 1 }
    far = near
    depth *= 2
  }

  min_distance
}

// Returns the farthest distance at which `cover` would hide too much of this layer, of those from
// `near` up to, but not including, `far`.
fn Layer.last_crowded(self, cover: Cover, order: Order, near: Int, far: Int) -> Int? {
  proved require @is_ready(cover),
    order.sign * @shift - cover.frame_width <= near < far <= order.sign * @shift + cover.frame_width
  claim never panics
  claim if result is some(last) {
    near <= last < far and not @has_room(cover, order.sign * last)
  }

  claim every shift: Int {
    if near <= order.sign * shift < far {
      @has_room(cover, shift) or (result is some(last) and order.sign * shift <= last)
    }
  }

  // `showing` is kept where it was danced, so the layer's own shift comes off these.
  shifts = match order {
    :left_to_right => Shifts { first: near - @shift, end: far - @shift }
    :right_to_left => Shifts { first: 1 - far - @shift, end: 1 - near - @shift }
  }

  spare = @showing.area() - @min_showing
  overlaps = @showing.overlaps(cover.shape, cover.frame_width, shifts)
  at = try match order {
    :left_to_right => overlaps.find_last_where(overlap => overlap > spare)
    :right_to_left => overlaps.find_where(overlap => overlap > spare)
  }

  order.sign * (shifts.first + at + @shift)
}

fn cover_all(edit layers: [Layer], cover: Cover, shift: Int) {
  proved require are_ready(layers, cover)
  proved require every layer in layers { layer.has_room(cover, shift) }
  proved require shift.abs() <= max_shift
  claim never panics
  claim are_ready(layers, cover)
  claim every at, layer in layers {
    layer.remains_of((old layers)[at], cover.shape, shift, cover.frame_width)
  }

  for edit layer in layers { layer.cover_with(cover, shift) }
}

fn Layer.cover_with(edit self, cover: Cover, shift: Int) {
  proved require @is_ready(cover)
  proved require @has_room(cover, shift)
  proved require shift.abs() <= max_shift
  claim never panics
  claim @is_ready(cover)
  claim @remains_of(old self, cover.shape, shift, cover.frame_width)

  moved = shift - @shift
  if cover.span.start + moved < @span.end and @span.start < cover.span.end + moved {
    @showing = @showing.minus(cover.shape, moved)
  }

  proof covering_subtracts(old @showing, @showing, cover.shape, moved, cover.frame_width)
}
