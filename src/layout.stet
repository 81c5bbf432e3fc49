// Decides how far sideways each pose moves. Nothing here can move one up or down.
import ./shape { Shape }

// The way that the counts read, which is also the only way that a pose is shifted.
pub table Order | sign: Int {
  left_to_right | 1
  right_to_left | -1
}

// It stops short of 100, so that some of every pose shows.
pub type Percent = Int where 0 <= it <= 99

pub data Spreading {
  order: Order,
  max_hidden: Percent,  // of each pose, by all the later ones together
  count_spacing: Size,  // the least distance from one pose's center to the next
}

// `center` is the column of the pose's center after its shift. It may be outside the frame.
pub data Place { shift: Int, center: Int }

// Follows the dancers if they traveled left. Swaying on the spot doesn't count as traveling.
pub fn order_of_travel(first: Shape, last: Shape, frame_width: Size) -> Order {
  if first.center() - last.center() > frame_width / 20 { :right_to_left } else { :left_to_right }
}

// A pose that's been placed. `showing` is the part that isn't hidden yet, before the shift.
type Layer { shift: Int, showing: Shape, min_showing: Int }

// Shifts each pose as little as it can, so that it comes after the one before, and hides too much
// of no earlier one.
pub fn spread(shapes: [Shape], frame_width: Size, spreading: Spreading) -> List<Place> {
  // Every pose gets one place, and the first stays where it was danced.
  claim result.size == shapes.size
  claim if result.size > 0 { result[0].shift == 0 }

  // Their centers are in order across the page, with room for the counts.
  claim every at, place in result { place.center == shapes[at].center() + place.shift }
  claim every at in 1..result.size {
    spreading.order.sign * (result[at].center - result[at - 1].center) >= spreading.count_spacing
  }

  sign = spreading.order.sign
  var places = List<Place>(), layers = List<Layer>()
  for shape in shapes {
    center = shape.center()
    var distance = 0
    if places.last() is some(previous) {
      distance = max(sign * (previous.center - center) + spreading.count_spacing, 0)
    }

    // The latest layer usually pushes the farthest, which puts most of the others out of reach.
    for layer in reverse layers {
      if distance - sign * layer.shift >= frame_width { continue }
      if layer.last_crowded_shift(shape, frame_width, spreading.order) is some(shift) {
        distance = max(distance, sign * shift + 1)
      }
    }

    shift = sign * distance
    for edit layer in layers {
      if (shift - layer.shift).abs() < frame_width { layer.cover_with(shape, shift) }
    }

    min_showing = (shape.area() * (100 - spreading.max_hidden)).ceil_div(100)
    layers.push(Layer { shift, showing: shape, min_showing })
    places.push(Place { shift, center: center + shift })
  }

  places
}

// Returns the farthest shift at which `cover` would hide too much of this layer. A smaller shift
// that happens to fit is no good, as it would put one line of dancers in the gaps of another.
fn Layer.last_crowded_shift(self, cover: Shape, frame_width: Size, order: Order) -> Int? {
  spare = @showing.area() - @min_showing
  overlaps = @showing.overlaps(cover, frame_width)
  at = try match order {
    :left_to_right => overlaps.find_last_where(overlap => overlap > spare)
    :right_to_left => overlaps.find_where(overlap => overlap > spare)
  }

  @shift + at - frame_width
}

fn Layer.cover_with(edit self, cover: Shape, shift: Int) {
  @showing = @showing.minus(cover, shift - @shift)
  if @showing.area() < @min_showing { panic("a pose was shifted too little") }
}
