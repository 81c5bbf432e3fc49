import ./drawings { drawn }

// Each pose is one pixel, with this many lines above it, in a frame that's 5 tall.
fn dots(tops: [Int]) -> List<Pose> {
  tops.map(top => {
    Pose { shape: drawn(List.filled_by(5, y => if y == top { "#" } else { "." })), strips: [] }
  })
}

test "a trim may reach the top of the highest pose, and no further" {
  expect find_cut_off(dots([4, 2, 3]), each(0..=2)) is none
  expect find_cut_off(dots([4, 2, 3]), each(3..=5)) == CutOff { beat: 2, room: 2 }
}

test "a pose at the top of the frame leaves nothing to trim" {
  expect find_cut_off(dots([3, 0]), 0) is none
  expect find_cut_off(dots([3, 0]), 1) == CutOff { beat: 2, room: 0 }
}

test "of the poses that reach highest, the first is named" {
  expect find_cut_off(dots([2, 1, 3, 1]), 4) == CutOff { beat: 2, room: 1 }
}
