import ./clip { FrameSize }
import ./pose { Cutting }

const size = FrameSize { width: 4, height: 1 }

fn gray(levels: [u8]) -> List<u8> { levels.flat_map(level => [level, level, level]) }

// Each pose is a frame of grays, and the shift to give it.
fn painted(background: [u8], poses: [([u8; 4], Int)]) -> List<u8> {
  cut = poses.map(((levels, _)) => {
    pose.cut_out(gray(levels), background, size, Cutting { threshold: 20, min_area: 0 })
      else panic("there's a dancer")
  })

  labels = List.filled(poses.size, Label { width: 0, height: 0, ink: [] })
  places = poses.map(((_, shift)) => Place { shift, center: 0 })
  row = Row.new(Stage(background, size), cut, labels, places)
  var line = List.filled(3 * row.width, u8(99))
  row.paint_line(0, edit line)
  line
}

test "earlier poses are fainter, and later ones lie on top" {
  black = gray([0, 0, 0, 0])
  expect painted(black, [([160, 0, 0, 0], 0), ([160, 160, 0, 0], 1), ([0, 0, 77, 0], 0)])
    == gray([70, 130, 77, 0])
}

test "the stage is mirrored out to a margin past a shifted pose, on either side" {
  stage = gray([1, 2, 3, 4])
  expect painted(stage, [([1, 2, 3, 200], 6)])
    == gray([1, 2, 3, 4, 4, 3, 2, 1, 1, 200, 3, 4, 4, 3, 2])
  expect painted(stage, [([200, 2, 3, 4], -6)])
    == gray([3, 2, 1, 1, 2, 200, 4, 4, 3, 2, 1, 1, 2, 3, 4])
}

test "a row that a PNG can't hold is refused" {
  expect painted(gray([0, 0, 0, 0]), [([200, 0, 0, 0], 1 << 31)]) fails TooWide { .. }
}
