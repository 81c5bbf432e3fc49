import ./clip { FrameSize }
import ./layout { Place }
import ./lettering { Label }
import ./pose { Cutting }

// Each row has one light dot on a dark stage of one pixel, with one of these shifts.
fn stacked(shifts: [Int], order: Order) -> Sheet {
  size = FrameSize { width: 1, height: 1 }
  stage = Stage([9, 9, 9], size)
  dot = pose.cut_out([200, 200, 200], [9, 9, 9], size, Cutting { threshold: 0, min_area: 0 })
    else panic("there's a dancer")

  label = Label { width: 0, height: 0, ink: [] }
  rows = shifts.map(shift => Row(stage, [dot], [label], [Place { shift, center: shift }]))
  Sheet(stage, rows, order)
}

fn reds(sheet: Sheet, y: Size) -> List<u8> {
  var line = List.filled(3 * sheet.width, u8(99))
  sheet.paint_line(y, edit line)
  line.chunks(3).map(pixel => pixel[0])
}

test "a narrower row is flush with the side that the counts start from, and the rest is white" {
  rightward = stacked([0, 1, 0], :left_to_right)
  expect (rightward.width, rightward.height) == (7, 3 * 27)
  expect reds(rightward, each(0, 54)) == [200, 255, 255, 255, 255, 255, 255]
  expect reds(rightward, 27) == [9, 200, 9, 9, 9, 9, 9]

  leftward = stacked([-1, 0], :right_to_left)
  expect reds(leftward, 0) == [9, 9, 9, 9, 9, 200, 9]
  expect reds(leftward, 27) == [255, 255, 255, 255, 255, 255, 200]
}

test "a trim takes the same lines off the top of every row" {
  size = FrameSize { width: 1, height: 3 }
  stage = Stage([1, 1, 1, 2, 2, 2, 3, 3, 3], size)
  bare = Row(stage, [], [], [])
  trim = each(0..3)
  sheet = Sheet(stage, [bare, bare], :left_to_right, trim)

  wall: List<u8> = [1, 2, 3]
  line = wall[trim..] + List.filled(26, u8(255))
  expect List.filled_by(sheet.height, y => reds(sheet, y)[0]) == line + line
}

test "a sheet that a PNG can't hold is refused" {
  size = FrameSize { width: 1, height: 1_000_000 }
  stage = Stage(List.filled(size.bytes(), u8(0)), size)
  bare = Row(stage, [], [], [])
  expect Sheet(stage, List.filled(1885, bare), :left_to_right).height == 2_146_801_995
  expect Sheet(stage, List.filled(1886, bare), :left_to_right) fails TooTall { .. }
  expect Sheet(stage, List.filled(1886, bare), :left_to_right, trim: 243).height == 2_147_482_584
}
