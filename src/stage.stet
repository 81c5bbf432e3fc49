// The empty stage that the poses stand on. Past the frame's edges, its background is mirrored back
// and forth, so that the floor has no seam.
part proofs/stage

import ./clip { FrameSize }

// Its copies share its pixels, so that hundreds of rows can stand on one.
pub type Stage {
  pub readonly size: FrameSize,
  pub readonly background: Frozen<List<u8>>,
  mirrored_background: Frozen<List<u8>>,
}
  claim @background.size == 3 * @size.width * @size.height
  claim is_mirror(@mirrored_background.value, @background.value, @size)

pub fn Stage.new(take background: List<u8>, size: FrameSize) -> Stage {
  require background.size == size.bytes()
  proved require background.size == size.bytes()
  claim never panics
  claim result.background.value == background and result.size == size

  Stage {
    size,
    mirrored_background: Frozen.of(mirrored(background, size)),
    background: Frozen.of(background),
  }
}

fn mirrored(picture: [u8], size: FrameSize) -> List<u8> {
  require picture.size == size.bytes()
  claim never panics
  claim is_mirror(result, picture, size)

  stride = size.line_bytes()
  var flipped = copy picture
  for y in 0..size.height {
    invariant flipped.size == picture.size
      and every at in y * stride..picture.size { flipped[at] == picture[at] }
    invariant every done in 0..y { is_line_mirror(flipped, picture, size, done) }

    mirror_line(edit flipped[y * stride..(y + 1) * stride], size.width)
  }

  flipped
}

fn mirror_line(edit line: [u8], width: Size) {
  require line.size == 3 * width
  claim every x in 0..width {
    every channel in 0..3 {
      line[3 * x + channel] == (old line)[3 * (width - 1 - x) + channel]
    }
  }

  line.reverse()
  spec reversed = line
  for x in 0..width {
    invariant every at in 0..3 * width {
      line[at] == reversed[if at < 3 * x { at + 2 - 2 * (at % 3) } else { at }]
    }

    line.swap(3 * x, 3 * x + 2)  // The reversal had put blue before red.
  }
}

// Columns are numbered as the frame's are, and x may be on either side of it.
pub spec fn Stage.level(self, x: Int, y: Int, channel: Int) -> u8 {
  (turns, column) = (x.floor_div(@size.width), x.floor_mod(@size.width))
  @size.level(
    @background.value,
    if turns % 2 == 0 { column } else { @size.width - 1 - column },
    y,
    channel,
  )
}

// Whether the first `end` pixels of `line` are line y of the stage.
pub spec fn Stage.is_painted(self, line: [u8], y: Int, frame_offset: Int, end: Int) -> Bool {
  every x in 0..end {
    every channel in 0..3 {
      line.get(3 * x + channel) == @level(x - frame_offset, y, channel)
    }
  }
}

// Fills a line of any width. The frame's column 0 goes in its column `frame_offset`.
pub fn Stage.paint_line(self, y: Size, frame_offset: Size, edit line: [u8]) {
  proved require y < @size.height, line.size % 3 == 0
  claim never panics
  claim @is_painted(line, y, frame_offset, line.size / 3)

  width = line.size / 3
  var x = 0
  while x < width {
    invariant 0 <= x <= width and @is_painted(line, y, frame_offset, x)

    is_mirrored = (x - frame_offset).floor_div(@size.width) % 2 != 0
    source = if is_mirrored { @mirrored_background.value[..] } else { @background.value[..] }
    column = (x - frame_offset).floor_mod(@size.width)
    count = min(@size.width - column, width - x)
    start = y * @size.line_bytes() + 3 * column
    prove every next in x..x + count {
      every channel in 0..3 {
        @level(next - frame_offset, y, channel)
          == @size.level(source, column + next - x, y, channel)
      }
    } by {
      same_turn(x - frame_offset, next - frame_offset, @size.width)
    }

    line[3 * x..3 * (x + count)].copy_from(source[start..start + 3 * count])
    x += count
  }
}

expect mirrored([1, 2, 3, 4, 5, 6], FrameSize { width: 2, height: 1 }) == [4, 5, 6, 1, 2, 3]
