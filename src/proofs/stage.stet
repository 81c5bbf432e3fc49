// The terms and lemmas that stage.stet is proved with.
part of stage

spec fn is_mirror(flipped: [u8], picture: [u8], size: FrameSize) -> Bool {
  flipped.size == picture.size
    and every y in 0..size.height { is_line_mirror(flipped, picture, size, y) }
}

spec fn is_line_mirror(flipped: [u8], picture: [u8], size: FrameSize, y: Int) -> Bool {
  every x in 0..size.width {
    every channel in 0..3 {
      size.level(flipped, x, y, channel) == size.level(picture, size.width - 1 - x, y, channel)
    }
  }
}

proof fn same_turn(x: Int, next: Int, width: Int) {
  require width > 0, 0 <= next - x < width - x.floor_mod(width)
  claim next.floor_div(width) == x.floor_div(width)
  claim next.floor_mod(width) == x.floor_mod(width) + next - x
}
