// Reads a file of raw frames. Each frame is lines of pixels from the top, and each pixel is three
// bytes: red, green and blue.
import io

// This is far beyond any camera, and keeps sums over a frame's pixels from overflowing.
pub const max_side = 1_000_000

pub type Side = Int where 1 <= it <= max_side

pub data FrameSize { width: Side, height: Side }

FrameSize is Shown {
  fn text(self) -> Text { "{@width}x{@height}" }
}

pub FrameSize is FromText {
  misfit = "must be WIDTHxHEIGHT, such as 1920x1080, with each from 1 to 1000000"

  fn read(text: Str) -> FrameSize? {
    (width, some(height)) = text.cut('x') else return none
    FrameSize { width: try Side.of(try width.to_int()), height: try Side.of(try height.to_int()) }
  }
}

pub fn FrameSize.area(self) -> Size { @width * @height }
pub fn FrameSize.line_bytes(self) -> Size { 3 * @width }
pub fn FrameSize.bytes(self) -> Size { @line_bytes() * @height }

// The red, green or blue of pixel (x, y) in a picture of this size, for a channel of 0, 1 or 2.
pub spec fn FrameSize.level(self, picture: [u8], x: Int, y: Int, channel: Int) -> u8 {
  picture.get(y * (3 * @width) + 3 * x + channel) else 0
}

pub type FrameCount = Size where it >= 1

pub type Clip { file: io.File, pub readonly size: FrameSize, pub readonly frame_count: FrameCount }

pub type NotFrames = not_a_file | empty | partial_frame(file_bytes: Size, size: FrameSize)

NotFrames is Shown {
  fn text(self) -> Text {
    match self {
      :not_a_file => "the frames have to be in a regular file, since they're read out of order"
      :empty => "the file of frames is empty"
      :partial_frame(file_bytes, size) =>
        "{file_bytes} bytes aren't a whole number of {size} RGB frames, so check --size"
    }
  }
}

pub fn Clip.open(path: Path, size: FrameSize) -> Clip {
  // The clip is all of the file.
  claim every contents: List<u8> {
    if succeeds and result.holds(contents) {
      result.size == size and result.frame_count * (3 * size.width * size.height) == contents.size
    }
  }

  if io.stat(path) is some(stat) and stat.kind != :file { fail NotFrames.not_a_file }
  file = io.open(path)
  file_bytes = file.size()
  if file_bytes % size.bytes() != 0 { fail NotFrames.partial_frame(file_bytes, size) }
  frame_count = FrameCount.of(file_bytes / size.bytes()) else fail NotFrames.empty
  Clip { file, size, frame_count }
}

// Whether every read of the clip's file has agreed with `contents`.
pub spec fn Clip.holds(self, contents: [u8]) -> Bool { io.holds(@file.name, contents) }

// Byte `at` of a frame, in a file with these contents.
pub spec fn FrameSize.byte_in(self, contents: [u8], frame: Int, at: Int) -> u8 {
  contents.get(frame * (3 * @width * @height) + at) else 0
}

pub spec fn FrameSize.frame_in(self, contents: [u8], frame: Int) -> [u8] {
  range_list(0, 3 * @width * @height).map(at => @byte_in(contents, frame, at))
}

// Fills `bytes` from a frame, beginning `offset` bytes into it.
pub fn Clip.read_part(self, frame: Int, offset: Size, edit bytes: [u8]) {
  require 0 <= frame < @frame_count, offset + bytes.size <= @size.bytes()
  claim every contents: List<u8> {
    if succeeds and @holds(contents) {
      every at in 0..bytes.size { bytes[at] == @size.byte_in(contents, frame, offset + at) }
    }
  }

  @fill(frame * @size.bytes() + offset, edit bytes)
}

// Some of a frame's bytes, beginning `offset` bytes into it.
pub data Part { offset: Size, size: Size }

// Whether the batch begins with this part of `count` frames, from `first` on.
pub spec fn has_parts(
  batch: [u8],
  count: Int,
  part: Part,
  size: FrameSize,
  contents: [u8],
  first: Int,
) -> Bool {
  every index in 0..count {
    every at in 0..part.size {
      cell(batch, part.size, index, at) == size.byte_in(contents, first + index, part.offset + at)
    }
  }
}

pub spec fn cell(batch: [u8], stride: Int, index: Int, at: Int) -> u8 {
  batch.get(index * stride + at) else 0
}

// Puts the same part of `count` frames at the start of `batch`, one after another.
pub fn Clip.read_parts(self, first: Size, count: Size, part: Part, edit batch: [u8]) {
  require first + count <= @frame_count, part.offset + part.size <= @size.bytes()
  require count * part.size <= batch.size
  claim every contents: List<u8> {
    if succeeds and @holds(contents) { has_parts(batch, count, part, @size, contents, first) }
  }

  // Whole frames lie together in the file, and a tiny one isn't worth a read of its own.
  if part.size == @size.bytes() {
    return @fill(first * part.size, edit batch[..count * part.size])
  }

  for index in 0..count {
    invariant every contents: List<u8> {
      if @holds(contents) { has_parts(batch, index, part, @size, contents, first) }
    }

    @read_part(first + index, part.offset, edit batch[index * part.size..(index + 1) * part.size])
  }
}

fn Clip.fill(self, at: Int, edit bytes: [u8]) {
  size_read = @file.read_at(at, edit bytes)
  if size_read < bytes.size { fail @file.error(:changed) }
}

expect FrameSize.read("1920x1080") == FrameSize { width: 1920, height: 1080 }
expect FrameSize.read(each("1920", "0x5", "5x", "5x5x5")) is none
