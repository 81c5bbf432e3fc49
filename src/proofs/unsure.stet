// The terms and lemmas that unsure.stet's helpers are proved with.
part of unsure

// Counts the unsure pixels from `start` to just before `stop`.
spec fn Footage.unsure_between(self, first: Int, last: Int, start: Int, stop: Int) -> Int {
  range_list(start, stop).count(pixel => @is_unsure(first, last, pixel))
}

// Counts the first `frame_count` parts of a batch that differ from `bare` at this pixel.
spec fn batch_changes(
  batch: [u8],
  frame_count: Int,
  bare: [u8],
  threshold: Int,
  pixel: Int,
) -> Int {
  if frame_count <= 0 { return 0 }
  differs = any channel in 0..3 {
    spec at = 3 * pixel + channel
    (Int(cell(batch, bare.size, frame_count - 1, at)) - (bare.get(at) else 0)).abs() > threshold
  }

  batch_changes(batch, frame_count - 1, bare, threshold, pixel) + Int(differs)
}

// A batch carries a pixel's tally on from the frames before it.
proof fn batch_follows(
  footage: Footage,
  batch: [u8],
  frame_count: Int,
  part: Part,
  first: Int,
  frame: Int,
  start: Int,
  at: Int,
) {
  require has_parts(batch, frame_count, part, footage.size, footage.contents, frame)
  require part.offset == 3 * start, part.offset + part.size <= footage.background.size
  require 0 <= at, 3 * at + 3 <= part.size, first <= frame, frame_count >= 0

  spec bare = footage.background[part.offset..part.offset + part.size]
  claim footage.changes(first, frame + frame_count, start + at)
    == footage.changes(first, frame, start + at)
      + batch_changes(batch, frame_count, bare, footage.threshold, at)

  if frame_count > 0 {
    batch_follows(footage, batch, frame_count - 1, part, first, frame, start, at)
  }
}

// The parts have each of the first `area` pixels once.
proof fn parts_add_up(footage: Footage, first: Int, last: Int, counts: [Int], area: Int) {
  require area >= 0, counts.size == area.ceil_div(part_pixels)
  require every index, each in counts {
    each == footage.unsure_between(
      first,
      last,
      index * part_pixels,
      min(index * part_pixels + part_pixels, area),
    )
  }

  claim counts.sum() == footage.unsure_between(first, last, 0, area)

  if counts.size > 0 {
    spec start = (counts.size - 1) * part_pixels
    parts_add_up(footage, first, last, counts[..counts.size - 1], start)
  }
}
