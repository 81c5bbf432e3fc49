// The terms and lemmas that background.stet's helpers are proved with.
part of background

// Whether the median is one of the `width` values from `low` up.
spec fn has_median_in(values: [u8], low: Int, width: Int) -> Bool {
  darker(values, low) <= (values.size - 1) / 2 < darker(values, low + width)
}

// One byte of each part, in a batch whose parts are `stride` bytes apart.
spec fn column(batch: [u8], stride: Int, count: Int, at: Int) -> [u8] {
  claim result.size == max(count, 0)

  if count <= 0 { return [] }
  column(batch, stride, count - 1, at) + [cell(batch, stride, count - 1, at)]
}

// Whether the tallies for byte `at` of a part have counted exactly these values.
spec fn is_tally(tallies: [Tally], known: [Lanes], place: Int, at: Int, values: [u8]) -> Bool {
  (block, k) = (at / lanes, at % lanes)
  0 <= at < lanes * tallies.size and known.size == tallies.size and every digit in 1..16 {
    tallies[block][digit - 1][k] == darker(values, known[block][k] + digit * place)
  }
}

// Whether lane k has a guess with at most `half` frames below it, where the next guess has more.
spec fn is_best(best: Lanes, known: Lanes, place: Int, tally: Tally, half: Int, k: Int) -> Bool {
  0 <= k < lanes and any digit in 0..16 {
    best[k] == known[k] + digit * place
      and (digit == 0 or tally[digit - 1][k] <= half)
      and (digit == 15 or tally[digit][k] > half)
  }
}

// A batch's column carries a byte's history on from the frames before it.
proof fn batch_follows(
  batch: [u8],
  count: Int,
  part: Part,
  size: FrameSize,
  contents: [u8],
  first: Int,
  frame: Int,
  at: Int,
) {
  require has_parts(batch, count, part, size, contents, frame)
  require 0 <= at < part.size, first <= frame, count >= 0

  about has_parts(batch, count, part, size, contents, frame),
    history(contents, size, first, frame, part.offset + at),
    column(batch, part.size, count, at)
  claim history(contents, size, first, frame + count, part.offset + at)
    == history(contents, size, first, frame, part.offset + at) + column(batch, part.size, count, at)

  if count > 0 {
    batch_follows(batch, count - 1, part, size, contents, first, frame, at)
  }
}

// Joining the parts puts each byte back where it was in the frame.
proof fn parts_join(pieces: [List<u8>], total: Int) {
  require total >= 0, pieces.size == total.ceil_div(part_bytes)
  require every index, piece in pieces { piece.size == min(part_bytes, total - index * part_bytes) }
  claim pieces.flat_map(piece => piece).size == total
  claim every at in 0..total {
    pieces.flat_map(piece => piece)[at] == pieces[at / part_bytes][at % part_bytes]
  }

  if pieces.size > 0 {
    parts_join(pieces[..pieces.size - 1], (pieces.size - 1) * part_bytes)
  }
}

// A range that holds most of the values holds their median.
proof fn majority_holds_median(values: [u8], median: Int, low: Int, high: Int) {
  require is_median(values, median), is_mostly_between(values, low, high)

  about is_median(values, median), is_mostly_between(values, low, high)
  claim low <= median <= high
}
