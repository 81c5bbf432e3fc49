// Builds a picture of the empty stage, as the median of each channel of each pixel over time.
//
// Every frame counts, but none is kept, so memory doesn't grow with the clip's length. A median is
// the largest value that has no more than half of the other frames below it. One pass over the
// frames finds its high hex digit, by counting those below each guess, and another its low digit.
part proofs/background

import cores
import ./clip { Clip, FrameSize, Part, cell, has_parts }

const lanes = 128

// With a power of two, a batch's parts would compete for cache sets.
const part_bytes = 255 * lanes
const batch_frames = 128  // This has to fit count_below's 8-bit counters.

// Looks at all the frames from `first` to `last`, inclusive. Of two middle values, it takes the
// darker.
pub fn build(clip: Clip, first: Size, last: Size) -> List<u8> {
  require first <= last < clip.frame_count

  claim never uses files except [files.read]
  claim if succeeds { result.size == clip.size.bytes() }

  // Each channel of each pixel is the median of what the file has there, in all of those frames.
  claim every contents: List<u8> {
    if succeeds and clip.holds(contents) {
      every at, value in result {
        is_median(history(contents, clip.size, first, last + 1, at), value)
      }
    }
  }

  // A dancer leaves no trace. If a spot is clear in more than half of the frames, and the bare
  // stage there is always from `low` to `high`, then so is the background, whatever the rest show.
  claim every contents: List<u8> {
    if succeeds and clip.holds(contents) {
      every at, value in result {
        spec values = history(contents, clip.size, first, last + 1, at)
        every low: u8, high: u8 {
          if is_mostly_between(values, low, high) { low <= value <= high }
        }
      }
    }
  }

  parts = List.filled_by(clip.size.bytes().ceil_div(part_bytes), index => {
    offset = index * part_bytes
    Part { offset, size: min(part_bytes, clip.size.bytes() - offset) }
  })

  pieces = cores.map(parts, part => part_medians(clip, first, last + 1, part))
  prove every contents: List<u8> {
    if clip.holds(contents) {
      every index, piece in pieces {
        every at, value in piece {
          is_median(history(contents, clip.size, first, last + 1, index * part_bytes + at), value)
        }
      }
    }
  }

  proof parts_join(pieces, clip.size.bytes())
  pieces.flatten()
}

// Whether `background` is what `build` claims that it is, for the frames from `first` to `last`.
pub spec fn is_background(
  background: [u8],
  contents: [u8],
  size: FrameSize,
  first: Int,
  last: Int,
) -> Bool {
  background.size == 3 * size.width * size.height and every at, value in background {
    spec values = history(contents, size, first, last + 1, at)
    is_median(values, value) and every low: u8, high: u8 {
      if is_mostly_between(values, low, high) { low <= value <= high }
    }
  }
}

// The values that byte `at` has in the frames from `first` to just before `end`.
spec fn history(contents: [u8], size: FrameSize, first: Int, end: Int, at: Int) -> [u8] {
  claim result.size == max(end - first, 0)
  decreases end - first

  if end <= first { return [] }
  history(contents, size, first, end - 1, at) + [size.byte_in(contents, end - 1, at)]
}

spec fn darker(values: [u8], limit: Int) -> Int { values.count(value => value < limit) }

// Whether `value` would be in the middle if the values were sorted, or the first of two there.
spec fn is_median(values: [u8], value: Int) -> Bool {
  darker(values, value) <= (values.size - 1) / 2 < darker(values, value + 1)
}

spec fn is_mostly_between(values: [u8], low: Int, high: Int) -> Bool {
  2 * values.count(value => low <= value <= high) > values.size
}

fn part_medians(clip: Clip, first: Size, end: Size, part: Part) -> List<u8> {
  require first < end
  claim if succeeds { result.size == part.size }
  claim every contents: List<u8> {
    if succeeds and clip.holds(contents) {
      every at, value in result {
        is_median(history(contents, clip.size, first, end, part.offset + at), value)
      }
    }
  }

  var medians = List.filled(part.size.ceil_div(lanes), [u8(0); lanes])
  find_digits(clip, first, end, part, 16, edit medians)
  find_digits(clip, first, end, part, 1, edit medians)
  List.filled_by(part.size, at => medians[at / lanes][at % lanes])
}

// Adds to each median its digit that's worth `place`. It already has any higher one.
fn find_digits(clip: Clip, first: Size, end: Size, part: Part, place: u8, edit medians: [Lanes]) {
  require first < end, medians.size == part.size.ceil_div(lanes), place == 16 or place == 1
  claim every contents: List<u8> {
    if succeeds and clip.holds(contents) {
      every at in 0..part.size {
        spec values = history(contents, clip.size, first, end, part.offset + at)
        if has_median_in(values, (old medians)[at / lanes][at % lanes], 16 * place) {
          has_median_in(values, medians[at / lanes][at % lanes], place)
        }
      }
    }
  }

  tallies = tally_frames(clip, first, end, part, place, medians)
  for block in 0..medians.size {
    invariant every at in 0..block * lanes {
      is_best(
        medians[at / lanes],
        (old medians)[at / lanes],
        place,
        tallies[at / lanes],
        (end - first - 1) / 2,
        at % lanes,
      )
    }

    medians[block] = best_guesses(medians[block], place, tallies[block], (end - first - 1) / 2)
  }
}

fn tally_frames(
  clip: Clip,
  first: Size,
  end: Size,
  part: Part,
  place: u8,
  known: [Lanes],
) -> List<Tally> {
  require first < end, known.size == part.size.ceil_div(lanes)
  claim if succeeds { result.size == known.size }
  claim every contents: List<u8> {
    if succeeds and clip.holds(contents) {
      every at in 0..part.size {
        is_tally(
          result,
          known,
          place,
          at,
          history(contents, clip.size, first, end, part.offset + at),
        )
      }
    }
  }

  // The last lanes may run past the end of a frame's part, and what they find is dropped.
  var batch = List.filled(min(batch_frames, end - first) * part.size + lanes, u8(0))
  var tallies = List<Tally>.filled(known.size, [[0; lanes]; 15])
  var frame = first
  while frame < end {
    invariant first <= frame <= end and tallies.size == known.size
    invariant every contents: List<u8> {
      if clip.holds(contents) {
        every at in 0..part.size {
          is_tally(
            tallies,
            known,
            place,
            at,
            history(contents, clip.size, first, frame, part.offset + at),
          )
        }
      }
    }

    count = min(batch_frames, end - frame)
    clip.read_parts(frame, count, part, edit batch)
    add_batch(batch, part.size, count, known, place, edit tallies)
    prove every contents: List<u8> {
      if clip.holds(contents) {
        every at in 0..part.size {
          history(contents, clip.size, first, frame + count, part.offset + at)
            == history(contents, clip.size, first, frame, part.offset + at)
              + column(batch, part.size, count, at)
        }
      }
    }

    frame += count
  }

  tallies
}

fn add_batch(
  batch: [u8],
  stride: Size,
  count: Size,
  known: [Lanes],
  place: u8,
  edit tallies: [Tally],
) {
  require known.size == tallies.size
  claim every at in 0..lanes * known.size {
    every values: List<u8> {
      if is_tally(old tallies, known, place, at, values) {
        is_tally(tallies, known, place, at, values + column(batch, stride, count, at))
      }
    }
  }

  for block in 0..known.size {
    invariant tallies[block..] == (old tallies)[block..]
    invariant every done in 0..block {
      every digit in 1..16 {
        every k in 0..lanes {
          tallies[done][digit - 1][k]
            == (old tallies)[done][digit - 1][k] + darker(
              column(batch, stride, count, done * lanes + k),
              known[done][k] + digit * place,
            )
        }
      }
    }

    add_to_tally(batch, stride, count, block * lanes, known[block], place, edit tallies[block])
  }
}

type Lanes = [u8; lanes]

// For each digit from 1 to 15, how many frames were below each lane's guess with that digit.
type Tally = [[Int; lanes]; 15]

inline fn with_digit(known: Lanes, digit: Int, place: u8) -> Lanes {
  claim every k in 0..lanes { result[k] == known[k] + digit * place }

  var guesses = [u8(0); lanes]
  for k in 0..lanes { guesses[k] = known[k] + u8(digit) * place }
  guesses
}

simd fn add_to_tally(
  batch: [u8],
  stride: Size,
  count: Size,
  left: Size,
  known: Lanes,
  place: u8,
  edit tally: Tally,
) {
  claim every digit in 1..16 {
    every k in 0..lanes {
      tally[digit - 1][k]
        == (old tally)[digit - 1][k]
          + darker(column(batch, stride, count, left + k), known[k] + digit * place)
    }
  }

  for digit in 1..16 {
    below = count_below(batch, stride, count, left, with_digit(known, digit, place))
    for k in 0..lanes { tally[digit - 1][k] += Int(below[k]) }
  }
}

// Counts in the columns from `left` on, of a batch whose parts are `stride` bytes apart.
inline fn count_below(batch: [u8], stride: Size, count: Size, left: Size, guesses: Lanes) -> Lanes {
  require count <= batch_frames
  claim every k in 0..lanes {
    result[k] == darker(column(batch, stride, count, left + k), guesses[k])
  }

  var below = [u8(0); lanes]
  for index in 0..count {
    levels = batch[index * stride + left..index * stride + left + lanes]
    for k in 0..lanes {
      below[k] +%= if levels[k] < guesses[k] { 1 } else { 0 }
    }
  }

  below
}

// Returns each lane's highest guess that has at most `half` frames below it.
simd fn best_guesses(known: Lanes, place: u8, tally: Tally, half: Int) -> Lanes {
  claim every k in 0..lanes { is_best(result, known, place, tally, half, k) }

  var best = known
  for digit in 1..16 {
    guesses = with_digit(known, digit, place)
    for k in 0..lanes {
      best[k] = if tally[digit - 1][k] <= half { guesses[k] } else { best[k] }
    }
  }

  best
}
