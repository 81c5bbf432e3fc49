// Builds a picture of the empty stage, as the median of each channel of each pixel over time.
//
// Every frame counts, but none is kept, so memory doesn't grow with the clip's length. A median is
// the largest value that has no more than half of the other frames below it. One pass over the
// frames finds its high hex digit, by counting those below each guess, and another its low digit.
import cores
import ./clip { Clip, Part }

const lanes = 128
const part_bytes = 255 * lanes  // With a power of two, a batch's rows would compete for cache sets.
const batch_frames = 128        // This has to fit count_below's 8-bit counters.

// Looks at all the frames from `first` to `last`, inclusive. Of two middle values, it takes the
// darker.
pub fn build(clip: Clip, first: Size, last: Size) -> List<u8> {
  require first <= last < clip.frame_count

  parts = List.filled_by(clip.size.bytes().ceil_div(part_bytes), index => {
    offset = index * part_bytes
    Part { offset, size: min(part_bytes, clip.size.bytes() - offset) }
  })

  cores.map(parts, part => part_medians(clip, first, last + 1, part)).join([])
}

fn part_medians(clip: Clip, first: Size, end: Size, part: Part) -> List<u8> {
  var medians = List.filled(part.size.ceil_div(lanes), [u8(0); lanes])
  find_digits(clip, first, end, part, 16, edit medians)
  find_digits(clip, first, end, part, 1, edit medians)
  List.filled_by(part.size, at => medians[at / lanes][at % lanes])
}

// Adds to each median its digit that's worth `place`. It already has any higher one.
fn find_digits(clip: Clip, first: Size, end: Size, part: Part, place: u8, edit medians: [Lanes]) {
  // The last lanes may run past the end of a row, and what they find is dropped.
  var batch = List.filled(min(batch_frames, end - first) * part.size + lanes, u8(0))
  var tallies = List<Tally>.filled(medians.size, [[0; lanes]; 15])
  for frame in first..end by batch_frames {
    count = min(batch_frames, end - frame)
    clip.read_parts(frame, count, part, edit batch)
    for block in 0..medians.size {
      add_to_tally(
        batch[block * lanes..],
        part.size,
        count,
        medians[block],
        place,
        edit tallies[block],
      )
    }
  }

  for block in 0..medians.size {
    medians[block] = best_guesses(medians[block], place, tallies[block], (end - first - 1) / 2)
  }
}

type Lanes = [u8; lanes]

// For each digit from 1 to 15, how many frames were below each lane's guess with that digit.
type Tally = [[Int; lanes]; 15]

inline fn with_digit(known: Lanes, digit: Int, place: u8) -> Lanes {
  var guesses = [u8(0); lanes]
  for k in 0..lanes { guesses[k] = known[k] + u8(digit) * place }
  guesses
}

simd fn add_to_tally(
  rows: [u8],
  stride: Size,
  count: Size,
  known: Lanes,
  place: u8,
  edit tally: Tally,
) {
  for digit in 1..16 {
    below = count_below(rows, stride, count, with_digit(known, digit, place))
    for k in 0..lanes { tally[digit - 1][k] += Int(below[k]) }
  }
}

// Counts in the first columns of a table whose rows are `stride` bytes apart.
inline fn count_below(rows: [u8], stride: Size, count: Size, guesses: Lanes) -> Lanes {
  require count <= batch_frames

  var below = [u8(0); lanes]
  for index in 0..count {
    row = rows[index * stride..index * stride + lanes]
    for k in 0..lanes {
      below[k] +%= if row[k] < guesses[k] { 1 } else { 0 }
    }
  }

  below
}

// Returns each lane's highest guess that has at most `half` frames below it.
simd fn best_guesses(known: Lanes, place: u8, tally: Tally, half: Int) -> Lanes {
  var best = known
  for digit in 1..16 {
    guesses = with_digit(known, digit, place)
    for k in 0..lanes {
      best[k] = if tally[digit - 1][k] <= half { guesses[k] } else { best[k] }
    }
  }

  best
}
