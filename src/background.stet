// Builds a picture of the empty stage, as the median of each channel of each pixel over time.
import cores
import random
import ./clip { Clip, FrameCount }

// More frames than this barely change a median. It has to fit the kernel's 8-bit counters.
const max_samples = 101

const lanes = 128
const part_bytes = 127 * lanes  // With a power of two, the samples would compete for cache sets.

// Looks only at the frames from `first` to `last`, inclusive.
pub fn build(clip: Clip, first: Size, last: Size) -> List<u8> {
  require first <= last < clip.frame_count

  frames = sample_frames(last - first + 1).map(frame => first + frame)

  // Each job does several parts, so that it can reuse its buffer.
  job_bytes = 16 * part_bytes
  starts = List.filled_by(clip.size.bytes().ceil_div(job_bytes), job => job * job_bytes)
  cores
    .map(starts, start => {
      medians_between(clip, frames, start, min(start + job_bytes, clip.size.bytes()))
    })
    .join([])
}

// Returns every frame of a short clip, or else one from each of `max_samples` equal stretches.
// Even spacing could fall in step with the dance, and see the same pose every time.
fn sample_frames(frame_count: FrameCount) -> List<Int> {
  sample_count = min(frame_count, max_samples)
  var rng = random.new(0), frames = List<Int>()
  for stretch in 0..sample_count {
    start = stretch * frame_count / sample_count
    end = (stretch + 1) * frame_count / sample_count
    frames.push(start + rng.below(end - start))
  }

  frames
}

fn medians_between(clip: Clip, frames: [Int], start: Size, end: Size) -> List<u8> {
  stride = min(part_bytes, (end - start).round_up(lanes))
  var samples = List.filled(frames.size * stride, u8(0)), medians = List<u8>()
  for offset in start..end by stride {
    size = min(stride, end - offset)
    for index, frame in frames {
      clip.read_part(frame, offset, edit samples[index * stride..index * stride + size])
    }

    for column in 0..size by lanes {
      medians.extend(column_medians(samples[column..], stride, frames.size))
    }
  }

  medians.truncate(end - start)  // The last lanes may have run past the end.
  medians
}

type SampleCount = Int where 1 <= it <= max_samples

// Returns the medians of the first columns of a table whose rows are `stride` bytes apart. Of two
// middle values, it returns the lower.
//
// Nothing is sorted. The median is the largest value that has no more than half of the other
// samples below it, so each of its bits, from the highest, takes one count of the column.
simd fn column_medians(samples: [u8], stride: Size, count: SampleCount) -> [u8; lanes] {
  half = u8((count - 1) / 2)
  var medians = [u8(0); lanes]
  for place in reverse 0..8 {
    var guesses = [u8(0); lanes], below = [u8(0); lanes]
    for k in 0..lanes { guesses[k] = medians[k] | (u8(1) << place) }
    for index in 0..count {
      row = samples[index * stride..index * stride + lanes]
      for k in 0..lanes {
        below[k] +%= if row[k] < guesses[k] { 1 } else { 0 }
      }
    }

    for k in 0..lanes {
      medians[k] = if below[k] <= half { guesses[k] } else { medians[k] }
    }
  }

  medians
}
