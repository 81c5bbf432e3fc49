// Ranks the frames near a beat by how little the dancers move in them. A stamp has just landed, or
// a leap is at its top, in the stillest frame, which is also the least blurred.
import ./beats { Window }
import ./clip { Clip }
import ./pose

const part_bytes = 1 << 17  // Two parts stay in a core's cache.

// Returns the window's frames, stillest first. Of two that are as still, the nearer comes first.
pub fn ranked_frames(clip: Clip, window: Window, threshold: u8) -> List<Int> {
  claim if succeeds { is_ranking(result, window) }

  if window.first == window.last { return [window.nearest] }
  first = max(window.first - 1, 0)
  last = min(window.last + 1, clip.frame_count - 1)
  rank(window, first, changes_between(clip, first, last, threshold))
}

spec fn is_ranking(frames: [Int], window: Window) -> Bool {
  is_permutation(frames, range_list(window.first, window.last + 1))
}

// `changes[i]` is how much changed between frame `first + i` and the next.
fn rank(window: Window, first: Int, changes: [Int]) -> List<Int> {
  claim is_ranking(result, window)

  var frames = List.filled_by(window.last - window.first + 1, at => window.first + at)
  frames.sort_by(frame => {
    // A frame at either end of the clip has one neighbor, which counts twice.
    before = changes[max(frame - first - 1, 0)]
    after = changes[min(frame - first, changes.size - 1)]
    (before + after, (frame - window.nearest).abs())
  })

  frames
}

// Counts the bytes that change by more than `threshold` from each frame to the next.
fn changes_between(clip: Clip, first: Int, last: Int, threshold: u8) -> List<Int> {
  buffer_bytes = min(part_bytes, clip.size.bytes())
  var earlier = List.filled(buffer_bytes, u8(0)), later = List.filled(buffer_bytes, u8(0))
  var changes = List.filled(last - first, 0)
  for offset in 0..clip.size.bytes() by part_bytes {
    size = min(part_bytes, clip.size.bytes() - offset)
    clip.read_part(first, offset, edit earlier[..size])
    for step in 0..changes.size {
      clip.read_part(first + step + 1, offset, edit later[..size])
      changes[step] += count_changes(earlier[..size], later[..size], threshold)
      swap(edit earlier, edit later)
    }
  }

  changes
}

simd fn count_changes(earlier: [u8], later: [u8], threshold: u8) -> u32 {
  require earlier.size == later.size, later.size <= part_bytes

  var count = u32(0)  // It can't wrap, as a part is short.
  for at in 0..later.size {
    count +%= if pose.distance(earlier[at], later[at]) > threshold { 1 } else { 0 }
  }

  count
}
