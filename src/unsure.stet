// Counts the pixels where the background is unsure, since half or more of its own frames differ
// from it. That takes one more pass over those frames, and none of them is kept.
import cores
import ./clip { Clip, Part }
import ./pose

const part_pixels = 1 << 14  // A part and its tallies stay in a core's cache.

// Looks at all the frames from `first` to `last`, inclusive.
pub fn count(clip: Clip, first: Size, last: Size, stage: [u8], threshold: u8) -> Int {
  require first <= last < clip.frame_count, stage.size == clip.size.bytes()

  area = clip.size.area()
  starts = List.filled_by(area.ceil_div(part_pixels), index => index * part_pixels)
  counts = cores.map(starts, start => {
    part = Part { offset: 3 * start, size: 3 * min(part_pixels, area - start) }
    tallies = tally_changes(clip, first, last + 1, part, stage, threshold)
    tallies.count(changes => 2 * changes >= last + 1 - first)
  })

  counts.sum()
}

// Returns how many frames differ from the stage at each of the part's pixels.
fn tally_changes(
  clip: Clip,
  first: Size,
  end: Size,
  part: Part,
  stage: [u8],
  threshold: u8,
) -> List<Int> {
  bare = stage[part.offset..part.offset + part.size]
  batch_frames = 3 * part_pixels / part.size  // Tiny frames are read many at a time.
  var batch = List.filled(batch_frames * part.size, u8(0))
  var flags = List.filled(part.size / 3, u8(0)), tallies = List.filled(part.size / 3, 0)
  for frame in first..end {
    index = (frame - first) % batch_frames
    if index == 0 {
      clip.read_parts(frame, min(batch_frames, end - frame), part, edit batch)
    }

    pose.flag_changes(
      batch[index * part.size..(index + 1) * part.size],
      bare,
      threshold,
      edit flags,
    )
    add_flags(flags, edit tallies)
  }

  tallies
}

simd fn add_flags(flags: [u8], edit tallies: [Int]) {
  require flags.size == tallies.size

  for at in 0..tallies.size { tallies[at] += Int(flags[at]) }
}
