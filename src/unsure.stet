// Counts the pixels where the background is unsure, since half or more of its own frames differ
// from it. That takes one more pass over those frames, and none of them is kept.
part proofs/unsure

import cores
import ./clip { Clip, FrameSize, Part, cell, has_parts }
import ./pose

const part_pixels = 1 << 14  // A part and its tallies stay in a core's cache.

// A file of frames, and the background that they're compared with.
pub spec data Footage { contents: List<u8>, size: FrameSize, background: List<u8>, threshold: Int }

// Pixels are numbered in reading order.
spec fn Footage.differs(self, frame: Int, pixel: Int) -> Bool {
  any channel in 0..3 {
    spec at = 3 * pixel + channel
    (Int(@size.byte_in(@contents, frame, at)) - (@background.get(at) else 0)).abs() > @threshold
  }
}

// Counts the frames, from `first` to just before `end`, that differ from the background at this
// pixel.
spec fn Footage.changes(self, first: Int, end: Int, pixel: Int) -> Int {
  range_list(first, end).count(frame => @differs(frame, pixel))
}

spec fn Footage.is_unsure(self, first: Int, last: Int, pixel: Int) -> Bool {
  2 * @changes(first, last + 1, pixel) >= last - first + 1
}

// Counts one by one the pixels that are unsure in the frames from `first` to `last`, inclusive.
pub spec fn Footage.unsure_area(self, first: Int, last: Int) -> Int {
  range_list(0, @size.width * @size.height).count(pixel => @is_unsure(first, last, pixel))
}

// Looks at all the frames from `first` to `last`, inclusive.
pub fn count(clip: Clip, first: Size, last: Size, background: [u8], threshold: u8) -> Int {
  require first <= last < clip.frame_count, background.size == clip.size.bytes()
  claim never uses files except [files.read]
  claim every contents: List<u8> {
    if succeeds and clip.holds(contents) {
      result
        == Footage { contents, size: clip.size, background, threshold }.unsure_area(first, last)
    }
  }

  area = clip.size.area()
  starts = List.filled_by(area.ceil_div(part_pixels), index => index * part_pixels)
  counts = cores.map(starts, start => {
    count_part(clip, first, last, start, min(start + part_pixels, area), background, threshold)
  })

  prove every contents: List<u8> {
    if clip.holds(contents) {
      spec footage = Footage { contents, size: clip.size, background, threshold }
      every index, each in counts {
        each == footage.unsure_between(
          first,
          last,
          index * part_pixels,
          min(index * part_pixels + part_pixels, area),
        )
      }
    }
  }

  prove every contents: List<u8> {
    if clip.holds(contents) {
      counts.sum()
        == Footage { contents, size: clip.size, background, threshold }.unsure_area(first, last)
    }
  } by {
    parts_add_up(
      Footage { contents, size: clip.size, background, threshold },
      first,
      last,
      counts,
      area,
    )
  }

  counts.sum()
}

fn count_part(
  clip: Clip,
  first: Size,
  last: Size,
  start: Size,
  stop: Size,
  background: [u8],
  threshold: u8,
) -> Int {
  require first <= last, start < stop
  claim every contents: List<u8> {
    if succeeds and clip.holds(contents) {
      spec footage = Footage { contents, size: clip.size, background, threshold }
      result == footage.unsure_between(first, last, start, stop)
    }
  }

  tallies = tally_changes(clip, first, last + 1, start, stop - start, background, threshold)
  tallies.count(changes => 2 * changes >= last + 1 - first)
}

// Returns how many frames differ from the background at each of the pixels from `start` on.
fn tally_changes(
  clip: Clip,
  first: Size,
  end: Size,
  start: Size,
  pixel_count: Size,
  background: [u8],
  threshold: u8,
) -> List<Int> {
  require first < end
  claim if succeeds { result.size == pixel_count }
  claim every contents: List<u8> {
    if succeeds and clip.holds(contents) {
      spec footage = Footage { contents, size: clip.size, background, threshold }
      every at, changes in result { changes == footage.changes(first, end, start + at) }
    }
  }

  part = Part { offset: 3 * start, size: 3 * pixel_count }
  bare = background[part.offset..part.offset + part.size]
  batch_frames = part_pixels / pixel_count  // Tiny frames are read many at a time.
  var batch = List.filled(batch_frames * part.size, u8(0))
  var tallies = List.filled(pixel_count, 0), frame = first
  while frame < end {
    // Each tally has counted exactly the frames before this batch.
    invariant every contents: List<u8> {
      if clip.holds(contents) {
        spec footage = Footage { contents, size: clip.size, background, threshold }
        every at, changes in tallies { changes == footage.changes(first, frame, start + at) }
      }
    }

    frame_count = min(batch_frames, end - frame)
    clip.read_parts(frame, frame_count, part, edit batch)
    add_batch(batch, frame_count, bare, threshold, edit tallies)
    prove every contents: List<u8>, at: Size {
      if clip.holds(contents) and at < pixel_count {
        spec footage = Footage { contents, size: clip.size, background, threshold }
        footage.changes(first, frame + frame_count, start + at)
          == footage.changes(first, frame, start + at)
            + batch_changes(batch, frame_count, bare, threshold, at)
      }
    } by {
      batch_follows(
        Footage { contents, size: clip.size, background, threshold },
        batch,
        frame_count,
        part,
        first,
        frame,
        start,
        at,
      )
    }

    frame += frame_count
  }

  tallies
}

fn add_batch(batch: [u8], frame_count: Size, bare: [u8], threshold: u8, edit tallies: [Int]) {
  require bare.size == 3 * tallies.size
  claim every at, tally in tallies {
    tally == (old tallies)[at] + batch_changes(batch, frame_count, bare, threshold, at)
  }

  var flags = List.filled(tallies.size, u8(0))
  for index in 0..frame_count {
    pose.flag_changes(
      batch[index * bare.size..(index + 1) * bare.size],
      bare,
      threshold,
      edit flags,
    )
    add_flags(flags, edit tallies)
  }
}

simd fn add_flags(flags: [u8], edit tallies: [Int]) {
  require flags.size == tallies.size
  claim every at, tally in tallies { tally == (old tallies)[at] + flags[at] }

  for at in 0..tallies.size { tallies[at] += Int(flags[at]) }
}
