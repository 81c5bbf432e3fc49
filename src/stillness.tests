import io
import system { FakeDisk }
import ./clip { FrameSize }

with Fs, Disk, FileInfo, FileControl = FakeDisk.new()

// Each frame is one row, in which a bright bar begins at the given distance from the right end.
fn ranking(bar_lengths: [Int], window: Window, width: Int = 20) -> List<Int> {
  var frames = List<u8>()
  for index, length in bar_lengths {
    frames.grow_by(3 * (width - length), u8(index % 2 * 10))  // The stage flickers a little.
    frames.grow_by(3 * length, 200)
  }

  io.save("frames", frames)
  ranked_frames(Clip.open("frames", FrameSize { width, height: 1 }), window, 10)
}

const leap: List<Int> = [0, 8, 13, 15, 14, 10, 3]

test "the top of a leap ranks first, even in a frame of several parts" {
  window = Window { first: 1, nearest: 2, last: 5 }
  expect ranking(leap, window, each(20, part_bytes / 3 + 5)) == [3, 4, 2, 5, 1]
}

test "a frame at an end of the clip doesn't seem stiller for having one neighbor" {
  expect ranking([0, 4, 7, 11], Window { first: 0, nearest: 0, last: 3 }) == [1, 2, 0, 3]
}

test "when the motion is steady, the nearest frame wins" {
  expect ranking([0, 2, 4, 6, 8], Window { first: 1, nearest: 3, last: 4 }) == [3, 2, 4, 1]
}

test "a clip may have one frame" {
  expect ranking([5], Window { first: 0, nearest: 0, last: 0 }) == [0]
}
