// The whole job, from a clip and its beats to a sheet that's ready to be saved.
import cores
import ./background
import ./beats { FrameRate, Micros, Times, Window }
import ./clip { Clip, FrameCount }
import ./layout { Order, Percent, Spreading }
import ./lettering { Counts }
import ./pose { Cutting, Pose }
import ./sheet { Sheet }
import ./stillness

pub type Period = Times where it.times.size == 2, "must be two times, such as 0,1.5"

pub data Request {
  rate: FrameRate,
  beats: Times,
  counts: Counts,
  background: Period?,  // With none, it's the whole clip.
  reach: Micros,
  cutting: Cutting,
  max_hidden: Percent,
  order: Order?,  // With none, it follows the dancers.
} where counts.each_beat.size == beats.times.size

// Beats are numbered from 1.
pub type MissingBeat = after_the_end(beat: Int, frame_count: Int) | nobody_there(beat: Int)

MissingBeat is Shown {
  fn text(self) -> Text {
    match self {
      :after_the_end(beat, frame_count) =>
        "beat {beat} comes after the clip's {frame_count.with_noun("frame", "frames")}"
      :nobody_there(beat) =>
        "nobody stands out from the background at beat {beat}. Try a lower --threshold, or "
          + "--background with a period when that spot is empty"
    }
  }
}

pub type BackgroundAfterTheEnd {}

BackgroundAfterTheEnd is Shown {
  fn text(self) -> Text { "--background goes past the end of the clip" }
}

pub fn make_sheet(clip: Clip, request: Request) -> Sheet {
  windows = beat_windows(request, clip.frame_count)
  stage = build_stage(clip, request)
  poses = find_poses(clip, windows, stage, request.cutting)

  label_height = sheet.label_height(clip.size)
  labels = request.counts.each_beat.map(count => lettering.draw(count, label_height))
  widest = labels.map(label => label.width).max() else panic("there's always a beat")
  count_spacing = widest + label_height / 2  // Without the gap, 1 and 2 would read as 12.

  shapes = poses.map(pose => pose.shape)
  order =
    request.order else layout.order_of_travel(shapes[0], shapes[shapes.size - 1], clip.size.width)
  spreading = Spreading { order, max_hidden: request.max_hidden, count_spacing }
  places = layout.spread(shapes, clip.size.width, spreading)
  Sheet.new(stage, clip.size, poses, labels, places)
}

fn beat_windows(request: Request, frame_count: FrameCount) -> List<Window> {
  var nearest = List<Size>()
  for index, time in request.beats.times {
    frame = beats.nearest_frame(time, request.rate, frame_count)
      else fail MissingBeat.after_the_end(index + 1, frame_count)
    nearest.push(frame)
  }

  beats.windows(nearest, beats.frames_within(request.reach, request.rate, frame_count), frame_count)
}

fn build_stage(clip: Clip, request: Request) -> List<u8> {
  period = request.background else return background.build(clip, 0, clip.frame_count - 1)
  ends = period.times.map(time => {
    beats.nearest_frame(time, request.rate, clip.frame_count) else fail BackgroundAfterTheEnd {}
  })

  background.build(clip, ends[0], ends[1])
}

fn find_poses(clip: Clip, windows: [Window], stage: [u8], cutting: Cutting) -> List<Pose> {
  claim if succeeds {
    result.size == windows.size and every pose in result { pose.fits(clip.size) }
  }

  found = cores.map(windows, window => find_pose(clip, window, stage, cutting))
  spec all = found
  var poses = List<Pose>()
  for index, pose in take found {
    invariant poses.size == index
      and every done in 0..index { all[done] is some(each) and each == poses[done] }

    poses.push(pose else fail MissingBeat.nobody_there(index + 1))
  }

  poses
}

// Returns the pose in the window's stillest frame that has anybody in it.
fn find_pose(clip: Clip, window: Window, stage: [u8], cutting: Cutting) -> Pose? {
  claim if succeeds and result is some(pose) { pose.fits(clip.size) }

  var bytes = List.filled(clip.size.bytes(), u8(0))
  for frame in stillness.ranked_frames(clip, window, cutting.threshold) {
    clip.read_part(frame, 0, edit bytes)
    if take pose.cut_out(bytes, stage, clip.size, cutting) is some(found) { return found }
  }

  none
}
