// Chooses the frame that each beat's pose is cut from.
import cores
import ./beats { Window }
import ./clip { Clip, FrameSize }
import ./pose { Cutting, Pose }
import ./stand_in
import ./stillness

// Beats are numbered from 1.
pub type NobodyThere { beat: Int }

NobodyThere is Shown {
  fn text(self) -> Text {
    "nobody stands out from the background at beat {@beat}. Try a lower --threshold, or "
      + "--background with a period when that spot is empty"
  }
}

// Whether the pose is cut from one of the window's frames, and hasn't lost the dancers of the
// nearest.
pub spec fn is_near_and_keeps_dancers(
  pose: Pose,
  contents: [u8],
  size: FrameSize,
  window: Window,
  background: [u8],
  cutting: Cutting,
) -> Bool {
  opaque

  any frame in window.first..window.last + 1 {
    pose.is_cut_from(size.frame_in(contents, frame), background, size, cutting)
  }
    and stand_in.keeps_dancers_of(
      pose.shape,
      size.frame_in(contents, window.nearest),
      background,
      size,
      cutting,
    )
}

pub fn choose_poses(
  clip: Clip,
  windows: [Window],
  background: [u8],
  cutting: Cutting,
) -> List<Pose> {
  claim if succeeds {
    result.size == windows.size and every pose in result { pose.fits(clip.size) }
  }

  claim every contents: List<u8> {
    if succeeds and clip.holds(contents) {
      every at, pose in result {
        is_near_and_keeps_dancers(pose, contents, clip.size, windows[at], background, cutting)
      }
    }
  }

  found = cores.map(windows, window => choose_pose(clip, window, background, cutting))
  prove every contents: List<u8> {
    if clip.holds(contents) {
      every at, each in found {
        if each is some(pose) {
          is_near_and_keeps_dancers(pose, contents, clip.size, windows[at], background, cutting)
        }
      }
    }
  }

  spec all = found
  var poses = List<Pose>()
  for index, pose in take found {
    invariant poses.size == index
      and every done in 0..index { all[done] is some(each) and each == poses[done] }

    poses.push(pose else fail NobodyThere { beat: index + 1 })
  }

  poses
}

// Returns the pose in the window's stillest frame that has anybody in it, and hasn't lost the
// dancers of the nearest frame.
fn choose_pose(clip: Clip, window: Window, background: [u8], cutting: Cutting) -> Pose? {
  claim if succeeds and result is some(pose) { pose.fits(clip.size) }
  claim every contents: List<u8> {
    if succeeds and clip.holds(contents) and result is some(pose) {
      is_near_and_keeps_dancers(pose, contents, clip.size, window, background, cutting)
    }
  }

  var bytes = List.filled(clip.size.bytes(), u8(0))
  read_frame(clip, window.nearest, edit bytes)
  on_the_beat = pose.cut_out(bytes, background, clip.size, cutting)

  // Only a stiller frame may take the nearest's place, but any may if the nearest has nobody.
  ranked = stillness.ranked_frames(clip, window, cutting.threshold)
  stiller_count = ranked.find(window.nearest) else panic("every frame is ranked")
  rivals = if on_the_beat is none { ranked[..] } else { ranked[..stiller_count] }
  for frame in rivals {
    read_frame(clip, frame, edit bytes)
    if pose.cut_out(bytes, background, clip.size, cutting) is some(rival)
        and stand_in.is_allowed(rival, on_the_beat, clip.size) {
      return rival
    }
  }

  on_the_beat
}

fn read_frame(clip: Clip, frame: Int, edit bytes: [u8]) {
  require bytes.size == clip.size.bytes()
  claim every contents: List<u8> {
    if succeeds and clip.holds(contents) { bytes == clip.size.frame_in(contents, frame) }
  }

  clip.read_part(frame, 0, edit bytes)
}
