// Keeps a trim from cutting into the dancers.
import ./pose { Pose }

// `room` is the lines of pixels above this beat's pose. Beats are numbered from 1.
pub data CutOff { beat: Int, room: Size }

CutOff is Shown {
  fn text(self) -> Text {
    "--trim would cut off the pose at beat {@beat}. The most that can be trimmed is {@room}"
  }
}

// If a trim would take a pixel off any pose, returns the first of those that reach highest.
pub fn find_cut_off(poses: [Pose], trim: Size) -> CutOff? {
  proved require every pose in poses { not pose.shape.is_empty() }
  claim (result is none) == every pose in poses { pose.shape.is_below(trim) }

  // Its room is the most that can be trimmed, and one more line would cut that beat's pose.
  claim if result is some(cut) {
    1 <= cut.beat <= poses.size
      and not poses[cut.beat - 1].shape.is_below(cut.room + 1)
      and every pose in poses { pose.shape.is_below(cut.room) }
      and every earlier in 0..cut.beat - 1 { poses[earlier].shape.is_below(cut.room + 1) }
  }

  tops = poses.map(pose => pose.shape.top())
  highest = try tops.find_min_by(top => top)
  if trim > tops[highest] { CutOff { beat: highest + 1, room: tops[highest] } } else { none }
}
