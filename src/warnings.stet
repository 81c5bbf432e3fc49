// Hints that the footage has spoiled a sheet.
import ./sheet { Sheet }

// Beats are numbered from 1, and areas are in pixels.
pub data LargePose { beat: Int, area: Int, frame_area: Int }

LargePose is Shown {
  fn text(self) -> Text {
    "the pose at beat {@beat} covers {@area} of {@frame_area} pixels. Check that the light and "
      + "the camera stayed the same"
  }
}

pub data Warnings { pose: LargePose? }

pub fn Warnings.messages(self) -> List<Text> {
  var messages = List<Text>()
  if @pose is some(warning) { messages.push("{warning}") }
  messages
}

// A pose with more than a third of a frame's pixels is probably the wall.
pub fn first_large_pose(sheet: Sheet) -> LargePose? {
  frame_area = sheet.frame_size.area()
  for index, figure in sheet.figures {
    area = figure.pose.shape.area()
    if 3 * area > frame_area { return LargePose { beat: index + 1, area, frame_area } }
  }

  none
}
