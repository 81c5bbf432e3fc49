// Hints that the footage has spoiled a sheet. Areas are in pixels.
import ./clip { Clip, FrameSize }
import ./pose
import ./sheet { Sheet }
import ./unsure { Footage }

pub data UnsureBackground { area: Int, frame_area: Int }

UnsureBackground is Shown {
  fn text(self) -> Text {
    "the background is unsure at {@area} of {@frame_area} pixels. Use --background with some "
      + "seconds when the stage is empty"
  }
}

// Beats are numbered from 1.
pub data LargePose { beat: Int, area: Int, frame_area: Int }

LargePose is Shown {
  fn text(self) -> Text {
    "the pose at beat {@beat} covers {@area} of {@frame_area} pixels. Check that the light and "
      + "the camera stayed the same"
  }
}

pub data Warnings { background: UnsureBackground?, pose: LargePose? }

pub fn Warnings.messages(self) -> List<Text> {
  var messages = List<Text>()
  if @background is some(warning) { messages.push("{warning}") }
  if @pose is some(warning) { messages.push("{warning}") }
  messages
}

// Whether this is the warning that so many unsure pixels call for, with its true numbers.
pub spec fn is_true_of_background(
  warning: UnsureBackground?,
  unsure_area: Int,
  size: FrameSize,
) -> Bool {
  total = size.width * size.height
  given = warning else return 1000 * unsure_area <= total
  1000 * unsure_area > total and given.area == unsure_area and given.frame_area == total
}

// The background was taken from the frames from `first` to `last`, inclusive. If it's unsure at
// more than one pixel in a thousand, it probably has dancers in it.
pub fn unsure_background(
  clip: Clip,
  first: Size,
  last: Size,
  background: [u8],
  threshold: u8,
) -> UnsureBackground? {
  claim every contents: List<u8> {
    if succeeds and clip.holds(contents) {
      spec footage = Footage { contents, size: clip.size, background, threshold }
      is_true_of_background(result, footage.unsure_area(first, last), clip.size)
    }
  }

  (area, frame_area) = (unsure.count(clip, first, last, background, threshold), clip.size.area())
  if 1000 * area > frame_area { UnsureBackground { area, frame_area } } else { none }
}

// Counts one by one the pixels that are pasted for the dance's pose `index`.
spec fn pasted_area(sheet: Sheet, index: Int) -> Int {
  figure = sheet.figures().get(index) else return 0
  figure.pose.shape.pixel_count(sheet.stage.size.width)
}

// Whether this is the warning that the dance's poses call for, with its true numbers.
pub spec fn is_true_of_poses(warning: LargePose?, sheet: Sheet) -> Bool {
  total = sheet.stage.size.width * sheet.stage.size.height
  large = warning
    else return every index in 0..sheet.figures().size { 3 * pasted_area(sheet, index) <= total }

  1 <= large.beat <= sheet.figures().size
    and large.area == pasted_area(sheet, large.beat - 1)
    and large.frame_area == total
    and 3 * large.area > total
    and every earlier in 0..large.beat - 1 { 3 * pasted_area(sheet, earlier) <= total }
}

pub fn first_large_pose(sheet: Sheet) -> LargePose? {
  claim is_true_of_poses(result, sheet)

  frame_area = sheet.stage.size.area()
  var beat = 0
  for at, row in sheet.rows {
    invariant beat == sheet.rows[..at].flat_map(each => each.figures).size

    spec first = beat
    prove sheet.figures()
      == sheet.rows[..at].flat_map(each => each.figures)
        + row.figures
        + sheet.rows[at + 1..].flat_map(each => each.figures)
    for index, figure in row.figures {
      invariant beat == first + index
      invariant every earlier in 0..beat { 3 * pasted_area(sheet, earlier) <= frame_area }

      beat += 1
      area = figure.pose.shape.area()
      if pose.is_large(area, sheet.stage.size) { return LargePose { beat, area, frame_area } }
    }
  }

  none
}
