// The whole job, from a clip and its beats to a sheet that's ready to be saved.
import ./background
import ./beats { FrameRate, Micros, Times, Window }
import ./choosing
import ./clip { Clip, FrameCount }
import ./headroom
import ./layout { Gap, Order, Percent, Spreading }
import ./lettering { Counts }
import ./lineup { Lineup }
import ./measure
import ./page { BarSize, PageSize }
import ./pose { Cutting, Pose }
import ./row { Row }
import ./sheet { Sheet }
import ./stage { Stage }
import ./stand_in
import ./unsure { Footage }
import ./warnings { Warnings }

const max_count_size = 1_000_000

pub type Period = Times where it.times.size == 2, "must be two times, such as 0,1.5"

pub data Request {
  rate: FrameRate,
  beats: Times,
  counts: Counts,
  background: Period?,  // With none, it's the whole clip.
  reach: Micros,
  cutting: Cutting,
  max_hidden: Percent,
  gap: Gap?,
  order: Order?,  // With none, it follows the dancers.
  bar_size: BarSize,
  page: PageSize?,  // With none, there's one row.
  trim: Size,
} where counts.each_beat.size == beats.times.size

// Beats are numbered from 1.
pub type BeatAfterTheEnd { beat: Int, frame_count: Int }

BeatAfterTheEnd is Shown {
  fn text(self) -> Text {
    "beat {@beat} comes after the clip's {@frame_count.with_noun("frame", "frames")}"
  }
}

pub type BackgroundAfterTheEnd {}

BackgroundAfterTheEnd is Shown {
  fn text(self) -> Text { "--background goes past the end of the clip" }
}

spec fn Request.nearest_frames(self, frame_count: FrameCount) -> [Int] {
  @beats.times.map(time => beats.frame_at(time, @rate, frame_count))
}

// A frame may stand for a beat if it's within reach of the beat's nearest frame, and no nearer to
// a neighbor's. These beats are numbered from 0.
pub spec fn Request.may_stand_for(self, frame: Int, beat: Int, frame_count: FrameCount) -> Bool {
  nearest = @nearest_frames(frame_count)
  0 <= beat < nearest.size
    and 0 <= frame < frame_count
    and @beats.times[beat] * @rate.frames <= frame_count * @rate.seconds * 1_000_000
    and (frame - nearest[beat]).abs() * @rate.seconds * 1_000_000 <= @reach * @rate.frames
    and beats.is_own_side(nearest, beat, frame)
}

// No pose is farther from its beat than the reach and one frame's length.
pub proof fn poses_are_near_their_beats(
  request: Request,
  frame: Int,
  beat: Int,
  frame_count: FrameCount,
) {
  require request.may_stand_for(frame, beat, frame_count)

  spec frame_length = request.rate.seconds * 1_000_000
  claim (frame * frame_length - request.beats.times[beat] * request.rate.frames).abs()
    <= request.reach * request.rate.frames + frame_length
}

// The dance never runs backward, and shows a frame twice only if it's the nearest to both beats.
pub proof fn poses_are_in_order(
  request: Request,
  frame: Int,
  next: Int,
  beat: Int,
  frame_count: FrameCount,
) {
  require request.may_stand_for(frame, beat, frame_count)
  require request.may_stand_for(next, beat + 1, frame_count)

  spec nearest = request.nearest_frames(frame_count)
  claim frame < next or (frame == next and frame == nearest[beat] and frame == nearest[beat + 1])
}

// The first and the last frame that the background is taken from.
spec fn Request.background_frames(self, frame_count: FrameCount) -> (Int, Int) {
  period = @background else return (0, frame_count - 1)
  (
    beats.frame_at(period.times[0], @rate, frame_count),
    beats.frame_at(period.times[1], @rate, frame_count),
  )
}

// Whether the counts all go one way across the page, which is the way asked for, if any was.
spec fn Request.reads_in_order(self, sheet: Sheet) -> Bool {
  (@order is none or @order == sheet.order) and every row in sheet.rows { row.reads(sheet.order) }
}

spec fn Request.hides_little_enough(self, sheet: Sheet) -> Bool {
  every row in sheet.rows { row.hides_at_most(@max_hidden) }
}

spec fn Request.keeps_the_gap(self, sheet: Sheet) -> Bool {
  gap = @gap else return true
  every row in sheet.rows { row.leaves_clear(gap, sheet.order) }
}

// Whether the sheet fits the page at the size that it states, and no bar is split between rows.
spec fn Request.fits_the_page(self, sheet: Sheet) -> Bool {
  paper = @page else return sheet.density is none and sheet.rows.size == 1
  density = sheet.density else return false
  1000 * sheet.width <= density * paper.width
    and 1000 * sheet.height <= density * paper.height
    and every index in 0..sheet.rows.size - 1 { sheet.rows[index].figures.size % @bar_size == 0 }
}

// Whether the lineup has the sheet's own poses and counts, and the rules that were asked for.
spec fn Request.is_lineup_of(self, sheet: Sheet, lineup: Lineup) -> Bool {
  spreading = lineup.spreading
  clear = measure.label_height(sheet.stage.size) / 2
  lineup.frame_size == sheet.stage.size
    and lineup.shapes.size == sheet.figures().size
    and every beat, figure in sheet.figures() {
      figure.pose.shape == lineup.shapes[beat] and figure.label == lineup.labels[beat]
    }
    and lineup.trim == @trim
    and spreading.order == sheet.order
    and spreading.max_hidden == @max_hidden
    and spreading.gap == @gap
    and every label in lineup.labels { label.width + clear <= spreading.count_spacing }
    and any label in lineup.labels { label.width + clear == spreading.count_spacing }
}

// Whether each row is laid out as its beats would be alone, and no other rows would print larger.
spec fn Request.has_the_best_rows(self, sheet: Sheet) -> Bool {
  row_size = sheet.rows.first()?.figures.size else return false
  any lineup: Lineup {
    @is_lineup_of(sheet, lineup)
      and lineup.are_rows(sheet.rows, row_size)
      and if @page is some(paper) and sheet.density is some(density) {
        paper.is_best(lineup, @bar_size, row_size, density)
      } else {
        true
      }
  }
}

pub fn make_sheet(clip: Clip, request: Request) -> Sheet {
  claim never uses files except [files.read]

  // Each beat has one pose, which is cut from a frame that may stand for it.
  claim if succeeds {
    result.figures().size == request.beats.times.size and result.stage.size == clip.size
  }

  claim every contents: List<u8> {
    if succeeds and clip.holds(contents) {
      every beat, figure in result.figures() {
        any frame in 0..clip.frame_count {
          request.may_stand_for(frame, beat, clip.frame_count)
            and figure.pose.is_cut_from(
              clip.size.frame_in(contents, frame),
              result.stage.background.value,
              clip.size,
              request.cutting,
            )
        }
      }
    }
  }

  // No pose has lost the dancers that its beat's nearest frame has.
  claim every contents: List<u8> {
    if succeeds and clip.holds(contents) {
      every beat, figure in result.figures() {
        stand_in.keeps_dancers_of(
          figure.pose.shape,
          clip.size.frame_in(contents, request.nearest_frames(clip.frame_count)[beat]),
          result.stage.background.value,
          clip.size,
          request.cutting,
        )
      }
    }
  }

  // Each pose has its own beat's count beneath its center.
  claim if succeeds {
    every beat, figure in result.figures() {
      figure.label
          == lettering.draw(request.counts.each_beat[beat], measure.label_height(clip.size))
        and figure.label_center() == figure.pose.shape.center() + figure.offset
    }
  }

  claim if succeeds { request.reads_in_order(result) }
  claim if succeeds { request.hides_little_enough(result) }
  claim if succeeds { request.keeps_the_gap(result) }
  claim if succeeds { request.fits_the_page(result) }
  claim if succeeds { request.has_the_best_rows(result) }

  // A `Sheet` claims that its trim cuts no pose.
  claim if succeeds { result.trim == request.trim }

  // The background is the median of the frames that were asked for.
  spec asked = request.background_frames(clip.frame_count)
  claim every contents: List<u8> {
    if succeeds and clip.holds(contents) {
      background.is_background(result.stage.background.value, contents, clip.size, asked.0, asked.1)
    }
  }

  windows = beat_windows(request, clip.frame_count)
  (first, last) = background_ends(request, clip.frame_count)
  stage = Stage(background.build(clip, first, last), clip.size)
  poses = choosing.choose_poses(clip, windows, stage.background.value, request.cutting)
  arrange(poses, stage, request)
}

// The sheet is the one that `make_sheet` returned for this clip and request.
pub fn find_warnings(clip: Clip, request: Request, sheet: Sheet) -> Warnings {
  claim never uses files except [files.read]
  claim if succeeds { warnings.is_true_of_poses(result.pose, sheet) }

  // The sheet's own background is compared with the frames that it was taken from.
  spec asked = request.background_frames(clip.frame_count)
  claim every contents: List<u8> {
    if succeeds and clip.holds(contents) {
      spec footage = Footage {
        contents,
        size: clip.size,
        background: sheet.stage.background.value,
        threshold: request.cutting.threshold,
      }

      warnings.is_true_of_background(
        result.background,
        footage.unsure_area(asked.0, asked.1),
        clip.size,
      )
    }
  }

  (first, last) = background_ends(request, clip.frame_count)
  threshold = request.cutting.threshold
  Warnings {
    background: warnings.unsure_background(
      clip, first, last, sheet.stage.background.value, threshold,
    ),
    pose: warnings.first_large_pose(sheet),
  }
}

fn arrange(take poses: List<Pose>, stage: Stage, request: Request) -> Sheet {
  // No command line is long enough to break these.
  require poses.size <= layout.max_poses
  require every count in request.counts.each_beat { count.size <= max_count_size }
  proved require poses.size == request.beats.times.size,
    every pose in poses { pose.fits(stage.size) }
  claim if succeeds { result.stage == stage and result.trim == request.trim }
  claim if succeeds {
    result.figures().size == poses.size
      and every at, figure in result.figures() { figure.pose == poses[at] }
  }

  claim if succeeds {
    every beat, figure in result.figures() {
      figure.label
          == lettering.draw(request.counts.each_beat[beat], measure.label_height(stage.size))
        and figure.label_center() == figure.pose.shape.center() + figure.offset
    }
  }

  claim if succeeds { request.reads_in_order(result) }
  claim if succeeds { request.hides_little_enough(result) }
  claim if succeeds { request.keeps_the_gap(result) }
  claim if succeeds { request.fits_the_page(result) }
  claim if succeeds { request.has_the_best_rows(result) }

  if headroom.find_cut_off(poses, request.trim) is some(cut_off) { fail cut_off }

  size = stage.size
  label_height = measure.label_height(size)
  labels = request.counts.each_beat.map(count => lettering.draw(count, label_height))
  widest = labels.map(label => label.width).max() else panic("there's always a beat")
  count_spacing = widest + label_height / 2  // Without the gap, 1 and 2 would read as 12.

  prove count_spacing >= label_height by { prove 2 * labels[0].width > label_height }
  shapes = poses.map(pose => pose.shape)
  order = request.order else layout.order_of_travel(shapes[0], shapes[shapes.size - 1], size.width)
  spreading = Spreading { order, max_hidden: request.max_hidden, count_spacing, gap: request.gap }
  lineup = Lineup(size, shapes, labels, spreading, request.trim)
  fit = request.page.map(paper => page.best_fit(lineup, request.bar_size, paper))
  row_size = fit?.row_size else poses.size
  rows = lineup.rows(stage, poses, row_size)
  prove rows[0].figures.size == row_size
  if request.page is some(paper) and fit is some(best) {
    proof page.best_rows_fit(paper, lineup, request.bar_size, best, rows)
  }

  sheet = Sheet(stage, rows, order, request.trim, fit?.density)
  prove request.is_lineup_of(sheet, lineup)
  sheet
}

fn beat_windows(request: Request, frame_count: FrameCount) -> List<Window> {
  claim if succeeds { result.size == request.beats.times.size }
  claim if succeeds {
    every beat, window in result { window.nearest == request.nearest_frames(frame_count)[beat] }
  }

  claim if succeeds {
    every beat, window in result {
      every frame in window.first..window.last + 1 {
        request.may_stand_for(frame, beat, frame_count)
      }
    }
  }

  var nearest = List<Size>()
  for index, time in request.beats.times {
    invariant nearest.size == index
      and every done in 0..index { nearest[done] == request.nearest_frames(frame_count)[done] }

    frame = beats.nearest_frame(time, request.rate, frame_count)
      else fail BeatAfterTheEnd { beat: index + 1, frame_count }
    nearest.push(frame)
  }

  beats.windows(nearest, beats.frames_within(request.reach, request.rate, frame_count), frame_count)
}

// Returns the first and the last frame that the background is taken from.
fn background_ends(request: Request, frame_count: FrameCount) -> (Size, Size) {
  claim if succeeds { result == request.background_frames(frame_count) }

  period = request.background else return (0, frame_count - 1)
  ends = period.times.map(time => {
    beats.nearest_frame(time, request.rate, frame_count) else fail BackgroundAfterTheEnd {}
  })

  (ends[0], ends[1])
}
