// What the teacher asked for, which frames that means, and the rules that it sets for the sheet.
import ./beats { FrameRate, Micros, Times, Window }
import ./clip { FrameCount }
import ./layout { Gap, Order, Percent }
import ./lettering { Counts }
import ./lineup { Lineup }
import ./measure
import ./page { BarSize, PageSize }
import ./pose { Cutting }
import ./sheet { Sheet }

pub type Period = Times where it.times.size == 2, "must be two times, such as 0,1.5"

pub data Request {
  rate: FrameRate,
  beats: Times,
  counts: Counts,
  background: Period?,  // With none, it's the whole clip.
  reach: Micros,
  cutting: Cutting,
  max_hidden: Percent,
  gap: Gap?,
  order: Order?,  // With none, it follows the dancers.
  bar_size: BarSize,
  page: PageSize?,  // With none, there's one row.
  trim: Size,
} where counts.each_beat.size == beats.times.size

// Beats are numbered from 1.
pub type BeatAfterTheEnd { beat: Int, frame_count: Int }

BeatAfterTheEnd is Shown {
  fn text(self) -> Text {
    "beat {@beat} comes after the clip's {@frame_count.with_noun("frame", "frames")}"
  }
}

pub type BackgroundAfterTheEnd {}

BackgroundAfterTheEnd is Shown {
  fn text(self) -> Text { "--background goes past the end of the clip" }
}

pub spec fn Request.nearest_frames(self, frame_count: FrameCount) -> [Int] {
  @beats.times.map(time => beats.frame_at(time, @rate, frame_count))
}

// A frame may stand for a beat if it's within reach of the beat's nearest frame, and no nearer to
// a neighbor's. These beats are numbered from 0.
pub spec fn Request.may_stand_for(self, frame: Int, beat: Int, frame_count: FrameCount) -> Bool {
  nearest = @nearest_frames(frame_count)
  0 <= beat < nearest.size
    and 0 <= frame < frame_count
    and @beats.times[beat] * @rate.frames <= frame_count * @rate.seconds * 1_000_000
    and (frame - nearest[beat]).abs() * @rate.seconds * 1_000_000 <= @reach * @rate.frames
    and beats.is_own_side(nearest, beat, frame)
}

// No pose is farther from its beat than the reach and one frame's length.
pub proof fn poses_are_near_their_beats(
  request: Request,
  frame: Int,
  beat: Int,
  frame_count: FrameCount,
) {
  require request.may_stand_for(frame, beat, frame_count)

  spec frame_length = request.rate.seconds * 1_000_000
  claim (frame * frame_length - request.beats.times[beat] * request.rate.frames).abs()
    <= request.reach * request.rate.frames + frame_length
}

// The dance never runs backward, and shows a frame twice only if it's the nearest to both beats.
pub proof fn poses_are_in_order(
  request: Request,
  frame: Int,
  next: Int,
  beat: Int,
  frame_count: FrameCount,
) {
  require request.may_stand_for(frame, beat, frame_count)
  require request.may_stand_for(next, beat + 1, frame_count)

  spec nearest = request.nearest_frames(frame_count)
  claim frame < next or (frame == next and frame == nearest[beat] and frame == nearest[beat + 1])
}

// Returns the frames that may stand for each beat.
pub fn Request.windows(self, frame_count: FrameCount) -> List<Window> {
  claim if succeeds { result.size == @beats.times.size }
  claim if succeeds {
    every beat, window in result { window.nearest == @nearest_frames(frame_count)[beat] }
  }

  claim if succeeds {
    every beat, window in result {
      every frame in window.first..window.last + 1 { @may_stand_for(frame, beat, frame_count) }
    }
  }

  var nearest = List<Size>()
  for index, time in @beats.times {
    invariant nearest.size == index
      and every done in 0..index { nearest[done] == @nearest_frames(frame_count)[done] }

    frame = beats.nearest_frame(time, @rate, frame_count)
      else fail BeatAfterTheEnd { beat: index + 1, frame_count }
    nearest.push(frame)
  }

  beats.windows(nearest, beats.frames_within(@reach, @rate, frame_count), frame_count)
}

// The first and the last frame that the background is taken from.
pub spec fn Request.background_frames(self, frame_count: FrameCount) -> (Int, Int) {
  period = @background else return (0, frame_count - 1)
  (
    beats.frame_at(period.times[0], @rate, frame_count),
    beats.frame_at(period.times[1], @rate, frame_count),
  )
}

// Returns the first and the last frame that the background is taken from.
pub fn Request.background_ends(self, frame_count: FrameCount) -> (Size, Size) {
  claim if succeeds { result == @background_frames(frame_count) }

  period = @background else return (0, frame_count - 1)
  ends = period.times.map(time => {
    beats.nearest_frame(time, @rate, frame_count) else fail BackgroundAfterTheEnd {}
  })

  (ends[0], ends[1])
}

// Whether the counts all go one way across the page, which is the way asked for, if any was.
pub spec fn Request.reads_in_order(self, sheet: Sheet) -> Bool {
  (@order is none or @order == sheet.order) and every row in sheet.rows { row.reads(sheet.order) }
}

pub spec fn Request.hides_little_enough(self, sheet: Sheet) -> Bool {
  every row in sheet.rows { row.hides_at_most(@max_hidden) }
}

pub spec fn Request.keeps_the_gap(self, sheet: Sheet) -> Bool {
  gap = @gap else return true
  every row in sheet.rows { row.leaves_clear(gap, sheet.order) }
}

// Whether the sheet fits the page at the size that it states, and no bar is split between rows.
pub spec fn Request.fits_the_page(self, sheet: Sheet) -> Bool {
  paper = @page else return sheet.density is none and sheet.rows.size == 1
  density = sheet.density else return false
  1000 * sheet.width <= density * paper.width
    and 1000 * sheet.height <= density * paper.height
    and every index in 0..sheet.rows.size - 1 { sheet.rows[index].figures.size % @bar_size == 0 }
}

// Whether the lineup has the sheet's own poses and counts, and the rules that were asked for.
pub spec fn Request.is_lineup_of(self, sheet: Sheet, lineup: Lineup) -> Bool {
  spreading = lineup.spreading
  clear = measure.label_height(sheet.stage.size) / 2
  lineup.frame_size == sheet.stage.size
    and lineup.shapes.size == sheet.figures().size
    and every beat, figure in sheet.figures() {
      figure.pose.shape == lineup.shapes[beat] and figure.label == lineup.labels[beat]
    }
    and lineup.trim == @trim
    and spreading.order == sheet.order
    and spreading.max_hidden == @max_hidden
    and spreading.gap == @gap
    and every label in lineup.labels { label.width + clear <= spreading.count_spacing }
    and any label in lineup.labels { label.width + clear == spreading.count_spacing }
}

// Whether each row is laid out as its beats would be alone, and no other rows would print larger.
pub spec fn Request.has_the_best_rows(self, sheet: Sheet) -> Bool {
  row_size = sheet.rows.first()?.figures.size else return false
  any lineup: Lineup {
    @is_lineup_of(sheet, lineup)
      and lineup.are_rows(sheet.rows, row_size)
      and if @page is some(paper) and sheet.density is some(density) {
        paper.is_best(lineup, @bar_size, row_size, density)
      } else {
        true
      }
  }
}
