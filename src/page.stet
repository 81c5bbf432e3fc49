// Chooses how many beats go in a row, so that the dance prints as large as it can on one page.
part proofs/page

import ./lineup { Lineup }
import ./measure
import ./png
import ./row { Row }

pub type Millimeters = Int where 10 <= it <= 10_000

pub data PageSize { width: Millimeters, height: Millimeters }

PageSize is Shown {
  fn text(self) -> Text { "{@width}x{@height}" }
}

pub PageSize is FromText {
  misfit = "must be WIDTHxHEIGHT in millimeters, such as 277x190, with each from 10 to 10000"

  fn read(text: Str) -> PageSize? {
    (width, some(height)) = text.cut('x') else return none
    PageSize {
      width: try Millimeters.of(try width.to_int()),
      height: try Millimeters.of(try height.to_int()),
    }
  }
}

pub type BarSize = Int where it >= 1

// Each row has `row_size` beats, except that the last may have fewer.
pub data Fit { row_size: Size, density: png.Density } where row_size >= 1

pub type TooDense { density: Int }

TooDense is Shown {
  fn text(self) -> Text {
    "the sheet would need {@density} pixels a meter to fit --page, which is too many for a PNG"
  }
}

// Whether a row may have this many beats, which is whole bars or else the whole dance.
pub spec fn splits_no_bar(row_size: Int, bar_size: BarSize, beat_count: Int) -> Bool {
  1 <= row_size <= beat_count and (row_size % bar_size == 0 or row_size == beat_count)
}

spec fn rows_needed(lineup: Lineup, row_size: Int) -> Int {
  lineup.shapes.size.ceil_div(max(row_size, 1))
}

// Whether the page is tall enough for all the rows, and wide enough for the first `count` of them.
spec fn PageSize.holds(self, lineup: Lineup, row_size: Int, count: Int, density: Int) -> Bool {
  row_height = measure.full_height(lineup.frame_size) - lineup.trim
  1000 * rows_needed(lineup, row_size) * row_height <= density * @height and every row in 0..count {
    every width: Int {
      if lineup.is_width(row * row_size, min((row + 1) * row_size, lineup.shapes.size), width) {
        1000 * width <= density * @width
      }
    }
  }
}

// Whether the dance fits in rows of this size, and no way that fits has fewer pixels a meter. Nor
// does one with as few have fewer rows, or as few rows of fewer beats.
pub spec fn PageSize.is_best(
  self,
  lineup: Lineup,
  bar_size: BarSize,
  row_size: Int,
  density: Int,
) -> Bool {
  rows = rows_needed(lineup, row_size)
  splits_no_bar(row_size, bar_size, lineup.shapes.size)
    and @holds(lineup, row_size, rows, density)
    and every other_size: Size, other_density: Int {
      spec other_rows = rows_needed(lineup, other_size)
      if splits_no_bar(other_size, bar_size, lineup.shapes.size)
          and @holds(lineup, other_size, other_rows, other_density) {
        (density, rows, row_size) <= (other_density, other_rows, other_size)
      }
    }
}

// Returns the fewest whole pixels a meter at which so many pixels fit in this length.
fn density_for(pixels: Int, length: Millimeters) -> Int {
  claim every density: Int { (result <= density) == (1000 * pixels <= density * length) }

  (1000 * pixels).ceil_div(length)
}

// One way to break the dance into rows. `density` is what its height needs, and the widths of the
// rows that have been measured so far, so it can only rise.
data Trial { row_size: Size, row_count: Size, rows_measured: Size, density: Int }

// One for each core of a small machine. More would mostly measure rows that don't matter.
const trials_at_once = 4

// Laying out every trial in full would take minutes for a long dance. So this only measures the
// next rows of those that are in the lead. Once the best has no rows left, no other can catch up.
pub fn best_fit(lineup: Lineup, bar_size: BarSize, page: PageSize) -> Fit {
  claim if succeeds {
    page.is_best(lineup, bar_size, result.row_size, result.density)
  }

  var trials = first_rows(lineup, bar_size, page)
  loop {
    invariant every trial in trials { trial.is_true(lineup, page) }
    invariant are_all_ways(trials, bar_size, lineup.shapes.size)

    trials.sort_by(trial => (trial.density, trial.row_count, trial.row_size))
    best = trials[0]
    if best.is_measured() {
      density = png.Density.of(best.density) else fail TooDense { density: best.density }
      return Fit { row_size: best.row_size, density }
    }

    trials[..min(trials_at_once, trials.size)].parallel_each((_, edit trial) => {
      if not trial.is_measured() { trial.measure_next_row(lineup, page) }
    })
  }
}

// Returns a trial for each number of bars in a row, with its first row measured.
fn first_rows(lineup: Lineup, bar_size: BarSize, page: PageSize) -> List<Trial> {
  claim every trial in result { trial.is_true(lineup, page) }
  claim are_all_ways(result, bar_size, lineup.shapes.size)

  beat_count = lineup.shapes.size
  widths = lineup.widths(0, beat_count)
  trials = List.filled_by(beat_count.ceil_div(bar_size), index => {
    row_size = min((index + 1) * bar_size, beat_count)
    Trial(lineup, row_size, widths[row_size], page)
  })

  prove every size: Size {
    if splits_no_bar(size, bar_size, beat_count) {
      trials.get(size.ceil_div(bar_size) - 1)?.row_size == size
    }
  }

  trials
}

fn Trial.new(lineup: Lineup, row_size: Size, first_width: Int, page: PageSize) -> Trial {
  proved require 1 <= row_size <= lineup.shapes.size, lineup.is_only_width(0, row_size, first_width)
  claim result.is_true(lineup, page) and result.row_size == row_size

  row_count = lineup.shapes.size.ceil_div(row_size)
  across = density_for(first_width, page.width)
  down =
    density_for(row_count * measure.trimmed_height(lineup.frame_size, lineup.trim), page.height)
  Trial { row_size, row_count, rows_measured: 1, density: max(across, down) }
}

fn Trial.is_measured(self) -> Bool { @rows_measured == @row_count }

fn Trial.measure_next_row(edit self, lineup: Lineup, page: PageSize) {
  proved require @is_true(lineup, page), not @is_measured()
  claim @is_true(lineup, page) and @row_size == old @row_size

  first = @rows_measured * @row_size
  end = min(first + @row_size, lineup.shapes.size)
  @density = max(@density, density_for(lineup.widths(first, end)[end - first], page.width))
  @rows_measured += 1
}
