// Chooses how many beats go in a row, so that the dance prints as large as it can on one page.
import ./lineup { Lineup }
import ./png
import ./sheet

pub type Millimeters = Int where 10 <= it <= 10_000

pub data PageSize { width: Millimeters, height: Millimeters }

PageSize is Shown {
  fn text(self) -> Text { "{@width}x{@height}" }
}

pub PageSize is FromText {
  misfit = "must be WIDTHxHEIGHT in millimeters, such as 277x190, with each from 10 to 10000"

  fn read(text: Str) -> PageSize? {
    (width, some(height)) = text.cut('x') else return none
    PageSize {
      width: try Millimeters.of(try width.to_int()),
      height: try Millimeters.of(try height.to_int()),
    }
  }
}

pub type BarSize = Int where it >= 1

// Each row has `row_size` beats, except that the last may have fewer.
pub data Fit { row_size: Size, density: png.Density } where row_size >= 1

pub type TooDense { density: Int }

TooDense is Shown {
  fn text(self) -> Text {
    "the sheet would need {@density} pixels a meter to fit --page, which is too many for a PNG"
  }
}

// Returns the fewest whole pixels a meter at which so many pixels fit in this length.
fn density_for(pixels: Int, length: Millimeters) -> Int { (1000 * pixels).ceil_div(length) }

// One way to break the dance into rows. `density` is what its height needs, and the widths of the
// rows that have been measured so far, so it can only rise.
data Trial { row_size: Size, row_count: Size, rows_measured: Size, density: Int }

// One for each core of a small machine. More would mostly measure rows that don't matter.
const trials_at_once = 4

// Laying out every trial in full would take minutes for a long dance. So this only measures the
// next rows of those that are in the lead. Once the best has no rows left, no other can catch up.
pub fn best_fit(lineup: Lineup, bar_size: BarSize, page: PageSize) -> Fit {
  var trials = first_rows(lineup, bar_size, page)
  loop {
    trials.sort_by(trial => (trial.density, trial.row_count, trial.row_size))
    best = trials[0]
    if best.is_measured() {
      density = png.Density.of(best.density) else fail TooDense { density: best.density }
      return Fit { row_size: best.row_size, density }
    }

    trials[..min(trials_at_once, trials.size)].parallel_each((_, edit trial) => {
      if not trial.is_measured() { trial.measure_next_row(lineup, page) }
    })
  }
}

// Returns a trial for each number of bars in a row, with its first row measured.
fn first_rows(lineup: Lineup, bar_size: BarSize, page: PageSize) -> List<Trial> {
  beat_count = lineup.shapes.size
  widths = lineup.widths(0, beat_count)
  List.filled_by(beat_count.ceil_div(bar_size), index => {
    row_size = min((index + 1) * bar_size, beat_count)
    row_count = beat_count.ceil_div(row_size)
    across = density_for(widths[row_size], page.width)
    down = density_for(row_count * sheet.height(lineup.frame_size), page.height)
    Trial { row_size, row_count, rows_measured: 1, density: max(across, down) }
  })
}

fn Trial.is_measured(self) -> Bool { @rows_measured == @row_count }

fn Trial.measure_next_row(edit self, lineup: Lineup, page: PageSize) {
  first = @rows_measured * @row_size
  end = min(first + @row_size, lineup.shapes.size)
  @density = max(@density, density_for(lineup.widths(first, end)[end - first], page.width))
  @rows_measured += 1
}
