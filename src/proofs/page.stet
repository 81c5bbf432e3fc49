// The terms and lemmas that page.stet's search is proved with.
part of page

// Whether its density is the least that's enough for what has been measured.
spec fn Trial.is_true(self, lineup: Lineup, page: PageSize) -> Bool {
  opaque

  @row_size >= 1
    and @row_count == rows_needed(lineup, @row_size)
    and @rows_measured <= @row_count
    and every density: Int {
      page.holds(lineup, @row_size, @rows_measured, density) == (@density <= density)
    }
}

// Whether there's a trial for each number of bars in a row, and for nothing else.
spec fn are_all_ways(trials: [Trial], bar_size: BarSize, beat_count: Int) -> Bool {
  every trial in trials { splits_no_bar(trial.row_size, bar_size, beat_count) }
    and every row_size: Size {
      if splits_no_bar(row_size, bar_size, beat_count) {
        any trial in trials { trial.row_size == row_size }
      }
    }
}

// The rows that are made fit the page, since they're as wide as they were measured to be.
pub proof fn best_rows_fit(
  page: PageSize,
  lineup: Lineup,
  bar_size: BarSize,
  fit: Fit,
  rows: [Row],
) {
  require page.is_best(lineup, bar_size, fit.row_size, fit.density)
  require rows.size == lineup.shapes.size.ceil_div(fit.row_size),
    lineup.are_rows(rows, fit.row_size)
  claim every row in rows { 1000 * row.width <= fit.density * page.width }
  claim 1000 * rows.size * (measure.full_height(lineup.frame_size) - lineup.trim)
    <= fit.density * page.height
  claim every index in 0..rows.size - 1 { rows[index].figures.size % bar_size == 0 }

  prove every index, row in rows {
    lineup.is_width(
      index * fit.row_size,
      min((index + 1) * fit.row_size, lineup.shapes.size),
      row.width,
    )
  }
}
