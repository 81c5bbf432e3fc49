import random
import ./drawings { drawn }
import ./drawn_lineups { lineup_of, rows_of }
import ./layout { Order, Spreading }

// Each pose is a line of one of these widths, at the left of a frame of 20 by 1. A row is 27 tall.
fn lines(widths: [Int], count_spacing: Size = 19) -> Lineup {
  spreading = Spreading { order: :left_to_right, max_hidden: 0, count_spacing }
  lineup_of(widths.map(width => drawn(["#".repeat(width)])), 20, spreading)
}

fn fit_on(lineup: Lineup, width: Millimeters, height: Millimeters, bar_size: BarSize = 1) -> Fit {
  best_fit(lineup, bar_size, PageSize { width, height })
}

test "a wide page gets one row, a tall one gets many, and a square one is in between" {
  six = lines([20; 6])
  expect fit_on(six, 1000, 10) == Fit { row_size: 6, density: 2700 }
  expect fit_on(six, 10, 1000) == Fit { row_size: 1, density: 2000 }
  expect fit_on(six, 100, 100) == Fit { row_size: 3, density: 650 }
}

test "rows that are trimmed can print larger if there are more of them" {
  spreading = Spreading { order: :left_to_right, max_hidden: 0, count_spacing: 19 }
  shapes = List.filled(4, drawn(List.filled(29, " ".repeat(20)) + ["#".repeat(20)]))
  expect fit_on(lineup_of(shapes, 20, spreading), 100, 100) == Fit { row_size: 4, density: 850 }
  expect fit_on(lineup_of(shapes, 20, spreading, trim: 18), 100, 100)
    == Fit { row_size: 2, density: 760 }
}

test "only the last row may have a short bar" {
  seven = lines([20; 7])
  expect fit_on(seven, 10, 1000, 3).row_size == 3
  expect fit_on(seven, 1000, 10, 3).row_size == 7
  expect fit_on(seven, 10, 1000, each(7, 8, Int.max_value())).row_size == 7
}

test "a tie goes to the fewest rows, and then to the fewest bars in a row" {
  // One row of 125 pixels needs as many a meter as two rows of 27 each.
  expect fit_on(lines([20; 6]), 125, 54) == Fit { row_size: 6, density: 1000 }

  // Rows of 3, 4 and 5 beats all make two rows, which are as tall as the page.
  expect fit_on(lines([20; 6]), 124, 54) == Fit { row_size: 3, density: 1000 }
}

test "a PNG can state up to 2,147,483,647 pixels a meter" {
  spacing = (1 << 31) - 1 - 25  // The rest is a pose and a margin.
  expect fit_on(lines([20, 20], spacing), 1000, 10, 2).density == (1 << 31) - 1

  pair = lines([20, 20], spacing + 1)
  expect fit_on(pair, 1000, 10, 2) fails TooDense { .. }
  expect fit_on(pair, 1000, 10).row_size == 1  // A choice that loses isn't an error.
}

type BeatCount = Int where 1 <= it <= 14
type SmallBar = Int where 1 <= it <= 5

test "the choice is the best of all the sheets that could be made" (
  beat_count: BeatCount,
  bar_size: SmallBar,
  order: Order,
  seed: u64,
) {
  var rng = random.new(seed)
  shapes = List.filled_by(beat_count, _ => {
    drawn([" ".repeat(rng.below(40)) + "#".repeat(1 + rng.below(1 + rng.below(60)))])
  })

  lineup =
    lineup_of(shapes, 100, Spreading { order, max_hidden: rng.below(100), count_spacing: 19 })
  page = PageSize { width: 10 + rng.below(1 << rng.below(13)), height: 10 + rng.below(300) }
  choices = List.filled_by(beat_count, at => {
    rows = rows_of(lineup, (at + 1) * bar_size)
    density =
      rows.map(row => (1000 * row.width).ceil_div(page.width)).max() else panic("there's a row")
    (max(density, (27_000 * rows.size).ceil_div(page.height)), rows.size, rows[0].figures.size)
  })

  (density, _, row_size) = choices.sorted()[0]
  expect best_fit(lineup, bar_size, page) == Fit { row_size, density }
}
