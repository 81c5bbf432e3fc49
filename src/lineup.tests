import ./drawings { Grid, drawn, from_grid, grid_width }
import ./drawn_lineups { lineup_of, rows_of }
import ./layout { Order, Percent }

test "each row starts again with a pose that isn't shifted" {
  spreading = Spreading { order: :left_to_right, max_hidden: 0, count_spacing: 19 }
  lineup = lineup_of(List.filled(5, drawn(["#".repeat(20)])), 20, spreading)
  rows = rows_of(lineup, 2)
  expect rows.map(row => row.figures.map(figure => figure.offset)) == [[0, 20], [0, 20], [0]]
  expect rows.map(row => Int(row.width)) == [45, 45, 20]
}

test "one layout gives the width of the row for each number of beats" (
  grids: [Grid; 5],
  order: Order,
  max_hidden: Percent,
) {
  shapes =
    [from_grid([1; 5])] + grids.map(grid => from_grid(grid)).filter(shape => not shape.is_empty())
  lineup = lineup_of(shapes, grid_width, Spreading { order, max_hidden, count_spacing: 19 })
  expected = List.filled_by(shapes.size, at => Int(rows_of(lineup, at + 1)[0].width))
  expect lineup.widths(0, shapes.size)[1..] == expected
}
