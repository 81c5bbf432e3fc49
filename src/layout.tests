import ./drawings { Grid, drawn, from_grid, grid_width, pixels_of }

fn shifts(
  lines: [Str],
  max_hidden: Percent,
  order: Order = :left_to_right,
  gap: Gap? = none,
) -> List<Int> {
  shapes = lines.map(line => drawn([line]))
  spreading = Spreading { order, max_hidden, count_spacing: 1, gap }
  spread(shapes, lines[0].size, spreading).map(place => place.shift)
}

test "poses that are apart stay where they were danced" {
  expect shifts(["##....", "..##..", "....##"], 0) == [0, 0, 0]
  expect shifts(["....##", "..##..", "##...."], 0, :right_to_left) == [0, 0, 0]
}

test "a pose may hide exactly its share, and no more" {
  expect shifts(["####...", "...####"], 25) == [0, 0]
  expect shifts(["####...", "...####"], 24) == [0, 1]
}

test "dancing on the spot spreads out, past the frame's edge" {
  expect shifts(["####", "####", "####"], 25) == [0, 3, 6]
  expect shifts(["####", "####", "####"], 0, :right_to_left) == [0, -4, -8]
}

test "later poses share one allowance" {
  shapes = [drawn(["####", "####"]), drawn(["..##", "...."]), drawn(["....", "####"])]
  spreading = Spreading { order: :left_to_right, max_hidden: 25, count_spacing: 1 }
  expect spread(shapes, 4, spreading).map(place => place.shift) == [0, 0, 4]
}

test "a dancer who doubles back is still shown in order" {
  expect shifts(["#....", "....#", "..#.."], 0) == [0, 0, 3]
}

test "one line of dancers isn't put in the gaps of another" {
  expect shifts(["#..#..#.", ".#..#..#"], 0) == [0, 6]
}

test "a gap moves only the poses that are nearer than that" {
  expect shifts(["##......", "...##...", ".......#"], 99, gap: 1) == [0, 0, 0]
  expect shifts(["##......", "...##...", ".......#"], 99, gap: 2) == [0, 1, 1]
  expect shifts(["......##", "...##...", "#......."], 99, :right_to_left, 2) == [0, -1, -1]
}

test "with a gap of 0, poses share no column, even at different heights" {
  shapes = [drawn(["####", "...."]), drawn(["....", ".###"])]
  spreading = Spreading { order: :left_to_right, max_hidden: 0, count_spacing: 0, gap: 0 }
  expect spread(shapes, 4, spreading).map(place => place.shift) == [0, 3]
}

test "the order follows travel, but not swaying" {
  at_column = List.filled_by(40, x => drawn(["#".pad_start(x + 1)]))
  expect order_of_travel(at_column[20], at_column[17], 40) == :right_to_left
  expect order_of_travel(at_column[20], at_column[each(18, 20, 39)], 40) == :left_to_right
}

// Whether laying these poses in order, pixel by pixel, hides too much of any.
fn hides_too_much(shapes: [Shape], shifts: [Int], max_hidden: Int) -> Bool {
  var owners = Map<(Int, Int), Int>()
  for index, shift in shifts {
    for pixel in pixels_of(shapes[index], shift) { owners[pixel] = index }
  }

  for index in 0..shifts.size {
    area = pixels_of(shapes[index]).size
    hidden = area - owners.count((_, owner) => owner == index)
    if hidden * 100 > area * max_hidden { return true }
  }

  false
}

type Spacing = Int where 0 <= it <= 6

test "each pose takes the least shift from which on it's in order and hides little enough" (
  grids: [Grid; 4],
  order: Order,
  max_hidden: Percent,
  count_spacing: Spacing,
) {
  shapes = grids.map(grid => from_grid(grid)).filter(shape => not shape.is_empty())
  var expected = List<Int>()
  for index, shape in shapes {
    // Start far away, and slide back while nothing is wrong.
    var shift = order.sign * index * (grid_width + count_spacing)
    while shift != 0 {
      nearer = shift - order.sign
      gap = shape.center() + nearer - shapes[index - 1].center() - expected[index - 1]
      if order.sign * gap < count_spacing { break }
      if hides_too_much(shapes, expected + [nearer], max_hidden) { break }
      shift = nearer
    }

    expected.push(shift)
  }

  places = spread(shapes, grid_width, Spreading { order, max_hidden, count_spacing })
  expect places.map(place => place.shift) == expected
  expect not hides_too_much(shapes, expected, max_hidden)
}
