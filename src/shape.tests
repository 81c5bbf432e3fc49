import ./drawings { Grid, drawn, from_grid, grid_width, pixels_of }

type SmallShift = Int where -18 <= it <= 18

test "area and minus agree with sets of pixels" (under: Grid, over: Grid, shift: SmallShift) {
  (shape, cover) = (from_grid(under), from_grid(over))
  expect shape.area() == pixels_of(shape).size
  expect pixels_of(shape.minus(cover, shift))
    == pixels_of(shape).difference(pixels_of(cover, shift))
}

test "overlaps agree with trying each shift" (under: Grid, over: Grid, ends: [SmallShift; 2]) {
  (shape, cover) = (from_grid(under), from_grid(over))
  (one, other) = (ends[0].clamp(-grid_width, grid_width), ends[1].clamp(-grid_width, grid_width))
  (first, last) = each((-grid_width, grid_width), (min(one, other), max(one, other)))
  expect shape.overlaps(cover, grid_width, Shifts { first, end: last + 1 })
    == List.filled_by(last + 1 - first, at => {
      pixels_of(shape).intersection(pixels_of(cover, first + at)).size
    })
}

expect drawn(["..###.."]).center() == 3
expect drawn(["#.....#", "......#", "......#"]).center() == 5

fn flood_fill_area(pixels: Set<(Int, Int)>, seed: (Int, Int)) -> Int {
  var seen = Set.of([seed]), waiting: List<(Int, Int)> = [seed]
  while waiting.pop() is some((x, y)) {
    for next in [(x - 1, y), (x + 1, y), (x, y - 1), (x, y + 1)] {
      if pixels.has(next) and seen.add(next) { waiting.push(next) }
    }
  }

  seen.size
}

test "specks are the pieces that a flood fill finds too small" (grid: Grid, min_area: u8) {
  shape = from_grid(grid)
  pixels = pixels_of(shape)
  expect pixels_of(shape.without_specks(min_area % 16))
    == pixels.filter(pixel => flood_fill_area(pixels, pixel) >= min_area % 16)
}

test "a pinhole is filled, but the space between two dancers isn't" {
  linked = drawn([
    "########",
    "#.#...##",
    "###...##",
    "########",
  ])

  expect linked.without_pinholes(3, 8) == drawn([
    "########",
    "###...##",
    "###...##",
    "########",
  ])
}

expect drawn(["..", ".."]).without_pinholes(100, 2).is_empty()
