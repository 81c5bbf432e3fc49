// Turns drawings and sets of pixels into shapes and back, for tests.
import ./shape { Line, Run, Shape }

pub const grid_width = 16
pub const grid_height = 5

// Generated bits, one for each pixel of a small frame.
pub type Grid = [u16; grid_height]

pub fn from_grid(grid: Grid) -> Shape {
  shape_where(grid_width, grid_height, (x, y) => ((grid[y] >> x) & 1) == 1)
}

// Each # is a pixel of the shape.
pub fn drawn(lines: [Str]) -> Shape {
  shape_where(lines[0].size, lines.size, (x, y) => lines[y][x] == '#')
}

pub fn shape_where(width: Int, height: Int, is_inside: fn(Int, Int) -> Bool) -> Shape {
  var lines = List<Line>()
  for y in 0..height {
    var runs = List<Run>(), start = 0
    for x in 0..=width {
      if x < width and is_inside(x, y) { continue }
      if start < x { runs.push(Run { start, end: x }) }
      start = x + 1
    }

    lines.push(runs)
  }

  Shape { lines }
}

// Returns each (x, y), after moving the shape `shift` pixels to the right.
pub fn pixels_of(shape: Shape, shift: Int = 0) -> Set<(Int, Int)> {
  var pixels = Set<(Int, Int)>()
  for y, line in shape.lines {
    for run in line {
      for x in run.start..run.end { _ = pixels.add((x + shift, y)) }
    }
  }

  pixels
}
