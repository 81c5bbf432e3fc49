// A set of pixels, kept as the horizontal runs in each row of the frame.

// The pixels from `start` up to, but not including, `end`.
pub data Run { start: Size, end: Size } where start < end

pub fn Run.size(self) -> Size { @end - @start }

// A row's runs go from left to right, with a gap after each.
pub type Row = List<Run> where every at in 1..it.size { it[at - 1].end < it[at].start }

pub data Shape { rows: List<Row> }

pub fn Shape.area(self) -> Int { @rows.sum(row => row.sum(run => run.size())) }
pub fn Shape.is_empty(self) -> Bool { @rows.all(row => row.is_empty()) }

// Returns the narrowest range of columns that holds the whole shape.
pub fn Shape.span(self) -> Run {
  start = @rows.filter_map(row => row.first()?.start).min() else panic("the shape is empty")
  end = @rows.filter_map(row => row.last()?.end).max() else panic("the shape is empty")
  Run { start, end }
}

// Returns the column of the center of mass.
pub fn Shape.center(self) -> Size {
  require not @is_empty()

  @rows.sum(row => row.sum(run => run.size() * (run.start + run.end))) / (2 * @area())
}

// Returns how many pixels `cover` would hide at each shift from `-width` to `width`, in that order.
// Both shapes have to lie in a frame of that width.
//
// As one run slides over another, their overlap rises, levels off and falls, so its slope changes
// at just four shifts. Adding those changes up twice gives every shift's overlap in one pass.
pub fn Shape.overlaps(self, cover: Shape, width: Size) -> List<Int> {
  require cover.rows.size == @rows.size

  var slope_changes = List.filled(2 * width + 1, 0)
  for y, row in @rows {
    for under in row {
      for over in cover.rows[y] {
        slope_changes[width + under.start - over.end] += 1
        slope_changes[width + under.start - over.start] -= 1
        slope_changes[width + under.end - over.end] -= 1
        slope_changes[width + under.end - over.start] += 1
      }
    }
  }

  var overlaps = List<Int>(), overlap = 0, slope = 0
  for change in slope_changes {
    overlaps.push(overlap)
    slope += change
    overlap += slope
  }

  overlaps
}

// Returns what still shows after `cover` is moved `shift` pixels to the right and laid on top.
pub fn Shape.minus(self, cover: Shape, shift: Int) -> Shape {
  require cover.rows.size == @rows.size

  Shape { rows: List.filled_by(@rows.size, y => row_minus(@rows[y], cover.rows[y], shift)) }
}

fn row_minus(row: [Run], covers: [Run], shift: Int) -> Row {
  var showing = List<Run>(), next = 0
  for run in row {
    var start: Int = run.start
    while covers.get(next) is some(cover) and cover.start + shift < run.end {
      if start < cover.start + shift { showing.push(Run { start, end: cover.start + shift }) }
      start = max(start, cover.end + shift)
      if start > run.end { break }  // This cover may reach the next run too.
      next += 1
    }

    if start < run.end { showing.push(Run { start, end: run.end }) }
  }

  showing
}

// Drops each separate piece that has fewer than `min_area` pixels. Pixels that share an edge are in
// the same piece.
pub fn Shape.without_specks(self, min_area: Int) -> Shape {
  var pieces = Pieces.of(self), rows = List<Row>(), id = 0
  for row in @rows {
    var kept = List<Run>()
    for run in row {
      if pieces.areas[pieces.root(id)] >= min_area { kept.push(run) }
      id += 1
    }

    rows.push(kept)
  }

  Shape { rows }
}

// Fills each gap that has fewer than `min_area` pixels, in a frame that's `width` pixels wide.
pub fn Shape.without_pinholes(self, min_area: Int, width: Size) -> Shape {
  require width > 0

  if @is_empty() { return self }  // The whole frame isn't a gap, however small it is.
  frame = Shape { rows: List.filled(@rows.size, [Run { start: 0, end: width }]) }
  frame.minus(frame.minus(self, 0).without_specks(min_area), 0)
}

// A union-find forest over a shape's runs, numbered in reading order. A root has its piece's area.
type Pieces { parents: List<Int> = [], areas: List<Int> = [] }

fn Pieces.of(shape: Shape) -> Pieces {
  var pieces = Pieces {}
  for y, row in shape.rows {
    first_id = pieces.parents.size
    for run in row {
      pieces.parents.push(pieces.parents.size)
      pieces.areas.push(run.size())
    }

    if y > 0 { pieces.join_rows(shape.rows[y - 1], row, first_id) }
  }

  pieces
}

// `first_id` is the number of the lower row's first run.
fn Pieces.join_rows(edit self, upper: [Run], lower: [Run], first_id: Int) {
  var up = 0, low = 0
  while up < upper.size and low < lower.size {
    if upper[up].start < lower[low].end and lower[low].start < upper[up].end {
      @join(first_id - upper.size + up, first_id + low)
    }

    if upper[up].end < lower[low].end { up += 1 } else { low += 1 }
  }
}

fn Pieces.join(edit self, first: Int, second: Int) {
  (kept, merged) = (@root(first), @root(second))
  if kept == merged { return }
  @parents[merged] = kept
  @areas[kept] += @areas[merged]
}

fn Pieces.root(edit self, id: Int) -> Int {
  var at = id
  while @parents[at] != at {
    @parents[at] = @parents[@parents[at]]
    at = @parents[at]
  }

  at
}
