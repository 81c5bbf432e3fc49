// A set of pixels, kept as the horizontal runs in each line of the frame.
part proofs/shape, proofs/pieces

import ./clip { max_side }

// The pixels from `start` up to, but not including, `end`.
pub data Run { start: Size, end: Size } where start < end

pub fn Run.size(self) -> Size { @end - @start }

// A line's runs go from left to right, with a gap after each.
pub type Line = List<Run> where every at in 1..it.size { it[at - 1].end < it[at].start }

pub data Shape { lines: List<Line> }

pub spec fn has_column(runs: [Run], x: Int) -> Bool {
  any run in runs { run.start <= x < run.end }
}

pub spec fn Shape.has(self, x: Int, y: Int) -> Bool {
  0 <= y < @lines.size and has_column(@lines[y], x)
}

// Whether the shape lies in a frame of this size, and has a line for each of the frame's.
pub spec fn Shape.fits(self, width: Int, height: Int) -> Bool {
  @lines.size == height and every line in @lines {
    every run in line { run.end <= width }
  }
}

// Whether it fits some frame, which keeps sums over its pixels from overflowing.
pub spec fn Shape.is_small(self) -> Bool {
  @lines.size <= max_side and @fits(max_side, @lines.size)
}

pub spec fn Shape.is_between(self, start: Int, end: Int) -> Bool {
  every line in @lines {
    every run in line { start <= run.start and run.end <= end }
  }
}

// Whether it has no pixel in the first `count` lines.
pub spec fn Shape.is_below(self, count: Int) -> Bool {
  every y, line in @lines { y >= count or line.is_empty() }
}

// Counts the shape's pixels one by one, in a frame of this width.
pub spec fn Shape.pixel_count(self, width: Int) -> Int {
  range_list(0, @lines.size).sum(y => range_list(0, width).count(x => @has(x, y)))
}

// Counts those that `cover` would hide, after it's moved `shift` pixels to the right.
pub spec fn Shape.count_under(self, cover: Shape, shift: Int, width: Int) -> Int {
  range_list(0, @lines.size).sum(y => {
    range_list(0, width).count(x => @has(x, y) and cover.has(x - shift, y))
  })
}

pub fn Shape.area(self) -> Int {
  proved require @is_small()
  claim never panics
  claim result == @lines.sum(line => line.sum(run => run.end - run.start))
  claim 0 <= result <= max_side * max_side and (result > 0 or @is_empty())
  claim every width: Size {
    if @fits(width, @lines.size) { result == @pixel_count(width) }
  } by {
    runs_add_up(self, width)
  }

  prove every line in @lines {
    line.size <= line.sum(run => run.end - run.start) <= max_side
  } by {
    line_adds_up(line, max_side)
  }

  // With `sum` in place of these loops, the proof couldn't rule out an overflow.
  var area = 0
  for y, line in @lines {
    invariant 0 <= area <= y * max_side
      and area == @lines[..y].sum(each => each.sum(run => run.end - run.start))

    spec before = area
    for at, run in line {
      invariant before <= area <= before + at * max_side
        and area == before + line[..at].sum(each => each.end - each.start)

      area += run.size()
    }
  }

  area
}

pub fn Shape.is_empty(self) -> Bool { @lines.all(line => line.is_empty()) }

// Returns the narrowest range of columns that holds the whole shape.
pub fn Shape.span(self) -> Run {
  proved require not @is_empty()
  claim never panics
  claim @is_between(result.start, result.end)
  claim any y in 0..@lines.size { @has(result.start, y) }
  claim any y in 0..@lines.size { @has(result.end - 1, y) }
  claim every width: Size {
    if @fits(width, @lines.size) { result.end <= width }
  }

  prove every line in @lines { is_in_order(line) }
  start = @lines.filter_map(line => line.first()?.start).min() else panic("the shape is empty")
  end = @lines.filter_map(line => line.last()?.end).max() else panic("the shape is empty")
  Run { start, end }
}

// Returns the number of lines above the shape's highest pixel.
pub fn Shape.top(self) -> Size {
  proved require not @is_empty()
  claim never panics
  claim result < @lines.size and every count: Int { @is_below(count) == (count <= result) }

  @lines.find_where(line => not line.is_empty()) else panic("the shape is empty")
}

// Returns the column of the center of mass.
pub fn Shape.center(self) -> Size {
  require not @is_empty()
  proved require @is_small()
  claim never panics
  claim every start: Size, end: Size {
    if @is_between(start, end) { start <= result < end }
  }

  claim result < max_side

  (moment, area) = (@moment(), @area())
  prove every start: Size, end: Size {
    if @is_between(start, end) { start <= moment / (2 * area) < end }
  } by {
    moment_is_between(@lines, start, end)
  }

  prove @is_between(0, max_side)
  moment / (2 * area)
}

// Adds up twice the column of each pixel's middle.
fn Shape.moment(self) -> Int {
  proved require @is_small()
  claim never panics
  claim result == @lines.sum(line => line_moment(line))

  var moment = 0
  for y, line in @lines {
    invariant 0 <= moment <= y * 2 * max_side * max_side
      and moment == @lines[..y].sum(each => line_moment(each))

    proof line_is_short(line, max_side)
    proof line_adds_up(line, max_side)
    proof line_moment_is_between(line, 0, max_side)
    spec before = moment
    for at, run in line {
      invariant before <= moment <= before + at * 2 * max_side * max_side
        and moment == before + line_moment(line[..at])

      moment += run.size() * (run.start + run.end)
    }
  }

  moment
}

// The shifts from `first` up to, but not including, `end`.
pub data Shifts { first: Int, end: Int }

// Returns how many pixels `cover` would hide at each of these shifts, in order. Both shapes have to
// lie in a frame of this width.
//
// As one run slides over another, their overlap rises, levels off and falls, so its slope changes
// at just four shifts. Adding those changes up twice gives every shift's overlap in one pass.
pub fn Shape.overlaps(self, cover: Shape, width: Size, shifts: Shifts) -> List<Int> {
  require cover.lines.size == @lines.size
  proved require @fits(width, @lines.size), cover.fits(width, @lines.size)
  proved require width <= max_side, @lines.size <= max_side
  proved require -width <= shifts.first <= shifts.end <= width + 1
  claim never panics
  claim result.size == shifts.end - shifts.first
  claim every at, overlap in result { overlap == @count_under(cover, shifts.first + at, width) }

  var slope_changes = List.filled(2 * width + 1, 0)
  for y, line in @lines {
    invariant is_within(slope_changes, 4 * max_side * max_side * y)
    invariant every at in 0..2 * width + 2 {
      shifts.is_tally(
        summed_twice(slope_changes, at),
        lines_overlap(self, cover, y, at - width),
        at - width,
      )
    }

    proof line_is_short(line, width)
    proof line_is_short(cover.lines[y], width)
    add_slope_changes(line, cover.lines[y], width, shifts, edit slope_changes)
  }

  prove every at in 0..2 * width + 2 {
    shifts.is_tally(
      summed_twice(slope_changes, at),
      @count_under(cover, at - width, width),
      at - width,
    )
  } by {
    overlaps_add_up(self, cover, @lines.size, at - width, width)
  }

  prove every at in 0..2 * width + 2 { 0 <= summed_twice(slope_changes, at) <= max_side * max_side }

  var overlaps = List<Int>(), overlap = 0, slope = 0
  for at, change in slope_changes[..width + shifts.end] {
    invariant slope == slope_changes[..at].sum() and overlap == summed_twice(slope_changes, at)
    invariant overlaps.size == max(at - width - shifts.first, 0)
      and every done, each in overlaps { each == @count_under(cover, shifts.first + done, width) }

    if at >= width + shifts.first { overlaps.push(overlap) }
    slope += change
    overlap += slope
  }

  overlaps
}

// Leaves out each pair of runs that meet at none of `shifts`. In ragged lines, that's nearly all.
fn add_slope_changes(line: [Run], covers: [Run], width: Size, shifts: Shifts, edit changes: [Int]) {
  proved require changes.size == 2 * width + 1, line.size <= max_side, covers.size <= max_side
  proved require every run in line { run.end <= width }, every run in covers { run.end <= width }
  proved require is_in_order(line), is_in_order(covers)
  proved require width <= max_side, -width <= shifts.first <= shifts.end <= width + 1
  proved require is_within(changes, 4 * max_side * max_side * max_side)
  claim never panics
  claim every at, change in changes {
    (change - (old changes)[at]).abs() <= 4 * max_side * max_side
  }

  claim every at in 0..changes.size + 1 {
    shifts.is_tally(
      summed_twice(changes, at) - summed_twice(old changes, at),
      line_overlap(line, covers, at - width),
      at - width,
    )
  }

  var first = 0, end = 0
  for index, under in line {
    invariant if index < line.size {
      every passed in 0..first { covers[passed].end + shifts.end <= line[index].start }
    }

    invariant every at, change in changes {
      (change - (old changes)[at]).abs() <= 4 * max_side * index
    }

    // At each of `shifts`, the runs that are done have added all of their overlap.
    invariant every at in 0..changes.size + 1 {
      shifts.is_tally(
        summed_twice(changes, at) - summed_twice(old changes, at),
        line_overlap(line[..index], covers, at - width),
        at - width,
      )
    }

    while end < covers.size and covers[end].start + shifts.first < under.end { end += 1 }
    while first < end and covers[first].end + shifts.end <= under.start { first += 1 }
    met = covers[first..end]
    spec before = changes
    for done, over in met {
      invariant every at, change in changes { (change - before[at]).abs() <= 4 * done }
      invariant every at in 0..changes.size + 1 {
        summed_twice(changes, at)
          == summed_twice(before, at) + run_overlap(under, met[..done], at - width)
      }

      bend(edit changes, width + under.start - over.end, 1)
      bend(edit changes, width + under.start - over.start, -1)
      bend(edit changes, width + under.end - over.end, -1)
      bend(edit changes, width + under.end - over.start, 1)
    }

    prove every at in 0..changes.size + 1 {
      shifts.is_tally(
        run_overlap(under, met, at - width),
        run_overlap(under, covers, at - width),
        at - width,
      )
    } by {
      others_add_nothing(under, covers, first, end, shifts, at - width)
    }
  }
}

inline fn bend(edit changes: [Int], corner: Int, change: Int) {
  claim every at in 0..changes.size + 1 {
    summed_twice(changes, at) == summed_twice(old changes, at) + change * max(at - corner, 0)
  }

  changes[corner] += change
}

// Returns what still shows after `cover` is moved `shift` pixels to the right and laid on top.
pub fn Shape.minus(self, cover: Shape, shift: Int) -> Shape {
  require cover.lines.size == @lines.size
  proved require shift.abs() <= max_side
  claim never panics
  claim result.lines.size == @lines.size
  claim every y in 0..@lines.size {
    every x: Size {
      result.has(x, y) == (@has(x, y) and not cover.has(x - shift, y))
    }
  }

  claim every width: Size {
    if @fits(width, @lines.size) { result.fits(width, @lines.size) }
  }

  Shape { lines: List.filled_by(@lines.size, y => line_minus(@lines[y], cover.lines[y], shift)) }
}

fn line_minus(line: [Run], covers: [Run], shift: Int) -> Line {
  proved require is_in_order(line), is_in_order(covers), shift.abs() <= max_side
  claim never panics
  claim every x: Size {
    has_column(result, x) == (has_column(line, x) and not has_column(covers, x - shift))
  }

  claim every piece in result {
    any run in line { piece.end <= run.end }
  }

  var showing = List<Run>(), next = 0
  for at, run in line {
    invariant is_in_order(showing)
      and (at == line.size or every piece in showing { piece.end < line[at].start })
    invariant if at < line.size {
      every passed in 0..next { covers[passed].end + shift <= line[at].start }
    }

    // What shows of the runs that are done is exactly what no cover hides.
    invariant every x: Size {
      has_column(showing, x) == (has_column(line[..at], x) and not has_column(covers, x - shift))
    }

    var start: Int = run.start
    while covers.get(next) is some(cover) and cover.start + shift < run.end {
      invariant 0 <= next <= covers.size and run.start <= start <= run.end
      invariant every passed in 0..next { covers[passed].end + shift <= start }

      invariant every x: Size {
        has_column(showing, x)
          == ((has_column(line[..at], x) or run.start <= x < start)
            and not has_column(covers, x - shift))
      }

      if start < cover.start + shift { showing.push(Run { start, end: cover.start + shift }) }
      start = max(start, cover.end + shift)
      if start > run.end { break }  // This cover may reach the next run too.
      next += 1
    }

    if start < run.end { showing.push(Run { start, end: run.end }) }
  }

  showing
}

pub spec data LineRun { y: Int, run: Run }
pub spec data Patch { runs: List<LineRun> }

spec fn Patch.has(self, x: Int, y: Int) -> Bool {
  any each in @runs { each.y == y and each.run.start <= x < each.run.end }
}

spec fn Patch.area(self) -> Int { @runs.sum(each => each.run.end - each.run.start) }

// Whether the patch shares no edge with the rest of the shape.
spec fn Patch.is_separate_in(self, shape: Shape) -> Bool {
  every x: Size, y: Size, next_x: Size, next_y: Size {
    if @has(x, y) and shape.has(next_x, next_y) and (next_x - x).abs() + (next_y - y).abs() == 1 {
      @has(next_x, next_y)
    }
  }
}

// Whether the pixel is in a separate piece that has fewer than `min_area` pixels.
pub spec fn Shape.is_speck(self, x: Int, y: Int, min_area: Int) -> Bool {
  opaque

  any patch: Patch {
    patch.has(x, y) and patch.area() < min_area and patch.is_separate_in(self)
  }
}

pub spec fn Shape.lacks_only_specks_of(self, whole: Shape, min_area: Int) -> Bool {
  every y in 0..whole.lines.size {
    every x: Size {
      if @has(x, y) {
        whole.has(x, y)
      } else {
        not whole.has(x, y) or whole.is_speck(x, y, min_area)
      }
    }
  }
}

// A pinhole is a speck of the gaps.
pub spec fn Shape.adds_only_pinholes_to(self, holed: Shape, min_area: Int, width: Int) -> Bool {
  self == holed or any gaps: Shape {
    every y in 0..holed.lines.size {
      every x in 0..width {
        gaps.has(x, y) != holed.has(x, y)
          and if holed.has(x, y) {
            @has(x, y)
          } else {
            not @has(x, y) or gaps.is_speck(x, y, min_area)
          }
      }
    }
  }
}

// Drops each separate piece that has fewer than `min_area` pixels. Pixels that share an edge are in
// the same piece.
pub fn Shape.without_specks(self, min_area: Int) -> Shape {
  claim result.lacks_only_specks_of(self, min_area)
  claim every width: Size {
    if @fits(width, @lines.size) { result.fits(width, @lines.size) }
  }

  var pieces = Pieces.of(self), lines = List<Line>(), id = 0
  spec forest = pieces.forest
  for y, line in @lines {
    invariant lines.size == y
      and id == numbered(@lines, y).size
      and identical(pieces.forest, forest)

    var kept = List<Run>()
    for at, run in line {
      invariant id == numbered(@lines, y).size + at and identical(pieces.forest, forest)
      invariant keeps_large_runs(kept, line[..at], self, y, min_area)

      proof run_has_its_number(@lines, @lines.size, y, at)
      proof small_piece_is_speck(self, forest, id, min_area)
      if pieces.areas[pieces.root(id)] >= min_area { kept.push(run) }
      id += 1
    }

    lines.push(kept)
  }

  Shape { lines }
}

// Fills each gap that has fewer than `min_area` pixels, in a frame that's `width` pixels wide.
pub fn Shape.without_pinholes(self, min_area: Int, width: Size) -> Shape {
  require width > 0
  claim if @fits(width, @lines.size) { result.fits(width, @lines.size) }
  claim result.adds_only_pinholes_to(self, min_area, width)

  if @is_empty() { return self }  // The whole frame isn't a gap, however small it is.
  frame = Shape { lines: List.filled(@lines.size, [Run { start: 0, end: width }]) }
  prove every y in 0..@lines.size {
    every x in 0..width { frame.has(x, y) }
  }

  frame.minus(frame.minus(self, 0).without_specks(min_area), 0)
}

// A union-find forest over a shape's runs, numbered in reading order. A root has its piece's area.
type Pieces {
  parents: List<Int> = [],
  areas: List<Int> = [],
  forest: ProofOnly<Forest> = proof_only(Forest { runs: [], roots: [], depths: [] }),
}
  claim @forest.has_parents(@parents)
  claim @forest.has_areas(@areas)

fn Pieces.of(shape: Shape) -> Pieces {
  claim result.forest.runs == numbered(shape.lines, shape.lines.size) and result.forest.is_joined()

  var pieces = Pieces {}
  for y, line in shape.lines {
    invariant pieces.forest.runs == numbered(shape.lines, y) and pieces.forest.is_joined()

    spec before = pieces.forest
    first_id = pieces.parents.size
    pieces.add_line(line, y)
    if y > 0 { pieces.join_lines(shape.lines[y - 1], line, first_id) }
    proof line_is_joined(shape.lines, y, before, pieces.forest)
  }

  pieces
}

// Makes each run a piece of its own.
fn Pieces.add_line(edit self, line: [Run], _y: Int) {
  claim @forest.runs == (old @forest).runs + in_line(line, _y)
  claim (old @forest).roots.is_prefix_of(@forest.roots)

  for run in line {
    proof adding_keeps_areas(@forest, @parents, @areas, LineRun { y: _y, run })
    @parents.push(@parents.size)
    @areas.push(run.size())
    @forest = proof_only(@forest.with_run(LineRun { y: _y, run }))
  }
}

// `first_id` is the number of the lower line's first run.
fn Pieces.join_lines(edit self, upper: [Run], lower: [Run], first_id: Int) {
  proved require is_in_order(upper), is_in_order(lower)
  claim @forest.runs == (old @forest).runs and @forest.keeps_joins_of(old @forest)
  claim @forest.joins_lines(upper, lower, first_id, upper.size, lower.size)

  var up = 0, low = 0
  while up < upper.size and low < lower.size {
    // A run is passed only once it's joined to all that it touches.
    invariant @forest.joins_lines(upper, lower, first_id, up, low)

    if upper[up].start < lower[low].end and lower[low].start < upper[up].end {
      @join(first_id - upper.size + up, first_id + low)
    }

    if upper[up].end < lower[low].end { up += 1 } else { low += 1 }
  }
}

fn Pieces.join(edit self, first: Int, second: Int) {
  claim @forest.runs == (old @forest).runs and @forest.keeps_joins_of(old @forest)
  claim @forest.joins(first, second)

  (kept, merged) = (@root(first), @root(second))
  if kept == merged { return }
  proof merging_keeps_areas(@forest, @parents, @areas, kept, merged)
  @parents[merged] = kept
  @areas[kept] += @areas[merged]
  @forest = proof_only(@forest.merging(kept, merged))
}

fn Pieces.root(edit self, id: Int) -> Int {
  claim identical(@forest, old @forest) and @areas == old @areas
  claim @forest.roots.get(id) == result and @forest.roots.get(result) == result

  var at = id
  while @parents[at] != at {
    invariant @forest.has_parents(@parents) and @forest.roots.get(at) == @forest.roots.get(id)

    @parents[at] = @parents[@parents[at]]
    at = @parents[at]
  }

  at
}
