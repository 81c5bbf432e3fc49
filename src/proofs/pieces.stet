// Shows that the union-find forest in shape.stet only takes a run for a speck if it is one.
part of shape

// For each run: where it is, the root of its tree, and a number that falls on the way to that root.
spec data Forest { runs: List<LineRun>, roots: List<Int>, depths: List<Int> }

spec fn Forest.has_parents(self, parents: [Int]) -> Bool {
  @runs.size == parents.size
    and @roots.size == parents.size
    and @depths.size == parents.size
    and every id in 0..parents.size {
      0 <= parents[id] < parents.size
        and 0 <= @roots[id] < parents.size
        and @roots[parents[id]] == @roots[id]
        and (parents[id] == id) == (@roots[id] == id)
        and if parents[id] == id { @depths[id] == 0 } else { @depths[parents[id]] < @depths[id] }
    }
}

spec fn Forest.has_areas(self, areas: [Int]) -> Bool {
  areas.size == @roots.size and every id in 0..areas.size {
    if @roots[id] == id { areas[id] == @area_of(id, areas.size) }
  }
}

// The area under a root, among the first `count` runs.
spec fn Forest.area_of(self, root: Int, count: Int) -> Int {
  if not (0 < count <= min(@runs.size, @roots.size)) { return 0 }
  run = @runs[count - 1].run
  @area_of(root, count - 1) + if @roots[count - 1] == root { run.end - run.start } else { 0 }
}

spec fn Forest.runs_of(self, root: Int, count: Int) -> [LineRun] {
  require 0 <= count <= min(@runs.size, @roots.size)
  claim result.sum(each => each.run.end - each.run.start) == @area_of(root, count)
  claim every id in 0..count {
    if @roots[id] == root { result.has(@runs[id]) }
  }

  claim every each in result {
    any id in 0..count { @roots[id] == root and @runs[id] == each }
  }

  if count == 0 { return [] }
  if @roots[count - 1] == root {
    @runs_of(root, count - 1) + [@runs[count - 1]]
  } else {
    @runs_of(root, count - 1)
  }
}

spec fn Forest.with_run(self, run: LineRun) -> Forest {
  Forest { runs: @runs + [run], roots: @roots + [@roots.size], depths: @depths + [0] }
}

spec fn Forest.merging(self, kept: Int, merged: Int) -> Forest {
  Forest {
    runs: @runs,
    roots: @roots.map(root => if root == merged { kept } else { root }),
    depths: range_list(0, @depths.size)
      .map(id => (@depths.get(id) else 0) + Int(@roots.get(id) == merged)),
  }
}

spec fn Forest.joins(self, first: Int, second: Int) -> Bool {
  0 <= first < @roots.size and 0 <= second < @roots.size and @roots[first] == @roots[second]
}

spec fn Forest.keeps_joins_of(self, before: Forest) -> Bool {
  every first in 0..before.roots.size {
    every second in 0..before.roots.size {
      if before.joins(first, second) { @joins(first, second) }
    }
  }
}

spec fn share_a_column(upper: Run, lower: Run) -> Bool {
  upper.start < lower.end and lower.start < upper.end
}

// Whether all runs that share an edge have one root.
spec fn Forest.is_joined(self) -> Bool {
  every up, upper in @runs {
    every low, lower in @runs {
      if upper.y + 1 == lower.y and share_a_column(upper.run, lower.run) { @joins(up, low) }
    }
  }
}

// The same for two lines, but only for pairs that have one of the runs that are done.
spec fn Forest.joins_lines(
  self,
  upper: [Run],
  lower: [Run],
  first_id: Int,
  upper_done: Int,
  lower_done: Int,
) -> Bool {
  every up in 0..upper.size {
    every low in 0..lower.size {
      if (up < upper_done or low < lower_done) and share_a_column(upper[up], lower[low]) {
        @joins(first_id - upper.size + up, first_id + low)
      }
    }
  }
}

spec fn in_line(line: [Run], y: Int) -> [LineRun] { line.map(run => LineRun { y, run }) }

// The runs of the first `count` lines, in reading order.
spec fn numbered(lines: [Line], count: Int) -> [LineRun] {
  require 0 <= count <= lines.size
  claim every each in result { 0 <= each.y < count and lines[each.y].has(each.run) }

  if count == 0 {
    []
  } else {
    numbered(lines, count - 1) + in_line(lines[count - 1], count - 1)
  }
}

// Whether `kept` is some of these runs of line y, and the others are specks.
spec fn keeps_large_runs(kept: [Run], runs: [Run], shape: Shape, y: Int, min_area: Int) -> Bool {
  (every run in kept { runs.has(run) }) and every run in runs {
    kept.has(run) or every x in run.start..run.end { shape.is_speck(x, y, min_area) }
  }
}

proof fn run_has_its_number(lines: [Line], count: Int, y: Int, at: Int) {
  require 0 <= y < count <= lines.size, 0 <= at < lines[y].size

  spec id = numbered(lines, y).size + at
  claim id < numbered(lines, count).size
    and numbered(lines, count)[id] == LineRun { y, run: lines[y][at] }

  if count > y + 1 { run_has_its_number(lines, count - 1, y, at) }
}

proof fn adding_keeps_areas(forest: Forest, parents: [Int], areas: [Int], added: LineRun) {
  require forest.has_parents(parents), forest.has_areas(areas)
  claim forest.with_run(added).has_areas(areas + [added.run.end - added.run.start])
}

proof fn merging_keeps_areas(forest: Forest, parents: [Int], areas: [Int], kept: Int, merged: Int) {
  require forest.has_parents(parents), forest.has_areas(areas)
  require kept != merged, forest.roots.get(kept) == kept, forest.roots.get(merged) == merged
  claim forest.merging(kept, merged)
    .has_areas(areas.with_item_at(kept, areas[kept] + areas[merged]))

  prove every root in 0..areas.size {
    if root != merged {
      forest.merging(kept, merged).area_of(root, areas.size)
        == forest.area_of(root, areas.size) + if root == kept { areas[merged] } else { 0 }
    }
  } by {
    area_after_merging(forest, kept, merged, root, areas.size)
  }
}

proof fn area_after_merging(forest: Forest, kept: Int, merged: Int, root: Int, count: Int) {
  require root != merged, 0 <= count <= min(forest.runs.size, forest.roots.size)
  claim forest.merging(kept, merged).area_of(root, count)
    == forest.area_of(root, count) + if root == kept { forest.area_of(merged, count) } else { 0 }

  if count > 0 { area_after_merging(forest, kept, merged, root, count - 1) }
}

// A new line can only touch the one above it.
proof fn line_is_joined(lines: [Line], y: Int, before: Forest, after: Forest) {
  require 0 <= y < lines.size,
    before.runs == numbered(lines, y),
    after.runs == numbered(lines, y + 1)
  require before.is_joined(), after.keeps_joins_of(before)
  require y == 0
    or after.joins_lines(lines[y - 1], lines[y], before.runs.size, lines[y - 1].size, lines[y].size)
  claim after.is_joined()
}

// Whatever shares an edge with a run is in a run that has the same root.
proof fn neighbor_is_in_piece(
  shape: Shape,
  forest: Forest,
  id: Int,
  x: Int,
  next_x: Int,
  next_y: Int,
) {
  require forest.runs == numbered(shape.lines, shape.lines.size), forest.is_joined()
  require forest.roots.size == forest.runs.size, 0 <= id < forest.runs.size
  require forest.runs[id].run.start <= x < forest.runs[id].run.end
  require shape.has(next_x, next_y), (next_x - x).abs() + (next_y - forest.runs[id].y).abs() == 1
  claim forest.piece(forest.roots[id]).has(next_x, next_y)

  prove is_in_order(shape.lines[next_y])

  if shape.lines[next_y].find_where(run => run.start <= next_x < run.end) is some(at) {
    run_has_its_number(shape.lines, shape.lines.size, next_y, at)
  }
}

spec fn Forest.piece(self, root: Int) -> Patch {
  Patch { runs: @runs_of(root, min(@runs.size, @roots.size)) }
}

proof fn piece_is_separate(shape: Shape, forest: Forest, root: Int) {
  require forest.runs == numbered(shape.lines, shape.lines.size), forest.is_joined()
  require forest.roots.size == forest.runs.size
  claim forest.piece(root).is_separate_in(shape)

  prove every x: Size, y: Size, next_x: Size, next_y: Size {
    if forest.piece(root).has(x, y)
        and shape.has(next_x, next_y)
        and (next_x - x).abs() + (next_y - y).abs() == 1 {
      forest.piece(root).has(next_x, next_y)
    }
  } by {
    prove every id, each in forest.runs {
      if forest.roots[id] == root and each.y == y and each.run.start <= x < each.run.end {
        forest.piece(root).has(next_x, next_y)
      }
    } by {
      neighbor_is_in_piece(shape, forest, id, x, next_x, next_y)
    }
  }
}

proof fn small_piece_is_speck(shape: Shape, forest: Forest, id: Int, min_area: Int) {
  require forest.runs == numbered(shape.lines, shape.lines.size), forest.is_joined()
  require forest.roots.size == forest.runs.size, 0 <= id < forest.runs.size

  spec own = forest.runs[id]
  claim if forest.area_of(forest.roots[id], forest.roots.size) < min_area {
    every x in own.run.start..own.run.end { shape.is_speck(x, own.y, min_area) }
  }

  piece_is_separate(shape, forest, forest.roots[id])
}
