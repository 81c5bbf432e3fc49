// The terms and lemmas that shape.stet is proved with.
part of shape

pub spec fn is_in_order(runs: [Run]) -> Bool {
  every later in 0..runs.size {
    every at in 0..later { runs[at].end < runs[later].start }
  }
}

// A Line only compares each run with the next, but that puts them all in order.
pub proof fn neighbors_give_order(runs: [Run]) {
  require every at in 1..runs.size { runs[at - 1].end < runs[at].start }

  about is_in_order(runs)
  claim is_in_order(runs)

  if runs.size > 0 { neighbors_give_order(runs[..runs.size - 1]) }
}

spec fn run_overlap(under: Run, covers: [Run], shift: Int) -> Int {
  covers.sum(
    over => max(min(under.end, over.end + shift) - max(under.start, over.start + shift), 0)
  )
}

spec fn line_overlap(line: [Run], covers: [Run], shift: Int) -> Int {
  line.sum(under => run_overlap(under, covers, shift))
}

// The overlap of the first `count` lines.
spec fn lines_overlap(shape: Shape, cover: Shape, count: Int, shift: Int) -> Int {
  if not (0 < count <= min(shape.lines.size, cover.lines.size)) { return 0 }
  lines_overlap(shape, cover, count - 1, shift)
    + line_overlap(shape.lines[count - 1], cover.lines[count - 1], shift)
}

// Whether `tally` is all of the overlap if the shift is one of these, and otherwise a part of it.
spec fn Shifts.is_tally(self, tally: Int, overlap: Int, shift: Int) -> Bool {
  0 <= tally <= overlap and (tally == overlap or not (@first <= shift < @end))
}

proof fn others_add_nothing(
  under: Run,
  covers: [Run],
  first: Int,
  end: Int,
  shifts: Shifts,
  shift: Int,
) {
  require 0 <= first <= end <= covers.size
  require every at in 0..first { covers[at].end + shifts.end <= under.start }
  require every at in end..covers.size { covers[at].start + shifts.first >= under.end }
  claim shifts.is_tally(
    run_overlap(under, covers[first..end], shift),
    run_overlap(under, covers, shift),
    shift,
  )
}

// The height at `at` of a line that starts flat at 0, and whose slope has these changes.
spec fn summed_twice(changes: [Int], at: Int) -> Int {
  if 0 < at <= changes.size { summed_twice(changes, at - 1) + changes[..at].sum() } else { 0 }
}

proof fn count_between(start: Int, end: Int, width: Int) {
  claim range_list(0, width).count(x => start <= x < end) == max(min(end, width) - max(start, 0), 0)

  if width > 0 { count_between(start, end, width - 1) }
}

proof fn line_adds_up(line: [Run], width: Int) {
  require is_in_order(line), every run in line { run.end <= width }
  claim line.sum(run => run.end - run.start) == range_list(0, width).count(x => has_column(line, x))

  if line.last() is some(last) {
    rest = line[..line.size - 1]
    line_adds_up(rest, width)
    count_between(last.start, last.end, width)
    counts_add(
      width,
      x => has_column(line, x),
      x => has_column(rest, x),
      x => last.start <= x < last.end,
    )
  }
}

proof fn counts_add(
  width: Int,
  whole: fn(Int) -> Bool,
  first: fn(Int) -> Bool,
  second: fn(Int) -> Bool,
) {
  require every x in 0..width {
    whole(x) == (first(x) or second(x)) and not (first(x) and second(x))
  }

  claim range_list(0, width).count(whole)
    == range_list(0, width).count(first) + range_list(0, width).count(second)

  if width > 0 { counts_add(width - 1, whole, first, second) }
}

proof fn runs_add_up(shape: Shape, width: Int) {
  require shape.fits(width, shape.lines.size)
  claim shape.lines.sum(line => line.sum(run => run.end - run.start)) == shape.pixel_count(width)

  prove every y, line in shape.lines {
    line.sum(run => run.end - run.start) == range_list(0, width).count(x => shape.has(x, y))
  } by {
    line_adds_up(line, width)
  }
}

proof fn run_overlap_counts(under: Run, covers: [Run], shift: Int, width: Int) {
  require is_in_order(covers), under.end <= width
  claim run_overlap(under, covers, shift) == range_list(0, width)
    .count(x => under.start <= x < under.end and has_column(covers, x - shift))

  if covers.last() is some(last) {
    rest = covers[..covers.size - 1]
    (start, end) = (max(under.start, last.start + shift), min(under.end, last.end + shift))
    run_overlap_counts(under, rest, shift, width)
    count_between(start, end, width)
  }
}

proof fn line_overlap_counts(line: [Run], covers: [Run], shift: Int, width: Int) {
  require is_in_order(line), is_in_order(covers), every run in line { run.end <= width }
  claim line_overlap(line, covers, shift)
    == range_list(0, width).count(x => has_column(line, x) and has_column(covers, x - shift))

  if line.last() is some(last) {
    rest = line[..line.size - 1]
    line_overlap_counts(rest, covers, shift, width)
    run_overlap_counts(last, covers, shift, width)
  }
}

proof fn overlaps_add_up(shape: Shape, cover: Shape, count: Int, shift: Int, width: Int) {
  require shape.fits(width, cover.lines.size), 0 <= count <= cover.lines.size
  claim lines_overlap(shape, cover, count, shift) == range_list(0, count).sum(y => {
    range_list(0, width).count(x => shape.has(x, y) and cover.has(x - shift, y))
  })

  if count > 0 {
    overlaps_add_up(shape, cover, count - 1, shift, width)
    line_overlap_counts(shape.lines[count - 1], cover.lines[count - 1], shift, width)
  }
}

spec fn is_within(changes: [Int], limit: Int) -> Bool {
  every change in changes { change.abs() <= limit }
}

proof fn line_is_short(line: [Run], width: Int) {
  require width >= 0, is_in_order(line), every run in line { run.end <= width }
  claim line.size <= width

  line_adds_up(line, width)
}

// A run's moment is its size times twice its middle.
spec fn line_moment(line: [Run]) -> Int {
  line.sum(run => (run.end - run.start) * (run.start + run.end))
}

proof fn line_moment_is_between(line: [Run], start: Int, end: Int) {
  require every run in line { start <= run.start and run.end <= end }

  spec area = line.sum(run => run.end - run.start)
  claim 2 * start * area <= line_moment(line) <= (2 * end - 1) * area

  if line.size > 0 { line_moment_is_between(line[..line.size - 1], start, end) }
}

proof fn moment_is_between(lines: [Line], start: Int, end: Int) {
  require every line in lines {
    every run in line { start <= run.start and run.end <= end }
  }

  spec area = lines.sum(line => line.sum(run => run.end - run.start))
  claim 2 * start * area <= lines.sum(line => line_moment(line)) <= (2 * end - 1) * area

  if lines.last() is some(last) {
    moment_is_between(lines[..lines.size - 1], start, end)
    line_moment_is_between(last, start, end)
  }
}
