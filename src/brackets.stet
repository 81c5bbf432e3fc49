// Draws a bracket above each count. Without it, one line of dancers seems to run on into the next.

// The columns from `start` up to, but not including, `end`.
pub data Bracket { start: Int, end: Int }

pub spec fn Bracket.is_inside(self, width: Int) -> Bool { 0 <= @start <= @end <= width }

const gray = 110

// Narrows each pose's span so that it stops `gap` short of halfway to its neighbors' centers. The
// centers may be in either order.
pub fn kept_apart(spans: [Bracket], centers: [Int], gap: Size) -> List<Bracket> {
  require spans.size == centers.size
  proved require every at, span in spans { 0 <= span.start <= centers[at] <= span.end < 1 << 31 }
  proved require every at in 1..centers.size { (centers[at] - centers[at - 1]).abs() >= 2 * gap }
  claim never panics

  // Each bracket is part of its own span, and still reaches its center.
  claim result.size == spans.size and every at, bracket in result {
    spans[at].start <= bracket.start <= centers[at] <= bracket.end <= spans[at].end
  }

  var brackets = copy spans
  for at in 1..centers.size {
    (left, right) = if centers[at - 1] < centers[at] { (at - 1, at) } else { (at, at - 1) }
    halfway = (centers[left] + centers[right]).floor_div(2)
    brackets[left].end = min(brackets[left].end, halfway - gap)
    brackets[right].start = max(brackets[right].start, halfway + gap)
  }

  brackets
}

// Paints line y of a band that's `height` lines tall: a rule, with a tick that rises from each end.
pub fn Bracket.paint_line(self, y: Int, height: Size, edit line: [u8]) {
  proved require @is_inside(line.size / 3)
  claim never panics

  thickness = max(height / 6, 1)
  if height - thickness <= y < height {
    line[3 * @start..3 * @end].fill(gray)
  } else if height / 3 <= y < height {
    tick = min(thickness, @end - @start)
    line[3 * @start..3 * (@start + tick)].fill(gray)
    line[3 * (@end - tick)..3 * @end].fill(gray)
  }
}

test "brackets stop short of each other, in either order" {
  spans = [Bracket { start: 0, end: 14 }, Bracket { start: 8, end: 20 }]
  expected = [Bracket { start: 0, end: 9 }, Bracket { start: 11, end: 20 }]
  expect kept_apart(spans, [6, 14], 1) == expected
  expect kept_apart(spans.reversed(), [14, 6], 1) == expected.reversed()
}
