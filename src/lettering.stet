// Draws a count with a round pen, so that it prints smoothly at any size.
import ./saved_text

pub type Count = Text where is_count(it)

fn is_count(text: Str) -> Bool {
  not text.is_empty() and text.bytes.all(byte => byte is '0'..='9' | '&')
}

pub data Counts { each_beat: List<Count> }

Counts is Shown {
  fn text(self) -> Text { @each_beat.join(",") }
}

pub Counts is FromText {
  misfit = "must be made of digits and &, with commas between, such as '1,&,2'"

  fn read(text: Str) -> Counts? {
    var each_beat = List<Count>()
    for word in saved_text.without_mark(text).split(',') {
      each_beat.push(try Count.of(word.trim()))
    }

    Counts { each_beat }
  }
}

// Counts from 1 in each bar.
pub fn Counts.in_bars(beat_count: Size, bar_size: Int) -> Counts {
  require bar_size >= 1
  claim result.each_beat.size == beat_count
    and every index, count in result.each_beat { count == "{index % bar_size + 1}" }

  Counts { each_beat: List.filled_by(beat_count, index => "{index % bar_size + 1}") }
}

// `ink` has a byte for each pixel, line by line, from 0 for bare paper to 255.
pub data Label { width: Size, height: Size, ink: List<u8> }

// Glyphs are designed in a box of 60 by 100 units, from the top left, and centered in a cell.
const cell_width = 84
const cell_height = 124
const glyph_inset = 12.0
const pen_radius = 7.0
const steps_per_curve = 8

type Stroke = List<(Int, Int)>

// A stroke runs from its first point to its last, and is pulled toward the points between.
table strokes(glyph: u8) -> List<Stroke> {
  '0'  => [[(30, 0), (60, 0), (60, 100), (0, 100), (0, 0), (30, 0)]]
  '1'  => [[(10, 20), (36, 0)], [(36, 0), (36, 100)]]
  '2'  => [[(2, 22), (6, 0), (56, 0), (58, 42), (25, 72), (0, 100)], [(0, 100), (60, 100)]]
  '3'  => [
    [(3, 14), (12, 0), (55, 0), (55, 47), (24, 47)],
    [(24, 47), (60, 47), (60, 100), (10, 100), (0, 84)],
  ]
  '4'  => [[(46, 100), (46, 0)], [(46, 0), (0, 70)], [(0, 70), (60, 70)]]
  '5'  => [
    [(54, 0), (10, 0)],
    [(10, 0), (5, 46)],
    [(5, 46), (18, 36), (60, 36), (60, 100), (10, 100), (0, 85)],
  ]
  '6'  => [[(52, 8), (44, 0), (0, 0), (0, 100), (60, 100), (60, 38), (8, 38), (1, 62)]]
  '7'  => [[(0, 0), (60, 0)], [(60, 0), (20, 100)]]
  '8'  => [
    [(30, 46), (5, 46), (5, 0), (55, 0), (55, 46), (30, 46)],
    [(30, 46), (0, 46), (0, 100), (60, 100), (60, 46), (30, 46)],
  ]
  '9'  => [[(8, 92), (16, 100), (60, 100), (60, 0), (0, 0), (0, 62), (52, 62), (59, 38)]]
  '&'  => [
    [(60, 100), (20, 48), (8, 28), (10, 0), (46, 0), (46, 32), (22, 48)],
    [(22, 48), (0, 62), (0, 100), (44, 100), (58, 55)],
  ]
  else => panic("a count has only digits and &")
}

data Point { x: F64, y: F64 }

fn Point.toward(self, other: Point, fraction: F64) -> Point {
  Point { x: @x + (other.x - @x) * fraction, y: @y + (other.y - @y) * fraction }
}

pub fn draw(count: Count, height: Size) -> Label {
  require height > 0
  claim result.width == (count.size * cell_width * height).ceil_div(cell_height)
  claim result.height == height and result.ink.size == result.width * height

  width = (count.size * cell_width * height).ceil_div(cell_height)
  scale = F64(height) / F64(cell_height)
  var label = Label { width, height, ink: List.filled(width * height, u8(0)) }
  for index, glyph in count.bytes {
    left = F64(index * cell_width) + glyph_inset
    for stroke in strokes(glyph) {
      path = smooth(stroke.map(((x, y)) => {
        Point { x: (left + F64(x)) * scale, y: (glyph_inset + F64(y)) * scale }
      }))

      for at in 1..path.size { label.draw_line(path[at - 1], path[at], pen_radius * scale) }
    }
  }

  label
}

// Returns points along a chain of quadratic curves, which meet halfway between the inner points.
fn smooth(points: [Point]) -> List<Point> {
  if points.size == 2 { return points }
  var path: List<Point> = [points[0]]
  for at in 1..points.size - 1 {
    (start, pull) = (path[path.size - 1], points[at])
    end = pull.toward(points[at + 1], if at == points.size - 2 { 1.0 } else { 0.5 })
    for step in 1..=steps_per_curve {
      fraction = F64(step) / F64(steps_per_curve)
      path.push(start.toward(pull, fraction).toward(pull.toward(end, fraction), fraction))
    }
  }

  path
}

fn Label.draw_line(edit self, start: Point, end: Point, radius: F64) {
  left = (min(start.x, end.x) - radius - 1.0).to_int_clamped(0, @width)
  right = (max(start.x, end.x) + radius + 2.0).to_int_clamped(0, @width)
  top = (min(start.y, end.y) - radius - 1.0).to_int_clamped(0, @height)
  bottom = (max(start.y, end.y) + radius + 2.0).to_int_clamped(0, @height)
  for y in top..bottom {
    for x in left..right {
      distance = distance_to_line(Point { x: F64(x) + 0.5, y: F64(y) + 0.5 }, start, end)
      coverage = (255.0 * (radius + 0.5 - distance)).to_int_clamped(0, 255)
      edit ink = @ink[y * @width + x]
      ink = max(ink, u8(coverage))
    }
  }
}

fn distance_to_line(point: Point, start: Point, end: Point) -> F64 {
  (across, down) = (end.x - start.x, end.y - start.y)
  along = (point.x - start.x) * across + (point.y - start.y) * down
  nearest = start.toward(end, (along / (across * across + down * down)).clamp(0.0, 1.0))
  ((point.x - nearest.x).powi(2) + (point.y - nearest.y).powi(2)).sqrt()
}
