// The finished picture. It has the rows of the dance from the top down, each less any lines that
// are trimmed off its top.
import ./layout { Order }
import ./measure
import ./png
import ./row { Figure, Row }
import ./stage { Stage }

pub type Sheet {
  pub readonly width: png.Side,
  pub readonly height: png.Side,
  pub readonly stage: Stage,
  pub readonly rows: List<Row>,
  pub readonly order: Order,
  pub readonly trim: Size,             // the lines of pixels that are left off the top of each row
  pub readonly density: png.Density?,  // With none, it states no printed size.
}
  claim every row in @rows { row.stage == @stage }
  // It's as wide as the widest row, and has nothing between one row and the next.
  claim every row in @rows { row.width <= @width }
  claim any row in @rows { row.width == @width }
  claim @height == @rows.size * (measure.full_height(@stage.size) - @trim)
  // The trim never reaches the paper, and takes no pixel off any pose.
  claim @trim < @stage.size.height
  claim every figure in @figures() { figure.pose.shape.is_below(@trim) }

// All of the poses, along each row and then down.
pub spec fn Sheet.figures(self) -> [Figure] { @rows.flat_map(row => row.figures) }

// Every pixel of every pose lands in its own row's part of the picture, whatever the trim.
pub proof fn no_pose_is_trimmed(sheet: Sheet, index: Int, figure: Figure, x: Int, y: Int) {
  require 0 <= index < sheet.rows.size, sheet.rows[index].figures.has(figure)
  require figure.covers(x, y)

  spec row_height = sheet.rows[index].height - sheet.trim
  claim 0 <= y - sheet.trim < row_height
  claim index * row_height + y - sheet.trim < sheet.height
}

pub type TooTall { height: Int }

TooTall is Shown {
  fn text(self) -> Text {
    "the sheet would be {@height} pixels tall, which is too tall for a PNG"
  }
}

pub fn Sheet.new(
  stage: Stage,
  take rows: List<Row>,
  order: Order,
  trim: Size = 0,
  density: png.Density? = none,
) -> Sheet {
  proved require not rows.is_empty(), every row in rows { row.stage == stage }
  proved require trim < stage.size.height
  proved require every figure in rows.flat_map(row => row.figures) {
    figure.pose.shape.is_below(trim)
  }

  claim if succeeds {
    result.stage == stage
      and result.rows == rows
      and result.order == order
      and result.trim == trim
      and result.density == density
  }

  width = rows.map(row => row.width).max() else panic("there's always a row")
  total = rows.size * measure.trimmed_height(stage.size, trim)
  height = png.Side.of(total) else fail TooTall { height: total }
  Sheet { width, height, stage, rows, order, trim, density }
}

fn Sheet.row_height(self) -> Size { measure.trimmed_height(@stage.size, @trim) }

// Says what was chosen for the page, if there is one.
pub fn Sheet.summary(self) -> Text? {
  density = try @density
  (rows, beats) = (counted(@rows.size, "row"), counted(@rows[0].figures.size, "beat"))
  millimeters = 1000 * @row_height() / density
  "{rows} of {beats}, {millimeters} mm tall, in {@width}x{@height} pixels"
}

// Unlike `with_noun`, this puts no commas in the number, so it's like the others in the summary.
fn counted(count: Size, noun: Str) -> Text {
  if count == 1 { "1 {noun}" } else { "{count} {noun}s" }
}

// Paints one line of pixels.
pub fn Sheet.paint_line(self, y: Size, edit line: [u8]) {
  require y < @height, line.size == 3 * @width
  claim never panics

  // Each row is whole but for the trim, right below the one before, and at the side that the
  // counts start from. The rest is white.
  claim every index, row in @rows {
    spec top = index * (row.height - @trim)
    spec start = if @order.sign > 0 { 0 } else { line.size - 3 * row.width }
    if top <= y < top + row.height - @trim {
      row.is_painted(line[start..start + 3 * row.width], y - top + @trim)
        and every at, level in line { start <= at < start + 3 * row.width or level == 255 }
    }
  }

  prove every each in @rows { each.height - @trim == @row_height() }
  row = @rows[y / @row_height()]
  left = if @order is :left_to_right { 0 } else { @width - row.width }
  (start, end) = (3 * left, 3 * (left + row.width))
  line[..start].fill(255)
  row.paint_line(@trim + y % @row_height(), edit line[start..end])
  line[end..].fill(255)
}
