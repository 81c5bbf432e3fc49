// Stacks the rows of a dance from the top down, in one picture. Each is a sheet of its own, less
// any lines that are trimmed off its top.
import ./layout { Order }
import ./png
import ./sheet { Figure, Sheet, Stage }

pub type Stack {
  pub readonly width: png.Side,
  pub readonly height: png.Side,
  pub readonly stage: Stage,
  pub readonly sheets: List<Sheet>,
  pub readonly order: Order,
  pub readonly trim: Size,  // the lines of pixels that are left off the top of each sheet
  pub readonly density: png.Density?,  // With none, it states no printed size.
}
  claim every row in @sheets { row.stands_on(@stage) }
  // It's as wide as the widest sheet, and has nothing between one sheet and the next.
  claim every row in @sheets { row.width <= @width }
  claim any row in @sheets { row.width == @width }
  claim @height == @sheets.size * (sheet.height(@stage.size) - @trim)
  // The trim never reaches the paper, and takes no pixel off any pose.
  claim @trim < @stage.size.height
  claim every figure in @figures() { figure.pose.shape.is_below(@trim) }

// All of the poses, along each sheet and then down.
pub spec fn Stack.figures(self) -> [Figure] { @sheets.flat_map(row => row.figures) }

// Every pixel of every pose lands in its own row's part of the picture, whatever the trim.
pub proof fn no_pose_is_trimmed(stack: Stack, index: Int, figure: Figure, x: Int, y: Int) {
  require 0 <= index < stack.sheets.size, stack.sheets[index].figures.has(figure)
  require figure.covers(x, y)

  spec row_height = stack.sheets[index].height - stack.trim
  claim 0 <= y - stack.trim < row_height
  claim index * row_height + y - stack.trim < stack.height
}

pub type TooTall { height: Int }

TooTall is Shown {
  fn text(self) -> Text {
    "the sheet would be {@height} pixels tall, which is too tall for a PNG"
  }
}

pub fn Stack.new(
  stage: Stage,
  take sheets: List<Sheet>,
  order: Order,
  trim: Size = 0,
  density: png.Density? = none,
) -> Stack {
  proved require not sheets.is_empty(), every row in sheets { row.stands_on(stage) }
  proved require trim < stage.size.height
  proved require every figure in sheets.flat_map(row => row.figures) {
    figure.pose.shape.is_below(trim)
  }

  claim if succeeds {
    result.stage == stage
      and result.sheets == sheets
      and result.order == order
      and result.trim == trim
      and result.density == density
  }

  width = sheets.map(row => row.width).max() else panic("there's always a sheet")
  total = sheets.size * sheet.trimmed_height(stage.size, trim)
  height = png.Side.of(total) else fail TooTall { height: total }
  Stack { width, height, stage, sheets, order, trim, density }
}

fn Stack.row_height(self) -> Size { sheet.trimmed_height(@stage.size, @trim) }

// Says what was chosen for the page, if there is one.
pub fn Stack.summary(self) -> Text? {
  density = try @density
  (rows, beats) = (counted(@sheets.size, "row"), counted(@sheets[0].figures.size, "beat"))
  millimeters = 1000 * @row_height() / density
  "{rows} of {beats}, {millimeters} mm tall, in {@width}x{@height} pixels"
}

// Unlike `with_noun`, this puts no commas in the number, so it's like the others in the line.
fn counted(count: Size, noun: Str) -> Text {
  if count == 1 { "1 {noun}" } else { "{count} {noun}s" }
}

// Paints one line of pixels.
pub fn Stack.paint_line(self, y: Size, edit line: [u8]) {
  require y < @height, line.size == 3 * @width
  claim never panics

  // Each sheet is whole but for the trim, right below the one before, and at the side that the
  // counts start from. The rest is white.
  claim every index, shown in @sheets {
    spec top = index * (shown.height - @trim)
    spec start = if @order.sign > 0 { 0 } else { line.size - 3 * shown.width }
    if top <= y < top + shown.height - @trim {
      shown.is_painted(line[start..start + 3 * shown.width], y - top + @trim)
        and every at, level in line { start <= at < start + 3 * shown.width or level == 255 }
    }
  }

  shown = @sheets[y / @row_height()]
  left = if @order is :left_to_right { 0 } else { @width - shown.width }
  (start, end) = (3 * left, 3 * (left + shown.width))
  line[..start].fill(255)
  shown.paint_line(@trim + y % @row_height(), edit line[start..end])
  line[end..].fill(255)
}
