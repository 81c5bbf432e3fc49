// Paints a row, one line of pixels at a time.
part of row

// An opacity is out of 256. The earlier poses go from the faintest to the strongest.
const faintest = 112
const strongest = 208

type Opacity = u16 where it <= 256

pub fn Row.paint_line(self, y: Size, edit line: [u8]) {
  require y < @height, line.size == 3 * @width
  claim never panics
  claim @is_painted(line, y)

  // Wherever no pose has a pixel, there's only the stage.
  claim every x in 0..@width {
    every channel in 0..3 {
      if y < @stage.size.height and @is_clear_from(0, x, y) {
        line[3 * x + channel] == @stage_level(x, y, channel)
      }
    }
  }

  // Each pixel of each pose shows in its own line, unless a later pose lies over it. It's at least
  // 112/256 opaque, and the last pose's is unchanged.
  claim every index, figure in @figures {
    every x in 0..@width {
      every channel in 0..3 {
        if figure.covers(x, y) and @is_clear_from(index + 1, x, y) {
          shows(
            line[3 * x + channel],
            figure.pose.level(x - figure.offset, y, channel),
            @layered(index, x, y, channel),
            if index == @figures.size - 1 { 256 } else { 112 },
          )
        }
      }
    }
  }

  if y < @stage.size.height {
    @paint_poses(y, edit line)
    prove every x in 0..@width {
      every channel in 0..3 {
        every count in 0..@figures.size + 1 {
          if @is_clear_from(count, x, y) { line[3 * x + channel] == @layered(count, x, y, channel) }
        }
      }
    }
  } else {
    @paint_paper(y - @stage.size.height, edit line)
  }
}

// Above the paper, a line is the stage with each pose laid over it in turn. On the paper, every
// count is printed whole, in black on white.
pub spec fn Row.is_painted(self, line: [u8], y: Int) -> Bool {
  (y >= @stage.size.height or @is_layered(line, y, @figures.size))
    and every figure in @figures { figure.is_printed(line, y - counts_top(@stage.size)) }
}

spec fn Row.stage_level(self, x: Int, y: Int, channel: Int) -> u8 {
  @stage.level(x - @frame_offset, y, channel)
}

// A pixel's red, green or blue once the first `count` poses have been laid over the stage.
spec fn Row.layered(self, count: Int, x: Int, y: Int, channel: Int) -> Int {
  if not (0 < count <= @figures.size) { return @stage_level(x, y, channel) }
  (figure, under) = (@figures[count - 1], @layered(count - 1, x, y, channel))
  if not figure.covers(x, y) { return under }
  mixed(figure.pose.level(x - figure.offset, y, channel), under, strength(count - 1, @figures.size))
}

spec fn Row.is_layered(self, line: [u8], y: Int, count: Int) -> Bool {
  every x in 0..@width {
    every channel in 0..3 {
      line.get(3 * x + channel) is some(level) and level == @layered(count, x, y, channel)
    }
  }
}

spec fn strength(index: Int, pose_count: Int) -> Int {
  if index == pose_count - 1 { 256 } else { 112 + 96 * index / max(pose_count - 2, 1) }
}

spec fn mixed(over: Int, under: Int, opacity: Int) -> Int {
  (over * opacity + under * (256 - opacity) + 128) / 256
}

spec fn shows(level: Int, over: Int, under: Int, min_opacity: Int) -> Bool {
  any opacity in min_opacity..257 { level == mixed(over, under, opacity) }
}

// Whether `line` has line y of the count, if there is one.
spec fn Figure.is_printed(self, line: [u8], y: Int) -> Bool {
  not (0 <= y < @label.height)
    or every at in 3 * @label_offset..3 * (@label_offset + @label.width) {
      @label.ink.get(y * @label.width + at / 3 - @label_offset) is some(ink)
        and line.get(at) is some(level)
        and level == 255 - ink
    }
}

// Line y of the row only reads line y of each pose, which is what keeps a leap at its height.
fn Row.paint_poses(self, y: Size, edit line: [u8]) {
  proved require y < @stage.size.height, line.size == 3 * @width
  claim never panics
  claim @is_layered(line, y, @figures.size)

  @stage.paint_line(y, @frame_offset, edit line)
  for index, figure in @figures {
    // Each pass lays one more pose over the ones before it.
    invariant @is_layered(line, y, index)

    (runs, strip) = (figure.pose.shape.lines[y], figure.pose.strips[y])
    paste(runs, strip, figure.offset, opacity(index, @figures.size), edit line)
  }
}

// The paper has the brackets in its top margin, then the counts, and then a bare margin.
fn Row.paint_paper(self, y: Size, edit line: [u8]) {
  proved require line.size == 3 * @width

  line.fill(255)
  for bracket in @brackets {
    bracket.paint_line(y, margin(@stage.size) * 3 / 4, edit line)
  }

  @paint_counts(y - margin(@stage.size), edit line)
}

fn Row.paint_counts(self, y: Int, edit line: [u8]) {
  proved require line.size == 3 * @width
  claim every figure in @figures { figure.is_printed(line, y) }

  for figure in @figures { figure.paint_count(y, edit line) }
}

fn Figure.paint_count(self, y: Int, edit line: [u8]) {
  proved require 3 * (@label_offset + @label.width) <= line.size,
    @label.ink.size == @label.width * @label.height
  claim never panics
  claim @is_printed(line, y)
  claim every at, level in line {
    3 * @label_offset <= at < 3 * (@label_offset + @label.width) or level == (old line)[at]
  }

  if not (0 <= y < @label.height) { return }
  for x, ink in @label.ink[y * @label.width..(y + 1) * @label.width] {
    at = 3 * (@label_offset + x)
    line[at..at + 3].fill(255 - ink)
  }
}

fn opacity(index: Size, pose_count: Size) -> Opacity {
  require index < pose_count
  claim result == strength(index, pose_count)

  if index == pose_count - 1 { return 256 }
  u16(faintest + (strongest - faintest) * index / max(pose_count - 2, 1))
}

fn paste(runs: [Run], strip: Strip, offset: Int, opacity: Opacity, edit line: [u8]) {
  proved require is_in_order(runs), strip.is_under(runs)
  proved require every run in runs {
    0 <= run.start + offset and 3 * (run.end + offset) <= line.size
  }

  claim never panics
  claim is_pasted(line, old line, runs, strip, offset, opacity)

  for run in runs {
    blend(
      strip.bytes[3 * (run.start - strip.left)..3 * (run.end - strip.left)],
      opacity,
      edit line[3 * (run.start + offset)..3 * (run.end + offset)],
    )
  }
}

simd fn blend(over: [u8], opacity: Opacity, edit under: [u8]) {
  require over.size == under.size
  claim every at, level in under { level == mixed(over[at], (old under)[at], opacity) }

  for at in 0..under.size {
    under[at] = u8((u16(over[at]) * opacity + u16(under[at]) * (256 - opacity) + 128) >> 8)
  }
}
