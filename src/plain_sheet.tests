// A slow, plain version of the whole command, which works a pixel at a time. It follows NOTES.md
// and README.md, and shares only the drawing of a count with the real one.
import ./lettering
import ./png_reader { Picture }

// A clip and the options to run it with. Times are in milliseconds.
pub data Job {
  frames: List<Picture>,
  fps: Int,
  beats: List<Int>,
  counts: List<Text>?,
  background: (Int, Int)?,
  reach: Int,
  threshold: Int,
  speck: Int,
  overlap: Int,
  direction: Int?,  // 1 for left to right, and -1 for right to left
  bar: Int? = none,
  gap: Int? = none,
  page: (Int, Int)? = none,
  trim: Int? = none,
}

// Beats are numbered from 1.
pub type Refusal = late_beat(Int) | late_background | nobody(Int) | cut_off(beat: Int, room: Int)

// The summary and each warning are lines of standard error.
pub data Output { sheet: Picture, summary: Text = "", warnings: Text }

type Pixels = Set<(Int, Int)>

data Cutout { frame: Picture, pixels: Pixels, shift: Int = 0 }

// What's settled for the whole dance. `step` is its direction, and `spacing` is between counts.
data Dance {
  stage: Picture,
  cutouts: List<Cutout>,
  labels: List<lettering.Label>,
  step: Int,
  spacing: Int,
}

fn Job.width(self) -> Int { @frames[0].width }
fn Job.height(self) -> Int { @frames[0].height }
fn Job.label_height(self) -> Int { max(@height() / 12, 16) }
fn Job.margin(self) -> Int { @label_height() / 3 }

fn numbers(first: Int, last: Int) -> List<Int> {
  List.filled_by(last - first + 1, at => first + at)
}

pub fn Job.plain_output(self) -> Output {
  nearest = List.filled_by(@beats.size, beat => {
    @nearest_frame(@beats[beat]) else fail Refusal.late_beat(beat + 1)
  })

  stage = @stage()
  cutouts = List.filled_by(@beats.size, beat => {
    on_the_beat = @dancers(nearest[beat], stage)
    choices = @choices(nearest, beat)
      .filter(frame => not @is_passed_over(@dancers(frame, stage), on_the_beat))
    frame = choices.min_by(each => (@motion(each), (each - nearest[beat]).abs(), each))
      else fail Refusal.nobody(beat + 1)
    Cutout { frame: @frames[frame], pixels: @dancers(frame, stage) }
  })

  @refuse_to_cut(cutouts)
  labels = (@counts else @default_counts()).map(count => lettering.draw(count, @label_height()))
  widest = labels.map(label => label.width).max() else panic("there's a beat")
  traveled_left = 20 * (cutouts[0].center() - cutouts[cutouts.size - 1].center()) > @width()
  step = @direction else if traveled_left { -1 } else { 1 }
  dance = Dance { stage, cutouts, labels, step, spacing: widest + @label_height() / 2 }
  warnings = @background_warning(stage) + @pose_warning(cutouts)
  page = @page else return Output { sheet: @in_rows(dance, @beats.size), warnings }

  // Every number of bars in a row is painted, and the best picture is kept.
  row_sizes = numbers(1, @beats.size).map(bars => bars * (@bar else 1))
  sheets = row_sizes.map(row_size => printed_on(page, @in_rows(dance, row_size)))
  best = numbers(0, sheets.size - 1)
      .min_by(at => (sheets[at].density else 0, sheets[at].height, at))
    else panic("there's a bar")
  Output { sheet: sheets[best], summary: @summary(sheets[best], row_sizes[best]), warnings }
}

// Takes off one line at a time, until one has a pixel of some pose.
fn Job.refuse_to_cut(self, cutouts: [Cutout]) {
  for line in 0..(@trim else 0) {
    if cutouts.find_where(cutout => cutout.pixels.any(((_, y)) => y == line)) is some(at) {
      fail Refusal.cut_off(at + 1, line)
    }
  }
}

fn Job.trimmed(self, row: Picture) -> Picture {
  lines = row.bytes.chunks(3 * row.width).list()[(@trim else 0)..]
  Picture { width: row.width, height: lines.size, bytes: concat(lines) }
}

fn Job.summary(self, sheet: Picture, row_size: Int) -> Text {
  rows = @beats.chunks(row_size).map(row => row.size)
  millimeters = 1000 * sheet.height / rows.size / (sheet.density else panic("it's for a page"))
  "dance: {rows.size.with_noun("row")} of {rows[0].with_noun("beat")}, {millimeters} mm tall, in "
    + "{sheet.width}x{sheet.height} pixels\n"
}

fn printed_on(page: (Int, Int), picture: Picture) -> Picture {
  var density = 1
  while 1000 * picture.width > density * page.0 or 1000 * picture.height > density * page.1 {
    density += 1
  }

  Picture { ..picture, density }
}

fn Job.in_rows(self, dance: Dance, row_size: Int) -> Picture {
  var rows = List<Picture>()
  for first in 0..@beats.size by row_size {
    var cutouts = copy dance.cutouts[first..].first_items(row_size)
    @spread(edit cutouts, dance.spacing, dance.step)
    labels = dance.labels[first..].first_items(row_size)
    rows.push(@trimmed(@paint(dance.stage, cutouts, labels)))
  }

  width = rows.map(row => row.width).max() else panic("there's a row")
  var bytes = List<u8>()
  for row in rows {
    white = List.filled(3 * (width - row.width), u8(255))
    for line in row.bytes.chunks(3 * row.width) {
      bytes += if dance.step > 0 { concat([line, white]) } else { concat([white, line]) }
    }
  }

  Picture { width, height: rows.sum(row => row.height), bytes }
}

fn Job.default_counts(self) -> List<Text> {
  bars = @beats.chunks(@bar else @beats.size)
  bars.map(bar => numbers(1, bar.size)).flat_map(counts => counts.map(count => "{count}"))
}

fn Job.background_warning(self, stage: Picture) -> Text {
  (frames, total) = (@stage_frames(), @width() * @height())
  unsure = numbers(0, total - 1).count(at => {
    differing = frames.count(frame => @stands_out(frame, stage, at % @width(), at / @width()))
    differing >= frames.size.ceil_div(2)
  })

  if unsure <= total / 1000 { return "" }
  "dance: warning: the background is unsure at {unsure} of {total} pixels. Use --background with "
    + "some seconds when the stage is empty\n"
}

fn Job.pose_warning(self, cutouts: [Cutout]) -> Text {
  total = @width() * @height()
  at = cutouts.find_where(cutout => cutout.pixels.size > total / 3) else return ""
  "dance: warning: the pose at beat {at + 1} covers {cutouts[at].pixels.size} of {total} pixels. "
    + "Check that the light and the camera stayed the same\n"
}

fn Job.nearest_frame(self, time: Int) -> Int? {
  if time * @fps > 1000 * @frames.size { return none }
  numbers(0, @frames.size - 1).min_by(frame => ((1000 * frame - time * @fps).abs(), -frame))
}

fn Job.stage_frames(self) -> [Picture] {
  (from, to) = @background else return @frames
  first = @nearest_frame(from) else fail Refusal.late_background
  last = @nearest_frame(to) else fail Refusal.late_background
  @frames[first..last + 1]
}

fn Job.stage(self) -> Picture {
  frames = @stage_frames()
  bytes = List.filled_by(frames[0].bytes.size, at => {
    frames.map(frame => frame.bytes[at]).sorted()[(frames.size - 1) / 2]
  })

  Picture { width: @width(), height: @height(), bytes }
}

// A frame that's halfway between two beats' nearest ones belongs to the earlier beat.
fn Job.choices(self, nearest: [Int], beat: Int) -> List<Int> {
  own = nearest[beat]
  numbers(0, @frames.size - 1).filter(frame => {
    is_earlier_beats = frame < own and nearest[..beat].any(other => frame - other <= own - frame)
    is_later_beats = frame > own and nearest[beat + 1..].any(other => other - frame < frame - own)
    1000 * (frame - own).abs() <= @reach * @fps and not is_earlier_beats and not is_later_beats
  })
}

fn Job.is_passed_over(self, pixels: Pixels, on_the_beat: Pixels) -> Bool {
  if pixels.is_empty() { return true }
  if on_the_beat.is_empty() or on_the_beat.size > @width() * @height() / 3 { return false }
  F64(pixels.size) < 0.75 * F64(on_the_beat.size)
    or not @edges_touched(on_the_beat).has_all(@edges_touched(pixels))
}

fn Job.edges_touched(self, pixels: Pixels) -> Set<Text> {
  var edges = Set<Text>()
  for (x, y) in pixels {
    if x == 0 { _ = edges.add("left") }
    if x == @width() - 1 { _ = edges.add("right") }
    if y == 0 { _ = edges.add("top") }
    if y == @height() - 1 { _ = edges.add("bottom") }
  }

  edges
}

// At an end of the clip, the one neighbor counts twice.
fn Job.motion(self, frame: Int) -> Int {
  own = @frames[frame].bytes
  changes = [frame - 1, frame + 1].filter(other => 0 <= other < @frames.size).map(other => {
    numbers(0, own.size - 1).count(at => @differ(own[at], @frames[other].bytes[at]))
  })

  if changes.size == 1 { 2 * changes[0] } else { changes.sum() }
}

fn Job.differ(self, a: Int, b: Int) -> Bool { (a - b).abs() > @threshold }

fn Job.stands_out(self, frame: Picture, stage: Picture, x: Int, y: Int) -> Bool {
  [0, 1, 2].any(channel => @differ(frame.pixel(x, y)[channel], stage.pixel(x, y)[channel]))
}

fn Job.dancers(self, frame: Int, stage: Picture) -> Pixels {
  whole = Set.of(List.filled_by(@width() * @height(), at => (at % @width(), at / @width())))
  changed = whole.filter(((x, y)) => @stands_out(@frames[frame], stage, x, y))
  solid = changed.difference(small_pieces(changed, @speck))
  if solid.is_empty() { solid } else { solid.union(small_pieces(whole.difference(solid), @speck)) }
}

fn small_pieces(pixels: Pixels, min_area: Int) -> Pixels {
  var seen = Set<(Int, Int)>(), small = Set<(Int, Int)>()
  for seed in pixels {
    var piece = List<(Int, Int)>(), waiting: List<(Int, Int)> = [seed]
    while waiting.pop() is some((x, y)) {
      if not pixels.has((x, y)) or not seen.add((x, y)) { continue }
      piece.push((x, y))
      waiting.extend([(x - 1, y), (x + 1, y), (x, y - 1), (x, y + 1)])
    }

    if piece.size < min_area { small.extend(piece) }
  }

  small
}

// The column of each pixel, after the shift.
fn Cutout.columns(self) -> List<Int> { @pixels.keys().map(((x, _)) => x + @shift) }

// The middle of the pixel in column x is at x + 1/2.
fn Cutout.center(self) -> Int { @columns().sum(x => 2 * x + 1).floor_div(2 * @pixels.size) }

// Starts each pose far away, and slides it back while nothing is wrong.
fn Job.spread(self, edit cutouts: [Cutout], spacing: Int, step: Int) {
  for at in 1..cutouts.size {
    cutouts[at].shift = cutouts[at - 1].shift + step * (@width() + spacing + (@gap else 0))
    while cutouts[at].shift != 0 {
      cutouts[at].shift -= step
      is_too_near = step * (cutouts[at].center() - cutouts[at - 1].center()) < spacing
      breaks_gap = @breaks_gap(cutouts[at - 1], cutouts[at], step)
      if is_too_near or breaks_gap or @hides_too_much(cutouts[..at + 1]) {
        cutouts[at].shift += step
        break
      }
    }
  }
}

fn Job.breaks_gap(self, earlier: Cutout, later: Cutout, step: Int) -> Bool {
  gap = @gap else return false
  last = earlier.columns().map(x => step * x).max() else panic("a pose has pixels")
  later.columns().any(x => step * x <= last + gap)
}

fn Job.hides_too_much(self, cutouts: [Cutout]) -> Bool {
  for at, under in cutouts {
    hidden = under.pixels.count(((x, y)) => {
      cutouts[at + 1..].any(over => over.pixels.has((x + under.shift - over.shift, y)))
    })

    if 100 * hidden > @overlap * under.pixels.size { return true }
  }

  false
}

// A picture whose columns are numbered as the frame's are, so its first is `left`.
data Canvas { picture: Picture, left: Int }

fn Canvas.put(edit self, x: Int, y: Int, color: [u8; 3], opacity: Int = 256) {
  require 0 <= x - @left < @picture.width

  for channel, over in color {
    edit under = @picture.bytes[3 * (y * @picture.width + x - @left) + channel]
    under = u8((Int(over) * opacity + Int(under) * (256 - opacity) + 128) / 256)
  }
}

fn Job.paint(self, stage: Picture, cutouts: [Cutout], labels: [lettering.Label]) -> Picture {
  label_lefts = List.filled_by(labels.size, at => cutouts[at].center() - labels[at].width / 2)
  var columns = numbers(0, @width() - 1) + cutouts.flat_map(cutout => cutout.columns())
  for at, start in label_lefts { columns += numbers(start, start + labels[at].width - 1) }
  var canvas = @bare_canvas(stage, columns.sorted())

  for at, cutout in cutouts {
    opacity = if at == cutouts.size - 1 { 256 } else { 112 + 96 * at / max(cutouts.size - 2, 1) }
    for (x, y) in cutout.pixels {
      canvas.put(x + cutout.shift, y, cutout.frame.pixel(x, y), opacity)
    }

    @paint_bracket(cutouts, at, edit canvas)
    for index, ink in labels[at].ink {
      (x, y) = (index % labels[at].width, index / labels[at].width)
      canvas.put(label_lefts[at] + x, @height() + @margin() + y, [255 - ink; 3])
    }
  }

  canvas.picture
}

// The stage above white paper, with room for these columns, which are sorted.
fn Job.bare_canvas(self, stage: Picture, columns: [Int]) -> Canvas {
  (first, last) = (columns[0], columns[columns.size - 1])
  left = if first < 0 { first - @margin() } else { first }
  right = if last >= @width() { last + @margin() } else { last }
  (width, height) = (right - left + 1, @height() + @label_height() + 2 * @margin())
  picture = Picture { width, height, bytes: List.filled(3 * width * height, u8(255)) }
  var canvas = Canvas { picture, left }

  there_and_back = numbers(0, @width() - 1) + numbers(0, @width() - 1).reversed()
  for y in 0..@height() {
    for x in left..=right {
      canvas.put(x, y, stage.pixel(there_and_back[x.floor_mod(there_and_back.size)], y))
    }
  }

  canvas
}

fn Job.paint_bracket(self, cutouts: [Cutout], at: Int, edit canvas: Canvas) {
  (columns, center) = (cutouts[at].columns().sorted(), cutouts[at].center())
  var rule = numbers(columns[0], columns[columns.size - 1])
  for neighbor in [at - 1, at + 1].filter_map(other => cutouts.get(other)?.center()) {
    halfway = (center + neighbor).floor_div(2)
    rule.retain(x => if neighbor > center {
      x < halfway - @margin()
    } else {
      x >= halfway + @margin()
    })
  }

  band = @margin() * 3 / 4
  thickness = max(band / 6, 1)
  for index, x in rule {
    is_tick = index < thickness or index >= rule.size - thickness
    top = if is_tick { band / 3 } else { band - thickness }
    for y in top..band { canvas.put(x, @height() + y, [110; 3]) }
  }
}
