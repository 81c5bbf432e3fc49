// Makes up small clips, and options to run them with.
import random { Rng }
import ./plain_sheet { Job }
import ./png_reader { Picture }

// A ragged patch of colors, whose pixels are each (x, y, color). It may be partly out of the frame.
data Dancer { left: Int, top: Int, pixels: List<(Int, Int, [u8; 3])> }

fn between(edit rng: Rng, low: Int, high: Int) -> Int { low + rng.below(high - low + 1) }
fn one_in(edit rng: Rng, count: Int) -> Bool { rng.below(count) == 0 }

fn any_color(edit rng: Rng) -> [u8; 3] {
  [u8(rng.below(256)), u8(rng.below(256)), u8(rng.below(256))]
}

fn any_dancer(edit rng: Rng, width: Int, height: Int) -> Dancer {
  (wide, tall) = (between(edit rng, 1, width / 2 + 1), between(edit rng, 1, height))
  var pixels = List<(Int, Int, [u8; 3])>()
  for at in 0..wide * tall {
    if not one_in(edit rng, 5) { pixels.push((at % wide, at / wide, any_color(edit rng))) }
  }

  Dancer { left: rng.below(width) - wide / 2, top: rng.below(height) - tall / 2, pixels }
}

fn put(edit frame: Picture, x: Int, y: Int, color: [u8; 3]) {
  if not (0 <= x < frame.width and 0 <= y < frame.height) { return }
  at = 3 * (y * frame.width + x)
  frame.bytes[at..at + 3].copy_from(color)
}

// The dancers wander, leap, hold still and vanish, on a stage that has noise and specks.
fn any_frames(edit rng: Rng, width: Int, height: Int) -> List<Picture> {
  stage = List.filled_by(3 * width * height, _ => rng.below(250))
  var dancers = List.filled_by(between(edit rng, 1, 3), _ => any_dancer(edit rng, width, height))
  List.filled_by(between(edit rng, 1, 20), _ => {
    var frame = Picture { width, height, bytes: stage.map(level => u8(level + rng.below(7))) }
    is_bare = one_in(edit rng, 8)
    for edit dancer in dancers {
      if not one_in(edit rng, 3) {
        dancer.left += between(edit rng, -width / 4, width / 4)
        dancer.top += between(edit rng, -height / 4, height / 4)
      }

      if is_bare { continue }
      for (x, y, color) in dancer.pixels { put(edit frame, dancer.left + x, dancer.top + y, color) }
    }

    if one_in(edit rng, 3) {
      put(edit frame, rng.below(width), rng.below(height), any_color(edit rng))
    }

    frame
  })
}

// Times are whole quarters of a frame, so many are on a frame or halfway between two. Now and then
// one is past the end.
fn any_times(edit rng: Rng, count: Int, frame_count: Int, fps: Int) -> List<Int> {
  last = 4 * frame_count + if one_in(edit rng, 4) { 3 } else { 0 }
  var times = List.filled_by(last + 1, quarters => quarters * 250 / fps)
  rng.shuffle(edit times)
  times.first_items(count).sorted()
}

pub fn any_job(width: Int, height: Int, seed: u64) -> Job {
  var rng = random.new(seed)
  frames = any_frames(edit rng, width, height)
  fps = [1, 10, 25, 50][rng.below(4)]
  beats = any_times(edit rng, between(edit rng, 1, 6), frames.size, fps)
  period = any_times(edit rng, 2, frames.size, fps)
  Job {
    counts: beats.map(_ => if one_in(edit rng, 4) { "&" } else { "{rng.below(11)}" }),
    frames,
    fps,
    beats,
    background: if one_in(edit rng, 2) { (period[0], period[1]) } else { none },
    reach: rng.below(9) * 500 / fps,
    threshold: [0, 4, 6, 30, 30, 120][rng.below(6)],
    speck: rng.below(6),
    overlap: [0, 2, 10, 99, rng.below(100)][rng.below(5)],
    direction: if one_in(edit rng, 2) { [-1, 1][rng.below(2)] } else { none },
  }
}

// The same kind of job, with any of the options for teaching from a printed sheet.
pub fn any_teaching_job(width: Int, height: Int, seed: u64) -> Job {
  var job = any_job(width, height, seed), rng = random.new(~seed)
  if one_in(edit rng, 2) { job.counts = none }
  if one_in(edit rng, 2) { job.bar = between(edit rng, 1, 4) }
  if one_in(edit rng, 2) { job.gap = [0, 1, rng.below(40)][rng.below(3)] }
  if not one_in(edit rng, 4) {
    job.page = (between(edit rng, 10, 300), between(edit rng, 10, 300))
  }

  job
}

// A teaching job with more wall above the dancers, which now and then has a speck. The trim is
// often just that wall, but may be less, or may reach into the poses.
pub fn any_trimmed_job(width: Int, height: Int, seed: u64) -> Job {
  var job = any_teaching_job(width, height, seed), rng = random.new(seed +% 1)
  lines = rng.below(30)
  wall = List.filled_by(3 * width * lines, _ => u8(rng.below(256)))
  for edit frame in job.frames {
    frame = Picture { width, height: lines + height, bytes: wall + frame.bytes }
    if one_in(edit rng, 10) {
      put(edit frame, rng.below(width), rng.below(lines + 1), any_color(edit rng))
    }
  }

  job.trim = [lines, rng.below(lines + 1), lines + rng.below(height)][rng.below(3)]
  job
}

pub fn options_for(job: Job) -> Text {
  var options = "-s {job.frames[0].width}x{job.frames[0].height} -r {job.fps}"
  options += " -b {in_seconds(job.beats)} --reach {job.reach}ms"
  options += " --threshold {job.threshold} --speck {job.speck} --overlap {job.overlap}"
  if job.counts is some(counts) { options += " -c {counts.join(",")}" }
  if job.bar is some(bar) { options += " --bar {bar}" }
  if job.gap is some(gap) { options += " --gap {gap}" }
  if job.page is some((width, height)) { options += " --page {width}x{height}" }
  if job.trim is some(trim) { options += " --trim {trim}" }
  if job.background is some((from, to)) { options += " --background {in_seconds([from, to])}" }
  if job.direction is some(step) {
    options += if step > 0 { " --order left-to-right" } else { " --order right-to-left" }
  }

  options
}

fn in_seconds(times: [Int]) -> Text {
  times.map(time => "{time / 1000}.{(time % 1000).zero_pad(3)}").join(",")
}
