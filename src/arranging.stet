// Gives each pose its count and its place, and breaks the dance into the rows of a sheet.
import ./headroom
import ./layout { Spreading }
import ./lettering
import ./lineup { Lineup }
import ./measure
import ./page
import ./pose { Pose }
import ./request { Request }
import ./sheet { Sheet }
import ./stage { Stage }

const max_count_size = 1_000_000

pub fn arrange(take poses: List<Pose>, stage: Stage, request: Request) -> Sheet {
  // No command line is long enough to break these.
  require poses.size <= layout.max_poses
  require every count in request.counts.each_beat { count.size <= max_count_size }
  proved require poses.size == request.beats.times.size,
    every pose in poses { pose.fits(stage.size) }
  claim if succeeds { result.stage == stage and result.trim == request.trim }
  claim if succeeds {
    result.figures().size == poses.size
      and every at, figure in result.figures() { figure.pose == poses[at] }
  }

  claim if succeeds {
    every beat, figure in result.figures() {
      figure.label
          == lettering.draw(request.counts.each_beat[beat], measure.label_height(stage.size))
        and figure.label_center() == figure.pose.shape.center() + figure.offset
    }
  }

  claim if succeeds { request.reads_in_order(result) }
  claim if succeeds { request.hides_little_enough(result) }
  claim if succeeds { request.keeps_the_gap(result) }
  claim if succeeds { request.fits_the_page(result) }
  claim if succeeds { request.has_the_best_rows(result) }

  if headroom.find_cut_off(poses, request.trim) is some(cut_off) { fail cut_off }

  size = stage.size
  label_height = measure.label_height(size)
  labels = request.counts.each_beat.map(count => lettering.draw(count, label_height))
  widest = labels.map(label => label.width).max() else panic("there's always a beat")
  count_spacing = widest + label_height / 2  // Without the gap, 1 and 2 would read as 12.

  prove count_spacing >= label_height by { prove 2 * labels[0].width > label_height }
  shapes = poses.map(pose => pose.shape)
  order = request.order else layout.order_of_travel(shapes[0], shapes[shapes.size - 1], size.width)
  spreading = Spreading { order, max_hidden: request.max_hidden, count_spacing, gap: request.gap }
  lineup = Lineup(size, shapes, labels, spreading, request.trim)
  fit = request.page.map(paper => page.best_fit(lineup, request.bar_size, paper))
  row_size = fit?.row_size else poses.size
  rows = lineup.rows(stage, poses, row_size)
  prove rows[0].figures.size == row_size
  if request.page is some(paper) and fit is some(best) {
    proof page.best_rows_fit(paper, lineup, request.bar_size, best, rows)
  }

  sheet = Sheet(stage, rows, order, request.trim, fit?.density)
  prove request.is_lineup_of(sheet, lineup)
  sheet
}
