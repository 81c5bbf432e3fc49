// The whole job, from a clip and its beats to a sheet that's ready to be saved.
import ./arranging
import ./background
import ./choosing
import ./clip { Clip }
import ./lettering
import ./measure
import ./request { Request }
import ./sheet { Sheet }
import ./stage { Stage }
import ./stand_in
import ./unsure { Footage }
import ./warnings { Warnings }

pub fn make_sheet(clip: Clip, request: Request) -> Sheet {
  claim never uses files except [files.read]

  // Each beat has one pose, which is cut from a frame that may stand for it.
  claim if succeeds {
    result.figures().size == request.beats.times.size and result.stage.size == clip.size
  }

  claim every contents: List<u8> {
    if succeeds and clip.holds(contents) {
      every beat, figure in result.figures() {
        any frame in 0..clip.frame_count {
          request.may_stand_for(frame, beat, clip.frame_count)
            and figure.pose.is_cut_from(
              clip.size.frame_in(contents, frame),
              result.stage.background.value,
              clip.size,
              request.cutting,
            )
        }
      }
    }
  }

  // No pose has lost the dancers that its beat's nearest frame has.
  claim every contents: List<u8> {
    if succeeds and clip.holds(contents) {
      every beat, figure in result.figures() {
        stand_in.keeps_dancers_of(
          figure.pose.shape,
          clip.size.frame_in(contents, request.nearest_frames(clip.frame_count)[beat]),
          result.stage.background.value,
          clip.size,
          request.cutting,
        )
      }
    }
  }

  // Each pose has its own beat's count beneath its center.
  claim if succeeds {
    every beat, figure in result.figures() {
      figure.label
          == lettering.draw(request.counts.each_beat[beat], measure.label_height(clip.size))
        and figure.label_center() == figure.pose.shape.center() + figure.offset
    }
  }

  claim if succeeds { request.reads_in_order(result) }
  claim if succeeds { request.hides_little_enough(result) }
  claim if succeeds { request.keeps_the_gap(result) }
  claim if succeeds { request.fits_the_page(result) }
  claim if succeeds { request.has_the_best_rows(result) }

  // A `Sheet` claims that its trim cuts no pose.
  claim if succeeds { result.trim == request.trim }

  // The background is the median of the frames that were asked for.
  spec asked = request.background_frames(clip.frame_count)
  claim every contents: List<u8> {
    if succeeds and clip.holds(contents) {
      background.is_background(result.stage.background.value, contents, clip.size, asked.0, asked.1)
    }
  }

  windows = request.windows(clip.frame_count)
  (first, last) = request.background_ends(clip.frame_count)
  stage = Stage(background.build(clip, first, last), clip.size)
  poses = choosing.choose_poses(clip, windows, stage.background.value, request.cutting)
  arranging.arrange(poses, stage, request)
}

// The sheet is the one that `make_sheet` returned for this clip and request.
pub fn find_warnings(clip: Clip, request: Request, sheet: Sheet) -> Warnings {
  claim never uses files except [files.read]
  claim if succeeds { warnings.is_true_of_poses(result.pose, sheet) }

  // The sheet's own background is compared with the frames that it was taken from.
  spec asked = request.background_frames(clip.frame_count)
  claim every contents: List<u8> {
    if succeeds and clip.holds(contents) {
      spec footage = Footage {
        contents,
        size: clip.size,
        background: sheet.stage.background.value,
        threshold: request.cutting.threshold,
      }

      warnings.is_true_of_background(
        result.background,
        footage.unsure_area(asked.0, asked.1),
        clip.size,
      )
    }
  }

  (first, last) = request.background_ends(clip.frame_count)
  threshold = request.cutting.threshold
  Warnings {
    background: warnings.unsure_background(
      clip, first, last, sheet.stage.background.value, threshold,
    ),
    pose: warnings.first_large_pose(sheet),
  }
}
