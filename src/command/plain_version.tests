// Compares the whole command with its slow, plain version.
import server/scenarios { read_file_bytes, run_command }
import ../drawn_jobs { any_job, any_teaching_job, any_trimmed_job, options_for }
import ../main { cut_off_at, nobody_at, refused, saved, saved_sheet, with_frames }
import ../plain_sheet { Job }

// Expects the plain version's warnings and its sheet, to the last pixel, or else its refusal and no
// sheet.
fn expect_plain_result(job: Job) {
  with_frames(job.frames.flat_map(frame => frame.bytes), () => {
    outcome = run_command("in -o out {options_for(job)}")
    expected = job.plain_output() catch refusal {
      expect outcome == match refusal {
        :late_beat(beat) => refused(
          "beat {beat} comes after the clip's {job.frames.size.with_noun("frame", "frames")}"
        )
        :late_background => refused("--background goes past the end of the clip")
        :nobody(beat) => nobody_at(beat)
        :cut_off(beat, room) => cut_off_at(beat, room)
      }

      expect read_file_bytes("out") is none
      return
    }

    expect outcome == saved(expected.summary + expected.warnings)
    expect saved_sheet() == expected.sheet
  })
}

type SmallWidth = Int where 1 <= it <= 80
type SmallHeight = Int where 1 <= it <= 8

test "on any clip and options, the whole sheet is the plain version's" (
  frame_width: SmallWidth,
  frame_height: SmallHeight,
  seed: u64,
) with scenarios {
  expect_plain_result(any_job(frame_width, frame_height, seed))
}

test "with bars, gaps and pages too, the whole sheet is the plain version's" (
  frame_width: SmallWidth,
  frame_height: SmallHeight,
  seed: u64,
) with scenarios {
  expect_plain_result(any_teaching_job(frame_width, frame_height, seed))
}

type NarrowWidth = Int where 1 <= it <= 30

test "with a trim too, the whole sheet is the plain version's" (
  frame_width: NarrowWidth,
  frame_height: SmallHeight,
  seed: u64,
) with scenarios {
  expect_plain_result(any_trimmed_job(frame_width, frame_height, seed))
}

test "poses that are far wider than their counts make the plain version's sheet" with scenarios {
  expect_plain_result(any_job(120, 4, u64(each(0..24))))
}

test "a tall frame has the plain version's larger counts and thicker brackets" with scenarios {
  expect_plain_result(any_job(16, 600, u64(each(0..3))))
}
