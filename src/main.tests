// Runs the real main on a simulated machine. The tests that use this are in command/, by subject.
import server/scenarios { CommandResult, read_file_bytes, run_command }
import ./drawn_clips { Dancer, crossing, dancer_color, film, stage_color }
import ./png_reader { Picture, read_png }

pub fn with_frames(frames: [u8], scene: fn()) {
  scenarios.run(main, autostart: false, files: [("in", frames)], scene)
}

// Runs the command on the frames in "in", and saves any sheet as "out".
pub fn run_dance(options: Str, fps: Str = "1") -> CommandResult {
  run_command("in -r {fps} -o out {options}")
}

pub fn saved_sheet() -> Picture {
  read_png(read_file_bytes("out") else panic("no sheet was saved"))
}

// Returns the sheet, from a run that has to print just these messages.
pub fn sheet_for(options: Str, messages: Str = "", fps: Str = "1") -> Picture {
  expect run_dance(options, fps) == saved(messages)
  saved_sheet()
}

pub fn saved(messages: Str = "") -> CommandResult { CommandResult { stderr: messages } }

pub fn refused(message: Str) -> CommandResult {
  CommandResult { exit_code: 1, stderr: "dance: {message}\n" }
}

pub fn nobody_at(beat: Int) -> CommandResult {
  refused(
    "nobody stands out from the background at beat {beat}. Try a lower --threshold, or "
      + "--background with a period when that spot is empty"
  )
}

pub fn cut_off_at(beat: Int, room: Int) -> CommandResult {
  refused("--trim would cut off the pose at beat {beat}. The most that can be trimmed is {room}")
}

pub fn unsure_at(area: Int, frame_area: Int) -> Text {
  "dance: warning: the background is unsure at {area} of {frame_area} pixels. Use --background "
    + "with some seconds when the stage is empty\n"
}

pub fn large_pose(beat: Int, area: Int, frame_area: Int) -> Text {
  "dance: warning: the pose at beat {beat} covers {area} of {frame_area} pixels. Check that the "
    + "light and the camera stayed the same\n"
}

// Expects a wrong command line, with a message that names the option.
pub fn expect_wrong_value(option: Str, value: Str) {
  with_frames(film(crossing), () => {
    outcome = run_dance("-s 60x30 -b 0 {option} '{value}'")
    expect outcome.exit_code == 2 and outcome.stderr.contains(option)
    expect read_file_bytes("out") is none
  })
}

// Expects only this summary on standard error, and a sheet that states so many pixels a meter.
pub fn expect_page(options: Str, summary: Str, density: Int) {
  expect sheet_for(options, "dance: {summary}\n").density == density
}

// Expects the whole of a frame's dancer, moved sideways by `shift`, and at an opacity out of 256.
pub fn expect_dancer(sheet: Picture, frame: Int, dancer: Dancer?, shift: Int, opacity: Int) {
  Dancer { left, top, wide, tall } = dancer else panic("the frame has a dancer")
  for y in top..top + tall {
    for x in left..left + wide {
      (over, under) = (dancer_color(frame, x, y), stage_color(x + shift, y))
      for channel in 0..3 {
        mixed = Int(over[channel]) * opacity + Int(under[channel]) * (256 - opacity)
        expect sheet.pixel(x + shift, y)[channel] == (mixed + 128) / 256
      }
    }
  }
}
