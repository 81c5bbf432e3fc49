// These tests run the real main on a simulated machine.
import server/scenarios {
  CommandResult, check_all_or_nothing, read_file_bytes, run_command, write_file,
}
import ./png_reader { Picture, read_png }

const width = 60
const height = 30

// A dancer is a rectangle, so that a test can say exactly where each of its pixels belongs.
data Dancer { left: Int, top: Int, wide: Int = 8, tall: Int = 12 }

fn Dancer.covers(self, x: Int, y: Int) -> Bool {
  @left <= x < @left + @wide and @top <= y < @top + @tall
}

// The stage is dark and a dancer is bright. Both have a pattern, and a dancer's tells the frame.
fn stage_color(x: Int, y: Int) -> [u8; 3] { [u8(x), u8(2 * y), u8(x * y % 50)] }
fn dancer_color(frame: Int, x: Int, y: Int) -> [u8; 3] { [u8(255 - frame), u8(150 + x), u8(y)] }

fn film(dancers: [Dancer?]) -> List<u8> {
  var bytes = List<u8>()
  for frame, dancer in dancers {
    for y in 0..height {
      for x in 0..width {
        is_dancer = dancer is some(each) and each.covers(x, y)
        bytes.extend(if is_dancer { dancer_color(frame, x, y) } else { stage_color(x, y) })
      }
    }
  }

  bytes
}

// One dancer crosses the stage in five frames, and leaps in the middle.
const crossing: List<Dancer?> = [
  Dancer { left: 2, top: 16 },
  Dancer { left: 14, top: 16 },
  Dancer { left: 26, top: 3 },
  Dancer { left: 38, top: 16 },
  Dancer { left: 50, top: 16 },
]

fn with_frames(frames: [u8], scene: fn()) {
  scenarios.run(main, autostart: false, files: [("in", frames)], scene)
}

fn saved_sheet() -> Picture {
  read_png(read_file_bytes("out") else panic("no sheet was saved"))
}

fn refused(message: Str) -> CommandResult {
  CommandResult { exit_code: 1, stderr: "dance: {message}\n" }
}

test "a dancer who keeps moving leaves no trace in the background" with scenarios {
  with_frames(film(crossing), () => {
    expect run_command("in -s 60x30 -o out") == CommandResult {}
    expect saved_sheet() == Picture { width, height, bytes: film([none]) }
  })
}

test "a file that isn't whole frames is refused" with scenarios {
  with_frames(film(crossing), () => {
    write_file("empty", "")
    expect run_command("in -s 61x30 -o out")
      == refused("27000 bytes aren't a whole number of 61x30 RGB frames, so check --size")
    expect run_command("empty -s 60x30 -o out") == refused("the file of frames is empty")
    expect run_command("x -s 60x30 -o out") == refused("\"x\": no such file or folder")
    expect run_command("in -s 60 -o out").exit_code == 2
    expect read_file_bytes("out") is none
  })
}

test "the frames are never overwritten" with scenarios {
  with_frames(film(crossing), () => {
    expect run_command("in -s 60x30 -o ./in") == refused("--out is the file of frames")
    expect read_file_bytes("in") == film(crossing)
  })
}

test "whatever fails, the sheet is the old one or the new one" with scenarios {
  with_frames(film(crossing[..3]), () => {
    write_file("out", "the old sheet")
    check_all_or_nothing("in -s 60x30 -o out")
  })
}
