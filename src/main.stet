// The command: it reads the options and the frames, and saves the picture.
import cli
import io
import ./beats { FrameRate, Times }
import ./clip { Clip, FrameSize }
import ./dance
import ./layout { Gap, Order, Percent }
import ./lettering { Counts }
import ./page { BarSize, PageSize }
import ./png
import ./pose { Cutting }
import ./request { Period, Request }
import ./standard_error { Destination }

// Layers a dance's poses into one picture.
data Options {
  frames: cli.File,      // raw frames from a fixed camera, as ffmpeg's rgb24
  size: FrameSize,       // the size of a frame, such as 1920x1080
  fps: FrameRate,        // frames a second, such as 25 or 30000/1001
  beats: Times,          // seconds from the first frame, such as 0.5,1,1.5
  out: cli.FileOrDash,   // the PNG file to write
  counts: Counts?,       // what to print beneath each pose (default: 1,2,3 and so on)
  bar: BarSize?,         // beats in a bar, where the counts start again at 1
  overlap: Percent = 2,  // how much of a pose the later ones may hide
  gap: Gap?,             // the fewest columns to leave clear between neighboring poses
  page: PageSize?,       // the printable area in millimeters, to break the dance into rows for
  trim: Size = 0,        // lines of pixels to leave off the top, as long as no pose is cut
  order: Order?,         // the way that the poses read, if not the way that the dancers travel
  background: Period?,   // the seconds to take the empty stage from (default: the whole clip)
  reach: Reach = 70ms,   // how far from a beat's nearest frame to look for a stiller one
  threshold: u8 = 30,    // a dancer differs from the stage by more than this, out of 255
  speck: Size?,          // smaller pieces and gaps are noise (default: 1/10000 of a frame)
}
  where counts is none or counts?.each_beat.size == beats.times.size,
    "--counts needs one count for each beat",
    trim < size.height, "--trim must be less than the frame's height"

type Reach = Duration where it >= 0s, "can't be negative"

Options is cli.Cli {
  frames as "FRAMES",
  size as "-s --size WxH",
  fps as "-r --fps RATE",
  beats as "-b --beats TIMES",
  out as "-o --out FILE",
  counts as "-c --counts LIST",
  bar as "--bar N",
  overlap as "--overlap PERCENT",
  gap as "--gap PIXELS",
  page as "--page WxH",
  trim as "--trim PIXELS",
  order as "--order",
  background as "--background FROM,TO",
  speck as "--speck PIXELS"
}

fn Options.request(self) -> Request {
  min_area = @speck else (@size.area() / 10_000)
  beat_count = @beats.times.size
  Request {
    rate: @fps,
    beats: @beats,
    counts: @counts else Counts.in_bars(beat_count, @bar else beat_count),
    background: @background,
    reach: @reach.micros(),
    cutting: Cutting { threshold: @threshold, min_area },
    max_hidden: @overlap,
    gap: @gap,
    order: @order,
    bar_size: @bar else 1,
    page: @page,
    trim: @trim,
  }
}

// The library's error for a length of time doesn't say how fine one may be.
fn reworded(take error: cli.Error) -> cli.Error {
  if error.reason is not :bad_duration { return error }
  rule: LogLine = "has to be a length of time, such as 250ms, 30s or 1h30m"
  cli.invalid("dance", "{error.name} {rule}, and must be in whole microseconds")
}

type OutputIsInput {}

OutputIsInput is Shown {
  fn text(self) -> Text { "--out is the file of frames" }
}

fn standard_output() -> Path { "/dev/stdout" }

fn run(options: Options, messages: Destination) {
  // The only file that's changed is the sheet, which is saved whole or not at all.
  claim never uses files except [files.read, io.save_or_print]

  // It's saved only once it's complete, and never over the frames.
  claim before io.save_or_print(_, _) { dance.make_sheet returned _ }
  claim before io.save_or_print(out, _) {
    any io.is_same_file(first, second) returned is_same {
      not is_same
        and identical(first, out else standard_output())
        and identical(second, options.frames.path())
    }
  }

  // The summary and the warnings come only once the sheet has been written.
  claim never uses Log except [io.print_error]
  claim never uses Stderr except [io.print_error]
  claim if fails { io.print_error never called }
  claim before io.print_error(_) { io.save_or_print returned _ }

  if io.is_same_file(options.out.path() else standard_output(), options.frames.path()) {
    fail OutputIsInput {}
  }

  clip = Clip.open(options.frames.path(), options.size)
  messages.protect_frames()

  request = options.request()
  sheet = dance.make_sheet(clip, request)
  warnings = dance.find_warnings(clip, request, sheet)
  io.save_or_print(options.out.path(), add => {
    png.write(
      sheet.width,
      sheet.height,
      sheet.density,
      (y, edit line) => sheet.paint_line(y, edit line),
      add,
    )
  })

  if sheet.summary() is some(summary) { messages.print(summary) }
  for warning in warnings.messages() { messages.print("warning: {warning}") }
}

fn main() -> u8 {
  // The only file that's read is the frames. Other paths are just looked at, and compared.
  claim never uses files except [run, io.stat, io.is_same_file]
  claim never uses files except [
    io.open,
    io.File.size,
    io.File.read_at,
    io.stat,
    io.is_same_file,
    io.save_or_print,
  ]

  claim before io.open(path) {
    any cli.read<Options>(_, _, _, _, _) returned options { identical(path, options.frames.path()) }
  }

  // No message goes into the frames. With a wrong command line, any argument may be the frames.
  claim never uses Log except [run, io.report, cli.report]
  claim never uses Stderr except [run]
  claim before io.print_error(_) {
    any cli.read<Options>(_, _, _, _, _) returned options {
      standard_error.was_found_elsewhere(options.frames.path())
    }
  }

  claim before io.report(_, _) {
    any cli.read<Options>(_, _, _, _, _) returned options {
      standard_error.was_not_found_at(options.frames.path())
    }
  }

  claim before cli.report(_) {
    any Env.args() returned arguments {
      every argument in arguments {
        standard_error.was_not_found_at(standard_error.path_of(argument))
      }
    }
  }

  options = cli.read<Options>("dance", reject_repeats: true) catch e {
    return standard_error.report_wrong_command_line(reworded(e))
  }

  messages = standard_error.destination(options.frames.path())
  run(options, messages) catch e { return messages.report("{e}") }

  0
}
