// The command: it reads the options and the frames, and saves the picture.
import cli
import io
import system
import ./background
import ./clip { Clip, FrameSize }
import ./png

// Layers a dance's poses into one picture.
data Options {
  frames: cli.File,     // raw frames from a fixed camera, as ffmpeg's rgb24
  size: FrameSize,      // the size of a frame, such as 1920x1080
  out: cli.FileOrDash,  // the PNG file to write, or - for standard output
}

Options is cli.Cli {
  frames as "FRAMES", size as "-s --size WxH", out as "-o --out FILE"
}

type OutputIsInput {}

OutputIsInput is Shown {
  fn text(self) -> Text { "--out is the file of frames" }
}

fn run(options: Options) {
  if options.out.path() is some(out) and io.is_same_file(out, options.frames.path()) {
    fail OutputIsInput {}
  }

  clip = Clip.open(options.frames.path(), options.size)
  stage = background.build(clip)
  stride = options.size.row_bytes()
  io.save_or_print(options.out.path(), add => {
    png.write(
      options.size.width,
      options.size.height,
      (y, edit row) => row.copy_from(stage[y * stride..(y + 1) * stride]),
      add,
    )
  })
}

fn main() -> u8 {
  options = cli.read<Options>("dance") catch e { return cli.report(e) }
  run(options) catch e { return io.report(1, "dance: {system.unquoted_line("{e}")}") }
  0
}
