// Keeps messages out of the frames, for when standard error is their file, as after `2>> FRAMES`.
// A run asks once where standard error goes, and prints everything through the answer.
import cli
import exec { Exec }
import io
import net { Net }
import system { Setting }

pub type Destination =
  | elsewhere
  | frames_file
  | frames_stream      // The frames are this same pipe or terminal, which will be refused.
  | unknown(io.Error)  // One of the two paths couldn't be followed.

fn own_path() -> Path { "/dev/stderr" }

// Ask before anything can fail, since the error for frames that can't be opened has to know too.
pub fn destination(frames: Path) -> Destination {
  {
    if not io.is_same_file(own_path(), frames) {
      Destination.elsewhere
    } else if io.stat(own_path())?.kind == :file {
      Destination.frames_file
    } else {
      Destination.frames_stream
    }
  } catch e {
    :unknown(e)
  }
}

// Whether standard error has been compared with this path, and isn't the file there.
pub spec fn was_found_elsewhere(frames: Path) -> Bool {
  any io.is_same_file(first, second) returned is_same {
    not is_same and identical(first, own_path()) and identical(second, frames)
  }
}

// Whether it has been compared with this path, and wasn't found to be a file of frames there.
pub spec fn was_not_found_at(frames: Path) -> Bool {
  any destination(path) returned found { found is not :frames_file and identical(path, frames) }
}

// The runtime prints too, as when memory runs out, and only closing the stream stops that. Call
// this once the frames are open, since they may be named as /dev/stderr. It fails if nobody can
// tell whether they're safe.
pub fn Destination.protect_frames(self) {
  match self {
    :frames_file => if Exec.standard_stream(:error) is :ok(stream) { Net.close(stream) }
    :unknown(error) => fail error
    :elsewhere | :frames_stream => {}
  }
}

// Prints what's said of a finished sheet.
pub fn Destination.print(self, message: Str) {
  if self is :elsewhere { io.print_error("dance: {message}") }
}

// Returns the exit code. An error is all that a failed run says, so it's left out only where it
// would do harm.
pub fn Destination.report(self, error: Str) -> u8 {
  if self is :frames_file { 1 } else { io.report(1, "dance: {system.unquoted_line(error)}") }
}

// Returns the exit code. Nothing says which argument was meant as the frames, so any may be.
pub fn report_wrong_command_line(error: cli.Error) -> u8 {
  if is_named_in(Env.args()) { error.exit_code() } else { cli.report(error) }
}

pub fn path_of(argument: Setting) -> Path { "{argument}" }

fn is_named_in(arguments: [Setting]) -> Bool {
  for at, argument in arguments {
    invariant every done in 0..at { was_not_found_at(path_of(arguments[done])) }

    if destination(path_of(argument)) is :frames_file { return true }
    if attached_value(argument) is some(value) and destination(path_of(value)) is :frames_file {
      return true
    }
  }

  false
}

// Returns the FILE of --out=FILE or -oFILE. std/cli gives no values from a line that it refuses.
fn attached_value(argument: Setting) -> Setting? {
  option = argument.after_prefix("--") else return argument.after_prefix("-o")
  [_, value] = option.split_settings("=") else return none
  value
}
