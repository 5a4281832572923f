// The command line and the files. The other modules only compute.
import cli
import io
import system
import ./frame_file
import ./picture

// Fits artwork to a hold-and-change display.
type Command =
  | decode(display: cli.File, Decode)  // draw what the display shows for some display bytes

data Decode {
  preview: cli.File,  // where to write the picture, as a PPM
}

Command is cli.Cli
Decode is cli.Cli { preview as "-p --preview FILE" }

table Problem  | exit_code: u8 {
  bad_input    | 2
  write_failed | 3
}

data Failure { problem: Problem, message: Text }

fn bad_input(message: Str) -> Failure { Failure { problem: :bad_input, message } }

fn read_file(path: Path) -> List<u8> {
  io.read(path) catch e { fail bad_input(e.unquoted()) }
}

fn save_file(path: Path, bytes: [u8]) {
  io.save(path, bytes) catch e {
    fail Failure { problem: :write_failed, message: e.unquoted() }
  }
}

fn check_distinct(output: Path, other: Path) {
  is_same = io.is_same_file(output, other) catch e { fail bad_input(e.unquoted()) }
  if is_same { fail bad_input("{output} would overwrite {other}") }
}

fn decode(display: Path, preview: Path) {
  check_distinct(preview, display)
  frame = frame_file.unpack(read_file(display)) catch frame_file.Damage(damage) {
    fail bad_input("{display}: {damage.message}")
  }

  save_file(preview, picture.of_frame(frame).to_ppm())
}

fn main() -> u8 {
  command = cli.read<Command>("hac") catch e { return cli.report(e) }
  {
    match command {
      :decode(display, options) => decode(display.path(), options.preview.path())
    }
  } catch failure {
    return io.report(failure.problem.exit_code, "hac: {system.unquoted_line(failure.message)}")
  }

  0
}
