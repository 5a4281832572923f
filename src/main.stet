// The command line and the files. The other modules only compute.
import cli
import io
import system
import ./artwork { Artwork }
import ./display { ChangeLimit }
import ./encoder { Encoding }
import ./frame_file
import ./lettering
import ./picture { Picture }
import ./quality

// Fits artwork to a hold-and-change display.
type Command =
  | encode(art: cli.File, Encode)    // turn a PPM picture into display bytes and a preview
  | decode(bytes: cli.File, Decode)  // draw what the display shows for some display bytes

data Encode {
  out: cli.File,             // where to write the display bytes
  preview: cli.File,         // where to write what the display will show, as a PPM
  lettering: cli.File?,      // a PGM or PPM in which any pixel that isn't black marks lettering
  changes: ChangeLimit = 3,  // how many palette entries can change between rows
  dither: Bool,              // smooth the bands in gradients with a fine pattern
}

data Decode {
  preview: cli.File,  // where to write the picture, as a PPM
}

Command is cli.Cli

Encode is cli.Cli {
  out as "-o --out FILE",
  preview as "-p --preview FILE",
  lettering as "-l --lettering MASK",
  changes as "-c --changes N"
}

Decode is cli.Cli { preview as "-p --preview FILE" }

table Problem  | exit_code: u8 {
  refused      | 1
  bad_input    | 2
  write_failed | 3
}

data Failure { problem: Problem, message: Text }

fn bad_input(message: Str) -> Failure { Failure { problem: :bad_input, message } }

fn read_file(path: Path) -> List<u8> {
  io.read(path) catch e { fail bad_input(e.unquoted()) }
}

fn save_file(path: Path, bytes: [u8]) {
  io.save(path, bytes) catch e {
    fail Failure { problem: :write_failed, message: e.unquoted() }
  }
}

fn check_distinct(output: Path, other: Path) {
  is_same = io.is_same_file(output, other) catch e { fail bad_input(e.unquoted()) }
  if is_same { fail bad_input("{output} would overwrite {other}") }
}

fn read_picture(path: Path) -> Picture {
  picture.parse(read_file(path)) catch picture.Damage(damage) {
    fail bad_input("{path}: {damage.message}")
  }
}

// Two files can't be replaced at once. So the preview is emptied first, and a run that stops
// partway never leaves an old preview beside new bytes.
fn save_encoding(encoding: Encoding, out: Path, preview: Path) {
  check_distinct(preview, out)
  save_file(preview, [])
  check_distinct(preview, out)  // Two names for a new file can't be told apart until it exists.
  save_file(out, encoding.bytes)
  save_file(preview, encoding.preview.to_ppm())
}

fn read_marks(source: Picture, mask: Path?) -> Artwork {
  path = mask else return artwork.unmarked(source)
  artwork.marked(source, read_picture(path)) else fail bad_input(
    "{path}: it has to be {source.width} x {source.rows.size}, as the artwork is"
  )
}

fn encode(art: Path, options: Encode) {
  // Nothing is written for a picture that's refused.
  claim before io.save(_, _, _) { encoder.encode returned _ }
  claim never uses files except [files.read, io.save]

  (mask, out, preview) = (options.lettering?.path(), options.out.path(), options.preview.path())
  for output in [out, preview] {
    check_distinct(output, art)
    if mask is some(path) { check_distinct(output, path) }
  }

  source = read_picture(art)
  encoding = encoder.encode(
    read_marks(source, mask),
    options.changes,
    options.dither,
  ) catch lettering.Refusal(refusal) {
    fail Failure { problem: :refused, message: "{art} is refused: {refusal}" }
  }

  save_encoding(encoding, out, preview)
  Console.print("{encoding.bytes.size} bytes, {quality.measure(source, encoding.preview)}")
}

fn decode(path: Path, preview: Path) {
  check_distinct(preview, path)
  frame = frame_file.unpack(read_file(path)) catch frame_file.Damage(damage) {
    fail bad_input("{path}: {damage.message}")
  }

  save_file(preview, picture.of_frame(frame).to_ppm())
}

fn main() -> u8 {
  command = cli.read<Command>("hac") catch e { return cli.report(e) }
  {
    match command {
      :encode(art, options) => encode(art.path(), options)
      :decode(bytes, options) => decode(bytes.path(), options.preview.path())
    }
  } catch failure {
    return io.report(failure.problem.exit_code, "hac: {system.unquoted_line(failure.message)}")
  }

  0
}
