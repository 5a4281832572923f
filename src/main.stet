// The command line and the files. The other modules only compute.
must not panic

import cli
import file_details
import io
import system
import unix { FileInfo }
import ./animation { FrameCount }
import ./artwork { Artwork, has_colors_of, has_marks_of, has_no_marks }
import ./dimming { Brightness }
import ./display { ChangeLimit }
import ./encoder { Encoding }
import ./frame_file
import ./lettering
import ./picture { Picture }
import ./quality

// Fits artwork to a hold-and-change display.
type Command =
  | encode(art: cli.File, Encode)    // turn a PPM picture into display bytes and a preview
  | decode(bytes: cli.File, Decode)  // draw what the display shows for some display bytes

data Encode {
  out: cli.File,  // where to write the display bytes
  preview: cli.File,  // where to write what the display will show, as a PPM
  lettering: cli.File?,  // a PGM or PPM in which any pixel that isn't black marks lettering
  changes: ChangeLimit = 3,  // how many palette entries can change between rows
  frames: FrameCount = 1,  // how many frames the artwork and its mask hold, stacked from the top
  brightness: Brightness = 100,  // dim the artwork to this percentage, but not its lettering
  dither: Bool,  // smooth the bands in gradients with a fine pattern
}

data Decode {
  preview: cli.File,  // where to write the picture, as a PPM
}

Command is cli.Cli

Encode is cli.Cli {
  out as "-o --out FILE",
  preview as "-p --preview FILE",
  lettering as "-l --lettering MASK",
  changes as "-c --changes N",
  frames as "--frames F",
  brightness as "--brightness P"
}

Decode is cli.Cli { preview as "-p --preview FILE" }

const standard_output: Path = "/dev/stdout"

table Problem  | exit_code: u8 {
  refused      | 1
  bad_input    | 2
  write_failed | 3
}

data Failure { problem: Problem, message: Text }

// Only the two commands touch files, and each is given what the command line says.
claim never uses files except [encode, decode]

// An output may be a standard stream, so nothing but `encode`'s report, the help and the messages
// of a failed run are printed.
claim never uses Stdout except [encode, cli.read, cli.report]
claim never uses Stderr except [cli.report, io.report]
claim never uses Log except [cli.report, io.report]

claim before encode(art, options) {
  last cli.read<Command>(_, _, _, _, _) returned :encode(file, given)
    and art == file.path()
    and options == given
}

claim before decode(path, preview) {
  last cli.read<Command>(_, _, _, _, _) returned :decode(file, given)
    and path == file.path()
    and preview == given.preview.path()
}

fn bad_input(message: Str) -> Failure { Failure { problem: :bad_input, message } }
fn write_failed(message: Str) -> Failure { Failure { problem: :write_failed, message } }

fn read_file(path: Path) -> List<u8> {
  io.read(path) catch e { fail bad_input(e.unquoted()) }
}

fn save_file(path: Path, bytes: [u8]) {
  io.save(path, bytes) catch e { fail write_failed(e.unquoted()) }
}

// Names --out as it was typed, which its Path may not.
fn bad_out(out: cli.File, error: io.Error) -> Failure {
  write_failed("{out.text()}: {error.reason}")
}

// Fails if `path` names a folder, ends in a slash, or lies in a folder that doesn't exist.
fn check_place_for_file(path: Path) {
  if io.stat(path) is some(found) {
    if found.kind is :folder { fail io.error(path, :is_folder) }
    return
  }

  // The file is new. If `path` is a link, a save makes it where that leads.
  target = file_details.resolve_link(path)
  if target.display().ends_with("/") { fail io.error(path, :invalid) }

  // The limits in package.stet don't list the folder, so `io.stat` of it would be denied.
  if FileInfo.open_parent(target, :read) is :failed(reason) { fail io.error(path, reason) }
}

fn check_distinct(output: Path, other: Path) {
  is_same = io.is_same_file(output, other) catch e { fail bad_input(e.unquoted()) }
  if is_same { fail bad_input("{output} would overwrite {other}") }
}

fn check_spares_inputs(output: Path, art: Path, mask: Path?) {
  check_distinct(output, art)
  if mask is some(path) { check_distinct(output, path) }
}

fn error_looking_at(path: Path) -> io.Error? {
  _ = io.stat(path) catch e { return e }
  none
}

// If the system can't say, it's safer to do without the report than to spoil an output.
fn may_be_standard_output(output: Path) -> Bool {
  io.is_same_file(output, standard_output) catch _ { true }
}

fn read_picture(path: Path) -> Picture {
  picture.parse(read_file(path)) catch picture.Damage(damage) {
    fail bad_input("{path}: {damage.message}")
  }
}

// Two files can't be replaced at once. So the preview is emptied first, and a run that stops
// partway never leaves an old preview beside new bytes. A mistyped --out is caught before that.
fn save_encoding(encoding: Encoding, options: Encode) {
  (out, preview) = (options.out.path(), options.preview.path())
  check_distinct(preview, out)
  check_place_for_file(out) catch e { fail bad_out(options.out, e) }
  save_file(preview, [])
  check_distinct(preview, out)  // Two names for a new file can't be told apart until it exists.
  save_file(out, encoding.bytes)
  save_file(preview, encoding.preview.to_ppm())
}

fn read_marks(source: Picture, mask: Path?) -> Artwork {
  path = mask else return artwork.unmarked(source)
  artwork.marked(source, read_picture(path)) else fail bad_input(
    "{path}: it has to be {source.width} x {source.rows.size}, as the artwork is"
  )
}

fn encode(art: Path, options: Encode) {
  spec out_path = options.out.path()
  spec preview_path = options.preview.path()
  spec mask_path = options.lettering?.path()

  // What's encoded is the artwork's file, with the mask's marks and the options that were given.
  claim encoder.encode.calls.size <= 1
  claim before encoder.encode(marked, change_limit, dithers, brightness) {
    is_as_supplied(marked, art, mask_path)
      and marked.frame_count == options.frames
      and change_limit == options.changes
      and dithers == options.dither
      and brightness == options.brightness
  }

  // Nothing is written for a picture that's refused.
  claim before io.save(_, _, _) { encoder.encode returned _ }
  claim never uses files except [files.read, io.save]

  // Nor is anything written until a place has been found for the bytes.
  claim before io.save(_, _, _) { check_place_for_file(out_path) returned _ }

  // The preview is emptied, then the bytes are saved, and then their preview is. Each of those
  // comes only once the one before has succeeded, and is durable.
  claim before io.save(path, bytes, durable) {
    durable and io.save never failed and any encoder.encode returned encoding {
      match io.save.calls.size {
        0 => path == preview_path and bytes.is_empty()
        1 => path == out_path and bytes == encoding.bytes
        2 => path == preview_path and bytes == encoding.preview.to_ppm()
        else => false
      }
    }
  }

  claim if succeeds { io.save.calls.size == 3 and io.save never failed }

  // No input is overwritten, and nor is one output by the other.
  claim before io.save(path, _, _) { are_distinct(path, art) }
  claim before io.save(path, _, _) {
    if mask_path is some(mask) { are_distinct(path, mask) }
  }

  claim before io.save(_, _, _) { are_distinct(preview_path, out_path) }
  claim before io.save(_, _, _) {
    io.save.calls.size != 1 or after io.save returned _ { are_distinct(preview_path, out_path) }
  }

  // Nothing is printed into an output.
  claim never uses Stdout except [Console.print]
  claim before Console.print(_) {
    are_distinct(out_path, standard_output) and are_distinct(preview_path, standard_output)
  }

  (mask, out, preview) = (options.lettering?.path(), options.out.path(), options.preview.path())

  // An --out that can't be looked at, such as a link to a folder above it, can't be compared with
  // the inputs. Like any other mistake in it, that's reported only if they're sound.
  out_error = error_looking_at(out)
  if out_error is none { check_spares_inputs(out, art, mask) }
  check_spares_inputs(preview, art, mask)

  source = read_picture(art)
  marked = artwork.in_frames(read_marks(source, mask), options.frames) else fail bad_input(
    "{art}: its height of {source.rows.size} can't be split into {options.frames} equal frames"
  )

  encoding = encoder.encode(
    marked, options.changes, options.dither, options.brightness,
  ) catch lettering.Refusal(refusal) {
    fail Failure { problem: :refused, message: "{art} is refused: {refusal}" }
  }

  if out_error is some(error) { fail bad_out(options.out, error) }
  save_encoding(encoding, options)
  if may_be_standard_output(out) or may_be_standard_output(preview) { return }
  dimmed = dimming.apply(marked, options.brightness)
  Console.print("{encoding.bytes.size} bytes, {quality.measure(dimmed, encoding.preview)}")
}

fn decode(path: Path, preview: Path) {
  // All that's written is what the display shows for the file, and never over that file.
  claim before io.save(to, ppm, _) {
    to == preview and are_distinct(preview, path) and any io.read(from, _) returned bytes {
      from == path and any frame_file.unpack(_) returned screen {
        frame_file.holds_animation(bytes, screen) and ppm == picture.of_animation(screen).to_ppm()
      }
    }
  }

  claim never uses files except [files.read, io.save]
  claim if succeeds { io.save returned _ }

  check_distinct(preview, path)
  screen = frame_file.unpack(read_file(path)) catch frame_file.Damage(damage) {
    fail bad_input("{path}: {damage.message}")
  }

  save_file(preview, picture.of_animation(screen).to_ppm())
}

// `reject_repeats` lets a flag through, and the help would say that a List of them can be repeated.
// So this counts the words. `cli.read` takes neither `--` nor a flag as an option's value.
fn is_repeated(flag: Str) -> Bool {
  words = Env.args()
  options_end = words.find_where(word => word == "--") else words.size
  words[..options_end].count(word => word == flag) > 1
}

fn main() -> u8 {
  command = cli.read<Command>("hac", reject_repeats: true) catch e { return cli.report(e) }
  if is_repeated("--dither") {
    return cli.report(cli.invalid("hac", "--dither was given twice"))
  }

  {
    match command {
      :encode(art, options) => encode(art.path(), options)
      :decode(bytes, options) => decode(bytes.path(), options.preview.path())
    }
  } catch failure {
    return io.report(failure.problem.exit_code, "hac: {system.unquoted_line(failure.message)}")
  }

  0
}

// The rest of this file says what the commands have found out, for the claims.

spec fn are_distinct(output: Path, other: Path) -> Bool {
  io.is_same_file(output, other) returned false
}

spec fn was_read_from(path: Path, parsed: Picture) -> Bool {
  any io.read(from, _) returned bytes { from == path and picture.holds_picture(bytes, parsed) }
}

spec fn is_as_supplied(marked: Artwork, art: Path, mask: Path?) -> Bool {
  (any read_picture(_) returned source {
    was_read_from(art, source) and has_colors_of(marked, source)
  })
    and if mask is some(path) {
      any read_picture(_) returned marks {
        was_read_from(path, marks) and has_marks_of(marked, marks)
      }
    } else {
      has_no_marks(marked)
    }
}
