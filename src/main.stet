// The command line and the files. The other modules only compute.
must not panic

import cli
import file_details
import io
import system
import unix { FileInfo }
import ./animation { FrameCount }
import ./artwork { Artwork, has_colors_of, has_marks_of, has_no_marks }
import ./dimming { Brightness }
import ./display { ChangeLimit }
import ./encoder { Encoding }
import ./frame_file
import ./lettering
import ./picture { Picture }
import ./quality

// Fits artwork to a hold-and-change display.
type Command =
  | encode(art: cli.File, Encode)    // turn a PPM picture into display bytes and a preview
  | decode(bytes: cli.File, Decode)  // draw what the display shows for some display bytes

data Encode {
  out: cli.File,  // where to write the display bytes
  preview: cli.File,  // where to write what the display will show, as a PPM
  lettering: cli.File?,  // a PGM or PPM in which any pixel that isn't black marks lettering
  changes: ChangeLimit = 3,  // how many palette entries can change between rows
  frames: FrameCount = 1,  // how many frames the artwork and its mask hold, stacked from the top
  brightness: Brightness = 100,  // dim the artwork to this percentage, but not its lettering
  dither: Bool,  // smooth the bands in gradients with a fine pattern
}

data Decode {
  preview: cli.File,  // where to write the picture, as a PPM
}

Command is cli.Cli

Encode is cli.Cli {
  out as "-o --out FILE",
  preview as "-p --preview FILE",
  lettering as "-l --lettering MASK",
  changes as "-c --changes N",
  frames as "--frames F",
  brightness as "--brightness P"
}

Decode is cli.Cli { preview as "-p --preview FILE" }

// The files that `encode` reads and writes.
data Paths {
  art: Path,
  mask: Path?,
  out: Path,
  preview: Path,
  out_as_typed: Text,  // for messages, since a Path may be shown another way
}

fn Paths.of(art: cli.File, options: Encode) -> Paths {
  Paths {
    art: art.path(),
    mask: options.lettering?.path(),
    out: options.out.path(),
    preview: options.preview.path(),
    out_as_typed: options.out.text(),
  }
}

const standard_output: Path = "/dev/stdout"

table Problem  | exit_code: u8 {
  refused      | 1
  bad_input    | 2
  write_failed | 3
}

data Failure { problem: Problem, message: Text }

// Only the two commands touch files, and each is given what the command line says.
claim never uses files except [encode, decode]

// An output may be a standard stream, so nothing but `encode`'s report, the help and the messages
// of a failed run are printed.
claim never uses Stdout except [encode, cli.read, cli.report]
claim never uses Stderr except [cli.report, io.report]
claim never uses Log except [cli.report, io.report]

claim before encode(paths, options) {
  last cli.read<Command>(_, _, _, _, _) returned :encode(file, given)
    and paths.art == file.path()
    and paths.mask == given.lettering?.path()
    and paths.out == given.out.path()
    and paths.preview == given.preview.path()
    and options == given
}

claim before decode(path, preview) {
  last cli.read<Command>(_, _, _, _, _) returned :decode(file, given)
    and path == file.path()
    and preview == given.preview.path()
}

fn bad_input(message: Str) -> Failure { Failure { problem: :bad_input, message } }
fn write_failed(message: Str) -> Failure { Failure { problem: :write_failed, message } }

fn read_file(path: Path) -> List<u8> {
  io.read(path) catch e { fail bad_input(e.unquoted()) }
}

fn save_file(path: Path, bytes: [u8]) {
  io.save(path, bytes) catch e { fail write_failed(e.unquoted()) }
}

fn read_picture(path: Path) -> Picture {
  picture.parse(read_file(path)) catch picture.Damage(damage) {
    fail bad_input("{path}: {damage.message}")
  }
}

fn check_distinct(output: Path, other: Path) {
  is_same = io.is_same_file(output, other) catch e { fail bad_input(e.unquoted()) }
  if is_same { fail bad_input("{output} would overwrite {other}") }
}

fn check_spares_inputs(output: Path, paths: Paths) {
  check_distinct(output, paths.art)
  if paths.mask is some(mask) { check_distinct(output, mask) }
}

// An --out that can't be looked at, such as a loop of links, can't be compared with anything. It's
// left for `check_out` to report.
fn check_outputs_spare_inputs(paths: Paths) {
  if can_look_at(paths.out) { check_spares_inputs(paths.out, paths) }
  check_spares_inputs(paths.preview, paths)
}

fn can_look_at(path: Path) -> Bool {
  _ = io.stat(path) catch _ { return false }
  true
}

fn read_marks(source: Picture, mask: Path?) -> Artwork {
  path = mask else return artwork.unmarked(source)
  artwork.marked(source, read_picture(path)) else fail bad_input(
    "{path}: it has to be {source.width} x {source.rows.size}, as the artwork is"
  )
}

fn read_artwork(paths: Paths, frame_count: FrameCount) -> Artwork {
  source = read_picture(paths.art)
  artwork.in_frames(read_marks(source, paths.mask), frame_count) else fail bad_input(
    "{paths.art}: its height of {source.rows.size} can't be split into {frame_count} equal frames"
  )
}

fn encode_or_refuse(take art: Artwork, path: Path, options: Encode) -> Encoding {
  encoder.encode(
    art, options.changes, options.dither, options.brightness,
  ) catch lettering.Refusal(refusal) {
    fail Failure { problem: :refused, message: "{path} is refused: {refusal}" }
  }
}

// Checks that --out can be looked at, that it's none of the other files, and that a file can go
// there. This comes just before the saves, and relies on nothing that was seen before the encoding.
fn check_out(paths: Paths) {
  {
    found = io.stat(paths.out)
    check_spares_inputs(paths.out, paths)
    check_distinct(paths.preview, paths.out)
    if found is none { check_place_for_new_file(paths.out) }
    if found?.kind == :folder { fail io.error(paths.out, :is_folder) }
  } catch io.Error(error) {
    fail write_failed("{paths.out_as_typed}: {error.reason}")
  }
}

// Fails if `path` ends in a slash, or lies in a folder that doesn't exist.
fn check_place_for_new_file(path: Path) {
  // If `path` is a link, a save makes the file where that leads.
  target = file_details.resolve_link(path)
  if target.display().ends_with("/") { fail io.error(path, :invalid) }

  // The limits in package.stet don't list the folder, so `io.stat` of it would be denied.
  if FileInfo.open_parent(target, :read) is :failed(reason) { fail io.error(path, reason) }
}

// Two files can't be replaced at once. So the preview is emptied first, and a run that stops
// partway never leaves an old preview beside new bytes.
fn save_encoding(encoding: Encoding, paths: Paths) {
  save_file(paths.preview, [])

  // Two names for a new file can't be told apart until it exists.
  check_distinct(paths.preview, paths.out)
  save_file(paths.out, encoding.bytes)
  save_file(paths.preview, encoding.preview.to_ppm())
}

// If the system can't say, it's safer to do without the report than to spoil an output.
fn may_be_standard_output(output: Path) -> Bool {
  io.is_same_file(output, standard_output) catch _ { true }
}

fn print_report(encoding: Encoding, paths: Paths) {
  if may_be_standard_output(paths.out) or may_be_standard_output(paths.preview) { return }
  measured = quality.measure(encoding.dimmed, encoding.preview)
  Console.print("{encoding.bytes.size} bytes, {measured}")
}

fn encode(paths: Paths, options: Encode) {
  // What's encoded is the artwork's file, with the mask's marks and the options that were given.
  claim encoder.encode.calls.size <= 1
  claim before encoder.encode(marked, change_limit, dithers, brightness) {
    is_as_supplied(marked, paths.art, paths.mask)
      and marked.frame_count == options.frames
      and change_limit == options.changes
      and dithers == options.dither
      and brightness == options.brightness
  }

  // Nothing is written for a picture that's refused.
  claim before io.save(_, _, _) { encoder.encode returned _ }
  claim never uses files except [files.read, io.save]

  // Nor is anything written until a place has been found for the bytes.
  claim before io.save(_, _, _) { check_out(paths) returned _ }

  // The preview is emptied, then the bytes are saved, and then their preview is. Each of those
  // comes only once the one before has succeeded, and is durable.
  claim before io.save(path, bytes, durable) {
    durable and io.save never failed and any encoder.encode returned encoding {
      match io.save.calls.size {
        0 => path == paths.preview and bytes.is_empty()
        1 => path == paths.out and bytes == encoding.bytes
        2 => path == paths.preview and bytes == encoding.preview.to_ppm()
        else => false
      }
    }
  }

  claim if succeeds { io.save.calls.size == 3 and io.save never failed }

  // No input is overwritten, and nor is one output by the other.
  claim before io.save(path, _, _) { are_distinct(path, paths.art) }
  claim before io.save(path, _, _) {
    if paths.mask is some(mask) { are_distinct(path, mask) }
  }

  claim before io.save(_, _, _) { are_distinct(paths.preview, paths.out) }
  claim before io.save(_, _, _) {
    io.save.calls.size != 1 or after io.save returned _ { are_distinct(paths.preview, paths.out) }
  }

  // Nothing is printed into an output.
  claim never uses Stdout except [Console.print]
  claim before Console.print(_) {
    are_distinct(paths.out, standard_output) and are_distinct(paths.preview, standard_output)
  }

  // A step's failure outranks those of the steps below it, so a mistyped --out is only reported if
  // the inputs are sound.
  check_outputs_spare_inputs(paths)
  art = read_artwork(paths, options.frames)
  encoding = encode_or_refuse(art, paths.art, options)
  check_out(paths)
  save_encoding(encoding, paths)
  print_report(encoding, paths)
}

fn decode(path: Path, preview: Path) {
  // All that's written is what the display shows for the file, and never over that file.
  claim before io.save(to, ppm, _) {
    to == preview and are_distinct(preview, path) and any io.read(from, _) returned bytes {
      from == path and any frame_file.unpack(_) returned screen {
        frame_file.holds_animation(bytes, screen) and ppm == picture.of_animation(screen).to_ppm()
      }
    }
  }

  claim never uses files except [files.read, io.save]
  claim if succeeds { io.save returned _ }

  check_distinct(preview, path)
  screen = frame_file.unpack(read_file(path)) catch frame_file.Damage(damage) {
    fail bad_input("{path}: {damage.message}")
  }

  save_file(preview, picture.of_animation(screen).to_ppm())
}

// `reject_repeats` lets a flag through, and the help would say that a List of them can be repeated.
// So this counts the words. `cli.read` takes neither `--` nor a flag as an option's value.
fn is_repeated(flag: Str) -> Bool {
  words = Env.args()
  options_end = words.find_where(word => word == "--") else words.size
  words[..options_end].count(word => word == flag) > 1
}

fn main() -> u8 {
  command = cli.read<Command>("hac", reject_repeats: true) catch e { return cli.report(e) }
  if is_repeated("--dither") {
    return cli.report(cli.invalid("hac", "--dither was given twice"))
  }

  {
    match command {
      :encode(art, options) => encode(Paths.of(art, options), options)
      :decode(bytes, options) => decode(bytes.path(), options.preview.path())
    }
  } catch failure {
    return io.report(failure.problem.exit_code, "hac: {system.unquoted_line(failure.message)}")
  }

  0
}

// The rest of this file says what the commands have found out, for the claims.

spec fn are_distinct(output: Path, other: Path) -> Bool {
  io.is_same_file(output, other) returned false
}

spec fn was_read_from(path: Path, parsed: Picture) -> Bool {
  any io.read(from, _) returned bytes { from == path and picture.holds_picture(bytes, parsed) }
}

spec fn is_as_supplied(marked: Artwork, art: Path, mask: Path?) -> Bool {
  (any read_picture(_) returned source {
    was_read_from(art, source) and has_colors_of(marked, source)
  })
    and if mask is some(path) {
      any read_picture(_) returned marks {
        was_read_from(path, marks) and has_marks_of(marked, marks)
      }
    } else {
      has_no_marks(marked)
    }
}
