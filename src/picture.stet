// Pictures in full color, and the binary Netpbm files that hold them: PPM for color and PGM for
// gray, at one byte a sample.
must not panic

part proofs/picture

import ./animation { Animation, patched }
import ./color { Rgb, to_rgb }
import ./display { Frame, Side, color_at, palette_after }

const whitespace = ascii_set_where(byte => byte == ' ' or 9 <= byte <= 13)
const line_ends = ascii_set("\r\n")
const digits = ascii_set("0123456789")

pub data Picture { width: Side, rows: List<List<Rgb>> }
  where 1 <= rows.size <= 65535 and rows.all(row => row.size == width)

pub table Damage | message: Str {
  wrong_magic    | "it isn't a binary PPM (P6) or PGM (P5) picture"
  bad_header     | "its header is damaged"
  bad_size       | "its width and height have to be from 1 to 65535"
  bad_depth      | "its samples have to run from 0 to 255"
  cut_short      | "it's cut short"
  trailing_bytes | "it has more bytes after the last row"
}

// Returns what the display shows for a frame.
pub fn of_frame(frame: Frame) -> Picture {
  claim result.width == frame.width and result.rows.size == frame.rows.size
  claim every y, row in frame.show() {
    every x, color in row { result.rows[y][x] == to_rgb(color) }
  }

  Picture { width: frame.width, rows: frame.show().map(row => row.map(color => to_rgb(color))) }
}

// Returns what the display shows for each frame, stacked from the top.
pub fn of_animation(screen: Animation) -> Picture {
  claim is_preview_of(result, screen)

  var rows = of_frame(screen.first).rows
  proof picture_shows_frame(screen, 0, screen.first, rows)
  for n, patches in screen.later {
    invariant are_frames_shown(rows, screen, n + 1)

    frame = patched(screen.first, patches)
    shown = of_frame(frame).rows
    proof picture_shows_frame(screen, n + 1, frame, shown)
    rows.append(shown)
  }

  Picture { width: screen.first.width, rows }
}

pub fn Picture.to_ppm(self) -> List<u8> {
  claim result
    == "P6\n{@width} {@rows.size}\n255\n".bytes
      + @rows.flat_map(row => row.flat_map(pixel => [pixel[0], pixel[1], pixel[2]]))

  var bytes = copy "P6\n{@width} {@rows.size}\n255\n".bytes
  for row in @rows {
    for pixel in row { bytes.extend(pixel) }
  }

  bytes
}

pub fn parse(bytes: [u8]) -> Picture fails Damage {
  claim terminates
  claim succeeds == is_well_formed(bytes)
  claim if succeeds { holds_picture(bytes, result) }

  is_gray = bytes.starts_with("P5")
  if not is_gray and not bytes.starts_with("P6") { fail :wrong_magic }

  var at: Size = 2
  width = Side.of(read_number(bytes, edit at)) else fail :bad_size
  height = Side.of(read_number(bytes, edit at)) else fail :bad_size
  if read_number(bytes, edit at) != 255 { fail :bad_depth }

  // Just one byte ends the header, since a sample may look like whitespace too.
  if at == bytes.size { fail :cut_short }
  if not whitespace.has(bytes[at]) { fail :bad_header }

  samples = bytes[at + 1..]
  stride = if is_gray { Int(width) } else { 3 * Int(width) }
  if samples.size < height * stride { fail :cut_short }
  if samples.size > height * stride { fail :trailing_bytes }

  var rows = List<List<Rgb>>()
  for y in 0..height { rows.push(parse_row(samples[y * stride..], width, is_gray)) }
  Picture { width, rows }
}

fn parse_row(samples: [u8], width: Side, is_gray: Bool) -> List<Rgb> {
  require samples.size >= if is_gray { Int(width) } else { 3 * Int(width) }
  claim result.size == width
  claim every x, rgb in result {
    every channel in 0..3 {
      rgb[channel] == samples[if is_gray { x } else { 3 * x + channel }]
    }
  }

  if is_gray { return List.filled_by(width, x => [samples[x]; 3]) }
  List.filled_by(width, x => [samples[3 * x], samples[3 * x + 1], samples[3 * x + 2]])
}

// Reads a number of the header, and the whitespace and comments before it.
fn read_number(bytes: [u8], edit at: Size) -> Int fails Damage {
  require at <= bytes.size
  claim at <= bytes.size
  claim succeeds == (number_after(bytes, old at) is not none)
  claim if succeeds {
    result == number_after(bytes, old at) and at == number_end(bytes, old at)
  }

  var start = bytes.skip(at, whitespace)
  prove every i in at..start + 1 { blanks_end(bytes, i, false) == blanks_end(bytes, at, false) }
  while bytes.get(start) == '#' {
    invariant at <= start <= bytes.size
      and blanks_end(bytes, start, false) == blanks_end(bytes, at, false)
    invariant start == bytes.size or not is_blank(bytes[start])

    spec hash = start
    spec line_end = start + bytes[start..].find_in_or_end(line_ends)
    prove every i in hash + 1..line_end + 1 {
      blanks_end(bytes, i, true) == blanks_end(bytes, at, false)
    }

    comment_size = bytes[start..].find_in(line_ends) else fail :cut_short
    start = bytes.skip(start + comment_size, whitespace)
    prove every i in line_end..start + 1 {
      blanks_end(bytes, i, false) == blanks_end(bytes, at, false)
    }
  }

  if start == bytes.size { fail :cut_short }
  if start == at { fail :bad_header }
  at = bytes.skip(start, digits)
  prove every i in start..at + 1 { digits_end(bytes, i) == digits_end(bytes, start) }
  bytes[start..at].parse_digits(10) else fail :bad_header
}

// Whether the picture has what the display shows for each frame, stacked from the top.
pub spec fn is_preview_of(preview: Picture, screen: Animation) -> Bool {
  preview.width == screen.first.width
    and are_frames_shown(preview.rows, screen, screen.frame_count())
}

spec fn are_frames_shown(rows: [List<Rgb>], screen: Animation, count: Int) -> Bool {
  height = screen.first.rows.size
  rows.size == count * height and every frame in 0..count {
    every y in 0..height { is_row_of(rows[frame * height + y], screen, frame, y) }
  }
}

pub spec fn is_row_of(row: [Rgb], screen: Animation, frame: Int, y: Int) -> Bool {
  row.size == screen.first.width
    and every x, rgb in row { rgb == to_rgb(screen.color(frame, y, x)) }
}

// The rest of this file restates the format a byte at a time, for the claims.

spec fn is_blank(byte: u8) -> Bool { byte is ' ' | '\t' | '\n' | 0x0b | 0x0c | '\r' }

// Where the whitespace and comments at `at` end. A comment runs from a # to the end of its line.
spec fn blanks_end(bytes: [u8], at: Int, is_in_comment: Bool) -> Int {
  decreases bytes.size - at
  claim result >= at and (at > bytes.size or result <= bytes.size)

  byte = bytes.get(at) else return at
  if is_in_comment { return blanks_end(bytes, at + 1, byte is not '\r' | '\n') }
  if byte == '#' or is_blank(byte) { blanks_end(bytes, at + 1, byte == '#') } else { at }
}

spec fn digits_end(bytes: [u8], at: Int) -> Int {
  decreases bytes.size - at
  claim result >= at and (at > bytes.size or result <= bytes.size)

  if bytes.get(at) is some('0'..='9') { digits_end(bytes, at + 1) } else { at }
}

spec fn number_end(bytes: [u8], at: Int) -> Int { digits_end(bytes, blanks_end(bytes, at, false)) }

// The header's next number, which needs at least one blank before it.
spec fn number_after(bytes: [u8], at: Int) -> Int? {
  start = blanks_end(bytes, at, false)
  if at < 0 or start == at or start > bytes.size { return none }
  bytes[start..number_end(bytes, at)].parse_digits(10)
}

spec fn width_end(bytes: [u8]) -> Int { number_end(bytes, 2) }
spec fn height_end(bytes: [u8]) -> Int { number_end(bytes, width_end(bytes)) }
spec fn samples_start(bytes: [u8]) -> Int { number_end(bytes, height_end(bytes)) + 1 }

spec fn stride_of(bytes: [u8], width: Int) -> Int {
  if bytes.starts_with("P5") { width } else { 3 * width }
}

pub spec fn is_well_formed(bytes: [u8]) -> Bool {
  width = number_after(bytes, 2) else return false
  height = number_after(bytes, width_end(bytes)) else return false
  (bytes.starts_with("P5") or bytes.starts_with("P6"))
    and 1 <= width <= 65535
    and 1 <= height <= 65535
    and number_after(bytes, height_end(bytes)) == 255
    and bytes.get(samples_start(bytes) - 1) is some(byte)
    and is_blank(byte)
    and bytes.size == samples_start(bytes) + height * stride_of(bytes, width)
}

spec fn holds_pixel(bytes: [u8], row_start: Int, x: Int, rgb: Rgb) -> Bool {
  every channel in 0..3 {
    bytes.get(row_start + if bytes.starts_with("P5") { x } else { 3 * x + channel }) == rgb[channel]
  }
}

// Whether the picture has the file's size, and the file's samples in every pixel.
pub spec fn holds_picture(bytes: [u8], picture: Picture) -> Bool {
  number_after(bytes, 2) == Int(picture.width)
    and number_after(bytes, width_end(bytes)) == picture.rows.size
    and every y, row in picture.rows {
      every x, rgb in row {
        holds_pixel(bytes, samples_start(bytes) + y * stride_of(bytes, picture.width), x, rgb)
      }
    }
}
