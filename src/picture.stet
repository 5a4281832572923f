// Pictures in full color, and the binary Netpbm files that hold them: PPM for color and PGM for
// gray, at one byte a sample.
must not panic

import ./color { Rgb, to_rgb }
import ./display { Frame, Side }

const whitespace = ascii_set_where(byte => byte == ' ' or 9 <= byte <= 13)
const line_ends = ascii_set("\r\n")
const digits = ascii_set("0123456789")

pub data Picture { width: Side, rows: List<List<Rgb>> }
  where 1 <= rows.size <= 65535 and rows.all(row => row.size == width)

pub table Damage | message: Str {
  wrong_magic    | "it isn't a binary PPM (P6) or PGM (P5) picture"
  bad_header     | "its header is damaged"
  bad_size       | "its width and height have to be from 1 to 65535"
  bad_depth      | "its samples have to run from 0 to 255"
  cut_short      | "it's cut short"
  trailing_bytes | "it has more bytes after the last row"
}

// Returns what the display shows for a frame.
pub fn of_frame(frame: Frame) -> Picture {
  claim result.width == frame.width and result.rows.size == frame.rows.size
  claim every y, row in frame.show() {
    every x, color in row { result.rows[y][x] == to_rgb(color) }
  }

  Picture { width: frame.width, rows: frame.show().map(row => row.map(color => to_rgb(color))) }
}

pub fn Picture.to_ppm(self) -> List<u8> {
  claim result
    == "P6\n{@width} {@rows.size}\n255\n".bytes
      + @rows.flat_map(row => row.flat_map(pixel => [pixel[0], pixel[1], pixel[2]]))

  var bytes = copy "P6\n{@width} {@rows.size}\n255\n".bytes
  for row in @rows {
    for pixel in row { bytes.extend(pixel) }
  }

  bytes
}

pub fn parse(bytes: [u8]) -> Picture fails Damage {
  is_gray = bytes.starts_with("P5")
  if not is_gray and not bytes.starts_with("P6") { fail :wrong_magic }

  var at: Size = 2
  width = Side.of(read_number(bytes, edit at)) else fail :bad_size
  height = Side.of(read_number(bytes, edit at)) else fail :bad_size
  if read_number(bytes, edit at) != 255 { fail :bad_depth }

  // Just one byte ends the header, since a sample may look like whitespace too.
  if at == bytes.size { fail :cut_short }
  if not whitespace.has(bytes[at]) { fail :bad_header }

  samples = bytes[at + 1..]
  stride = if is_gray { Int(width) } else { 3 * Int(width) }
  if samples.size < height * stride { fail :cut_short }
  if samples.size > height * stride { fail :trailing_bytes }

  var rows = List<List<Rgb>>()
  for y in 0..height { rows.push(parse_row(samples[y * stride..], width, is_gray)) }
  Picture { width, rows }
}

fn parse_row(samples: [u8], width: Side, is_gray: Bool) -> List<Rgb> {
  require samples.size >= if is_gray { Int(width) } else { 3 * Int(width) }
  claim result.size == width

  if is_gray { return List.filled_by(width, x => [samples[x]; 3]) }
  List.filled_by(width, x => [samples[3 * x], samples[3 * x + 1], samples[3 * x + 2]])
}

// Reads a number of the header, and the whitespace and comments before it.
fn read_number(bytes: [u8], edit at: Size) -> Int fails Damage {
  require at <= bytes.size
  claim at <= bytes.size

  var start = bytes.skip(at, whitespace)
  while bytes.get(start) == '#' {
    comment_size = bytes[start..].find_in(line_ends) else fail :cut_short
    start = bytes.skip(start + comment_size, whitespace)
  }

  if start == bytes.size { fail :cut_short }
  if start == at { fail :bad_header }
  at = bytes.skip(start, digits)
  bytes[start..at].parse_digits(10) else fail :bad_header
}
