// The display bytes: a frame, as the hardware reads it. Numbers have their high byte first.
//
//   4 bytes    "HAC6"
//   2 bytes    the width, which isn't 0
//   2 bytes    the height, which isn't 0
//   1 byte     the number of palette writes before each row, from 0 to 16
//   16 words   the first palette, as 0x0RGB
//
// Then, for each row:
//
//   words      its palette writes, as 0xERGB, where E is the entry
//   the rest   its codes, highest bit first, padded with zeros to four codes in three bytes
must not panic

part proofs/frame_file

import ./color { Color }
import ./display { ChangeLimit, Code, Frame, Row, Side, Write, black_palette, palette_size }

const magic = "HAC6"
const palette_start = 9
const header_size = palette_start + 2 * palette_size

pub table Damage | message: Str {
  wrong_magic    | "it isn't a file of display bytes"
  bad_header     | "its header has an impossible size, change limit or color"
  cut_short      | "it's cut short"
  trailing_bytes | "it has more bytes after the last row"
}

pub fn pack(frame: Frame) -> List<u8> {
  claim is_well_formed(result) and holds_frame(result, frame)

  var bytes = pack_header(frame)
  spec header = bytes
  spec stride = stride_of(frame.width, frame.change_limit)
  for y, row in frame.rows {
    invariant bytes.size == 41 + y * stride and header.is_prefix_of(bytes)
    invariant every above in 0..y {
      41 + above * stride + stride <= bytes.size
        and holds_row(bytes, 41 + above * stride, frame.rows[above])
    }

    pack_row(edit bytes, row)
  }

  bytes
}

fn pack_header(frame: Frame) -> List<u8> {
  claim result.size == 41 and result.starts_with("HAC6")
  claim word_at(result, 4) == frame.width and word_at(result, 6) == frame.rows.size
  claim result[8] == frame.change_limit
  claim every entry in 0..16 {
    result[9 + 2 * entry] < 16 and holds_color(result, 9 + 2 * entry, frame.palette[entry])
  }

  var bytes = copy magic.bytes
  bytes.put_be16(frame.width)
  bytes.put_be16(u16(frame.rows.size))
  bytes.push(u8(frame.change_limit))
  for color in frame.palette { bytes.extend(pack_write(Write { entry: 0, color })) }

  bytes
}

fn pack_row(edit bytes: List<u8>, row: Row) {
  spec start = old bytes.size
  claim (old bytes).is_prefix_of(bytes)
  claim bytes.size == start + stride_of(row.codes.size, row.writes.size)
  claim holds_row(bytes, start, row)

  for done, write in row.writes {
    invariant bytes.size == start + 2 * done and (old bytes).is_prefix_of(bytes)
    invariant every i in 0..done {
      holds_color(bytes, start + 2 * i, row.writes[i].color)
        and row.writes[i].entry == bytes[start + 2 * i] / 16
    }

    bytes.extend(pack_write(write))
  }

  spec with_writes = bytes
  for group in 0..(row.codes.size + 3) / 4 {
    invariant bytes.size == with_writes.size + 3 * group and with_writes.is_prefix_of(bytes)
    invariant every x in 0..min(4 * group, row.codes.size) {
      row.codes[x] == code_in_group(bytes, with_writes.size + 3 * (x / 4), x % 4)
    }

    bytes.extend(pack_group(row.codes[4 * group..]))
  }
}

pub fn unpack(bytes: [u8]) -> Frame fails Damage {
  claim terminates
  claim succeeds == is_well_formed(bytes)
  claim if succeeds { holds_frame(bytes, result) }

  if not bytes.starts_with(magic) { fail :wrong_magic }
  if bytes.size < header_size { fail :cut_short }
  width = Side.of(bytes.load_be16(4)) else fail :bad_header
  height = Side.of(bytes.load_be16(6)) else fail :bad_header
  change_limit = ChangeLimit.of(bytes[8]) else fail :bad_header

  var palette = black_palette
  for entry in 0..palette_size {
    write = unpack_write(bytes, palette_start + 2 * entry)
    if write.entry != 0 { fail :bad_header }
    palette[entry] = write.color
  }

  stride = row_size(width, change_limit)
  if bytes.size < header_size + height * stride { fail :cut_short }
  if bytes.size > header_size + height * stride { fail :trailing_bytes }

  var rows = List<Row>()
  for y in 0..height {
    rows.push(unpack_row(bytes, header_size + y * stride, width, change_limit))
  }

  Frame { width, change_limit, palette, rows }
}

fn row_size(width: Side, change_limit: ChangeLimit) -> Size {
  2 * change_limit + 3 * ((Int(width) + 3) / 4)
}

fn unpack_row(bytes: [u8], start: Size, width: Side, change_limit: ChangeLimit) -> Row {
  require start + row_size(width, change_limit) <= bytes.size
  claim result.codes.size == width and result.writes.size == change_limit
  claim holds_row(bytes, start, result)

  codes_start = start + 2 * change_limit
  Row {
    writes: List.filled_by(change_limit, i => unpack_write(bytes, start + 2 * i)),
    codes: List.filled_by(width, x => unpack_code(bytes, codes_start + 3 * (x / 4), x % 4)),
  }
}

fn pack_write(write: Write) -> [u8; 2] {
  claim write.entry == result[0] / 16 and holds_color(result, 0, write.color)

  [write.entry << 4 | write.color[0], write.color[1] << 4 | write.color[2]]
}

fn unpack_write(bytes: [u8], at: Size) -> Write {
  require at + 2 <= bytes.size
  claim result.entry == bytes[at] / 16 and holds_color(bytes, at, result.color)

  Write { entry: bytes[at] >> 4, color: [bytes[at] & 15, bytes[at + 1] >> 4, bytes[at + 1] & 15] }
}

// Packs the first four codes, and zeros for any that are missing.
fn pack_group(codes: [Code]) -> [u8; 3] {
  claim every place in 0..4 { code_in_group(result, 0, place) == (codes.get(place) else 0) }

  var bits = u32(0)
  for place in 0..4 { bits |= u32(codes.get(place) else 0) << (18 - 6 * place) }
  [u8.wrap(bits >> 16), u8.wrap(bits >> 8), u8.wrap(bits)]
}

// Returns one of the four codes in the group that starts at `at`.
fn unpack_code(bytes: [u8], at: Size, place: Int) -> Code {
  require at + 3 <= bytes.size, 0 <= place < 4
  claim result == code_in_group(bytes, at, place)

  match place {
    0 => bytes[at] >> 2
    1 => (bytes[at] & 3) << 4 | bytes[at + 1] >> 4
    2 => (bytes[at + 1] & 15) << 2 | bytes[at + 2] >> 6
    else => bytes[at + 2] & 63
  }
}

// The rest of this file restates the format in arithmetic, for the claims.

spec fn word_at(bytes: [u8], at: Int) -> Int { 256 * Int(bytes[at]) + bytes[at + 1] }

spec fn stride_of(width: Int, change_limit: Int) -> Int { 2 * change_limit + 3 * ((width + 3) / 4) }

pub spec fn is_well_formed(bytes: [u8]) -> Bool {
  bytes.size >= 41
    and bytes.starts_with("HAC6")
    and word_at(bytes, 4) > 0
    and word_at(bytes, 6) > 0
    and bytes[8] <= 16
    and (every entry in 0..16 { bytes[9 + 2 * entry] < 16 })
    and bytes.size == 41 + word_at(bytes, 6) * stride_of(word_at(bytes, 4), bytes[8])
}

spec fn holds_color(bytes: [u8], at: Int, color: Color) -> Bool {
  0 <= at
    and at + 2 <= bytes.size
    and word_at(bytes, at) % 4096 == 256 * Int(color[0]) + 16 * Int(color[1]) + color[2]
}

spec fn code_in_group(bytes: [u8], at: Int, place: Int) -> Int {
  if at < 0 or at + 3 > bytes.size { return -1 }
  bits = 256 * word_at(bytes, at) + bytes[at + 2]
  match place {
    0 => bits / (64 * 64 * 64)
    1 => bits / (64 * 64) % 64
    2 => bits / 64 % 64
    else => bits % 64
  }
}

spec fn holds_row(bytes: [u8], start: Int, row: Row) -> Bool {
  (every i, write in row.writes {
    holds_color(bytes, start + 2 * i, write.color) and write.entry == bytes[start + 2 * i] / 16
  })
    and every x, code in row.codes {
      code == code_in_group(bytes, start + 2 * row.writes.size + 3 * (x / 4), x % 4)
    }
}

// Whether the bytes say all that's in the frame.
pub spec fn holds_frame(bytes: [u8], frame: Frame) -> Bool {
  bytes.size >= 41
    and frame.width == word_at(bytes, 4)
    and frame.rows.size == word_at(bytes, 6)
    and frame.change_limit == bytes[8]
    and (every entry in 0..16 { holds_color(bytes, 9 + 2 * entry, frame.palette[entry]) })
    and every y, row in frame.rows {
      holds_row(bytes, 41 + y * stride_of(frame.width, frame.change_limit), row)
    }
}
