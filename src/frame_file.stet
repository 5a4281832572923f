// The display bytes: a screen's frames, as the hardware reads them. Numbers have their high byte
// first.
//
//   4 bytes    "HAC6" for one frame, or "HACF" for more
//   2 bytes    the width, which isn't 0
//   2 bytes    one frame's height, which isn't 0
//   1 byte     the number of palette writes before each row, from 0 to 16
//   1 byte     only after "HACF", the number of frames, which have at most 65535 rows in all
//   16 words   the first palette, as 0x0RGB
//
// Then, for each row of frame 0:
//
//   words      its palette writes, as 0xERGB, where E is the entry
//   the rest   its codes, highest bit first, padded with zeros to four codes in three bytes
//
// Each later frame then has a word that counts its own rows. Each of those, from the top, has a
// word for its number, and then its padded codes.
must not panic

part proofs/frame_file

import ./animation { Animation, FrameCount, Patch, are_patches_for }
import ./color { Color }
import ./display { ChangeLimit, Code, Frame, Row, Side, Write, black_palette, palette_size }

const one_frame_magic = "HAC6"
const frames_magic = "HACF"

pub table Damage  | message: Str {
  wrong_magic     | "it isn't a file of display bytes"
  bad_header      | "its header has an impossible size, change limit or color"
  bad_frame_count | "it has to have at least two frames, and at most 65535 rows in all"
  bad_row_number  | "a frame's row numbers have to rise, and lie inside the frame"
  cut_short       | "it's cut short"
  trailing_bytes  | "it has more bytes after the last row"
}

pub fn pack(screen: Animation) -> List<u8> {
  claim is_well_formed(result) and holds_animation(result, screen)
  claim result.size == size_of(screen)

  var bytes = pack_first(screen.first, screen.frame_count())
  spec start = bytes
  spec width = screen.first.width
  for n, patches in screen.later {
    invariant start.is_prefix_of(bytes)
      and bytes.size == later_end(start.size, width, screen.later[..n])

    spec before = bytes
    pack_patches(edit bytes, patches, proof_only(screen.first))
    proof one_more_is_held(before, bytes, start.size, width, screen.later, n)
  }

  proof {
    first_is_still_held(start, bytes, screen.first, screen.frame_count())
    held_frames_are_well_formed(bytes, start.size, screen.first, screen.later, 0)
  }

  bytes
}

fn pack_first(frame: Frame, frame_count: FrameCount) -> List<u8> {
  claim has_header(result) and holds_first(result, frame, frame_count)
  claim result.size == first_end(result)

  var bytes = pack_header(frame, frame_count)
  spec header = bytes
  spec stride = stride_of(frame.width, frame.change_limit)
  for y, row in frame.rows {
    invariant bytes.size == header.size + y * stride and header.is_prefix_of(bytes)

    pack_row(edit bytes, row)
  }

  bytes
}

fn pack_header(frame: Frame, frame_count: FrameCount) -> List<u8> {
  claim has_header(result) and holds_header(result, frame, frame_count)
  claim result.size == rows_start(result)

  var bytes = copy (if frame_count == 1 { one_frame_magic } else { frames_magic }).bytes
  bytes.put_be16(frame.width)
  bytes.put_be16(u16(frame.rows.size))
  bytes.push(u8(frame.change_limit))
  if frame_count > 1 { bytes.push(u8(frame_count)) }
  for color in frame.palette { bytes.extend(pack_write(Write { entry: 0, color })) }

  bytes
}

fn pack_row(edit bytes: List<u8>, row: Row) {
  spec start = old bytes.size
  claim (old bytes).is_prefix_of(bytes)
  claim bytes.size == start + stride_of(row.codes.size, row.writes.size)
  claim holds_row(bytes, start, row)

  for done, write in row.writes {
    invariant bytes.size == start + 2 * done and (old bytes).is_prefix_of(bytes)
    invariant every i in 0..done {
      holds_color(bytes, start + 2 * i, row.writes[i].color)
        and row.writes[i].entry == bytes[start + 2 * i] / 16
    }

    bytes.extend(pack_write(write))
  }

  pack_codes(edit bytes, row.codes)
}

fn pack_patches(edit bytes: List<u8>, patches: [Patch], first: ProofOnly<Frame>) {
  spec start = old bytes.size
  proved require are_patches_for(first, patches)
  claim (old bytes).is_prefix_of(bytes)
    and bytes.size == patch_start(start, first.width, patches.size)
  claim holds_patches(bytes, start, first.width, patches)

  bytes.put_be16(u16(patches.size))
  for done, patch in patches {
    invariant (old bytes).is_prefix_of(bytes)
      and bytes.size == patch_start(start, first.width, done)
    invariant every i in 0..done {
      holds_patch(bytes, patch_start(start, first.width, i), patches[i])
    }

    bytes.put_be16(patch.y)
    pack_codes(edit bytes, patch.codes)
  }
}

fn pack_codes(edit bytes: List<u8>, codes: [Code]) {
  spec start = old bytes.size
  claim (old bytes).is_prefix_of(bytes) and bytes.size == start + stride_of(codes.size, 0)
  claim holds_codes(bytes, start, codes)

  for group in 0..(codes.size + 3) / 4 {
    invariant bytes.size == start + 3 * group and (old bytes).is_prefix_of(bytes)
    invariant every x in 0..min(4 * group, codes.size) {
      codes[x] == code_in_group(bytes, start + 3 * (x / 4), x % 4)
    }

    bytes.extend(pack_group(codes[4 * group..]))
  }
}

pub fn unpack(bytes: [u8]) -> Animation fails Damage {
  claim terminates
  claim succeeds == is_well_formed(bytes)
  claim if succeeds { holds_animation(bytes, result) }

  var (first, frame_count, at) = unpack_first(bytes)
  var later = List<List<Patch>>()
  for frame in 1..frame_count {
    invariant later.size == frame - 1 and at == later_end(first_end(bytes), first.width, later)
    invariant holds_later(bytes, first_end(bytes), first.width, later)
    invariant is_well_formed(bytes)
      == are_later_frames(bytes, at, frame_count - frame, first.width, first.rows.size)

    later.push(unpack_patches(bytes, edit at, first))
  }

  if at < bytes.size { fail :trailing_bytes }
  Animation { first, later }
}

// Returns frame 0, the number of frames, and where frame 0 ends.
fn unpack_first(bytes: [u8]) -> (Frame, FrameCount, Size) fails Damage {
  claim succeeds
    == (has_header(bytes) and is_stack_allowed(bytes) and first_end(bytes) <= bytes.size)
  claim if succeeds {
    holds_first(bytes, result.0, result.1) and result.2 == first_end(bytes)
  }

  has_frames = bytes.starts_with(frames_magic)
  if not has_frames and not bytes.starts_with(one_frame_magic) { fail :wrong_magic }
  palette_start = if has_frames { 10 } else { 9 }
  header_size = palette_start + 2 * palette_size
  if bytes.size < header_size { fail :cut_short }
  width = Side.of(bytes.load_be16(4)) else fail :bad_header
  height = Side.of(bytes.load_be16(6)) else fail :bad_header
  change_limit = ChangeLimit.of(bytes[8]) else fail :bad_header
  frame_count = if has_frames { Int(bytes[9]) } else { 1 }
  if has_frames and (frame_count < 2 or frame_count * height > 65535) { fail :bad_frame_count }

  var palette = black_palette
  for entry in 0..palette_size {
    write = unpack_write(bytes, palette_start + 2 * entry)
    if write.entry != 0 { fail :bad_header }
    palette[entry] = write.color
  }

  stride = row_size(width, change_limit)
  end = header_size + height * stride
  if bytes.size < end { fail :cut_short }

  var rows = List<Row>()
  for y in 0..height {
    rows.push(unpack_row(bytes, header_size + y * stride, width, change_limit))
  }

  (Frame { width, change_limit, palette, rows }, frame_count, end)
}

fn row_size(width: Side, change_limit: ChangeLimit) -> Size { 2 * change_limit + codes_size(width) }
fn codes_size(width: Side) -> Size { 3 * ((Int(width) + 3) / 4) }

fn unpack_row(bytes: [u8], start: Size, width: Side, change_limit: ChangeLimit) -> Row {
  require start + row_size(width, change_limit) <= bytes.size
  claim result.codes.size == width and result.writes.size == change_limit
  claim holds_row(bytes, start, result)

  Row {
    writes: List.filled_by(change_limit, i => unpack_write(bytes, start + 2 * i)),
    codes: unpack_codes(bytes, start + 2 * change_limit, width),
  }
}

// Reads one later frame, and moves `at` past it.
fn unpack_patches(bytes: [u8], edit at: Size, first: Frame) -> List<Patch> fails Damage {
  claim succeeds == is_later_frame(bytes, old at, first.width, first.rows.size)
  claim if succeeds {
    are_patches_for(first, result) and holds_patches(bytes, old at, first.width, result)
  }

  claim if succeeds { at == patch_start(old at, first.width, result.size) }

  count = bytes.be16(at) else fail :cut_short
  stride = 2 + codes_size(first.width)
  if bytes.size - at - 2 < count * stride { fail :cut_short }

  var patches = List<Patch>()
  for i in 0..count {
    invariant patches.size == i and are_patches_for(first, patches)
    invariant every j, patch in patches {
      holds_patch(bytes, patch_start(at, first.width, j), patch)
    }

    start = at + 2 + i * stride
    y = bytes.load_be16(start)
    if y >= first.rows.size or (i > 0 and y <= patches[i - 1].y) { fail :bad_row_number }
    patches.push(Patch { y, codes: unpack_codes(bytes, start + 2, first.width) })
  }

  at += 2 + count * stride
  patches
}

fn unpack_codes(bytes: [u8], start: Size, width: Side) -> List<Code> {
  require start + codes_size(width) <= bytes.size
  claim result.size == width and holds_codes(bytes, start, result)

  List.filled_by(width, x => unpack_code(bytes, start + 3 * (x / 4), x % 4))
}

fn pack_write(write: Write) -> [u8; 2] {
  claim write.entry == result[0] / 16 and holds_color(result, 0, write.color)

  [write.entry << 4 | write.color[0], write.color[1] << 4 | write.color[2]]
}

fn unpack_write(bytes: [u8], at: Size) -> Write {
  require at + 2 <= bytes.size
  claim result.entry == bytes[at] / 16 and holds_color(bytes, at, result.color)

  Write { entry: bytes[at] >> 4, color: [bytes[at] & 15, bytes[at + 1] >> 4, bytes[at + 1] & 15] }
}

// Packs the first four codes, and zeros for any that are missing.
fn pack_group(codes: [Code]) -> [u8; 3] {
  claim every place in 0..4 { code_in_group(result, 0, place) == (codes.get(place) else 0) }

  var bits = u32(0)
  for place in 0..4 { bits |= u32(codes.get(place) else 0) << (18 - 6 * place) }
  [u8.wrap(bits >> 16), u8.wrap(bits >> 8), u8.wrap(bits)]
}

// Returns one of the four codes in the group that starts at `at`.
fn unpack_code(bytes: [u8], at: Size, place: Int) -> Code {
  require at + 3 <= bytes.size, 0 <= place < 4
  claim result == code_in_group(bytes, at, place)

  match place {
    0 => bytes[at] >> 2
    1 => (bytes[at] & 3) << 4 | bytes[at + 1] >> 4
    2 => (bytes[at + 1] & 15) << 2 | bytes[at + 2] >> 6
    else => bytes[at + 2] & 63
  }
}

// The rest of this file restates the format in arithmetic, for the claims.

spec fn word_at(bytes: [u8], at: Int) -> Int {
  if 0 <= at and at + 2 <= bytes.size { 256 * Int(bytes[at]) + bytes[at + 1] } else { 0 }
}

spec fn stride_of(width: Int, change_limit: Int) -> Int { 2 * change_limit + 3 * ((width + 3) / 4) }

spec fn has_frames(bytes: [u8]) -> Bool { bytes.get(3) == 'F' }

spec fn frame_count_of(bytes: [u8]) -> Int {
  if has_frames(bytes) { word_at(bytes, 8) % 256 } else { 1 }
}

spec fn rows_start(bytes: [u8]) -> Int {
  if has_frames(bytes) { 42 } else { 41 }
}

spec fn first_end(bytes: [u8]) -> Int {
  rows_start(bytes) + word_at(bytes, 6) * stride_of(word_at(bytes, 4), word_at(bytes, 8) / 256)
}

spec fn has_header(bytes: [u8]) -> Bool {
  bytes.size >= rows_start(bytes)
    and (bytes.starts_with("HAC6") or (bytes.starts_with("HACF") and bytes[9] >= 2))
    and word_at(bytes, 4) > 0
    and word_at(bytes, 6) > 0
    and bytes[8] <= 16
    and every entry in 0..16 { bytes[rows_start(bytes) - 32 + 2 * entry] < 16 }
}

spec fn is_stack_allowed(bytes: [u8]) -> Bool { frame_count_of(bytes) * word_at(bytes, 6) <= 65535 }

// Where row i of the later frame at `start` is, or that frame's end if it has i rows.
spec fn patch_start(start: Int, width: Int, i: Int) -> Int {
  start + 2 + i * (2 + stride_of(width, 0))
}

spec fn is_later_frame(bytes: [u8], start: Int, width: Int, height: Int) -> Bool {
  count = word_at(bytes, start)
  patch_start(start, width, count) <= bytes.size
    and (every i in 0..count { word_at(bytes, patch_start(start, width, i)) < height })
    and every i in 1..count {
      word_at(bytes, patch_start(start, width, i - 1))
        < word_at(bytes, patch_start(start, width, i))
    }
}

// Whether the bytes from `start` on are `count` later frames, and nothing else.
spec fn are_later_frames(bytes: [u8], start: Int, count: Int, width: Int, height: Int) -> Bool {
  decreases max(count, 0)

  if count <= 0 { return start == bytes.size }
  end = patch_start(start, width, word_at(bytes, start))
  is_later_frame(bytes, start, width, height)
    and are_later_frames(bytes, end, count - 1, width, height)
}

pub spec fn is_well_formed(bytes: [u8]) -> Bool {
  (width, height) = (word_at(bytes, 4), word_at(bytes, 6))
  has_header(bytes)
    and is_stack_allowed(bytes)
    and are_later_frames(bytes, first_end(bytes), frame_count_of(bytes) - 1, width, height)
}

spec fn holds_color(bytes: [u8], at: Int, color: Color) -> Bool {
  0 <= at
    and at + 2 <= bytes.size
    and word_at(bytes, at) % 4096 == 256 * Int(color[0]) + 16 * Int(color[1]) + color[2]
}

spec fn code_in_group(bytes: [u8], at: Int, place: Int) -> Int {
  if at < 0 or at + 3 > bytes.size { return -1 }
  bits = 256 * word_at(bytes, at) + bytes[at + 2]
  match place {
    0 => bits / (64 * 64 * 64)
    1 => bits / (64 * 64) % 64
    2 => bits / 64 % 64
    else => bits % 64
  }
}

spec fn holds_codes(bytes: [u8], start: Int, codes: [Code]) -> Bool {
  every x, code in codes { code == code_in_group(bytes, start + 3 * (x / 4), x % 4) }
}

spec fn holds_row(bytes: [u8], start: Int, row: Row) -> Bool {
  (every i, write in row.writes {
    holds_color(bytes, start + 2 * i, write.color) and write.entry == bytes[start + 2 * i] / 16
  }) and holds_codes(bytes, start + 2 * row.writes.size, row.codes)
}

spec fn holds_header(bytes: [u8], frame: Frame, frame_count: Int) -> Bool {
  bytes.size >= rows_start(bytes)
    and frame.width == word_at(bytes, 4)
    and frame.rows.size == word_at(bytes, 6)
    and frame.change_limit == bytes[8]
    and frame_count == frame_count_of(bytes)
    and every entry in 0..16 {
      holds_color(bytes, rows_start(bytes) - 32 + 2 * entry, frame.palette[entry])
    }
}

spec fn holds_first(bytes: [u8], frame: Frame, frame_count: Int) -> Bool {
  holds_header(bytes, frame, frame_count) and every y, row in frame.rows {
    holds_row(bytes, rows_start(bytes) + y * stride_of(frame.width, frame.change_limit), row)
  }
}

spec fn holds_patch(bytes: [u8], start: Int, patch: Patch) -> Bool {
  0 <= start
    and start + 2 <= bytes.size
    and word_at(bytes, start) == patch.y
    and holds_codes(bytes, start + 2, patch.codes)
}

spec fn holds_patches(bytes: [u8], start: Int, width: Int, patches: [Patch]) -> Bool {
  word_at(bytes, start) == patches.size
    and patch_start(start, width, patches.size) <= bytes.size
    and every i, patch in patches { holds_patch(bytes, patch_start(start, width, i), patch) }
}

// Where these later frames end, if the first of them is at `start`.
pub spec fn later_end(start: Int, width: Int, later: [List<Patch>]) -> Int {
  claim result >= start or width < 0

  last = later.last() else return start
  patch_start(later_end(start, width, later[..later.size - 1]), width, last.size)
}

spec fn holds_later(bytes: [u8], start: Int, width: Int, later: [List<Patch>]) -> Bool {
  every n, patches in later {
    holds_patches(bytes, later_end(start, width, later[..n]), width, patches)
  }
}

// Whether the bytes say all that's in each frame.
pub spec fn holds_animation(bytes: [u8], screen: Animation) -> Bool {
  holds_first(bytes, screen.first, screen.later.size + 1)
    and holds_later(bytes, first_end(bytes), screen.first.width, screen.later)
}

pub spec fn size_of(screen: Animation) -> Int {
  (width, height) = (screen.first.width, screen.first.rows.size)
  header_size = if screen.later.is_empty() { 41 } else { 42 }
  later_end(header_size + height * stride_of(width, screen.first.change_limit), width, screen.later)
}
