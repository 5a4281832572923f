import random
import ./display { Palette }

// Five pixels wide and one high, with one write.
fn sample() -> Animation {
  var palette = black_palette
  palette[1] = [0xa, 0xb, 0xc]
  row = Row {
    writes: [Write { entry: 0xf, color: [1, 2, 3] }],
    codes: [0b000001, 0b011111, 0b100000, 0b110101, 0b001111],
  }

  Animation { first: Frame { width: 5, change_limit: 1, palette, rows: [row] } }
}

fn sample_with(at: Int, byte: u8) -> List<u8> {
  var bytes = pack(sample())
  bytes[at] = byte
  bytes
}

test "the format, worked by hand" {
  var bytes = copy "HAC6".bytes
  bytes.extend([0, 5, 0, 1, 1])
  bytes.extend([0, 0, 0x0a, 0xbc])
  bytes.grow_by(2 * 14, 0)
  bytes.extend([0xf1, 0x23])
  bytes.extend([0b000001_01, 0b1111_1000, 0b00_110101, 0b001111_00, 0, 0])
  expect pack(sample()) == bytes
  expect unpack(bytes) == sample()
}

test "unpacking undoes packing" (palette: Palette, change_limit: ChangeLimit, size: u8, seed: u32) {
  var rng = random.new(seed)
  width = Side(Int(size) + 1)
  rows = List.filled_by(1 + rng.below(4), _ => Row {
    writes: List.filled_by(change_limit, _ => unpack_write(rng.bytes(2), 0)),
    codes: List.filled_by(width, _ => Code(rng.below(64))),
  })

  later = List.filled_by(each(0, 1, 3), _ => {
    stored = List.filled_by(rows.size, y => u16(y)).filter(_ => rng.chance(0.5))
    stored.map(y => Patch { y, codes: List.filled_by(width, _ => Code(rng.below(64))) })
  })

  screen = Animation { first: Frame { width, change_limit, palette, rows }, later }
  expect unpack(pack(screen)) == screen
}

test "each kind of damage is named" {
  expect unpack(sample_with(0, 'h')) fails :wrong_magic
  expect unpack(sample_with(5, 0)) fails :bad_header
  expect unpack(sample_with(7, 0)) fails :bad_header
  expect unpack(sample_with(8, 17)) fails :bad_header
  expect unpack(sample_with(9, 0x10)) fails :bad_header
  expect unpack(sample_with(8, 0)) fails :trailing_bytes

  bytes = pack(sample())
  for size in 4..bytes.size { expect unpack(bytes[..size]) fails :cut_short }
}

// Black frames that are one pixel wide, with no writes. `later` is all that follows frame 0.
fn frames_with(height: u16, frame_count: u8, later: [u8]) -> List<u8> {
  zeros = List.filled(32 + 3 * Int(height), u8(0))
  concat(["HACF", [0, 1], height.be_bytes(), [0, frame_count], zeros, later])
}

test "the format of later frames, worked by hand" {
  bytes = frames_with(300, 3, [0, 0, 0, 2, 0, 7, 0b011111_00, 0, 0, 1, 43, 0b000001_00, 0, 0])
  screen = unpack(bytes)
  expect screen.first.rows.size == 300
  expect screen.later == [[], [Patch { y: 7, codes: [0b011111] }, Patch { y: 299, codes: [1] }]]
  expect pack(screen) == bytes
}

test "there are at least two frames, and at most 65535 rows in all" {
  expect unpack(frames_with(1, each(0, 1), [])) fails :bad_frame_count
  expect unpack(frames_with(32768, 2, [0, 0])) fails :bad_frame_count
  expect unpack(frames_with(258, 255, [0; 508])) fails :bad_frame_count
  expect unpack(frames_with(257, 255, [0; 508])).frame_count() == 255
}

test "a later frame's rows rise and lie inside it, with no bytes missing or left over" {
  (upper, lower) = each((1, 1), (1, 0), (0, 3), (3, 4))
  expect unpack(frames_with(3, 2, [
    0,
    2,
    0,
    u8(upper),
    0,
    0,
    0,
    0,
    u8(lower),
    0,
    0,
    0,
  ])) fails :bad_row_number

  bytes = frames_with(3, 3, [0, 1, 0, 2, 0, 0, 0, 0, 1, 0, 0, 0, 0, 0])
  expect unpack(bytes).frame_count() == 3
  expect unpack(bytes + [0]) fails :trailing_bytes
  for size in 4..bytes.size { expect unpack(bytes[..size]) fails :cut_short }
}
