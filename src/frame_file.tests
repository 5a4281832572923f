import random
import ./display { Palette }

// Five pixels wide and one high, with one write.
fn sample_frame() -> Frame {
  var palette = black_palette
  palette[1] = [0xa, 0xb, 0xc]
  row = Row {
    writes: [Write { entry: 0xf, color: [1, 2, 3] }],
    codes: [0b000001, 0b011111, 0b100000, 0b110101, 0b001111],
  }

  Frame { width: 5, change_limit: 1, palette, rows: [row] }
}

fn sample_with(at: Int, byte: u8) -> List<u8> {
  var bytes = pack(sample_frame())
  bytes[at] = byte
  bytes
}

test "the format, worked by hand" {
  var bytes = copy "HAC6".bytes
  bytes.extend([0, 5, 0, 1, 1])
  bytes.extend([0, 0, 0x0a, 0xbc])
  bytes.grow_by(2 * 14, 0)
  bytes.extend([0xf1, 0x23])
  bytes.extend([0b000001_01, 0b1111_1000, 0b00_110101, 0b001111_00, 0, 0])
  expect pack(sample_frame()) == bytes
  expect unpack(bytes) == sample_frame()
}

test "unpacking undoes packing" (palette: Palette, change_limit: ChangeLimit, size: u8, seed: u32) {
  var rng = random.new(seed)
  width = Side(Int(size) + 1)
  rows = List.filled_by(1 + rng.below(4), _ => Row {
    writes: List.filled_by(change_limit, _ => unpack_write(rng.bytes(2), 0)),
    codes: List.filled_by(width, _ => Code(rng.below(64))),
  })

  frame = Frame { width, change_limit, palette, rows }
  expect unpack(pack(frame)) == frame
}

test "each kind of damage is named" {
  expect unpack(sample_with(0, 'h')) fails :wrong_magic
  expect unpack(sample_with(5, 0)) fails :bad_header
  expect unpack(sample_with(7, 0)) fails :bad_header
  expect unpack(sample_with(8, 17)) fails :bad_header
  expect unpack(sample_with(9, 0x10)) fails :bad_header
  expect unpack(sample_with(8, 0)) fails :trailing_bytes

  bytes = pack(sample_frame())
  for size in magic.size..bytes.size { expect unpack(bytes[..size]) fails :cut_short }
}
