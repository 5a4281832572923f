import ./animation { Patch }
import ./display { Row, Write, black_palette, change_code, pick_code }

test "a PPM is written, and read back" {
  picture = Picture { width: 2, rows: [[[1, 2, 3], [4, 5, 6]], [[7, 8, 9], [10, 11, 12]]] }
  bytes = concat(["P6\n2 2\n255\n", [1, 2, 3, 4, 5, 6, 7, 8, 9, 10, 11, 12]])
  expect picture.to_ppm() == bytes
  expect parse(bytes) == picture
}

test "any picture is read back as it was written" (picture: Picture) {
  expect parse(picture.to_ppm()) == picture
}

test "a PGM is read as shades of gray" {
  expect parse(concat(["P5 2 1 255 ", [0, 200]])).rows == [[[0, 0, 0], [200, 200, 200]]]
}

test "a header may have comments, and samples may look like whitespace or comments" {
  expect parse("P6 # made by hand\r\n#\n\t1#wide\n1\n255\n\n #").rows == [[['\n', ' ', '#']]]
}

test "each kind of damage is named" {
  expect parse("") fails :wrong_magic
  expect parse("P3 1 1 255 0 0 0") fails :wrong_magic
  expect parse("P61 1 255 abc") fails :bad_header
  expect parse("P6 -1 1 255 abc") fails :bad_header
  expect parse("P6 1 1 255abcd") fails :bad_header
  expect parse("P6 99999999999999999999 1 255 abc") fails :bad_header
  expect parse("P6 0 1 255 ") fails :bad_size
  expect parse("P6 1 65536 255 ") fails :bad_size
  expect parse("P6 1 1 65535 aabbcc") fails :bad_depth
  expect parse("P6 1 # the rest is lost") fails :cut_short
  expect parse("P6 1 1 255") fails :cut_short
  expect parse("P6 65535 65535 255 abc") fails :cut_short
  expect parse("P6 1 1 255\r\nabc") fails :trailing_bytes
}

test "frames are stacked, and each patches frame 0 and keeps its writes" {
  rows = [1, 2].map(level => Row {
    writes: [Write { entry: 5, color: [u8(level); 3] }],
    codes: [change_code(0, 15)],
  })

  first = Frame { width: 1, change_limit: 1, palette: black_palette, rows }
  later = [0, 1].map(y => List.filled(1, Patch { y: u16(y), codes: [pick_code(5)] }))
  red: Rgb = [255, 0, 0]
  expect of_animation(Animation { first }) == of_frame(first)
  expect of_animation(Animation { first, later }).rows.flatten()
    == [red, red, [17, 17, 17], red, red, [34, 34, 34]]
}
