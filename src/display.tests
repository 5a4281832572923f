fn palette_with(entry: Entry, color: Color) -> Palette {
  var palette = black_palette
  palette[entry] = color
  palette
}

test "a code picks an entry, or changes one channel of its neighbor" {
  codes = [pick_code(5), change_code(0, 9), change_code(1, 8), change_code(2, 7)]
  expect codes == [0b00_0101, 0b01_1001, 0b10_1000, 0b11_0111]
  expect show_row(codes, palette_with(5, [1, 2, 3])) == [[1, 2, 3], [9, 2, 3], [9, 8, 3], [9, 8, 7]]
}

test "a row starts from black, and not from entry 0 or the row above" {
  rows: List<Row> = [
    Row { writes: [], codes: [pick_code(0)] },
    Row { writes: [], codes: [change_code(1, 4)] },
  ]
  frame = Frame { width: 1, change_limit: 0, palette: palette_with(0, [15, 15, 15]), rows }
  expect frame.show() == [[[15, 15, 15]], [[0, 4, 0]]]
}

test "a write lasts from its own row on, and the later of two wins" {
  writes: List<Write> = [Write { entry: 2, color: [4, 4, 4] }, Write { entry: 2, color: [7, 8, 9] }]
  elsewhere = List.filled(2, Write { entry: 0, color: [6, 6, 6] })
  rows: List<Row> = [
    Row { writes: elsewhere, codes: [pick_code(2)] },
    Row { writes, codes: [pick_code(2)] },
    Row { writes: elsewhere, codes: [pick_code(2)] },
  ]
  frame = Frame { width: 1, change_limit: 2, palette: palette_with(2, [1, 2, 3]), rows }
  expect frame.show() == [[[1, 2, 3]], [[7, 8, 9]], [[7, 8, 9]]]
}
