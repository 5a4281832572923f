test "even a faint mark counts, and a mask has to be the picture's size" {
  source = Picture { width: 2, rows: [[[1, 2, 3], [4, 5, 6]]] }
  art = marked(source, Picture { width: 2, rows: [[[0, 0, 0], [0, 0, 1]]] })
  expect art?.rows == [[Pixel { rgb: [1, 2, 3] }, Pixel { rgb: [4, 5, 6], is_lettering: true }]]
  expect marked(source, Picture { width: 1, rows: [[[0, 0, 0]], [[0, 0, 0]]] }) is none
}

test "frames are of equal height, and are stacked from the top" {
  art = unmarked(Picture { width: 1, rows: List.filled_by(6, y => List.filled(1, [u8(y); 3])) })
  framed = in_frames(art, 3) else panic("3 divides 6")
  expect framed.height() == 2
    and framed.row(2, 1) == art.rows[5]
    and framed.row(1, 0) == art.rows[2]
  expect in_frames(art, each(4, 12)) is none
}
