import ./display { black_palette }

test "spare writes store a color that's already there" {
  var palette = black_palette
  palette[0] = [1, 1, 1]
  palette[9] = [2, 3, 4]
  first = Write { entry: 0, color: [1, 1, 1] }
  expect writes_between(black_palette, palette, 3)
    == [first, Write { entry: 9, color: [2, 3, 4] }, first]
}

test "artwork that changes one channel at a time is shown exactly" {
  art = Picture {
    width: 3,
    rows: [[[255, 0, 0], [255, 34, 0], [255, 34, 170]], [[0, 0, 17], [0, 0, 17], [68, 0, 17]]],
  }

  expect encode(art, each(0, 3, 16)).preview == art
}
