import ./helpers { letter }

test dim {
  68, 50   => 34
  33, 50   => 17
  1, 49    => 0
  1, 50    => 1
  255, 70  => 179
  255, 0   => 0
  255, 100 => 255
}

test "every frame is dimmed alike, apart from its lettering" {
  (bright, dark) = (Pixel { rgb: [68, 33, 255] }, Pixel { rgb: [34, 17, 128] })
  ink = letter([4, 2, 15])
  art = Artwork { width: 2, rows: [[bright, ink], [ink, bright]], frame_count: 2 }
  expect apply(art, 50) == Artwork { ..art, rows: [[dark, ink], [ink, dark]] }
  expect apply(art, 100) == art
}
