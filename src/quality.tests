test "a fringe is more than two levels off" {
  source = Picture { width: 2, rows: [[[34, 0, 0], [0, 0, 35]]] }
  art = artwork.unmarked(source)
  preview = Picture { width: 2, rows: [[[0, 0, 0], [0, 0, 0]]] }
  expect measure(art, preview).text() == "PSNR 22.14 dB, with fringes on 1 of 2 pixels"
  expect measure(art, source).text() == "every pixel is exact"
}
