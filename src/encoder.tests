import random
import ./artwork { Pixel }
import ./color { Level, to_rgb }
import ./display { black_palette }

test "spare writes store a color that's already there" {
  var palette = black_palette
  palette[0] = [1, 1, 1]
  palette[9] = [2, 3, 4]
  first = Write { entry: 0, color: [1, 1, 1] }
  expect writes_between(black_palette, palette, 3)
    == [first, Write { entry: 9, color: [2, 3, 4] }, first]
}

test "artwork that changes one channel at a time is shown exactly" {
  art = Picture {
    width: 3,
    rows: [[[255, 0, 0], [255, 34, 0], [255, 34, 170]], [[0, 0, 17], [0, 0, 17], [68, 0, 17]]],
  }

  expect encode(artwork.unmarked(art), each(0, 3, 16)).preview == art
}

fn random_color(edit rng: random.Rng) -> Color {
  [Level(rng.below(16)), Level(rng.below(16)), Level(rng.below(16))]
}

fn expect_exact_lettering(art: Artwork, preview: Picture) {
  for y, row in art.rows {
    for x, pixel in row {
      expect not pixel.is_lettering or preview.rows[y][x] == pixel.rgb
    }
  }
}

// Whatever random codes draw is possible, so refusing it would be wrong.
test "a picture that the display has shown is matched exactly, with all of it as lettering" (
  change_limit: ChangeLimit,
  seed: u32,
) {
  var rng = random.new(seed), palette = black_palette
  for edit stored in palette { stored = random_color(edit rng) }
  rows = List.filled_by(10, _ => Row {
    writes: List.filled_by(change_limit, _ => Write {
      entry: u8(rng.below(16)),
      color: random_color(edit rng),
    }),
    codes: List.filled_by(40, _ => u8(rng.below(if rng.chance(0.7) { 16 } else { 64 }))),
  })

  shown = picture.of_frame(Frame { width: 40, change_limit, palette, rows })
  art = Artwork {
    width: 40,
    rows: shown.rows.map(row => row.map(rgb => Pixel { rgb, is_lettering: true })),
  }

  expect encode(art, change_limit).preview == shown
}

// Sixteen colors always fit. The noise around them would rather have every entry and every change.
test "lettering in 16 colors is exact among noise" (
  change_limit: ChangeLimit,
  dithers: Bool,
  seed: u32,
) {
  var rng = random.new(seed)
  inks = List.filled_by(16, _ => to_rgb(random_color(edit rng)))
  density = rng.float()
  rows = List.filled_by(8, _ => List.filled_by(30, _ => {
    if rng.chance(density) {
      Pixel { rgb: inks[rng.below(16)], is_lettering: true }
    } else {
      Pixel { rgb: [u8(rng.below(256)), u8(rng.below(256)), u8(rng.below(256))] }
    }
  }))

  art = Artwork { width: 30, rows }
  expect_exact_lettering(art, encode(art, change_limit, dithers).preview)
}
