import ./artwork { Pixel }
import ./color

fn flat(pixel: Pixel) -> Artwork {
  Artwork { width: 4, rows: List.filled(4, List.filled(4, pixel)) }
}

fn red_levels(art: Artwork) -> List<Int> {
  art.rows.flat_map(row => row.map(pixel => Int(color.nearest_level(pixel.rgb[0]))))
}

test "a shade averages out to itself, and one that the display has stays flat" {
  sample = each(0..256)
  levels = red_levels(apply(flat(Pixel { rgb: [u8(sample); 3] })))
  expect (17 * levels.sum() - 16 * sample).abs() <= 17
  if sample % 17 == 0 { expect levels.all(level => level == sample / 17) }
}

test "lettering isn't dithered" (rgb: color.Rgb) {
  art = flat(Pixel { rgb, is_lettering: true })
  expect apply(art) == art
}

test "every frame gets the pattern that it would have alone" {
  rows = List.filled(each(1..6), List.filled(4, Pixel { rgb: [100; 3] }))
  alone = apply(Artwork { width: 4, rows }).rows
  expect apply(Artwork { width: 4, rows: rows + rows + rows, frame_count: 3 }).rows
    == alone + alone + alone
}
