part of lettering

// So `serves` asks for nothing that exact lettering can do without.
pub proof fn exact_lettering_is_served(row: [Pixel], codes: [Code], palette: Palette) {
  require is_exact(row, codes, palette)

  claim serves(palette, row)

  prove every x in 0..=row.size {
    is_in_reach(row, x, color_at(codes, palette, x - 1), palette)
  } by {
    display.each_color_follows(codes, palette, x)
    display.each_color_follows(codes, palette, x + 1)
    color.levels_round_to_themselves(color_at(codes, palette, x))
    color.levels_round_to_themselves(color_at(codes, palette, x + 1))
  }

  prove every x, pixel in row {
    if pixel.is_lettering { nearest(pixel.rgb) == color_at(codes, palette, x) }
  } by {
    color.levels_round_to_themselves(color_at(codes, palette, x))
  }
}
