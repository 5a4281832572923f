part of encoder

proof fn preview_has_the_lettering(frame: Frame, preview: Picture, target: Artwork, art: Artwork) {
  require preview == picture.of_frame(frame), shows_lettering(frame, target)
  require target.width == art.width, target.rows.size == art.rows.size
  require every y, row in art.rows { has_same_lettering(target.rows[y], row) }

  claim has_exact_lettering(preview, art)

  prove every y, row in frame.show() {
    every x, shown in row {
      shown == color_at(frame.rows[y].codes, palette_after(frame, y + 1), x)
    }
  }
}

spec fn palettes_of(frame: Frame) -> List<Palette> {
  claim result.size == frame.rows.size
  claim every y, palette in result { palette == palette_after(frame, y + 1) }

  range_list(0, frame.rows.size).map(y => palette_after(frame, y + 1))
}

proof fn its_palettes_would_do(frame: Frame, art: Artwork) {
  require shows_lettering(frame, art)

  palettes = palettes_of(frame)
  claim lettering.would_do(palettes, art, frame.change_limit)
  claim if has_own_entries(frame, art) { lettering.all_have_own_entries(palettes, art) }

  prove every y, row in art.rows { serves(palettes[y], row) } by {
    lettering.exact_lettering_is_served(row, frame.rows[y].codes, palettes[y])
  }

  prove every y in 1..palettes.size {
    changed_entries(palettes[y - 1], palettes[y]) <= frame.change_limit
  } by {
    display.changes_are_limited(frame, y)
  }
}
