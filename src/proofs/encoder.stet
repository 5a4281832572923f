part of encoder

spec fn palettes_of(frame: Frame) -> List<Palette> {
  claim result.size == frame.rows.size
  claim every y, palette in result { palette == palette_after(frame, y + 1) }

  range_list(0, frame.rows.size).map(y => palette_after(frame, y + 1))
}

proof fn its_palettes_would_do(screen: Animation, art: Artwork) {
  require shows_lettering(screen, art)

  palettes = palettes_of(screen.first)
  claim lettering.would_do(palettes, art, screen.first.change_limit)
  claim if has_own_entries(screen, art) { lettering.all_have_own_entries(palettes, art) }

  prove every y, palette in palettes { serves_frames(palette, art, y) } by {
    prove every frame in 0..art.frame_count { serves(palette, art.row(frame, y)) } by {
      lettering.exact_lettering_is_served(art.row(frame, y), screen.codes(frame, y), palette)
    }
  }

  prove every y in 1..palettes.size {
    changed_entries(palettes[y - 1], palettes[y]) <= screen.first.change_limit
  } by {
    display.changes_are_limited(screen.first, y)
  }
}
