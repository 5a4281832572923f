part of encoder

proof fn same_lettering_is_served(stored: [Color], a: [Pixel], b: [Pixel]) {
  require has_same_lettering(a, b), serves(stored, b)

  claim serves(stored, a)
}

proof fn preview_has_the_lettering(frame: Frame, preview: Picture, target: Artwork, art: Artwork) {
  require preview == picture.of_frame(frame), shows_lettering(frame, target)
  require target.width == art.width, target.rows.size == art.rows.size
  require every y, row in art.rows { has_same_lettering(target.rows[y], row) }

  claim has_exact_lettering(preview, art)

  prove every y, row in frame.show() {
    every x, shown in row {
      shown == color_at(frame.rows[y].codes, palette_after(frame, y + 1), x)
    }
  } by {
    display.shown_colors_are_known(row, frame.rows[y].codes, palette_after(frame, y + 1))
  }
}
