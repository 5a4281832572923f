part of picture

proof fn picture_shows_frame(screen: Animation, number: Int, frame: Frame, rows: [List<Rgb>]) {
  first = screen.first

  require rows == of_frame(frame).rows
  require frame.width == first.width,
    frame.palette == first.palette,
    frame.rows.size == first.rows.size
  require every y, row in frame.rows {
    row.writes == first.rows[y].writes and row.codes == screen.codes(number, y)
  }

  claim rows.size == first.rows.size and every y, row in rows { is_row_of(row, screen, number, y) }

  prove every y in 0..=frame.rows.size { palette_after(frame, y) == palette_after(first, y) }
}
