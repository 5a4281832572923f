part of frame_file

// Unpacking undoes packing, since no bytes hold two frames.
pub proof fn holds_one_frame(bytes: [u8], a: Frame, b: Frame) {
  require holds_frame(bytes, a), holds_frame(bytes, b)

  claim a == b

  prove every entry in 0..16 { a.palette[entry] == b.palette[entry] } by {
    holds_one_color(bytes, 9 + 2 * entry, a.palette[entry], b.palette[entry])
  }

  prove every y in 0..a.rows.size { a.rows[y] == b.rows[y] } by {
    holds_one_row(bytes, 41 + y * stride_of(a.width, a.change_limit), a.rows[y], b.rows[y])
  }
}

proof fn holds_one_row(bytes: [u8], start: Int, a: Row, b: Row) {
  require holds_row(bytes, start, a), holds_row(bytes, start, b)
  require a.writes.size == b.writes.size, a.codes.size == b.codes.size

  claim a == b

  prove every i in 0..a.writes.size { a.writes[i] == b.writes[i] } by {
    holds_one_color(bytes, start + 2 * i, a.writes[i].color, b.writes[i].color)
  }
}

proof fn holds_one_color(bytes: [u8], at: Int, a: Color, b: Color) {
  require holds_color(bytes, at, a), holds_color(bytes, at, b)

  claim a == b
}

proof fn a_row_stays(bytes: [u8], longer: [u8], start: Int, row: Row) {
  require holds_row(bytes, start, row), bytes.is_prefix_of(longer)

  claim holds_row(longer, start, row)
}
