// Turns artwork into display bytes and their preview.
import parallel
import ./artwork { Artwork }
import ./color { Color }
import ./display {
  ChangeLimit, Frame, Palette, Row, Write, changed_entries, palette_after, palette_size,
}
import ./dither
import ./frame_file
import ./lettering
import ./picture { Picture }
import ./planner
import ./search

// The frame and the preview come from the bytes alone, and not from what the search meant them to
// be.
pub type Encoding { pub readonly bytes: List<u8>, frame: Frame, pub readonly preview: Picture }
  claim frame_file.is_well_formed(@bytes) and frame_file.holds_frame(@bytes, @frame)
  claim @preview == picture.of_frame(@frame)

fn Encoding.of(take bytes: List<u8>) -> Encoding {
  frame = frame_file.unpack(bytes) catch _ { panic("a frame that was just packed is damaged") }
  preview = picture.of_frame(frame)
  Encoding { bytes, frame, preview }
}

// The planner and the search aren't proved, so their work is checked here, on every call.
pub fn encode(art: Artwork, change_limit: ChangeLimit, dithers: Bool = false) -> Encoding {
  // No row changes more palette entries than the hardware allows.
  claim if succeeds {
    every y in 0..result.frame.rows.size {
      changed_entries(palette_after(result.frame, y), palette_after(result.frame, y + 1))
        <= change_limit
    }
  }

  // Every pixel of lettering has exactly the color that was supplied.
  claim if succeeds { has_exact_lettering(result.preview, art) }

  reserved = lettering.reserve(art, change_limit)
  target = if dithers { dither.apply(art) } else { art }
  encoding = Encoding.of(frame_file.pack(fit(target, reserved, change_limit)))
  if encoding.frame.change_limit != change_limit { panic("the bytes have another change limit") }
  if not shows_lettering(encoding.preview, art) { panic("the lettering came out wrong") }

  prove every y in 0..encoding.frame.rows.size {
    changed_entries(palette_after(encoding.frame, y), palette_after(encoding.frame, y + 1))
      <= change_limit
  } by {
    display.changes_are_limited(encoding.frame, y)
  }

  encoding
}

fn fit(art: Artwork, reserved: [List<Color>], change_limit: ChangeLimit) -> Frame {
  proved require lettering.keeps_limits(reserved, palette_size, change_limit)

  palettes = planner.plan(art, reserved, change_limit)
  rows = parallel.filled_by(art.rows.size, y => Row {
    writes: writes_between(palettes[max(y - 1, 0)], palettes[y], change_limit),
    codes: search.best_codes(art.rows[y], palettes[y]),
  })

  Frame { width: art.width, change_limit, palette: palettes[0], rows }
}

// Returns exactly `count` writes that turn one palette into the next.
fn writes_between(above: Palette, palette: Palette, count: ChangeLimit) -> List<Write> {
  var writes = List<Write>()
  for entry in 0..palette_size {
    if palette[entry] != above[entry] {
      writes.push(Write { entry: u8(entry), color: palette[entry] })
    }
  }

  if writes.size > count { panic("the plan changes more entries than the hardware can") }
  writes.grow_to(count, Write { entry: 0, color: palette[0] })
  writes
}

fn shows_lettering(preview: Picture, art: Artwork) -> Bool {
  claim result == has_exact_lettering(preview, art)

  if preview.width != art.width or preview.rows.size != art.rows.size { return false }
  for y, row in art.rows {
    for x, pixel in row {
      if pixel.is_lettering and preview.rows[y][x] != pixel.rgb { return false }
    }
  }

  true
}

spec fn has_exact_lettering(preview: Picture, art: Artwork) -> Bool {
  preview.width == art.width and preview.rows.size == art.rows.size and every y, row in art.rows {
    every x, pixel in row {
      if pixel.is_lettering { preview.rows[y][x] == pixel.rgb }
    }
  }
}
