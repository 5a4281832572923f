// Turns artwork into display bytes and their preview.
import parallel
import ./artwork { Artwork }
import ./display { ChangeLimit, Frame, Palette, Row, Write, palette_size }
import ./dither
import ./frame_file
import ./lettering
import ./picture { Picture }
import ./planner
import ./search

pub data Encoding { bytes: List<u8>, preview: Picture }

pub fn encode(art: Artwork, change_limit: ChangeLimit, dithers: Bool = false) -> Encoding {
  target = if dithers { dither.apply(art) } else { art }
  palettes = planner.plan(target, lettering.reserve(art, change_limit), change_limit)
  rows = parallel.filled_by(art.rows.size, y => Row {
    writes: writes_between(palettes[max(y - 1, 0)], palettes[y], change_limit),
    codes: search.best_codes(target.rows[y], palettes[y]),
  })

  bytes = frame_file.pack(Frame { width: art.width, change_limit, palette: palettes[0], rows })

  // The preview comes from the bytes alone, and not from what the search meant them to be.
  decoded = frame_file.unpack(bytes) catch _ { panic("a frame that was just packed is damaged") }
  Encoding { bytes, preview: picture.of_frame(decoded) }
}

// Returns exactly `count` writes that turn one palette into the next.
fn writes_between(above: Palette, palette: Palette, count: ChangeLimit) -> List<Write> {
  var writes = List<Write>()
  for entry in 0..palette_size {
    if palette[entry] != above[entry] {
      writes.push(Write { entry: u8(entry), color: palette[entry] })
    }
  }

  if writes.size > count { panic("the plan changes more entries than the hardware can") }
  writes.grow_to(count, Write { entry: 0, color: palette[0] })
  writes
}
