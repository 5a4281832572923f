// Turns artwork into display bytes and their preview.
must not panic

part proofs/encoder

import parallel
import ./animation { Animation }
import ./artwork { Artwork, Pixel, has_same_lettering }
import ./color { Color }
import ./display {
  ChangeLimit, Frame, Palette, Row, Write, changed_entries, color_at, palette_after, palette_size,
  written,
}
import ./dither
import ./frame_file
import ./lettering { is_exact, serves }
import ./picture { Picture }
import ./planner
import ./search

// The frames and the preview come from the bytes alone, and not from what the search meant them to
// be.
pub type Encoding { pub readonly bytes: List<u8>, screen: Animation, pub readonly preview: Picture }
  claim frame_file.is_well_formed(@bytes) and frame_file.holds_animation(@bytes, @screen)
  claim picture.is_preview_of(@preview, @screen)

fn Encoding.of(fitted: Animation) -> Encoding {
  claim result.screen == fitted

  bytes = frame_file.pack(fitted)
  screen = frame_file.unpack(bytes) catch _ { never }
  proof frame_file.holds_one_animation(bytes, screen, fitted)
  preview = picture.of_animation(screen)
  Encoding { bytes, screen, preview }
}

pub fn encode(art: Artwork, change_limit: ChangeLimit, dithers: Bool = false) -> Encoding {
  claim terminates

  // The header has the limit that was asked for, and no row changes more palette entries than that.
  claim if succeeds { result.screen.first.change_limit == change_limit }
  claim if succeeds {
    every y in 0..result.screen.first.rows.size {
      changed_entries(
        palette_after(result.screen.first, y),
        palette_after(result.screen.first, y + 1),
      ) <= change_limit
    }
  }

  // Every pixel of lettering has exactly the color that was supplied.
  claim if succeeds { has_exact_lettering(result.preview, art) }

  // Given a row's palette, no codes with exact lettering have less error.
  claim if succeeds {
    has_least_error(result.screen.first, if dithers { dither.apply(art) } else { art })
  }

  // Lettering that some frame shows isn't refused, unless that frame relies on the case in
  // NOTES.md.
  claim every frame: Frame {
    if frame.change_limit == change_limit
        and shows_lettering(frame, art)
        and has_own_entries(frame, art) {
      succeeds
    }
  }

  // Even in that case, it's never called impossible.
  claim every frame: Frame {
    if frame.change_limit == change_limit and shows_lettering(frame, art) {
      succeeds or fails lettering.Refusal.not_found(_)
    }
  }

  prove every frame: Frame {
    if frame.change_limit == change_limit and shows_lettering(frame, art) {
      lettering.would_do(palettes_of(frame), art, change_limit)
        and (not has_own_entries(frame, art)
          or lettering.all_have_own_entries(palettes_of(frame), art))
    }
  } by {
    its_palettes_would_do(frame, art)
  }

  reserved = lettering.reserve(art, change_limit)
  target = if dithers { dither.apply(art) } else { art }
  encoding = Encoding.of(Animation { first: fit(target, reserved, change_limit) })
  proof preview_has_the_lettering(encoding.screen.first, encoding.preview, target, art)
  prove every y in 0..encoding.screen.first.rows.size {
    changed_entries(
      palette_after(encoding.screen.first, y),
      palette_after(encoding.screen.first, y + 1),
    ) <= change_limit
  } by {
    display.changes_are_limited(encoding.screen.first, y)
  }

  encoding
}

fn fit(art: Artwork, reserved: [List<Color>], change_limit: ChangeLimit) -> Frame {
  proved require reserved.size == art.rows.size
  proved require lettering.keeps_limits(reserved, palette_size, change_limit)
  proved require every y, row in art.rows { serves(reserved[y], row) }
  claim result.change_limit == change_limit and shows_lettering(result, art)
  claim has_least_error(result, art)

  palettes = planner.plan(art, reserved, change_limit)
  rows = parallel.filled_by(art.rows.size, y => Row {
    writes: writes_between(palettes[max(y - 1, 0)], palettes[y], change_limit),
    codes: search.best_codes(art.rows[y], palettes[y]),
  })

  frame = Frame { width: art.width, change_limit, palette: palettes[0], rows }
  prove every y in 0..art.rows.size { palette_after(frame, y + 1) == palettes[y] }
  prove every y, row in art.rows { serves(palettes[y], row) } by {
    lettering.more_colors_still_serve(reserved[y], palettes[y], art, y)
  }

  frame
}

// Returns exactly `count` writes that turn one palette into the next.
fn writes_between(above: Palette, palette: Palette, count: ChangeLimit) -> List<Write> {
  proved require changed_entries(above, palette) <= count
  claim result.size == count and written(above, result) == palette

  var writes = List<Write>()
  for entry in 0..palette_size {
    invariant writes.size == range_list(0, entry).count(e => above[e] != palette[e])
    invariant every e in 0..16 {
      written(above, writes)[e] == if e < entry { palette[e] } else { above[e] }
    }

    if palette[entry] != above[entry] {
      writes.push(Write { entry: u8(entry), color: palette[entry] })
    }
  }

  while writes.size < count { writes.push(Write { entry: 0, color: palette[0] }) }

  writes
}

spec fn shows_lettering(frame: Frame, art: Artwork) -> Bool {
  frame.width == art.width and frame.rows.size == art.rows.size and every y, row in art.rows {
    is_exact(row, frame.rows[y].codes, palette_after(frame, y + 1))
  }
}

spec fn has_least_error(frame: Frame, art: Artwork) -> Bool {
  frame.rows.size == art.rows.size and every y, row in art.rows {
    search.has_least_error(row, frame.rows[y].codes, palette_after(frame, y + 1))
  }
}

spec fn has_own_entries(frame: Frame, art: Artwork) -> Bool {
  every y in 0..art.height() {
    lettering.has_own_entries(palette_after(frame, y + 1), art, y)
  }
}

spec fn has_exact_lettering(preview: Picture, art: Artwork) -> Bool {
  preview.width == art.width and preview.rows.size == art.rows.size and every y, row in art.rows {
    every x, pixel in row {
      if pixel.is_lettering { preview.rows[y][x] == pixel.rgb }
    }
  }
}
