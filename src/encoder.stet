// Turns artwork into display bytes and their preview.
must not panic

part proofs/encoder

import parallel
import ./animation { Animation, Patch }
import ./artwork { Artwork, Pixel, has_same_lettering }
import ./color { Color }
import ./display {
  ChangeLimit, Code, Frame, Palette, Row, Write, changed_entries, color_at, palette_after,
  palette_size, show_row, written,
}
import ./dither
import ./frame_file
import ./lettering { is_exact, serves, serves_frames }
import ./motion { is_still }
import ./picture { Picture }
import ./planner
import ./search

// The frames and the preview come from the bytes alone, and not from what the search meant them to
// be.
pub type Encoding { pub readonly bytes: List<u8>, screen: Animation, pub readonly preview: Picture }
  claim frame_file.is_well_formed(@bytes) and frame_file.holds_animation(@bytes, @screen)
  claim picture.is_preview_of(@preview, @screen)

fn Encoding.of(fitted: Animation) -> Encoding {
  claim result.screen == fitted

  bytes = frame_file.pack(fitted)
  screen = frame_file.unpack(bytes) catch _ { never }
  proof frame_file.holds_one_animation(bytes, screen, fitted)
  preview = picture.of_animation(screen)
  Encoding { bytes, screen, preview }
}

pub fn encode(art: Artwork, change_limit: ChangeLimit, dithers: Bool = false) -> Encoding {
  claim terminates

  // The header has the limit that was asked for, and no row changes more palette entries than that.
  claim if succeeds { result.screen.first.change_limit == change_limit }
  claim if succeeds { keeps_change_limit(result.screen.first, change_limit) }

  // Every pixel of lettering has exactly the color that was supplied.
  claim if succeeds { has_exact_lettering(result.preview, art) }

  // Every frame shows a still pixel in the same color, and a row alike if it was supplied alike.
  claim if succeeds { has_no_flicker(result.preview, art) }

  // A later frame stores exactly the rows that were supplied differently from frame 0's.
  claim if succeeds { stores_changed_rows(result.screen, art) }

  // Given a row's palette, no codes with exact lettering have less error. In a later frame, that's
  // among the codes that also keep the still pixels.
  claim if succeeds {
    has_least_error(result.screen, art, if dithers { dither.apply(art) } else { art })
  }

  // Lettering that some display bytes show isn't refused, unless they rely on the case in NOTES.md.
  // Those bytes are free to flicker, so still pixels are never a reason to refuse.
  claim every screen: Animation {
    if screen.first.change_limit == change_limit
        and shows_lettering(screen, art)
        and has_own_entries(screen, art) {
      succeeds
    }
  }

  // Even in that case, it's never called impossible.
  claim every screen: Animation {
    if screen.first.change_limit == change_limit and shows_lettering(screen, art) {
      succeeds or fails lettering.Refusal.not_found(_)
    }
  }

  prove every screen: Animation {
    if screen.first.change_limit == change_limit and shows_lettering(screen, art) {
      lettering.would_do(palettes_of(screen.first), art, change_limit)
        and (not has_own_entries(screen, art)
          or lettering.all_have_own_entries(palettes_of(screen.first), art))
    }
  } by {
    its_palettes_would_do(screen, art)
  }

  reserved = lettering.reserve(art, change_limit)
  target = if dithers { dither.apply(art) } else { art }
  palettes = planner.plan(target, reserved, change_limit)
  first = fit_first(target, palettes, change_limit)
  later = fit_later(art, target, first, palettes)
  Encoding.of(Animation { first, later })
}

fn fit_first(target: Artwork, palettes: [Palette], change_limit: ChangeLimit) -> Frame {
  require palettes.size == target.height()
  proved require lettering.would_do(palettes, target, change_limit)
  claim result.change_limit == change_limit and result.width == target.width
  claim result.rows.size == palettes.size

  rows = parallel.filled_by(target.height(), y => Row {
    writes: writes_between(palettes[max(y - 1, 0)], palettes[y], change_limit),
    codes: search.best_codes(target.row(0, y), palettes[y]),
  })

  Frame { width: target.width, change_limit, palette: palettes[0], rows }
}

// What moves is judged by `art`, since the dither can make two colors the same in `target`.
fn fit_later(
  art: Artwork,
  target: Artwork,
  first: Frame,
  palettes: [Palette],
) -> List<List<Patch>> {
  if art.frame_count == 1 { return [] }

  still = parallel.filled_by(art.height(), y => motion.still_pixels(art, y))
  parallel.filled_by(
    art.frame_count - 1,
    n => parallel.map(motion.changed_rows(art, n + 1), y => Patch {
      y,
      codes: later_codes(target.row(n + 1, y), still[y], first.rows[y].codes, palettes[y]),
    }),
  )
}

fn later_codes(row: [Pixel], still: [Bool], first_codes: [Code], palette: Palette) -> List<Code> {
  require still.size == row.size, first_codes.size == row.size

  search.best_codes(motion.pinned(row, still, show_row(first_codes, palette)), palette)
}

// Returns exactly `count` writes that turn one palette into the next.
fn writes_between(above: Palette, palette: Palette, count: ChangeLimit) -> List<Write> {
  proved require changed_entries(above, palette) <= count
  claim result.size == count and written(above, result) == palette

  var writes = List<Write>()
  for entry in 0..palette_size {
    invariant writes.size == range_list(0, entry).count(e => above[e] != palette[e])
    invariant every e in 0..16 {
      written(above, writes)[e] == if e < entry { palette[e] } else { above[e] }
    }

    if palette[entry] != above[entry] {
      writes.push(Write { entry: u8(entry), color: palette[entry] })
    }
  }

  while writes.size < count { writes.push(Write { entry: 0, color: palette[0] }) }

  writes
}

spec fn keeps_change_limit(frame: Frame, change_limit: Int) -> Bool {
  every y in 0..frame.rows.size {
    changed_entries(palette_after(frame, y), palette_after(frame, y + 1)) <= change_limit
  }
}

spec fn has_shape_of(screen: Animation, art: Artwork) -> Bool {
  screen.first.width == art.width
    and screen.first.rows.size == art.height()
    and screen.frame_count() == art.frame_count
}

spec fn shows_lettering(screen: Animation, art: Artwork) -> Bool {
  has_shape_of(screen, art) and every frame in 0..art.frame_count {
    every y in 0..art.height() {
      is_exact(art.row(frame, y), screen.codes(frame, y), screen.palette(y))
    }
  }
}

spec fn has_least_error(screen: Animation, art: Artwork, target: Artwork) -> Bool {
  has_shape_of(screen, target) and every y in 0..target.height() {
    (first_codes, palette) = (screen.codes(0, y), screen.palette(y))
    search.has_least_error(target.row(0, y), first_codes, palette)
      and every frame in 1..target.frame_count {
        row = target.row(frame, y)
        every other: List<Code> {
          if is_exact(row, other, palette) and keeps_still(art, y, other, first_codes, palette) {
            search.row_error(row, screen.codes(frame, y), palette)
              <= search.row_error(row, other, palette)
          }
        }
      }
  }
}

spec fn keeps_still(
  art: Artwork,
  y: Int,
  codes: [Code],
  first_codes: [Code],
  palette: Palette,
) -> Bool {
  every x in 0..art.width {
    if is_still(art, y, x) {
      color_at(codes, palette, x) == color_at(first_codes, palette, x)
    }
  }
}

spec fn has_own_entries(screen: Animation, art: Artwork) -> Bool {
  every y in 0..art.height() { lettering.has_own_entries(screen.palette(y), art, y) }
}

spec fn stores_changed_rows(screen: Animation, art: Artwork) -> Bool {
  has_shape_of(screen, art) and every n, patches in screen.later {
    every y in 0..art.height() {
      (any patch in patches { patch.y == y }) == (art.row(n + 1, y) != art.row(0, y))
    }
  }
}

spec fn has_no_flicker(preview: Picture, art: Artwork) -> Bool {
  height = art.height()
  preview.width == art.width and preview.rows.size == art.rows.size and every y in 0..height {
    every a in 0..art.frame_count {
      every b in 0..art.frame_count {
        (one, other) = (preview.rows[a * height + y], preview.rows[b * height + y])
        (art.row(a, y) != art.row(b, y) or one == other) and every x in 0..art.width {
          if is_still(art, y, x) { one[x] == other[x] }
        }
      }
    }
  }
}

spec fn has_exact_lettering(preview: Picture, art: Artwork) -> Bool {
  preview.width == art.width and preview.rows.size == art.rows.size and every y, row in art.rows {
    every x, pixel in row {
      if pixel.is_lettering { preview.rows[y][x] == pixel.rgb }
    }
  }
}
