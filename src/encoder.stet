// Turns artwork into display bytes and their preview.
must not panic

part proofs/encoder

import parallel
import ./animation { Animation, Patch, are_patches_for }
import ./artwork { Artwork, Pixel, can_stand_for, has_same_lettering }
import ./color { Color }
import ./dimming { Brightness }
import ./display {
  ChangeLimit, Code, Frame, Palette, Row, Write, changed_entries, color_at, palette_after,
  palette_size, show_row, written,
}
import ./dither
import ./frame_file
import ./lettering { is_exact, keeps_limits, serves, serves_frames }
import ./motion { are_best_later, can_be_pinned, changed_count, is_still, stillness }
import ./picture { Picture }
import ./planner
import ./search

// The frames and the preview come from the bytes alone, and not from what the search meant them to
// be. `dimmed` is the artwork that was aimed at, before any dither, for the report to measure
// against.
pub type Encoding {
  pub readonly bytes: List<u8>,
  screen: Animation,
  pub readonly preview: Picture,
  pub readonly dimmed: Artwork,
}
  claim frame_file.is_well_formed(@bytes) and frame_file.holds_animation(@bytes, @screen)
  claim picture.is_preview_of(@preview, @screen)
  claim @preview.width == @dimmed.width and @preview.rows.size == @dimmed.rows.size

fn Encoding.of(fitted: Animation, take dimmed: Artwork) -> Encoding {
  proved require has_shape_of(fitted, dimmed)
  claim result.screen == fitted and result.bytes.size == frame_file.size_of(fitted)
  claim result.dimmed == dimmed

  bytes = frame_file.pack(fitted)
  screen = frame_file.unpack(bytes) catch _ { never }
  proof frame_file.holds_one_animation(bytes, screen, fitted)
  preview = picture.of_animation(screen)
  Encoding { bytes, screen, preview, dimmed }
}

pub fn encode(
  take art: Artwork,
  change_limit: ChangeLimit,
  dithers: Bool = false,
  brightness: Brightness = dimming.full,
) -> Encoding {
  claim terminates

  // The header has the limit that was asked for, and no row changes more palette entries than that.
  claim if succeeds { result.screen.first.change_limit == change_limit }
  claim if succeeds { keeps_change_limit(result.screen.first, change_limit) }

  // Every pixel of lettering has exactly the color that was supplied.
  claim if succeeds { has_exact_lettering(result.preview, art) }

  // Every frame shows a still pixel in the same color, and a row alike if it was supplied alike.
  claim if succeeds { has_no_flicker(result.preview, art) }

  // A later frame stores exactly the rows that were supplied differently from frame 0's.
  claim if succeeds { stores_changed_rows(result.screen, art) }

  // The size of the bytes doesn't depend on the brightness, so one ROM layout does for all.
  claim if succeeds { result.bytes.size == rom_size(art, change_limit) }

  // The report is given the same dimmed artwork that the next claim is about.
  claim if succeeds { result.dimmed == dimming.apply(art, brightness) }

  // Given a row's palette, no codes with exact lettering have less error from the dimmed artwork.
  // In a later frame, that's among the codes that also keep the still pixels.
  claim if succeeds {
    wanted = dimming.apply(art, brightness)
    has_best_frames(result.screen, art, if dithers { dither.apply(wanted) } else { wanted })
  }

  // Lettering that some display bytes show is only refused under the one-pixel gap rule (NOTES.md).
  // Those bytes are free to flicker, so still pixels are never a reason to refuse.
  claim every screen: Animation {
    if screen.first.change_limit == change_limit
        and shows_lettering(screen, art)
        and suits_gap_rule(screen, art) {
      succeeds
    }
  }

  // Even under that rule, it's never called impossible.
  claim every screen: Animation {
    if screen.first.change_limit == change_limit and shows_lettering(screen, art) {
      succeeds or fails lettering.Refusal.not_found(_)
    }
  }

  prove every screen: Animation {
    if screen.first.change_limit == change_limit and shows_lettering(screen, art) {
      lettering.would_do(palettes_of(screen.first), art, change_limit)
        and (not suits_gap_rule(screen, art)
          or lettering.all_have_own_entries(palettes_of(screen.first), art))
    }
  } by {
    its_palettes_would_do(screen, art)
  }

  reserved = lettering.reserve(art, change_limit)
  spec supplied = art

  // The artwork is dimmed in place, and a copy is kept to judge what moves. Dimming the copy would
  // need more memory, as it would outlive the original. At full brightness, one does for both.
  (undimmed, dimmed): (Artwork?, Artwork) = if brightness == dimming.full {
    (none, art)
  } else {
    (copy art, dimming.apply(art, brightness))
  }

  // The dither gets a copy, since the report needs `dimmed` as it is.
  dithered: Artwork? = if dithers { dither.apply(dimmed) } else { none }
  spec target = dithered else dimmed
  screen = fit_screen(undimmed else dimmed, dithered else dimmed, reserved, change_limit)
  encoding = Encoding.of(screen, dimmed)
  proof {
    preview_has_the_lettering(screen, encoding.preview, supplied, target)
    preview_has_no_flicker(screen, encoding.preview, supplied, target)
  }

  encoding
}

// Plans the palettes for `target`, and finds the codes of every frame. `art` is the artwork as it
// was supplied, and `reserved` has the colors that its lettering needs.
fn fit_screen(
  art: Artwork,
  target: Artwork,
  reserved: [List<Color>],
  change_limit: ChangeLimit,
) -> Animation {
  proved require can_stand_for(target, art)
  proved require reserved.size == art.height(), keeps_limits(reserved, palette_size, change_limit)
  proved require every y, colors in reserved { serves_frames(colors, art, y) }
  claim result.first.change_limit == change_limit
  claim has_best_frames(result, art, target) and stores_changed_rows(result, art)
  claim frame_file.size_of(result) == rom_size(art, change_limit)
  claim are_coded_alike(result, art)

  palettes = planner.plan(target, reserved, change_limit)
  proof planned_palettes_would_do(reserved, palettes, target, art, change_limit)
  first = fit_first(target, palettes, change_limit)
  screen = Animation { first, later: Patcher { art, target, first, palettes }.fit_later() }
  proof {
    every_row_is_best(screen, art, target)
    size_is_set_by_the_artwork(screen, art)

    // Rows that were supplied alike are shown alike, because they have the same codes.
    same_rows_have_same_codes(screen, art)
  }

  screen
}

fn fit_first(target: Artwork, palettes: [Palette], change_limit: ChangeLimit) -> Frame {
  require palettes.size == target.height()
  proved require lettering.would_do(palettes, target, change_limit)
  claim result.change_limit == change_limit and is_best_first(result, target)
  claim every y, palette in palettes { palette_after(result, y + 1) == palette }

  rows = parallel.filled_by(target.height(), y => Row {
    writes: writes_between(palettes[max(y - 1, 0)], palettes[y], change_limit),
    codes: search.best_codes(target.row(0, y), palettes[y]),
  })

  first = Frame { width: target.width, change_limit, palette: palettes[0], rows }
  prove every y in 0..palettes.size { palette_after(first, y + 1) == palettes[y] }
  prove every y, palette in palettes { serves(palette, target.row(0, y)) }
  first
}

// Fits the later frames to `target`, as patches to `first`. What moves is judged by `art`, since
// dimming or dither can make two colors the same in `target`.
type Patcher { art: read Artwork, target: read Artwork, first: read Frame, palettes: [Palette] }
  claim can_stand_for(@target, @art) and is_best_first(@first, @target)
  claim @palettes.size == @art.height() and every y, palette in @palettes {
    palette_after(@first, y + 1) == palette and serves_frames(palette, @target, y)
  }

// Returns the patches of each later frame.
fn Patcher.fit_later(self) -> List<List<Patch>> {
  claim result.size == @art.frame_count - 1
  claim every n, patches in result { are_best_patches(patches, @first, @art, @target, n + 1) }
  claim are_patched_alike(result, @art)

  if @art.frame_count == 1 { return [] }

  still = parallel.filled_by(@art.height(), y => motion.still_pixels(@art, y))
  later = parallel.filled_by(@art.frame_count - 1, n => @patches_for(n + 1, still))
  prove every y in 0..@art.height() {
    every a in 0..@art.frame_count {
      every b in 0..@art.frame_count {
        if @art.row(a, y) == @art.row(b, y) { @target.row(a, y) == @target.row(b, y) }
      }
    }
  }

  later
}

fn Patcher.patches_for(self, frame: Int, still: [List<Bool>]) -> List<Patch> {
  proved require 0 <= frame < @art.frame_count
  proved require still.size == @art.height(), every y, row in still { row == stillness(@art, y) }
  claim are_best_patches(result, @first, @art, @target, frame)
  claim every patch in result { patch.codes == @codes_for(frame, patch.y, still[patch.y]) }

  prove every y in 0..@art.height() {
    can_be_pinned(@target.row(frame, y), still[y], @first.rows[y].codes, @palettes[y])
  } by {
    row_can_be_pinned(@art, @target, frame, y, @first.rows[y].codes, @palettes[y])
  }

  changed = motion.changed_rows(@art, frame)
  prove every y in changed { y < @art.height() }
  patches = parallel.map(changed, y => Patch { y, codes: @codes_for(frame, y, still[y]) })
  prove every y in 0..@art.height() {
    (any patch in patches { patch.y == y }) == changed.has(u16(y))
  }

  patches
}

fn Patcher.codes_for(self, frame: Int, y: Int, still: [Bool]) -> List<Code> {
  proved require 0 <= frame < @art.frame_count, 0 <= y < @art.height(), still.size == @art.width

  later_codes(@target.row(frame, y), still, @first.rows[y].codes, @palettes[y])
}

// Returns the best codes for a row that show its still pixels as `first_codes` do.
fn later_codes(row: [Pixel], still: [Bool], first_codes: [Code], palette: Palette) -> List<Code> {
  require still.size == row.size, first_codes.size == row.size
  claim result.size == row.size
  claim if can_be_pinned(row, still, first_codes, palette) {
    are_best_later(row, still, result, first_codes, palette)
  }

  shown = show_row(first_codes, palette)
  prove every x in 0..shown.size { shown[x] == color_at(first_codes, palette, x) }
  pins = motion.pinned(row, still, shown)
  codes = search.best_codes(pins, palette)
  proof if can_be_pinned(row, still, first_codes, palette) {
    motion.best_for_pins_is_best(pins, row, still, first_codes, palette, codes)
  }

  codes
}

// Returns exactly `count` writes that turn one palette into the next.
fn writes_between(above: Palette, palette: Palette, count: ChangeLimit) -> List<Write> {
  proved require changed_entries(above, palette) <= count
  claim result.size == count and written(above, result) == palette

  var writes = List<Write>()
  for entry in 0..palette_size {
    invariant writes.size == range_list(0, entry).count(e => above[e] != palette[e])
    invariant every e in 0..16 {
      written(above, writes)[e] == if e < entry { palette[e] } else { above[e] }
    }

    if palette[entry] != above[entry] {
      writes.push(Write { entry: u8(entry), color: palette[entry] })
    }
  }

  while writes.size < count { writes.push(Write { entry: 0, color: palette[0] }) }

  writes
}

// The rest of this file defines the program's main promises, for the claims.

// Whether no row changes more palette entries than the limit. Every frame makes frame 0's writes.
spec fn keeps_change_limit(first: Frame, change_limit: Int) -> Bool {
  every y in 0..first.rows.size {
    changed_entries(palette_after(first, y), palette_after(first, y + 1)) <= change_limit
  }
}

// Whether the screen has the artwork's width, height and number of frames.
spec fn has_shape_of(screen: Animation, art: Artwork) -> Bool {
  screen.first.width == art.width
    and screen.first.rows.size == art.height()
    and screen.frame_count() == art.frame_count
}

// Whether the display shows all the lettering exactly, in every frame of the screen.
spec fn shows_lettering(screen: Animation, art: Artwork) -> Bool {
  has_shape_of(screen, art) and every frame in 0..art.frame_count {
    every y in 0..art.height() {
      is_exact(art.row(frame, y), screen.codes(frame, y), screen.palette(y))
    }
  }
}

// Whether no other codes bring a row closer to `target`, with its palette and exact lettering. A
// later frame also has to keep the pixels that are still in `art`.
spec fn has_best_frames(screen: Animation, art: Artwork, target: Artwork) -> Bool {
  has_shape_of(screen, target) and every y in 0..target.height() {
    (first_codes, palette) = (screen.codes(0, y), screen.palette(y))
    search.has_least_error(target.row(0, y), first_codes, palette)
      and every frame in 0..target.frame_count {
        are_best_later(
          target.row(frame, y),
          stillness(art, y),
          screen.codes(frame, y),
          first_codes,
          palette,
        )
      }
  }
}

// Whether each pixel that the one-pixel gap rule covers has an entry of its own color.
spec fn suits_gap_rule(screen: Animation, art: Artwork) -> Bool {
  every y in 0..art.height() { lettering.has_own_entries(screen.palette(y), art, y) }
}

// Whether each later frame stores exactly the rows that were supplied differently from frame 0's.
spec fn stores_changed_rows(screen: Animation, art: Artwork) -> Bool {
  has_shape_of(screen, art)
    and every n, patches in screen.later { has_changed_rows(patches, art, n + 1) }
}

spec fn has_changed_rows(patches: [Patch], art: Artwork, frame: Int) -> Bool {
  0 <= frame < art.frame_count and every y in 0..art.height() {
    (any patch in patches { patch.y == y }) == (art.row(frame, y) != art.row(0, y))
  }
}

// How many display bytes the format in README.md takes for the artwork.
spec fn rom_size(art: Artwork, change_limit: Int) -> Int {
  first_size(art, change_limit)
    + range_list(1, art.frame_count).sum(frame => later_size(art, frame))
}

spec fn first_size(art: Artwork, change_limit: Int) -> Int {
  header_size = if art.frame_count == 1 { 41 } else { 42 }
  header_size + art.height() * (2 * change_limit + codes_size(art))
}

spec fn later_size(art: Artwork, frame: Int) -> Int {
  2 + changed_count(art, frame) * (2 + codes_size(art))
}

spec fn codes_size(art: Artwork) -> Int { 3 * ((art.width + 3) / 4) }

// Whether any two frames show each still pixel alike, and each row that they were supplied alike.
spec fn has_no_flicker(preview: Picture, art: Artwork) -> Bool {
  height = art.height()
  preview.width == art.width and preview.rows.size == art.rows.size and every y in 0..height {
    every a in 0..art.frame_count {
      every b in 0..art.frame_count {
        (one, other) = (preview.rows[a * height + y], preview.rows[b * height + y])
        (art.row(a, y) != art.row(b, y) or one == other) and every x in 0..art.width {
          if is_still(art, y, x) { one[x] == other[x] }
        }
      }
    }
  }
}

// Whether every pixel of lettering has the color that was supplied.
spec fn has_exact_lettering(preview: Picture, art: Artwork) -> Bool {
  preview.width == art.width and preview.rows.size == art.rows.size and every y, row in art.rows {
    every x, pixel in row {
      if pixel.is_lettering { preview.rows[y][x] == pixel.rgb }
    }
  }
}
