part of encoder

// What each stage of the fitting gives.

spec fn is_best_first(first: Frame, target: Artwork) -> Bool {
  first.width == target.width
    and first.rows.size == target.height()
    and every y, row in first.rows {
      is_exact(target.row(0, y), row.codes, palette_after(first, y + 1))
        and search.has_least_error(target.row(0, y), row.codes, palette_after(first, y + 1))
    }
}

spec fn are_best_patches(
  patches: [Patch],
  first: Frame,
  art: Artwork,
  target: Artwork,
  frame: Int,
) -> Bool {
  are_patches_for(first, patches)
    and has_changed_rows(patches, art, frame)
    and patches.size == changed_count(art, frame)
    and frame < target.frame_count
    and first.rows.size == target.height()
    and every patch in patches {
      y = Int(patch.y)
      are_best_later(
        target.row(frame, y),
        stillness(art, y),
        patch.codes,
        first.rows[y].codes,
        palette_after(first, y + 1),
      )
    }
}

spec fn are_patched_alike(later: [List<Patch>], art: Artwork) -> Bool {
  later.size < art.frame_count and every a in 0..later.size {
    every b in 0..later.size {
      every one in later[a] {
        every other in later[b] {
          if one.y == other.y
              and one.y < art.height()
              and art.row(a + 1, one.y) == art.row(b + 1, one.y) {
            one.codes == other.codes
          }
        }
      }
    }
  }
}

spec fn are_coded_alike(screen: Animation, art: Artwork) -> Bool {
  every y in 0..art.height() {
    every a in 0..art.frame_count {
      every b in 0..art.frame_count {
        if art.row(a, y) == art.row(b, y) { screen.codes(a, y) == screen.codes(b, y) }
      }
    }
  }
}

proof fn planned_palettes_would_do(
  reserved: [List<Color>],
  palettes: [Palette],
  target: Artwork,
  art: Artwork,
  change_limit: Int,
) {
  require can_stand_for(target, art), reserved.size == art.height(), palettes.size == art.height()
  require every y, colors in reserved {
    serves_frames(colors, art, y) and lettering.has_all(palettes[y], colors)
  }

  require every y in 1..palettes.size {
    changed_entries(palettes[y - 1], palettes[y]) <= change_limit
  }

  claim lettering.would_do(palettes, target, change_limit)

  prove every y, palette in palettes { serves_frames(palette, target, y) } by {
    lettering.more_colors_still_serve(reserved[y], palette, art, y)
    prove every frame in 0..art.frame_count { serves(palette, target.row(frame, y)) } by {
      same_lettering_is_served(palette, target.row(frame, y), art.row(frame, y))
    }
  }
}

proof fn same_lettering_is_served(palette: Palette, a: [Pixel], b: [Pixel]) {
  require has_same_lettering(a, b), serves(palette, b)

  claim serves(palette, a)
}

proof fn row_can_be_pinned(
  art: Artwork,
  target: Artwork,
  frame: Int,
  y: Int,
  first_codes: [Code],
  palette: Palette,
) {
  require can_stand_for(target, art),
    0 <= frame < art.frame_count,
    serves_frames(palette, target, y)
  require is_exact(target.row(0, y), first_codes, palette)

  claim can_be_pinned(target.row(frame, y), stillness(art, y), first_codes, palette)

  prove every x in 0..art.width {
    if not motion.moves(art, y, x) { target.row(frame, y)[x] == target.row(0, y)[x] }
  }
}

// A row that isn't stored is the same as frame 0's, so frame 0's codes are the best for it too.
proof fn every_row_is_best(screen: Animation, art: Artwork, target: Artwork) {
  require can_stand_for(target, art), has_shape_of(screen, art), is_best_first(screen.first, target)
  require every n, patches in screen.later {
    are_best_patches(patches, screen.first, art, target, n + 1)
  }

  claim has_best_frames(screen, art, target) and stores_changed_rows(screen, art)

  prove every y in 0..art.height() {
    every frame in 0..art.frame_count {
      are_best_later(
        target.row(frame, y),
        stillness(art, y),
        screen.codes(frame, y),
        screen.codes(0, y),
        screen.palette(y),
      )
    }
  } by {
    prove screen.codes(0, y) == screen.first.rows[y].codes
    if frame == 0 or not any patch in screen.later[frame - 1] { patch.y == y } {
      prove art.row(frame, y) == art.row(0, y)
      prove target.row(frame, y) == target.row(0, y)
        and screen.codes(frame, y) == screen.codes(0, y)
    }
  }
}

proof fn same_rows_have_same_codes(screen: Animation, art: Artwork) {
  require stores_changed_rows(screen, art), are_patched_alike(screen.later, art)

  claim are_coded_alike(screen, art)
}

proof fn size_is_set_by_the_artwork(screen: Animation, art: Artwork) {
  require has_shape_of(screen, art)
  require every n, patches in screen.later { patches.size == changed_count(art, n + 1) }

  claim frame_file.size_of(screen) == rom_size(art, screen.first.change_limit)

  later_sizes_add_up(
    screen.later,
    art,
    first_size(art, screen.first.change_limit),
    screen.later.size,
  )
}

proof fn later_sizes_add_up(later: [List<Patch>], art: Artwork, start: Int, count: Int) {
  require 0 <= count <= later.size
  require every n, patches in later { patches.size == changed_count(art, n + 1) }
  decreases count

  claim frame_file.later_end(start, art.width, later[..count])
    == start + range_list(1, count + 1).sum(frame => later_size(art, frame))

  if count > 0 { later_sizes_add_up(later, art, start, count - 1) }
}

proof fn preview_has_the_lettering(
  screen: Animation,
  preview: Picture,
  art: Artwork,
  target: Artwork,
) {
  require picture.is_preview_of(preview, screen), can_stand_for(target, art)
  require has_best_frames(screen, art, target)

  claim has_exact_lettering(preview, art)

  height = art.height()
  prove every at, row in art.rows {
    every x, pixel in row {
      if pixel.is_lettering { preview.rows[at][x] == pixel.rgb }
    }
  } by {
    (frame, y) = (at / height, at % height)
    prove picture.is_row_of(preview.rows[at], screen, frame, y)
    prove is_exact(target.row(frame, y), screen.codes(frame, y), screen.palette(y))
  }
}

proof fn preview_has_no_flicker(
  screen: Animation,
  preview: Picture,
  art: Artwork,
  target: Artwork,
) {
  require picture.is_preview_of(preview, screen),
    has_shape_of(screen, art),
    are_coded_alike(screen, art)
  require has_best_frames(screen, art, target)

  claim has_no_flicker(preview, art)

  prove every y in 0..art.height() {
    every frame in 0..art.frame_count {
      every x in 0..art.width {
        if is_still(art, y, x) {
          preview.rows[frame * art.height() + y][x] == color.to_rgb(screen.color(0, y, x))
        }
      }
    }
  } by {
    prove picture.is_row_of(preview.rows[frame * art.height() + y], screen, frame, y)
    prove motion.keeps_still(
      stillness(art, y),
      screen.codes(frame, y),
      screen.codes(0, y),
      screen.palette(y),
    )
    prove stillness(art, y)[x]
  }
}

spec fn palettes_of(first: Frame) -> List<Palette> {
  claim result.size == first.rows.size
  claim every y, palette in result { palette == palette_after(first, y + 1) }

  range_list(0, first.rows.size).map(y => palette_after(first, y + 1))
}

proof fn its_palettes_would_do(screen: Animation, art: Artwork) {
  require shows_lettering(screen, art)

  palettes = palettes_of(screen.first)
  claim lettering.would_do(palettes, art, screen.first.change_limit)
  claim if suits_gap_rule(screen, art) { lettering.all_have_own_entries(palettes, art) }

  prove every y, palette in palettes { serves_frames(palette, art, y) } by {
    prove every frame in 0..art.frame_count { serves(palette, art.row(frame, y)) } by {
      lettering.exact_lettering_is_served(art.row(frame, y), screen.codes(frame, y), palette)
    }
  }

  prove every y in 1..palettes.size {
    changed_entries(palettes[y - 1], palettes[y]) <= screen.first.change_limit
  } by {
    display.changes_are_limited(screen.first, y)
  }
}
