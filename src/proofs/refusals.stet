// Shows that `reserve` only calls impossible what no palettes could serve, and only refuses what
// none could serve directly.
part of lettering

spec fn is_needed_exactly(row: [Pixel], ink: Color) -> Bool {
  any x in 0..row.size { nearest(row[x].rgb) == ink and needs_own_entry(row, x) }
}

spec fn is_needed_nearly(row: [Pixel], ink: Color) -> Bool {
  any x in 0..row.size { nearest(row[x].rgb) == ink and needs_near_entry(row, x) }
}

// Whether the needs have all that the row calls for.
spec fn covers(exactly: [Color], nearly: [Color], row: [Pixel]) -> Bool {
  every x in 0..row.size {
    if is_marked(row, x) {
      ink = nearest(row[x].rgb)
      to_rgb(ink) == row[x].rgb
        and (not needs_own_entry(row, x) or exactly.has(ink))
        and (not needs_near_entry(row, x) or nearly.has(ink))
    }
  }
}

spec fn are_needs_of(needs: Needs, row: [Pixel]) -> Bool {
  (every palette: Palette {
    if serves(palette, row) { has_all(palette, needs.exactly) }
  })
    and (every ink in needs.nearly { is_needed_nearly(row, ink) })
    and covers(needs.exactly, needs.nearly, row)
}

spec fn are_shared_needs(needs: Needs, art: Artwork, y: Int) -> Bool {
  0 <= y < art.height()
    and needs.exactly.all_distinct(color => color)
    and (every palette: Palette {
      if serves_frames(palette, art, y) { has_all(palette, needs.exactly) }
    })
    and (every palette: Palette {
      if has_own_entries(palette, art, y) { has_all(palette, needs.nearly) }
    })
    and every frame in 0..art.frame_count { covers(needs.exactly, needs.nearly, art.row(frame, y)) }
}

spec fn are_entries_for(entries: [Color], needs: Needs) -> Bool {
  entries.all_distinct(color => color)
    and has_all(entries, needs.exactly)
    and (every stored in entries { needs.exactly.has(stored) or needs.nearly.has(stored) })
    and every ink in needs.nearly {
      any stored in entries { differing_channels(stored, ink) <= 1 }
    }
}

spec fn is_unavoidable(colors: [Color], art: Artwork, y: Int) -> Bool {
  colors.all_distinct(color => color) and every palette: Palette {
    if serves_directly(palette, art, y) { has_all(palette, colors) }
  }
}

proof fn exact_needs_fit(colors: [Color], art: Artwork, y: Int) {
  require colors.all_distinct(color => color)
  require every palette: Palette {
    if serves_frames(palette, art, y) { has_all(palette, colors) }
  }

  claim every palette: Palette {
    if serves_frames(palette, art, y) { colors.size <= palette_size }
  } by {
    pigeonhole(colors, color => color, palette[..])
  }
}

proof fn chosen_entries_serve(needs: Needs, entries: [Color], art: Artwork, y: Int) {
  require are_shared_needs(needs, art, y), are_entries_for(entries, needs)

  claim serves_frames(entries, art, y) and is_unavoidable(entries, art, y)
  claim every palette: Palette {
    if serves_directly(palette, art, y) { entries.size <= palette_size }
  }

  prove every palette: Palette {
    if serves_directly(palette, art, y) {
      has_all(palette, entries) and entries.size <= palette_size
    }
  } by {
    pigeonhole(entries, color => color, palette[..])
  }
}

spec fn is_schedule(palettes: [Palette], needs: [List<Color>], change_limit: Int) -> Bool {
  palettes.size == needs.size
    and (every y, colors in needs {
      colors.all_distinct(color => color) and has_all(palettes[y], colors)
    })
    and every y in 1..palettes.size {
      changed_entries(palettes[y - 1], palettes[y]) <= change_limit
    }
}

// How many holds, or how many entries at row y, have a color that no row from `since` needed.
spec fn idle_holds(holds: [Hold], since: Int) -> Int {
  holds.count(hold => hold.last_needed < since)
}

spec fn idle_entries(needs: [List<Color>], y: Int, stored: [Color], since: Int) -> Int {
  stored.count(color => last_need(needs, y, color) < since)
}

// However far up you look, no schedule has fewer colors waiting at row y than the holds have.
spec fn is_unbeaten(needs: [List<Color>], change_limit: Int, y: Int, holds: [Hold]) -> Bool {
  if y < 0 or y >= needs.size { return holds.is_empty() }
  every palettes: List<Palette> {
    if is_schedule(palettes, needs, change_limit) {
      every since in 0..y + 1 {
        idle_holds(holds, since) <= idle_entries(needs, y, palettes[y], since)
      }
    }
  }
}

proof fn unbeaten_holds_fit(needs: [List<Color>], change_limit: Int, y: Int, holds: [Hold]) {
  require 0 <= y < needs.size,
    are_holds_at(needs, y, holds),
    is_unbeaten(needs, change_limit, y, holds)

  claim every palettes: List<Palette> {
    if is_schedule(palettes, needs, change_limit) { holds.size <= palette_size }
  } by {
    prove idle_holds(holds, y) == holds.size
  }
}

spec fn is_oldest_first(holds: [Hold]) -> Bool {
  every j in 0..holds.size {
    every i in 0..j { holds[i].last_needed <= holds[j].last_needed }
  }
}

proof fn oldest_loads_are_unbeaten(
  needs: [List<Color>],
  limit: ChangeLimit,
  y: Int,
  below: [Hold],
  waiting: [Hold],
  own: [Hold],
  holds: [Hold],
) {
  loads = min(waiting.size, limit)

  require 0 <= y < needs.size, is_unbeaten(needs, limit, y + 1, below)
  require colors_of(own) == needs[y], are_holds_at(needs, y, own)
  require is_permutation(waiting, below.filter(hold => hold.last_needed != y)),
    is_oldest_first(waiting)
  require holds == waiting[loads..] + own

  claim is_unbeaten(needs, limit, y, holds)

  prove every palettes: List<Palette> {
    if is_schedule(palettes, needs, limit) {
      every since in 0..y + 1 {
        idle_holds(holds, since) <= idle_entries(needs, y, palettes[y], since)
      }
    }
  } by {
    prove every since in 0..y + 1 {
      idle_holds(holds, since) <= idle_entries(needs, y, palettes[y], since)
    } by {
      // Each load takes away an idle hold while there is one, and no change can do more.
      loads_take_the_idlest(waiting, limit, since)
      own_holds_take_entries(needs, y, own, palettes[y], since)
      if y + 1 < needs.size {
        only_changes_free_entries(needs, y + 1, palettes[y], palettes[y + 1], since)
      }
    }
  }
}

proof fn loads_take_the_idlest(waiting: [Hold], limit: ChangeLimit, since: Int) {
  loads = min(waiting.size, limit)

  require is_oldest_first(waiting)

  claim idle_holds(waiting[loads..], since) <= max(idle_holds(waiting, since) - limit, 0)
}

proof fn own_holds_take_entries(
  needs: [List<Color>],
  y: Int,
  own: [Hold],
  stored: [Color],
  since: Int,
) {
  require 0 <= y < needs.size, since <= y, colors_of(own) == needs[y], are_holds_at(needs, y, own)
  require needs[y].all_distinct(color => color), has_all(stored, needs[y])

  claim idle_holds(own, since) + idle_entries(needs, y + 1, stored, since)
    <= idle_entries(needs, y, stored, since)

  wanted = needs[y].filter(color => last_need(needs, y, color) < since)
  taken = stored.filter(color => needs[y].has(color) and last_need(needs, y, color) < since)
  pigeonhole(wanted, color => color, taken)
}

proof fn only_changes_free_entries(
  needs: [List<Color>],
  y: Int,
  above: Palette,
  palette: Palette,
  since: Int,
) {
  claim idle_entries(needs, y, palette, since)
    <= idle_entries(needs, y, above, since) + changed_entries(above, palette)
}
