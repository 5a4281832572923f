part of lettering

// So `serves` asks for nothing that exact lettering can do without.
pub proof fn exact_lettering_is_served(row: [Pixel], codes: [Code], palette: Palette) {
  require is_exact(row, codes, palette)

  claim serves(palette, row)

  prove every x in 0..=row.size {
    is_in_reach(row, x, color_at(codes, palette, x - 1), palette)
  }
}

pub proof fn more_colors_still_serve(colors: [Color], stored: [Color], art: Artwork, y: Int) {
  require serves_frames(colors, art, y), has_all(stored, colors)

  claim serves_frames(stored, art, y)
}

spec fn needs_own_entry(row: [Pixel], x: Int) -> Bool {
  is_marked(row, x)
    and fixed_color(row, x - 1) is some(previous)
    and differing_channels(previous, nearest(row[x].rgb)) > 1
}

// The nearest row above y that needs the color, or -1.
spec fn last_need(needs: [List<Color>], y: Int, color: Color) -> Int {
  decreases max(y, 0)
  claim -1 <= result < max(y, 0)

  if y <= 0 or y > needs.size { return -1 }
  if needs[y - 1].has(color) { y - 1 } else { last_need(needs, y - 1, color) }
}

spec fn colors_of(holds: [Hold]) -> [Color] { holds.map(hold => hold.color) }

spec fn are_holds_at(needs: [List<Color>], y: Int, holds: [Hold]) -> Bool {
  every hold in holds { hold.last_needed == last_need(needs, y, hold.color) }
}

proof fn only_loads_are_new(
  below: [Hold],
  waiting: [Hold],
  holds: [Hold],
  y: Int,
  limit: ChangeLimit,
) {
  stored = colors_of(holds)
  loads = min(waiting.size, limit)

  require is_permutation(waiting, below.filter(hold => hold.last_needed != y))
  require waiting[loads..].is_prefix_of(holds)
  require every hold in below { hold.last_needed != y or stored.has(hold.color) }

  claim count_lacking(stored, colors_of(below)) <= limit

  prove waiting[loads..].count(hold => not stored.has(hold.color)) == 0
  prove below.count(hold => not stored.has(hold.color)) <= limit
}
