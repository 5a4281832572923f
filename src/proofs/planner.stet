// Shows that the reserved colors get into the palette, whatever the estimates say.
part of planner

spec fn is_unreserved(palette: Palette, reserved: [Color], entry: Entry) -> Bool {
  not reserved.has(palette[entry]) or any earlier in 0..entry { palette[earlier] == palette[entry] }
}

spec fn swapped(palette: Palette, entry: Entry, color: Color) -> Palette {
  var after = palette
  after[entry] = color
  after
}

proof fn more_colors_lack_fewer(fewer: [Color], stored: [Color], colors: [Color]) {
  require has_all(stored, fewer)

  claim count_lacking(stored, colors) <= count_lacking(fewer, colors)
}

// If all 16 entries held different reserved colors, there could be no other.
proof fn a_missing_color_has_room(palette: Palette, reserved: [Color]) {
  require reserved.size <= palette_size

  claim has_all(palette, reserved) or any entry: Entry { is_unreserved(palette, reserved, entry) }

  if every entry in 0..16 { not is_unreserved(palette, reserved, Entry(entry)) } {
    pigeonhole(palette[..], stored => stored, reserved)
  }
}

proof fn a_swap_changes_one_entry(start: Palette, palette: Palette, entry: Entry, color: Color) {
  claim changed_entries(start, swapped(palette, entry, color))
    <= changed_entries(start, palette) + 1
}

proof fn a_swap_loses_nothing(palette: Palette, reserved: [Color], entry: Entry, color: Color) {
  after = swapped(palette, entry, color)

  require is_unreserved(palette, reserved, entry)

  claim count_lacking(after, reserved)
    <= count_lacking(palette, reserved) - Int(reserved.has(color) and not palette.has(color))
}
