// Shows that pinning the still pixels never puts lettering out of reach, and loses no better codes.
part of motion

// Lettering only depends on the two pixels before it. If one of the three is still, frame 0's codes
// show the way, and otherwise nothing has changed.
proof fn pins_are_served(
  pins: [Pixel],
  row: [Pixel],
  still: [Bool],
  first_codes: [Code],
  palette: Palette,
) {
  require can_be_pinned(row, still, first_codes, palette),
    is_pinned(pins, row, still, first_codes, palette)

  claim serves(palette, pins)

  pin_is_in_reach(pins, row, still, first_codes, palette, -1, [0, 0, 0])
  prove every x, pin in pins {
    if pin.is_lettering {
      to_rgb(nearest(pin.rgb)) == pin.rgb and is_in_reach(pins, x + 1, nearest(pin.rgb), palette)
    }
  } by {
    pin_is_in_reach(pins, row, still, first_codes, palette, x, nearest(pin.rgb))
  }
}

proof fn pin_is_in_reach(
  pins: [Pixel],
  row: [Pixel],
  still: [Bool],
  first_codes: [Code],
  palette: Palette,
  x: Int,
  held: Color,
) {
  require can_be_pinned(row, still, first_codes, palette),
    is_pinned(pins, row, still, first_codes, palette)
  require if x == -1 {
    held == [0, 0, 0]
  } else {
    is_marked(pins, x) and held == nearest(pins[x].rgb)
  }

  claim is_in_reach(pins, x + 1, held, palette)

  if any near in x..x + 3 { still.get(near) == true } {
    prove every near in x..x + 3 {
      if is_marked(pins, near) {
        nearest(pins[near].rgb) == color_at(first_codes, palette, near)
      }
    }

    prove held == color_at(first_codes, palette, x)
  }
}

// Any codes that keep the still pixels have the same error there.
proof fn pins_change_error_equally(
  pins: [Pixel],
  row: [Pixel],
  palette: Palette,
  a: [Code],
  b: [Code],
  count: Int,
) {
  require 0 <= count <= row.size, pins.size == row.size
  require every x, pin in pins {
    pin == row[x] or color_at(a, palette, x) == color_at(b, palette, x)
  }

  decreases count

  claim error_before(row, a, palette, count) - error_before(row, b, palette, count)
    == error_before(pins, a, palette, count) - error_before(pins, b, palette, count)

  if count > 0 {
    pins_change_error_equally(pins, row, palette, a, b, count - 1)
  }
}

spec fn error_before(row: [Pixel], codes: [Code], palette: Palette, count: Int) -> Int {
  require count <= row.size

  range_list(0, count).sum(x => pixel_error(row[x].rgb, color_at(codes, palette, x)))
}

pub proof fn best_for_pins_is_best(
  pins: [Pixel],
  row: [Pixel],
  still: [Bool],
  first_codes: [Code],
  palette: Palette,
  codes: [Code],
) {
  require can_be_pinned(row, still, first_codes, palette),
    is_pinned(pins, row, still, first_codes, palette)
  require has_least_error(pins, codes, palette),
    not serves(palette, pins) or is_exact(pins, codes, palette)

  claim are_best_later(row, still, codes, first_codes, palette)

  pins_are_served(pins, row, still, first_codes, palette)
  prove every other: List<Code> {
    if is_exact(row, other, palette) and keeps_still(still, other, first_codes, palette) {
      row_error(row, codes, palette) <= row_error(row, other, palette)
    }
  } by {
    pins_change_error_equally(pins, row, palette, codes, other, row.size)
  }
}
