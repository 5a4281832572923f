// Works out which colors each row's palette has to hold for its lettering to be exact, or refuses.
//
// Three codes can reach any color from any other, so most lettering needs nothing of the palette:
// the pixels before it can make way. It only needs an entry where it comes too soon after other
// lettering, or after the black that the row starts from. The frames share their palettes, so a row
// needs all that it needs in any frame.
//
// Lettering that's one free pixel after other lettering can make do with an entry that's a channel
// off. The one-pixel gap rule, in NOTES.md, says which entries are tried for it.
must not panic

part proofs/lettering, proofs/refusals

import ./artwork { Artwork, Pixel }
import ./color { Color, Rgb, black, nearest, to_rgb }
import ./display {
  ChangeLimit, Code, Palette, can_follow, changed_entries, color_at, differing_channels,
  palette_size,
}

pub type Refusal =
  | between_levels(x: Int, y: Int, frame: Int?, rgb: Rgb)  // no frame is named if there's only one
  | too_many_colors(y: Int, count: Int)
  | too_few_changes(y: Int)
  | not_found(y: Int)  // under the one-pixel gap rule, so other palettes might show it

pub Refusal is Shown {
  fn text(self) -> Text {
    match self {
      :between_levels(x, y, frame, rgb) => "the lettering at column {x}, row {y}"
        + (if frame is some(number) { " of frame {number}" } else { "" })
        + " is {hex(rgb)}, and the nearest color that the display has is {hex(to_rgb(nearest(rgb)))}"
      :too_many_colors(y, count) => "the lettering in row {y} calls for {count} palette colors, "
        + "and there are only {palette_size} entries"
      :too_few_changes(y) => "the lettering from row {y} down calls for new palette colors "
        + "faster than they can be changed"
      :not_found(y) => "no palettes were found for the lettering from row {y} down, though there "
        + "may be some. Try widening its one-pixel gaps, and any one-pixel left margin, to two pixels"
    }
  }
}

fn hex(rgb: Rgb) -> Text { "#{rgb[0].hex(2)}{rgb[1].hex(2)}{rgb[2].hex(2)}" }

// Returns the colors to keep in each row's palette. No row has more than the palette holds, or more
// than `change_limit` that the row above lacks.
pub fn reserve(art: Artwork, change_limit: ChangeLimit) -> List<List<Color>> fails Refusal {
  claim if succeeds {
    result.size == art.height() and keeps_limits(result, palette_size, change_limit)
  }

  claim if succeeds {
    every y, colors in result { serves_frames(colors, art, y) }
  }

  claim every palettes: List<Palette> {
    if would_do(palettes, art, change_limit) {
      succeeds or (fails :not_found(_) and not all_have_own_entries(palettes, art))
    }
  }

  var needs = List<Needs>()
  for y in 0..art.height() {
    invariant needs.size == y and every above in 0..y { are_shared_needs(needs[above], art, above) }

    needs.push(shared_needs(art, y))
  }

  // If even the exact needs can't be met, the display can't show the lettering.
  _ = schedule(needs.map(row_needs => row_needs.exactly), palette_size, change_limit)

  // From here on, a failure may just be a poor choice of entries.
  var chosen = List<List<Color>>()
  for y in 0..art.height() {
    invariant chosen.size == y and every above in 0..y {
      serves_frames(chosen[above], art, above) and is_unavoidable(chosen[above], art, above)
    }

    entries = choose_entries(needs[y])
    proof chosen_entries_serve(needs[y], entries, art, y)
    if entries.size > palette_size { fail :not_found(y) }
    chosen.push(entries)
  }

  reserved = schedule(chosen, palette_size, change_limit) catch :too_few_changes(y) {
    fail :not_found(y)
  }

  prove every y, colors in reserved { serves_frames(colors, art, y) } by {
    more_colors_still_serve(chosen[y], colors, art, y)
  }

  reserved
}

fn channels_apart(a: Color, b: Color) -> Int {
  Int(a[0] != b[0]) + Int(a[1] != b[1]) + Int(a[2] != b[2])
}

// The colors that a row's palette has to hold, and those that it has to come within a channel of.
// The second kind is for the one-pixel gap rule.
data Needs { exactly: List<Color>, nearly: List<Color> }

// Returns what row y needs in all the frames together.
fn shared_needs(art: Artwork, y: Int) -> Needs fails Refusal {
  require 0 <= y < art.height()
  claim if succeeds { are_shared_needs(result, art, y) }
  claim every palette: Palette {
    if serves_frames(palette, art, y) { succeeds }
  }

  var needed = Set<Color>(), needed_nearly = Set<Color>()
  for frame in 0..art.frame_count {
    invariant every done in 0..frame {
      covers(needed.keys(), needed_nearly.keys(), art.row(done, y))
    }

    invariant every palette: Palette {
      if serves_frames(palette, art, y) { has_all(palette, needed.keys()) }
    }

    invariant every palette: Palette {
      if has_own_entries(palette, art, y) { has_all(palette, needed_nearly.keys()) }
    }

    own = needs_of(art.row(frame, y), y, if art.frame_count > 1 { frame } else { none })
    needed.extend(own.exactly)
    needed_nearly.extend(own.nearly)
  }

  proof exact_needs_fit(needed.keys(), art, y)
  if needed.size > palette_size { fail :too_many_colors(y, needed.size) }
  Needs { exactly: needed.keys(), nearly: needed_nearly.keys() }
}

fn needs_of(row: [Pixel], y: Int, frame: Int?) -> Needs fails Refusal {
  claim if succeeds { are_needs_of(result, row) }
  claim every palette: Palette {
    if serves(palette, row) { succeeds }
  }

  var needed = Set<Color>(), needed_nearly = Set<Color>()
  var previous = black, previous_x = -1
  for x, pixel in row {
    invariant -1 <= previous_x < x and fixed_color(row, previous_x) == previous
    invariant every i in previous_x + 1..x { not is_marked(row, i) }

    // Neither set has a color that the row doesn't call for.
    invariant every ink in needed { is_needed_exactly(row, ink) }
    invariant every ink in needed_nearly { is_needed_nearly(row, ink) }

    invariant every i in 0..x {
      if is_marked(row, i) {
        ink = nearest(row[i].rgb)
        to_rgb(ink) == row[i].rgb
          and (not needs_own_entry(row, i) or needed.has(ink))
          and (not needs_near_entry(row, i) or needed_nearly.has(ink))
      }
    }

    if not pixel.is_lettering { continue }
    exact = nearest(pixel.rgb)
    if to_rgb(exact) != pixel.rgb { fail :between_levels(x, y, frame, pixel.rgb) }
    distance = x - previous_x  // Each pixel of the way can change one channel.
    if channels_apart(previous, exact) > distance {
      if distance == 1 { needed.add(exact) } else { needed_nearly.add(exact) }
    }

    (previous, previous_x) = (exact, x)
  }

  Needs { exactly: needed.keys(), nearly: needed_nearly.keys() }
}

// A color that's nearly needed shares an entry if it can, and otherwise gets one of its own.
fn choose_entries(needs: Needs) -> List<Color> {
  proved require needs.exactly.all_distinct(color => color)
  claim are_entries_for(result, needs)

  var entries = needs.exactly
  for wanted in needs.nearly {
    if not entries.any(stored => channels_apart(stored, wanted) <= 1) { entries.push(wanted) }
  }

  entries
}

// A color that a row has to hold, and the nearest row above that needs it, or -1.
data Hold { color: Color, last_needed: Int }

// Goes up from the last row, and loads each color as late as it can. If a row has more new colors
// than changes, the rest have to be held in the row above. It's best to load those that were needed
// longest ago, as the others would soon have to be held anyway. This finds a schedule whenever
// there is one.
//
// The program's `capacity` is always the palette's size. Tests pass a smaller one, so that they can
// compare the result with a search of every possible palette.
fn schedule(needs: [List<Color>], capacity: Int, change_limit: ChangeLimit) -> List<List<Color>>
    fails Refusal {
  claim if succeeds {
    result.size == needs.size and keeps_limits(result, capacity, change_limit)
  }

  claim if succeeds {
    every y, colors in needs { has_all(result[y], colors) }
  }

  claim every palettes: List<Palette> {
    if capacity == palette_size and is_schedule(palettes, needs, change_limit) { succeeds }
  }

  var reserved = List<List<Color>>(), holds = List<Hold>()
  own_holds = holds_for(needs)
  for y, own in reverse own_holds {
    invariant reserved.size == needs.size - y and are_holds_at(needs, y, holds)
    invariant reserved.size == 0 or reserved[reserved.size - 1] == colors_of(holds)
    invariant every i, colors in reserved {
      colors.size <= capacity and has_all(colors, needs[needs.size - 1 - i])
    }

    // So if these holds don't fit, no schedule's would.
    invariant is_unbeaten(needs, change_limit, y, holds)

    hold_above(edit holds, own, y, change_limit, proof_only(needs))
    proof unbeaten_holds_fit(needs, change_limit, y, holds)
    if holds.size > capacity { fail :too_few_changes(y) }
    reserved.push(holds.map(hold => hold.color))
  }

  reserved.reverse()
  reserved
}

// Returns a hold for each color that each row needs.
fn holds_for(needs: [List<Color>]) -> List<List<Hold>> {
  claim result.size == needs.size
  claim every y, own in result { colors_of(own) == needs[y] and are_holds_at(needs, y, own) }

  var last_rows = Map<Color, Int>(), own_holds = List<List<Hold>>()
  for y, colors in needs {
    invariant own_holds.size == y

    // The map has the latest row so far that needs each color.
    invariant every color: Color { (last_rows.get(color) else -1) == last_need(needs, y, color) }

    own_holds.push(colors.map(needed => Hold {
      color: needed,
      last_needed: last_rows.get(needed) else -1,
    }))

    for i, needed in colors {
      invariant every color: Color {
        (last_rows.get(color) else -1)
          == if colors[..i].has(color) { y } else { last_need(needs, y, color) }
      }

      last_rows[needed] = y
    }
  }

  own_holds
}

// Turns the holds of the row below into those of row y.
fn hold_above(
  edit holds: List<Hold>,
  own: [Hold],
  y: Int,
  change_limit: ChangeLimit,
  needs: ProofOnly<List<List<Color>>>,
) {
  proved require 0 <= y < needs.size, are_holds_at(needs, y + 1, holds)
  proved require colors_of(own) == needs[y], are_holds_at(needs, y, own)
  proved require is_unbeaten(needs, change_limit, y + 1, holds)
  claim are_holds_at(needs, y, holds) and has_all(colors_of(holds), needs[y])
  claim count_lacking(colors_of(holds), colors_of(old holds)) <= change_limit
  claim is_unbeaten(needs, change_limit, y, holds)

  holds.retain(hold => hold.last_needed != y)
  holds.sort_by(hold => hold.last_needed)
  spec waiting = holds
  prove every hold in waiting { (old holds).has(hold) and hold.last_needed != y }
  holds.remove_range(0, min(holds.size, change_limit))
  holds.extend(own)
  proof only_loads_are_new(old holds, waiting, holds, y, change_limit)
  proof oldest_loads_are_unbeaten(needs, change_limit, y, old holds, waiting, own, holds)
}

// The rest of this file says what exact lettering is, and what it takes, for the claims.

pub spec fn is_exact(row: [Pixel], codes: [Code], palette: Palette) -> Bool {
  codes.size == row.size and every x, pixel in row {
    if pixel.is_lettering { to_rgb(color_at(codes, palette, x)) == pixel.rgb }
  }
}

pub spec fn is_marked(row: [Pixel], x: Int) -> Bool { 0 <= x < row.size and row[x].is_lettering }

// Whether codes from pixel x on can get from `held` to the next lettering in time.
pub spec fn is_in_reach(row: [Pixel], x: Int, held: Color, stored: [Color]) -> Bool {
  if is_marked(row, x) { return can_follow(held, nearest(row[x].rgb), stored) }
  if not is_marked(row, x + 1) { return true }
  ink = nearest(row[x + 1].rgb)
  differing_channels(held, ink) <= 2 or any near in stored { differing_channels(near, ink) <= 1 }
}

// Whether a palette with these colors can show the row's lettering.
pub spec fn serves(stored: [Color], row: [Pixel]) -> Bool {
  is_in_reach(row, 0, black, stored) and every x, pixel in row {
    if pixel.is_lettering {
      to_rgb(nearest(pixel.rgb)) == pixel.rgb
        and is_in_reach(row, x + 1, nearest(pixel.rgb), stored)
    }
  }
}

// The same, for row y of every frame.
pub spec fn serves_frames(stored: [Color], art: Artwork, y: Int) -> Bool {
  0 <= y < art.height() and every frame in 0..art.frame_count { serves(stored, art.row(frame, y)) }
}

pub spec fn has_all(stored: [Color], colors: [Color]) -> Bool {
  every color in colors { stored.has(color) }
}

pub spec fn count_lacking(stored: [Color], colors: [Color]) -> Int {
  colors.count(color => not stored.has(color))
}

pub spec fn keeps_limits(reserved: [List<Color>], capacity: Int, change_limit: Int) -> Bool {
  (every colors in reserved { colors.size <= capacity })
    and every y in 1..reserved.size { count_lacking(reserved[y - 1], reserved[y]) <= change_limit }
}

// Whether the one-pixel gap rule covers pixel x. It's one free pixel after other lettering or the
// row's start, and differs from that in all three channels.
spec fn needs_near_entry(row: [Pixel], x: Int) -> Bool {
  is_marked(row, x)
    and not is_marked(row, x - 1)
    and fixed_color(row, x - 2) is some(previous)
    and differing_channels(previous, nearest(row[x].rgb)) == 3
}

// The color that pixel x has to have, where black stands at -1.
spec fn fixed_color(row: [Pixel], x: Int) -> Color? {
  if x == -1 { black } else if is_marked(row, x) { nearest(row[x].rgb) } else { none }
}

// Whether each such pixel in row y of every frame has an entry of its own color.
pub spec fn has_own_entries(palette: Palette, art: Artwork, y: Int) -> Bool {
  0 <= y < art.height() and every frame in 0..art.frame_count {
    every x, pixel in art.row(frame, y) {
      if needs_near_entry(art.row(frame, y), x) { palette.has(nearest(pixel.rgb)) }
    }
  }
}

pub spec fn all_have_own_entries(palettes: [Palette], art: Artwork) -> Bool {
  palettes.size == art.height()
    and every y, palette in palettes { has_own_entries(palette, art, y) }
}

spec fn serves_directly(palette: Palette, art: Artwork, y: Int) -> Bool {
  serves_frames(palette, art, y) and has_own_entries(palette, art, y)
}

pub spec fn would_do(palettes: [Palette], art: Artwork, change_limit: Int) -> Bool {
  palettes.size == art.height()
    and (every y, palette in palettes { serves_frames(palette, art, y) })
    and every y in 1..palettes.size {
      changed_entries(palettes[y - 1], palettes[y]) <= change_limit
    }
}
