// Plans the palette of each row.
//
// A fringe appears at an edge, where two or three channels have to change at once. So the planner
// lists the edges in the next few rows, estimates what each would cost with and without a nearby
// palette color, and swaps in the colors that save the most. It only works with estimates, and the
// search then makes the best of each palette.
must not panic

part proofs/planner

import parallel
import ./artwork { Artwork, Pixel }
import ./color { Color, black, level_count, nearest, weights }
import ./display { ChangeLimit, Entry, Palette, black_palette, changed_entries, palette_size }
import ./lettering { count_lacking, has_all, keeps_limits }

// How many colors are tried side by side for each swap.
const candidate_count = 32

// Lettering can't use a color that's a little off, so this makes one cost more than any fringe.
const lettering_weight: F32 = 4096.0

// A pixel that would be better off picking its color from the palette. Costs are in squared levels.
data Edge {
  color: Color,
  fringe: F32,  // the cost of reaching the color a channel at a time
  weight: F32,  // multiplies the cost of picking a color that's a little off
}

// Returns a palette for each row, which differs from the one above in at most `change_limit`
// entries, and holds the colors that `lettering.reserve` gave for that row.
pub fn plan(art: Artwork, reserved: [List<Color>], change_limit: ChangeLimit) -> List<Palette> {
  require reserved.size == art.height()
  proved require keeps_limits(reserved, palette_size, change_limit)
  claim result.size == reserved.size
    and every y, palette in result { has_all(palette, reserved[y]) }
  claim every y in 1..result.size { changed_entries(result[y - 1], result[y]) <= change_limit }

  edges = parallel.filled_by(art.height(), y => edges_in(art, y))
  var palettes = List<Palette>(), palette = black_palette
  for y in 0..edges.size {
    invariant palettes.size == y and (y == 0 or palettes[y - 1] == palette)
    invariant every i in 0..y { has_all(palettes[i], reserved[i]) }

    proof if y > 0 {
      more_colors_lack_fewer(reserved[y - 1], palette, reserved[y])
    }

    // The first palette is loaded whole, and gets extra swaps to correct its early choices.
    swaps = if y == 0 { 2 * palette_size } else { change_limit }
    if swaps > 0 {
      improve(edit palette, upcoming(edges[y..], change_limit), reserved[y], swaps)
    }

    palettes.push(palette)
  }

  palettes
}

// The frames share their palettes, so this lists the edges in row y of them all.
fn edges_in(art: Artwork, y: Int) -> List<Edge> {
  require 0 <= y < art.height()

  var edges = List<Edge>()
  for frame in 0..art.frame_count {
    var left = black
    for pixel in art.row(frame, y) {
      here = nearest(pixel.rgb)
      gaps = channel_gaps(left, here)

      // One channel changes on time, and the two that matter least are each wrong for a pixel.
      fringe = gaps.sum() - max(gaps[0], max(gaps[1], gaps[2]))
      weight = if pixel.is_lettering { lettering_weight } else { 1.0 }
      if fringe > 0.0 { edges.push(Edge { color: here, fringe, weight }) }
      left = here
    }
  }

  edges
}

inline fn channel_gaps(a: Color, b: Color) -> [F32; 3] {
  var gaps = [F32(0); 3]
  for channel in 0..3 {
    difference = F32(a[channel]) - F32(b[channel])
    gaps[channel] = F32(weights[channel]) * difference * difference
  }

  gaps
}

// Gathers the edges that this row's palette should serve. The fewer changes there are, the longer a
// color has to last, so the further it looks. Nearer rows count for more.
fn upcoming(edges: [List<Edge>], change_limit: ChangeLimit) -> List<Edge> {
  if change_limit == 0 { return edges.flatten() }

  rows_to_replace_all = palette_size.ceil_div(change_limit)
  decay = 3.0 / F32(change_limit + 3)
  var gathered = List<Edge>(), share = F32(1)
  for row in edges.first_items(rows_to_replace_all) {
    for edge in row {
      gathered.push(Edge { ..edge, fringe: edge.fringe * share, weight: edge.weight * share })
    }

    share *= decay
  }

  gathered
}

// How well a palette serves an edge.
data Service {
  entry: Entry,  // the nearest one
  cost: F32,
  cost_without: F32,  // if that entry were lost
}

data Swap { entry: Entry, color: Color, saving: F32 }

// Makes up to `swaps` changes: first those that the reserved colors need, and then any that help.
fn improve(edit palette: Palette, edges: [Edge], reserved: [Color], swaps: Int) {
  proved require reserved.size <= palette_size, count_lacking(palette, reserved) <= swaps
  claim has_all(palette, reserved) and changed_entries(old palette, palette) <= swaps

  for done in 0..swaps {
    invariant count_lacking(palette, reserved) <= swaps - done
    invariant changed_entries(old palette, palette) <= done

    proof a_missing_color_has_room(palette, reserved)
    services = serve(edges, palette)
    missing = reserved.first_where(wanted => not palette.has(wanted))
    colors = if missing is some(wanted) {
      [wanted; candidate_count]
    } else {
      candidates(edges, services)
    }

    best = best_swap(edges, services, colors, unreserved_entries(palette, reserved)) else return
    if missing is none and best.saving <= 0.0 { return }
    proof {
      a_swap_changes_one_entry(old palette, palette, best.entry, best.color)
      a_swap_loses_nothing(palette, reserved, best.entry, best.color)
    }

    palette[best.entry] = best.color
  }
}

// If the palette has a reserved color twice, the second is free to go.
fn unreserved_entries(palette: Palette, reserved: [Color]) -> List<Entry> {
  claim every entry: Entry { result.has(entry) == is_unreserved(palette, reserved, entry) }

  var entries = List<Entry>()
  for entry, stored in palette {
    if not reserved.has(stored) or palette[..entry].has(stored) { entries.push(Entry(entry)) }
  }

  entries
}

// Colors with a row for each channel, so that vector code can compare them all with one edge.
type Lanes<n> { levels: [[F32; n]; 3] }

fn lanes_of<n>(colors: [Color; n]) -> Lanes<n> {
  var levels = [[F32(0); n]; 3]
  for lane, each_color in colors {
    for channel in 0..3 { levels[channel][lane] = F32(each_color[channel]) }
  }

  Lanes { levels }
}

// What the edge would cost if it picked each of the colors.
inline fn Lanes.costs<n>(self, edge: Edge) -> [F32; n] {
  var costs = [F32(0); n]
  for channel in 0..3 {
    level = F32(edge.color[channel])
    weight = F32(weights[channel]) * edge.weight
    for lane in 0..n {
      difference = @levels[channel][lane] - level
      costs[lane] += weight * difference * difference
    }
  }

  costs
}

inline fn lesser(a: F32, b: F32) -> F32 {
  if a < b { a } else { b }
}

simd fn serve(edges: [Edge], palette: Palette) -> List<Service> {
  claim result.size == edges.size

  lanes = lanes_of(palette)
  var services = List<Service>()
  for edge in edges {
    var best = Service { entry: 0, cost: edge.fringe, cost_without: edge.fringe }
    for entry, cost in lanes.costs(edge) {
      if cost < best.cost {
        best = Service { entry: u8(entry), cost, cost_without: best.cost }
      } else {
        best.cost_without = lesser(best.cost_without, cost)
      }
    }

    services.push(best)
  }

  services
}

// Returns the colors whose edges cost the most.
fn candidates(edges: [Edge], services: [Service]) -> [Color; candidate_count] {
  require services.size == edges.size

  var totals = [[[F32(0); level_count]; level_count]; level_count], seen = List<Color>()
  for i, edge in edges {
    if services[i].cost == 0.0 { continue }
    edit total = totals[edge.color[0]][edge.color[1]][edge.color[2]]
    if total == 0.0 { seen.push(edge.color) }
    total += services[i].cost
  }

  // The bits of positive floats are in the same order as their values.
  seen.sort_by_int(([red, green, blue]) => -Int(totals[red][green][blue].bits()))
  var worst = [black; candidate_count]
  for lane, costly in seen.first_items(candidate_count) { worst[lane] = costly }
  worst
}

// Returns the best way to put one of the colors in one of the entries, even if it's a loss.
simd fn best_swap(
  edges: [Edge],
  services: [Service],
  colors: [Color; candidate_count],
  entries: [Entry],
) -> Swap? {
  require services.size == edges.size
  claim if result is some(swap) {
    entries.has(swap.entry) and colors.has(swap.color)
  } else {
    entries.is_empty()
  }

  lanes = lanes_of(colors)

  // What each color would save as a 17th entry, and how much of that is lost by evicting each
  // entry.
  var savings = [F32(0); candidate_count], losses = [[F32(0); candidate_count]; palette_size]
  for i, edge in edges {
    service = services[i]
    costs = lanes.costs(edge)
    for lane in 0..candidate_count {
      with_both = lesser(costs[lane], service.cost)
      savings[lane] += service.cost - with_both
      losses[service.entry][lane] += lesser(costs[lane], service.cost_without) - with_both
    }
  }

  var best: Swap? = none
  for entry in entries {
    for lane in 0..candidate_count {
      saving = savings[lane] - losses[entry][lane]
      if best is some(leader) and leader.saving >= saving { continue }
      best = Swap { entry, color: colors[lane], saving }
    }
  }

  best
}
