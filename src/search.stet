// Finds the best codes for one row, given its palette.
//
// This is a shortest path through the 4,096 colors that each pixel might have, worked out from
// right to left. But a code that changes a channel doesn't care what that channel was, so the cost
// from there to the row's end depends only on the two channels that it holds. Three planes of
// 16 x 16 costs therefore stand for all the colors.
//
// A pixel's costs are relative to that of picking its best palette entry, which keeps them small
// however wide the row is. The wrapping operators only spare the vector code its guards. Each cost
// that they give is proved to equal the exact one, in proofs/least_costs.stet's model.
must not panic

part proofs/least_costs, proofs/planes, proofs/best_codes

import ./artwork { Pixel }
import ./color {
  Channel, Color, Level, Rgb, black, channel_error, level_count, nearest, nearest_level, to_rgb,
  weights,
}
import ./display {
  Code, Entry, Palette, can_follow, change_code, color_after, color_at, differing_channels,
  next_color, pick_code,
}
import ./lettering { is_exact, is_in_reach, is_marked, serves }

// A cost for each level of one channel.
type Line = [i32; level_count]

// `planes[c][u][v]` is the least cost of a pixel and all those to its right, if it changes channel
// c, and holds u in `after(c)` and v in `before(c)`.
type Plane = [Line; level_count]

fn after(channel: Channel) -> Channel { (channel + 1) % 3 }
fn before(channel: Channel) -> Channel { (channel + 2) % 3 }

// A cost, with the level or entry that has it in the low four bits, so that one `min` finds both.
type Choice = i32

inline fn choice(cost: i32, index: Int) -> Choice {
  proved require -(1 << 27) <= cost < 1 << 27, 0 <= index < 16
  claim result == 16 * cost + index

  (cost <<% 4) | i32.wrap(index)
}

inline fn cost_of(chosen: Choice) -> i32 { chosen >> 4 }
inline fn index_of(chosen: Choice) -> Level { Level(chosen & 15) }

// What a pixel does. A change has the cost that's in its plane.
type Move = pick | change(channel: Channel, cost: i32)

// The planes are updated in place, so this is all that's kept of each pixel.
data Trail {
  // The best level for channel c, if the next pixel changes `after(c)`. It's indexed by c, and then
  // by the level that both pixels hold.
  then_after: [[Choice; level_count]; 3],

  // The same, if the next pixel changes `before(c)`.
  then_before: [[Choice; level_count]; 3],

  // The best entry to pick, and what the next pixel then does.
  pick: Choice,
  after_pick: Move,
}

// The cost of a wrong level in lettering. Making way for one pixel can spoil at most two on each
// side of it, and this is more than four pixels can cost, so it's never worth paying.
const inexact_cost = 1 << 23

// Each has a line for each channel and sample, at 256 * channel + sample.
const art_costs: List<Line> = List.filled_by(3 * 256, i => costs_for(i / 256, u8(i % 256)))
const lettering_costs: List<Line> = List.filled_by(3 * 256, i => exact_costs_for(u8(i % 256)))

fn exact_costs_for(sample: u8) -> Line {
  var costs = [i32(inexact_cost); level_count]
  costs[nearest_level(sample)] = 0
  costs
}

// Leaves out the error that even the nearest level has, so that level costs nothing.
fn costs_for(channel: Channel, sample: u8) -> Line {
  least = channel_error(channel, nearest_level(sample), sample)
  var costs = [i32(0); level_count]
  for level in 0..level_count {
    costs[level] = i32(channel_error(channel, Level(level), sample) - least)
  }

  costs
}

inline fn pixel_costs(pixel: Pixel) -> [Line; 3] {
  claim are_costs_of(result, pixel)

  proof tables_hold_the_costs(pixel)
  lines = if pixel.is_lettering { lettering_costs[..] } else { art_costs[..] }
  [lines[pixel.rgb[0]], lines[256 + Int(pixel.rgb[1])], lines[512 + Int(pixel.rgb[2])]]
}

// Returns the codes whose colors have the least total error from the pixels, among those that show
// the lettering exactly. The palette has to hold the colors that `lettering.reserve` gives.
pub fn best_codes(pixels: [Pixel], palette: Palette) -> List<Code> {
  claim result.size == pixels.size
  claim if serves(palette, pixels) { is_exact(pixels, result, palette) }
  claim has_least_error(pixels, result, palette)

  spec model = Model { pixels, palette }
  var (trails, move) = sweep(pixels, palette)
  var codes = List<Code>(), held = black
  for x, pixel in pixels {
    invariant codes.size == x
      and held == color_at(codes, palette, x - 1)
      and model.is_best_move(x, held, move)

    // Each code so far leaves the rest of the row at its least cost.
    invariant model.are_best(codes)

    (code, next_move) =
      follow(trails[pixels.size - 1 - x], move, held, pixel, proof_only(model), proof_only(x))
    codes.push(code)
    held = next_color(held, code, palette)
    move = next_move
  }

  proof best_codes_are_exact(model, codes, pixels.size)
  proof best_codes_have_least_error(model, codes)
  codes
}

// Returns a trail for each pixel, last first, and the first pixel's move.
simd fn sweep(pixels: [Pixel], palette: Palette) -> (List<Trail>, Move) {
  spec model = Model { pixels, palette }
  claim result.0.size == pixels.size and model.is_best_move(0, black, result.1)
  claim every i, trail in result.0 { model.is_trail(pixels.size - 1 - i, trail) }

  var planes = [[[i32(0); level_count]; level_count]; 3], trails = List<Trail>()
  trails.reserve(pixels.size)
  for x, pixel in reverse pixels {
    invariant trails.size == pixels.size - x and model.are_planes(x, planes)

    spec next_planes = planes
    proof planes_are_small(model, x + 1, planes)
    costs = pixel_costs(pixel)
    pick = best_entry(planes, costs, palette)
    trail = Trail {
      then_after: [
        best_in_rows(planes[1], costs[0]),
        best_in_rows(planes[2], costs[1]),
        best_in_rows(planes[0], costs[2]),
      ],
      then_before: [
        best_in_columns(planes[2], costs[0]),
        best_in_columns(planes[0], costs[1]),
        best_in_columns(planes[1], costs[2]),
      ],
      pick,
      after_pick: best_move(planes, palette[index_of(pick)]),
    }

    proof trail_is_right(model, x, planes, costs, trail)
    for channel in 0..3 {
      invariant every c in 0..3 {
        if c < channel { model.is_plane(x, c, planes[c]) } else { planes[c] == next_planes[c] }
      }

      step_back(edit planes[channel], channel, trail, costs, proof_only(model), proof_only(x))
    }

    trails.push(trail)
  }

  proof move_is_best(model, 0, planes, black, best_move(planes, black))
  (trails, best_move(planes, black))
}

inline fn best_entry(planes: [Plane; 3], costs: [Line; 3], palette: Palette) -> Choice {
  proved require (every channel in 0..3 {
    is_small(planes[channel]) and is_cost_line(costs[channel])
  })

  claim is_best_entry(result, planes, costs, palette)

  var best = i32.max_value()
  for entry, [red, green, blue] in palette {
    invariant if entry == 0 {
      best == i32.max_value()
    } else {
      cost_of(best) == entry_cost(planes, costs, palette[index_of(best)])
    }

    changing = min(planes[0][green][blue], min(planes[1][blue][red], planes[2][red][green]))
    cost = costs[0][red] +% costs[1][green] +% costs[2][blue] +% min(changing, 0)
    best = min(best, choice(cost, entry))
  }

  best
}

inline fn best_move(planes: [Plane; 3], held: Color) -> Move {
  claim is_least_move(result, planes, held)

  var best = Move.pick, least = i32(0)
  for channel in 0..3 {
    cost = planes[channel][held[after(channel)]][held[before(channel)]]
    if cost < least { (best, least) = (:change(channel, cost), cost) }
  }

  best
}

// For each row of the plane, chooses the column whose cost plus `extra` is least.
inline fn best_in_rows(plane: Plane, extra: Line) -> [Choice; level_count] {
  proved require is_small(plane), is_cost_line(extra)
  claim every u in 0..16 { is_best_in_row(result[u], plane, extra, u, 16) }

  var best = [i32(0); level_count]
  for u in 0..level_count {
    var least = i32.max_value()
    for v in 0..level_count {
      invariant is_best_in_row(least, plane, extra, u, v)

      least = min(least, choice(plane[u][v] +% extra[v], v))
    }

    best[u] = least
  }

  best
}

// For each column of the plane, chooses the row whose cost plus `extra` is least.
inline fn best_in_columns(plane: Plane, extra: Line) -> [Choice; level_count] {
  proved require is_small(plane), is_cost_line(extra)
  claim every v in 0..16 { is_best_in_column(result[v], plane, extra, v, 16) }

  var best = [i32.max_value(); level_count]
  for u in 0..level_count {
    invariant every v in 0..16 { is_best_in_column(best[v], plane, extra, v, u) }

    for v in 0..level_count { best[v] = min(best[v], choice(plane[u][v] +% extra[u], u)) }
  }

  best
}

// Turns the next pixel's plane into this one's. The next pixel may change either held channel. Or
// it may change the same one again or pick an entry, and then this one is free to take its nearest
// level.
inline fn step_back(
  edit plane: Plane,
  channel: Channel,
  trail: Trail,
  costs: [Line; 3],
  model: ProofOnly<Model>,
  x: ProofOnly<Int>,
) {
  proved require 0 <= x < model.pixels.size, are_costs_of(costs, model.pixels[x])
  proved require model.is_trail(x, trail), model.is_plane(x + 1, channel, plane)
  claim model.is_plane(x, channel, plane)

  var by_column = [i32(0); level_count]
  for v in 0..level_count { by_column[v] = min(cost_of(trail.then_after[channel][v]), 0) }
  column_costs = costs[before(channel)]
  for u in 0..level_count {
    by_row = cost_of(trail.then_before[channel][u])
    row_cost = costs[after(channel)][u] -% cost_of(trail.pick)
    for v in 0..level_count {
      invariant every i in 0..16 {
        every j in 0..16 {
          plane[i][j]
            == model.plane(x + Int(i > u or (i == u and j >= v)), channel, Level(i), Level(j))
        }
      }

      proof plane_steps_back(model, x, trail, channel, Level(u), Level(v))
      plane[u][v] = min(plane[u][v], min(by_column[v], by_row)) +% row_cost +% column_costs[v]
    }
  }
}

// Returns a pixel's code and the next pixel's move, by finding which of `step_back`'s four ways
// gave the cost of this one's.
fn follow(
  trail: Trail,
  move: Move,
  held: Color,
  pixel: Pixel,
  model: ProofOnly<Model>,
  x: ProofOnly<Int>,
) -> (Code, Move) {
  proved require 0 <= x < model.pixels.size, pixel == model.pixels[x]
  proved require model.is_trail(x, trail), model.is_best_move(x, held, move)
  claim model.is_best_step(x, held, color_after(held, result.0, model.palette), result.1)

  :change(channel, cost) = move else return (pick_code(index_of(trail.pick)), trail.after_pick)

  costs = pixel_costs(pixel)
  (u, v) = (held[after(channel)], held[before(channel)])
  proof {
    plane_steps_back(model, x, trail, channel, u, v)
    next_change_is_best(model, x, held, channel, nearest_level(pixel.rgb[channel]), channel)
    next_change_is_best(
      model,
      x,
      held,
      channel,
      index_of(trail.then_after[channel][v]),
      after(channel),
    )
    next_change_is_best(
      model,
      x,
      held,
      channel,
      index_of(trail.then_before[channel][u]),
      before(channel),
    )
  }

  rest = cost + cost_of(trail.pick) - costs[after(channel)][u] - costs[before(channel)][v]
  nearest_code = change_code(channel, nearest_level(pixel.rgb[channel]))
  if rest == 0 { return (nearest_code, :pick) }

  for (chosen, next) in [
    (trail.then_after[channel][v], after(channel)),
    (trail.then_before[channel][u], before(channel)),
  ] {
    level = index_of(chosen)
    if cost_of(chosen) == rest {
      return (change_code(channel, level), :change(next, rest - costs[channel][level]))
    }
  }

  (nearest_code, :change(channel, rest))
}

// The error that NOTES.md defines, for the claims.

pub spec fn pixel_error(wanted: Rgb, shown: Color) -> Int {
  opaque

  (red, green, blue) =
    (17 * shown[0] - wanted[0], 17 * shown[1] - wanted[1], 17 * shown[2] - wanted[2])
  3 * red * red + 4 * green * green + 2 * blue * blue
}

pub spec fn row_error(pixels: [Pixel], codes: [Code], palette: Palette) -> Int {
  range_list(0, pixels.size).sum(x => pixel_error(pixels[x].rgb, color_at(codes, palette, x)))
}

// Whether all codes that show the lettering exactly have at least as much error as these.
pub spec fn has_least_error(pixels: [Pixel], codes: [Code], palette: Palette) -> Bool {
  every other: List<Code> {
    if is_exact(pixels, other, palette) {
      row_error(pixels, codes, palette) <= row_error(pixels, other, palette)
    }
  }
}
