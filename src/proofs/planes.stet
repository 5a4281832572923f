// Ties the search's planes, trails and moves to the model in least_costs.stet.
part of search

// What each of the search's helpers finds, in terms of its own arguments.

spec fn are_costs_of(costs: [Line; 3], pixel: Pixel) -> Bool {
  every channel in 0..3 {
    every level in 0..16 {
      costs[channel][level] == level_cost(pixel, channel, Level(level))
    }
  }
}

spec fn is_cost_line(line: Line) -> Bool {
  every cost in line { 0 <= cost <= inexact_cost }
}

spec fn is_small(plane: Plane) -> Bool {
  every u in 0..16 {
    every v in 0..16 { -9 * inexact_cost <= plane[u][v] <= 9 * inexact_cost }
  }
}

spec fn is_best_in_row(chosen: Choice, plane: Plane, extra: Line, u: Int, count: Int) -> Bool {
  require 0 <= u < 16, count <= 16

  if count == 0 { return chosen == i32.max_value() }
  cost_of(chosen) == plane[u][index_of(chosen)] + extra[index_of(chosen)]
    and every v in 0..count { cost_of(chosen) <= plane[u][v] + extra[v] }
}

spec fn is_best_in_column(chosen: Choice, plane: Plane, extra: Line, v: Int, count: Int) -> Bool {
  require 0 <= v < 16, count <= 16

  if count == 0 { return chosen == i32.max_value() }
  cost_of(chosen) == plane[index_of(chosen)][v] + extra[index_of(chosen)]
    and every u in 0..count { cost_of(chosen) <= plane[u][v] + extra[u] }
}

spec fn least_in_planes(planes: [Plane; 3], held: Color) -> Int {
  [red, green, blue] = held
  min(min(Int(planes[0][green][blue]), planes[1][blue][red]), min(Int(planes[2][red][green]), 0))
}

spec fn entry_cost(planes: [Plane; 3], costs: [Line; 3], stored: Color) -> Int {
  costs[0][stored[0]] + costs[1][stored[1]] + costs[2][stored[2]] + least_in_planes(planes, stored)
}

spec fn is_best_entry(
  chosen: Choice,
  planes: [Plane; 3],
  costs: [Line; 3],
  palette: Palette,
) -> Bool {
  cost_of(chosen) == entry_cost(planes, costs, palette[index_of(chosen)])
    and every stored in palette { cost_of(chosen) <= entry_cost(planes, costs, stored) }
}

spec fn is_least_move(move: Move, planes: [Plane; 3], held: Color) -> Bool {
  :change(channel, cost) = move else return least_in_planes(planes, held) == 0
  cost == planes[channel][held[after(channel)]][held[before(channel)]]
    and cost == least_in_planes(planes, held)
}

// What those values mean at pixel x, in terms of the model.

spec fn Model.plane(self, x: Int, channel: Channel, u: Level, v: Level) -> Int {
  opaque

  claim -9 * inexact_cost <= result <= 9 * inexact_cost

  changed = color_of(channel, @best_level(x, channel, u, v, 15), u, v)
  picked = @palette[@best_entry(x, 15)]
  proof {
    colors_cost_about_the_same(self, x, changed, picked)
    colors_cost_about_the_same(self, x, picked, changed)
  }

  @least_change(x, channel, u, v, 15) - @least_pick(x, 15)
}

spec fn Model.is_plane(self, x: Int, channel: Channel, plane: Plane) -> Bool {
  every u in 0..16 {
    every v in 0..16 { plane[u][v] == @plane(x, channel, Level(u), Level(v)) }
  }
}

spec fn Model.are_planes(self, x: Int, planes: [Plane; 3]) -> Bool {
  every channel in 0..3 { @is_plane(x, channel, planes[channel]) }
}

spec fn Model.is_best_move(self, x: Int, held: Color, move: Move) -> Bool {
  :change(channel, cost) = move else return @least_after(x, held) == @least_pick(x, 15)
  cost == @plane(x, channel, held[after(channel)], held[before(channel)])
    and @least_after(x, held) == @least_pick(x, 15) + cost
}

// Whether `shown` is a best color for pixel x, and `move` is a best one for the next.
spec fn Model.is_best_step(self, x: Int, held: Color, shown: Color, move: Move) -> Bool {
  @least_with(x, shown) == @least_after(x, held) and @is_best_move(x + 1, shown, move)
}

spec fn Model.then_after(self, x: Int, channel: Channel, level: Level, v: Level) -> Int {
  require 0 <= x < @pixels.size

  level_cost(@pixels[x], channel, level) + @plane(x + 1, after(channel), v, level)
}

spec fn Model.then_before(self, x: Int, channel: Channel, level: Level, u: Level) -> Int {
  require 0 <= x < @pixels.size

  level_cost(@pixels[x], channel, level) + @plane(x + 1, before(channel), level, u)
}

spec fn Model.is_best_then_after(self, x: Int, channel: Channel, v: Level, chosen: Choice) -> Bool {
  require 0 <= x < @pixels.size

  cost_of(chosen) == @then_after(x, channel, index_of(chosen), v)
    and every level: Level { cost_of(chosen) <= @then_after(x, channel, level, v) }
}

spec fn Model.is_best_then_before(
  self,
  x: Int,
  channel: Channel,
  u: Level,
  chosen: Choice,
) -> Bool {
  require 0 <= x < @pixels.size

  cost_of(chosen) == @then_before(x, channel, index_of(chosen), u)
    and every level: Level { cost_of(chosen) <= @then_before(x, channel, level, u) }
}

spec fn Model.is_trail(self, x: Int, trail: Trail) -> Bool {
  opaque

  picked = @palette[index_of(trail.pick)]
  0 <= x < @pixels.size
    and @least_with(x, picked) == @least_pick(x, 15)
    and cost_of(trail.pick) == @least_pick(x, 15) - @least_pick(x + 1, 15)
    and @is_best_move(x + 1, picked, trail.after_pick)
    and every channel in 0..3 {
      every held in 0..16 {
        @is_best_then_after(x, channel, Level(held), trail.then_after[channel][held])
          and @is_best_then_before(x, channel, Level(held), trail.then_before[channel][held])
      }
    }
}

proof fn planes_are_small(model: Model, x: Int, planes: [Plane; 3]) {
  require model.are_planes(x, planes)

  claim every channel in 0..3 { is_small(planes[channel]) }
}

proof fn least_after_in_planes(model: Model, x: Int, held: Color) {
  (red, green, blue) = (held[0], held[1], held[2])
  claim model.least_after(x, held)
    == model.least_pick(x, 15) + min(
      min(model.plane(x, 0, green, blue), model.plane(x, 1, blue, red)),
      min(model.plane(x, 2, red, green), 0),
    )
}

proof fn move_is_best(model: Model, x: Int, planes: [Plane; 3], held: Color, move: Move) {
  require model.are_planes(x, planes), is_least_move(move, planes, held)

  claim model.is_best_move(x, held, move)

  least_after_in_planes(model, x, held)
}

proof fn trail_is_right(model: Model, x: Int, planes: [Plane; 3], costs: [Line; 3], trail: Trail) {
  require 0 <= x < model.pixels.size, are_costs_of(costs, model.pixels[x])
  require model.are_planes(x + 1, planes)
  require is_best_entry(trail.pick, planes, costs, model.palette)
  require is_least_move(trail.after_pick, planes, model.palette[index_of(trail.pick)])
  require every channel in 0..3 {
    every held in 0..16 {
      is_best_in_row(
        trail.then_after[channel][held],
        planes[after(channel)],
        costs[channel],
        held,
        16,
      )
        and is_best_in_column(
          trail.then_before[channel][held],
          planes[before(channel)],
          costs[channel],
          held,
          16,
        )
    }
  }

  claim model.is_trail(x, trail)

  picked = model.palette[index_of(trail.pick)]
  best = model.palette[model.best_entry(x, 15)]
  prove every stored in model.palette {
    model.least_with(x, stored) == model.least_pick(x + 1, 15) + entry_cost(planes, costs, stored)
  } by {
    one_pixel_on(model, x, stored)
    least_after_in_planes(model, x + 1, stored)
  }

  no_pick_is_better(model, x, index_of(trail.pick), 15)
  prove model.least_with(x, picked) <= model.least_with(x, best)
  move_is_best(model, x + 1, planes, picked, trail.after_pick)
  prove every channel in 0..3 {
    every held in 0..16 {
      model.is_best_then_after(x, channel, Level(held), trail.then_after[channel][held])
    }
  }

  prove every channel in 0..3 {
    every held in 0..16 {
      model.is_best_then_before(x, channel, Level(held), trail.then_before[channel][held])
    }
  }

  unfold model.is_trail(x, trail)
}

// The cost of a change to one level, by the four things that the next pixel can do.
proof fn four_ways_on(model: Model, x: Int, channel: Channel, level: Level, u: Level, v: Level) {
  require 0 <= x < model.pixels.size

  pixel = model.pixels[x]
  claim model.least_with(x, color_of(channel, level, u, v))
    == level_cost(pixel, after(channel), u)
      + level_cost(pixel, before(channel), v)
      + model.least_pick(x + 1, 15)
      + min(
        level_cost(pixel, channel, level) + min(model.plane(x + 1, channel, u, v), 0),
        min(model.then_after(x, channel, level, v), model.then_before(x, channel, level, u)),
      )
}

proof fn plane_steps_back(
  model: Model,
  x: Int,
  trail: Trail,
  channel: Channel,
  u: Level,
  v: Level,
) {
  require 0 <= x < model.pixels.size, model.is_trail(x, trail)

  pixel = model.pixels[x]
  by_column = trail.then_after[channel][v]
  by_row = trail.then_before[channel][u]
  claim model.plane(x, channel, u, v)
    == level_cost(pixel, after(channel), u)
      + level_cost(pixel, before(channel), v)
      - cost_of(trail.pick)
      + min(
        min(model.plane(x + 1, channel, u, v), 0),
        min(Int(cost_of(by_column)), cost_of(by_row)),
      )
  claim cost_of(by_column) == model.then_after(x, channel, index_of(by_column), v)
  claim cost_of(by_row) == model.then_before(x, channel, index_of(by_row), u)
  claim cost_of(trail.pick) == model.least_pick(x, 15) - model.least_pick(x + 1, 15)

  unfold model.is_trail(x, trail)
  prove model.is_best_then_after(x, channel, v, by_column)
    and model.is_best_then_before(x, channel, u, by_row)
  four_ways_on(model, x, channel, model.best_level(x, channel, u, v, 15), u, v)
  four_ways_on(model, x, channel, nearest_level(pixel.rgb[channel]), u, v)
  four_ways_on(model, x, channel, index_of(by_column), u, v)
  four_ways_on(model, x, channel, index_of(by_row), u, v)
  no_level_is_better(model, x, channel, nearest_level(pixel.rgb[channel]), u, v, 15)
  no_level_is_better(model, x, channel, index_of(by_column), u, v, 15)
  no_level_is_better(model, x, channel, index_of(by_row), u, v, 15)
}

// If a change and the next pixel's move add up to the least cost, both are best.
proof fn next_change_is_best(
  model: Model,
  x: Int,
  held: Color,
  channel: Channel,
  level: Level,
  next: Channel,
) {
  shown = color_of(channel, level, held[after(channel)], held[before(channel)])
  cost = model.plane(x + 1, next, shown[after(next)], shown[before(next)])
  claim color_after(held, change_code(channel, level), model.palette) == shown
  claim model.least_after(x, held) <= model.least_with(x, shown)
  claim model.least_with(x, shown) == model.cost(x, shown) + model.least_after(x + 1, shown)
  claim model.least_after(x + 1, shown) <= model.least_pick(x + 1, 15) + min(cost, 0)

  no_color_is_better(model, x, held, shown)
  one_pixel_on(model, x, shown)
}

proof fn tables_hold_the_costs(pixel: Pixel) {
  lines = if pixel.is_lettering { lettering_costs } else { art_costs }
  claim every channel in 0..3 {
    every level in 0..16 {
      lines[256 * channel + pixel.rgb[channel]][level] == level_cost(pixel, channel, Level(level))
    }
  } by {
    art_table_is_right(channel, pixel.rgb[channel], Level(level))
    lettering_table_is_right(channel, pixel.rgb[channel], Level(level))
  }
}

// The prover sees the tables as numbers, so this goes through them a channel at a time.
proof fn art_table_is_right(channel: Channel, sample: u8, level: Level) {
  claim art_costs[256 * channel + sample][level]
    == channel_error(channel, level, sample) - channel_error(channel, nearest_level(sample), sample)

  prove art_costs[sample][level]
    == channel_error(0, level, sample) - channel_error(0, nearest_level(sample), sample) by bits
  prove art_costs[256 + sample][level]
    == channel_error(1, level, sample) - channel_error(1, nearest_level(sample), sample) by bits
  prove art_costs[512 + sample][level]
    == channel_error(2, level, sample) - channel_error(2, nearest_level(sample), sample) by bits
}

proof fn lettering_table_is_right(channel: Channel, sample: u8, level: Level) {
  claim lettering_costs[256 * channel + sample][level]
    == if level == nearest_level(sample) { 0 } else { inexact_cost }

  cases channel
}
