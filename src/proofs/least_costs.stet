// A plain model of the search, in exact arithmetic: the least cost of the rest of a row, from any
// pixel and any color.
part of search

spec data Model { pixels: List<Pixel>, palette: Palette }

spec fn level_cost(pixel: Pixel, channel: Channel, level: Level) -> Int {
  opaque

  claim 0 <= result <= inexact_cost
  claim pixel.is_lettering or result <= weights[channel] * 255 * 255
  claim if level == nearest_level(pixel.rgb[channel]) { result == 0 }

  sample = pixel.rgb[channel]
  if pixel.is_lettering {
    return if level == nearest_level(sample) { 0 } else { inexact_cost }
  }

  channel_error(channel, level, sample) - channel_error(channel, nearest_level(sample), sample)
}

spec fn color_cost(pixel: Pixel, shown: Color) -> Int {
  level_cost(pixel, 0, shown[0]) + level_cost(pixel, 1, shown[1]) + level_cost(pixel, 2, shown[2])
}

// The color with `level` in one channel, `u` in the one after it and `v` in the one before.
spec fn color_of(channel: Channel, level: Level, u: Level, v: Level) -> Color {
  if channel == 0 { [level, u, v] } else if channel == 1 { [v, level, u] } else { [u, v, level] }
}

// What pixel x costs in this color. Past the end of the row, any color is free.
spec fn Model.cost(self, x: Int, shown: Color) -> Int {
  claim 0 <= result <= 3 * inexact_cost

  if @pixels.get(x) is some(pixel) { color_cost(pixel, shown) } else { 0 }
}

// The least cost of the pixels from x on, if pixel x has this color.
spec fn Model.least_with(self, x: Int, shown: Color) -> Int {
  opaque

  decreases (max(@pixels.size - x, 0), 0)

  if x >= @pixels.size { 0 } else { @cost(x, shown) + @least_after(x + 1, shown) }
}

// The same, if it picks one of the entries up to `last`.
spec fn Model.least_pick(self, x: Int, last: Entry) -> Int {
  opaque

  decreases (max(@pixels.size - x, 0), 1 + last)

  least = @least_with(x, @palette[last])
  if last == 0 { least } else { min(least, @least_pick(x, last - 1)) }
}

// The same, if it holds u and v, and changes the channel to one of the levels up to `last`.
spec fn Model.least_change(self, x: Int, channel: Channel, u: Level, v: Level, last: Level) -> Int {
  opaque

  decreases (max(@pixels.size - x, 0), 1 + last)

  least = @least_with(x, color_of(channel, last, u, v))
  if last == 0 { least } else { min(least, @least_change(x, channel, u, v, last - 1)) }
}

// The same, with any code, if the pixel before it has the color `held`.
spec fn Model.least_after(self, x: Int, held: Color) -> Int {
  opaque

  decreases (max(@pixels.size - x, 0), 17)

  min(
    min(@least_pick(x, 15), @least_change(x, 0, held[1], held[2], 15)),
    min(@least_change(x, 1, held[2], held[0], 15), @least_change(x, 2, held[0], held[1], 15)),
  )
}

spec fn Model.best_entry(self, x: Int, last: Entry) -> Entry {
  opaque

  claim @least_with(x, @palette[result]) == @least_pick(x, last)

  proof unfold @least_pick(x, last)

  if last == 0 or @least_with(x, @palette[last]) == @least_pick(x, last) { return last }
  @best_entry(x, last - 1)
}

spec fn Model.best_level(self, x: Int, channel: Channel, u: Level, v: Level, last: Level) -> Level {
  opaque

  claim @least_with(x, color_of(channel, result, u, v)) == @least_change(x, channel, u, v, last)

  proof unfold @least_change(x, channel, u, v, last)

  least = @least_change(x, channel, u, v, last)
  if last == 0 or @least_with(x, color_of(channel, last, u, v)) == least { return last }
  @best_level(x, channel, u, v, last - 1)
}

// A best color for pixel x, if the one before it has the color `held`.
spec fn Model.best_color(self, x: Int, held: Color) -> Color {
  opaque

  claim can_follow(held, result, @palette) and @least_with(x, result) == @least_after(x, held)

  proof unfold @least_after(x, held)

  [red, green, blue] = held
  least = @least_after(x, held)
  if least == @least_pick(x, 15) {
    @palette[@best_entry(x, 15)]
  } else if least == @least_change(x, 0, green, blue, 15) {
    [@best_level(x, 0, green, blue, 15), green, blue]
  } else if least == @least_change(x, 1, blue, red, 15) {
    [red, @best_level(x, 1, blue, red, 15), blue]
  } else {
    [red, green, @best_level(x, 2, red, green, 15)]
  }
}

proof fn no_pick_is_better(model: Model, x: Int, entry: Entry, last: Entry) {
  require entry <= last
  decreases last

  claim model.least_pick(x, last) <= model.least_with(x, model.palette[entry])

  if entry < last { no_pick_is_better(model, x, entry, last - 1) }
}

proof fn no_level_is_better(
  model: Model,
  x: Int,
  channel: Channel,
  level: Level,
  u: Level,
  v: Level,
  last: Level,
) {
  require level <= last
  decreases last

  claim model.least_change(x, channel, u, v, last)
    <= model.least_with(x, color_of(channel, level, u, v))

  if level < last { no_level_is_better(model, x, channel, level, u, v, last - 1) }
}

proof fn no_color_is_better(model: Model, x: Int, held: Color, shown: Color) {
  require can_follow(held, shown, model.palette)

  claim model.least_after(x, held) <= model.least_with(x, shown)

  if model.palette.find(shown) is some(entry) { no_pick_is_better(model, x, u8(entry), 15) }
  no_level_is_better(model, x, 0, shown[0], shown[1], shown[2], 15)
  no_level_is_better(model, x, 1, shown[1], shown[2], shown[0], 15)
  no_level_is_better(model, x, 2, shown[2], shown[0], shown[1], 15)
}

proof fn one_pixel_on(model: Model, x: Int, shown: Color) {
  claim model.least_with(x, shown) == model.cost(x, shown) + model.least_after(x + 1, shown)
}

// Three codes reach any color. So whatever color is held, the rest of the row costs no more than
// from the best one, but for the two pixels on the way.
proof fn three_codes_catch_up(model: Model, x: Int, held: Color, other: Color, most: Int) {
  require every shown: Color {
    model.cost(x, shown) <= most and model.cost(x + 1, shown) <= most
  }

  claim model.least_after(x, held) <= model.least_after(x, other) + 2 * most

  first = model.best_color(x, other)
  second = model.best_color(x + 1, first)
  three_codes_reach(model, x, held, model.best_color(x + 2, second), most)
}

proof fn three_codes_reach(model: Model, x: Int, held: Color, target: Color, most: Int) {
  require every shown: Color {
    model.cost(x, shown) <= most and model.cost(x + 1, shown) <= most
  }

  claim model.least_after(x, held) <= model.least_with(x + 2, target) + 2 * most

  first: Color = [target[0], held[1], held[2]]
  second: Color = [target[0], target[1], held[2]]
  no_color_is_better(model, x, held, first)
  no_color_is_better(model, x + 1, first, second)
  no_color_is_better(model, x + 2, second, target)
}

// This is why the costs stay small, however wide the row is.
proof fn colors_cost_about_the_same(model: Model, x: Int, a: Color, b: Color) {
  claim model.least_with(x, a) <= model.least_with(x, b) + 9 * inexact_cost

  three_codes_catch_up(model, x + 1, a, b, 3 * inexact_cost)
}
