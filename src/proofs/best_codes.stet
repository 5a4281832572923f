// Shows that the model's best codes keep the lettering exact, and have the least error.
part of search

// The most that a free pixel can cost, which is the error between black and white.
const worst_error = (3 + 4 + 2) * 255 * 255

// Whether each code so far gives a best color, after the one before.
spec fn Model.are_best(self, codes: [Code]) -> Bool {
  every x in 0..codes.size {
    @least_with(x, color_at(codes, @palette, x))
      == @least_after(x, color_at(codes, @palette, x - 1))
  }
}

// Where the next lettering is in reach, it can be had for the cost of two free pixels.
proof fn lettering_is_cheap_to_reach(model: Model, x: Int, held: Color, at: Int) {
  require x <= at <= x + 2, is_marked(model.pixels, at)
  require every i in x..at { not is_marked(model.pixels, i) }
  require is_in_reach(model.pixels, x, held, model.palette)

  ink = nearest(model.pixels[at].rgb)
  claim model.least_after(x, held) <= model.least_with(at, ink) + (at - x) * worst_error

  if at == x + 1 {
    between = color_between(held, ink, model.palette)
    no_color_is_better(model, x, held, between)
    no_color_is_better(model, x + 1, between, ink)
  }

  if at == x + 2 { three_codes_reach(model, x, held, ink, worst_error) }
}

spec fn color_between(held: Color, ink: Color, palette: Palette) -> Color {
  if palette.first_where(near => differing_channels(near, ink) <= 1) is some(near) { return near }
  if held[0] != ink[0] { [ink[0], held[1], held[2]] } else { [held[0], ink[1], held[2]] }
}

// A wrong color in lettering can save the pixels after it no more than two free pixels' cost.
proof fn wrong_lettering_is_dear(model: Model, x: Int, shown: Color) {
  require serves(model.palette, model.pixels), is_marked(model.pixels, x)
  decreases model.pixels.size - x

  ink = nearest(model.pixels[x].rgb)
  claim shown == ink
    or model.least_with(x, shown) >= model.least_with(x, ink) + inexact_cost - 2 * worst_error

  prove model.cost(x, ink) == 0 and (shown == ink or model.cost(x, shown) >= inexact_cost)

  first = model.best_color(x + 1, shown)
  if is_marked(model.pixels, x + 1) {
    lettering_is_cheap_to_reach(model, x + 1, ink, x + 1)
    wrong_lettering_is_dear(model, x + 1, first)
  } else if is_marked(model.pixels, x + 2) {
    wrong_lettering_is_dear(model, x + 2, model.best_color(x + 2, first))
  } else {
    three_codes_catch_up(model, x + 1, ink, shown, worst_error)
  }
}

proof fn best_color_keeps_lettering(model: Model, x: Int, held: Color, shown: Color) {
  require serves(model.palette, model.pixels), is_in_reach(model.pixels, x, held, model.palette)
  require model.least_with(x, shown) == model.least_after(x, held)

  claim if is_marked(model.pixels, x) { shown == nearest(model.pixels[x].rgb) }
  claim is_in_reach(model.pixels, x + 1, shown, model.palette)

  second = model.best_color(x + 1, shown)
  if is_marked(model.pixels, x) {
    lettering_is_cheap_to_reach(model, x, held, x)
    wrong_lettering_is_dear(model, x, shown)
  } else if is_marked(model.pixels, x + 1) {
    // The same reason holds for each of the three places where the next lettering can be.
    wrong_lettering_is_dear(model, x + 1, second)
  } else if is_marked(model.pixels, x + 2) {
    wrong_lettering_is_dear(model, x + 2, model.best_color(x + 2, second))
  }
}

proof fn best_codes_are_exact(model: Model, codes: [Code], count: Int) {
  require model.are_best(codes), 0 <= count <= codes.size, codes.size == model.pixels.size
  decreases count

  (pixels, palette) = (model.pixels, model.palette)
  claim if serves(palette, pixels) {
    is_in_reach(pixels, count, color_at(codes, palette, count - 1), palette)
      and every x in 0..count {
        if pixels[x].is_lettering { color_at(codes, palette, x) == nearest(pixels[x].rgb) }
      }
  }

  if count > 0 and serves(palette, pixels) {
    x = count - 1
    best_codes_are_exact(model, codes, x)
    best_color_keeps_lettering(
      model,
      x,
      color_at(codes, palette, x - 1),
      color_at(codes, palette, x),
    )
  }
}

// The search's costs leave out the error that even the nearest color has.
proof fn cost_is_extra_error(pixel: Pixel, shown: Color) {
  require not pixel.is_lettering or to_rgb(shown) == pixel.rgb

  claim color_cost(pixel, shown)
    == pixel_error(pixel.rgb, shown) - pixel_error(pixel.rgb, nearest(pixel.rgb))
}

// The error of the first `count` pixels, plus the least cost of the others.
spec fn Model.outlook(self, codes: [Code], count: Int) -> Int {
  require count <= @pixels.size

  range_list(0, count).sum(x => pixel_error(@pixels[x].rgb, color_at(codes, @palette, x)))
    + @least_after(count, color_at(codes, @palette, count - 1))
}

proof fn best_codes_stay_ahead(model: Model, best: [Code], other: [Code], count: Int) {
  require model.are_best(best), 0 <= count <= model.pixels.size
  require is_exact(model.pixels, best, model.palette), is_exact(model.pixels, other, model.palette)
  decreases count

  claim model.outlook(best, count) <= model.outlook(other, count)

  if count > 0 {
    x = count - 1
    (ours, theirs) = (color_at(best, model.palette, x), color_at(other, model.palette, x))
    best_codes_stay_ahead(model, best, other, x)
    no_color_is_better(model, x, color_at(other, model.palette, x - 1), theirs)
    one_pixel_on(model, x, ours)
    cost_is_extra_error(model.pixels[x], ours)
    cost_is_extra_error(model.pixels[x], theirs)
  }
}

proof fn no_codes_are_better(model: Model, best: [Code], other: [Code]) {
  (pixels, palette) = (model.pixels, model.palette)

  require model.are_best(best), best.size == pixels.size, is_exact(pixels, other, palette)

  claim row_error(pixels, best, palette) <= row_error(pixels, other, palette)

  end = pixels.size
  lettering.exact_lettering_is_served(pixels, other, palette)
  best_codes_are_exact(model, best, end)
  best_codes_stay_ahead(model, best, other, end)
}

proof fn best_codes_have_least_error(model: Model, best: [Code]) {
  (pixels, palette) = (model.pixels, model.palette)

  require model.are_best(best), best.size == pixels.size

  claim has_least_error(pixels, best, palette)

  prove every other: List<Code> {
    if is_exact(pixels, other, palette) {
      row_error(pixels, best, palette) <= row_error(pixels, other, palette)
    }
  } by {
    no_codes_are_better(model, best, other)
  }
}
