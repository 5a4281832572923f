import random
import ./color { Rgb, nearest }
import ./display { black_palette, show_row }
import ./helpers { letter, random_color, scenery }

const unreachable = 1 << 50

fn plain_error(shown: [Int; 3], wanted: Pixel) -> Int {
  pixel = wanted.rgb
  (red, green, blue) =
    (17 * shown[0] - pixel[0], 17 * shown[1] - pixel[1], 17 * shown[2] - pixel[2])
  if wanted.is_lettering and (red, green, blue) != (0, 0, 0) { return unreachable }
  3 * red * red + 4 * green * green + 2 * blue * blue
}

fn error_of(codes: [Code], pixels: [Pixel], palette: Palette) -> Int {
  var total = 0
  for x, [red, green, blue] in show_row(codes, palette) {
    total += plain_error([red, green, blue], pixels[x])
  }

  total
}

// The plain search goes from left to right, and keeps a cost for every color, as 0xRGB.
fn plain_least_error(pixels: [Pixel], palette: Palette) -> Int {
  var costs = List.filled(4096, unreachable)
  costs[0] = 0
  for pixel in pixels {
    // The least cost of any color that's the same but for one channel, by channel.
    var but_for = List.filled(3, List.filled(4096, unreachable))
    for rgb, cost in costs {
      for channel, mask in [0x0ff, 0xf0f, 0xff0] {
        but_for[channel][rgb & mask] = min(but_for[channel][rgb & mask], cost)
      }
    }

    var next = List.filled_by(4096, rgb => {
      min(but_for[0][rgb & 0x0ff], min(but_for[1][rgb & 0xf0f], but_for[2][rgb & 0xff0]))
    })

    least = costs.min() else unreachable
    for [red, green, blue] in palette { next[256 * Int(red) + 16 * Int(green) + blue] = least }
    for rgb, edit cost in next {
      cost += plain_error([rgb / 256, rgb / 16 % 16, rgb % 16], pixel)
    }

    costs = next
  }

  costs.min() else unreachable
}

// Lettering is moved to the display's levels. If the palette can't show it, there's nothing to
// compare.
fn expect_least_error(wanted: [Pixel], palette: Palette) {
  pixels = wanted.map(pixel => if pixel.is_lettering { letter(nearest(pixel.rgb)) } else { pixel })
  codes = best_codes(pixels, palette)
  expect codes.size == pixels.size
  least = plain_least_error(pixels, palette)
  if least < unreachable { expect error_of(codes, pixels, palette) == least }
}

test "no codes have less error than those that are found" (pixels: List<Pixel>, palette: Palette) {
  expect_least_error(pixels.first_items(12), palette)
}

test "the same holds for long rows of runs, slopes and extremes" {
  var rng = random.new(each(0..4)), pixel: Rgb = [0, 0, 0], pixels = List<Pixel>()
  has_lettering = each(false, true)
  for x in 0..300 {
    kind = rng.below(6)
    for edit sample in pixel {
      sample = match kind {
        0 => u8(255 * rng.below(2))
        1 => u8(rng.below(256))
        2 | 3 => u8((sample + rng.below(41) - 20).clamp(0, 255))
        else => sample
      }
    }

    // Lettering with two free pixels before it can always be shown.
    pixels.push(Pixel {
      rgb: pixel,
      is_lettering: has_lettering and x % 3 == 2 and rng.below(2) == 0,
    })
  }

  var palette = black_palette
  for edit stored in palette[..each(0, 16)] { stored = random_color(edit rng) }

  expect_least_error(pixels, palette)
}

// The lettering is drawn by random codes, so it's always possible. Dense lettering gives the costs
// their widest spread, and free pixels at the extremes make it as dear as it can be to keep.
test "the same holds for long rows of dense lettering" {
  set_time_limit(120s)
  percent = each(50, 75, 90, 100)
  var rng = random.new(percent), palette = black_palette
  for edit stored in palette[..each(1, 16)] { stored = random_color(edit rng) }

  drawn = List.filled_by(600, _ => Code(rng.below(64)))
  pixels = show_row(drawn, palette).map(shown => if rng.below(100) < percent {
    letter(shown)
  } else {
    Pixel { rgb: [u8(255 * rng.below(2)), u8(255 * rng.below(2)), u8(255 * rng.below(2))] }
  })

  least = plain_least_error(pixels, palette)
  expect least < unreachable
  expect error_of(best_codes(pixels, palette), pixels, palette) == least
}

// The edge is one level high, so no level between its sides can soften it.
test "a fringe is split across both sides of an edge" {
  pixels = [u8(0), 0, 17, 17, 17].map(gray => Pixel { rgb: [gray; 3] })

  // Red and blue are each wrong once. Changing nothing until the edge would leave blue wrong twice.
  expect error_of(best_codes(pixels, black_palette), pixels, black_palette) == (3 + 2) * 17 * 17
}

test "an edge has no fringe if the palette has its color" {
  var palette = black_palette
  palette[7] = [15, 12, 3]
  row: List<Color> = [black, [15, 12, 3], [15, 12, 9], black]
  expect show_row(best_codes(row.map(scenery), palette), palette) == row
}

test "lettering is exact, whatever that costs its neighbors" {
  dark = Pixel { rgb: [0, 0, 0] }
  pixels = [dark, dark, letter([15, 15, 15]), dark, dark]
  expect show_row(best_codes(pixels, black_palette), black_palette)[2] == [15, 15, 15]
}
