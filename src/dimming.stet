// Turns down the artwork's brightness, so that it doesn't burn into the monitor.
must not panic

import ./artwork { Artwork, Pixel, can_stand_for }

pub const full = 100

// A percentage of the supplied brightness.
pub type Brightness = Int where 0 <= it <= full

// Dims every frame alike. Lettering is left alone, since it has to keep its supplied color.
pub fn apply(take art: Artwork, brightness: Brightness) -> Artwork {
  claim can_stand_for(result, old art)
  claim every y, row in (old art).rows {
    every x, pixel in row { is_dimmed(result.rows[y][x], pixel, brightness) }
  }

  // No sample gets brighter, and at 100 none changes.
  claim every y, row in (old art).rows {
    every x, pixel in row {
      every channel in 0..3 { result.rows[y][x].rgb[channel] <= pixel.rgb[channel] }
    }
  }

  claim if brightness == 100 { result == old art }

  for edit row in art.rows { dim_row(edit row, brightness) }
  art
}

fn dim_row(edit row: [Pixel], brightness: Brightness) {
  claim every x, pixel in row { pixel == dimmed((old row)[x], brightness) }

  for edit pixel in row { pixel = dimmed(pixel, brightness) }
}

fn dimmed(pixel: Pixel, brightness: Brightness) -> Pixel {
  if pixel.is_lettering { return pixel }
  [red, green, blue] = pixel.rgb
  Pixel { rgb: [dim(red, brightness), dim(green, brightness), dim(blue, brightness)] }
}

fn dim(sample: u8, brightness: Brightness) -> u8 { u8((sample * brightness + full / 2) / full) }

// Whether lettering is as it was supplied, and any other sample is within a half of its share of
// the supplied one, with a tie going up.
spec fn is_dimmed(pixel: Pixel, supplied: Pixel, brightness: Int) -> Bool {
  if supplied.is_lettering { return pixel == supplied }
  not pixel.is_lettering and every channel in 0..3 {
    -50 < 100 * pixel.rgb[channel] - brightness * supplied.rgb[channel] <= 50
  }
}
