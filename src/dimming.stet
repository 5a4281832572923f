// Turns down the artwork's brightness, so that it doesn't burn into the monitor.
must not panic

import ./artwork { Artwork, Pixel }

pub const full = 100

// A percentage of the supplied brightness.
pub type Brightness = Int where 0 <= it <= full

// Dims every frame alike. Lettering is left alone, since it has to keep its supplied color.
pub fn apply(take art: Artwork, brightness: Brightness) -> Artwork {
  if brightness == full { return art }
  for edit row in art.rows { dim_row(edit row, brightness) }
  art
}

fn dim_row(edit row: [Pixel], brightness: Brightness) {
  for edit pixel in row {
    if pixel.is_lettering { continue }
    for edit sample in pixel.rgb { sample = dim(sample, brightness) }
  }
}

fn dim(sample: u8, brightness: Brightness) -> u8 { u8((sample * brightness + full / 2) / full) }
