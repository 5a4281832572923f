// Breaks up the bands that 16 levels leave in a smooth gradient.
must not panic

import ./artwork { Artwork, Pixel, can_stand_for }

type Offset = Int where -8 <= it <= 8

// A Bayer matrix. No offset is over half a level, so a color that the display has stays as it is.
const offsets: [[Offset; 4]; 4] = [[-8, 0, -6, 2], [4, -4, 6, -2], [-5, 3, -7, 1], [7, -1, 5, -3]]

// Returns the artwork for the search to aim at. The lettering is left alone, and the pattern starts
// again at the top of each frame.
pub fn apply(take art: Artwork) -> Artwork {
  claim can_stand_for(result, old art)

  height = art.height()
  for y, edit row in art.rows { shift_row(edit row, offsets[y % height % 4]) }

  prove every y, row in (old art).rows {
    every x, pixel in row {
      art.rows[y][x] == shifted(pixel, offsets[y % height % 4][x % 4])
    }
  }

  prove every frame in 0..art.frame_count {
    every y in 0..height { (frame * height + y) % height == y }
  }

  art
}

fn shift_row(edit row: [Pixel], pattern: [Offset; 4]) {
  claim every x, pixel in row { pixel == shifted((old row)[x], pattern[x % 4]) }

  for x, edit pixel in row { pixel = shifted(pixel, pattern[x % 4]) }
}

fn shifted(pixel: Pixel, offset: Offset) -> Pixel {
  if pixel.is_lettering { return pixel }
  var rgb = pixel.rgb
  for edit sample in rgb { sample = u8((sample + offset).clamp(0, 255)) }
  Pixel { rgb }
}
