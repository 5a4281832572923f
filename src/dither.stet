// Breaks up the bands that 16 levels leave in a smooth gradient.
must not panic

import ./artwork { Artwork, has_same_lettering }

// A Bayer matrix. No offset is over half a level, so a color that the display has stays as it is.
const offsets: [[Int; 4]; 4] = [[-8, 0, -6, 2], [4, -4, 6, -2], [-5, 3, -7, 1], [7, -1, 5, -3]]

// Returns the artwork for the search to aim at. The lettering is left alone, and the pattern starts
// again at the top of each frame.
pub fn apply(art: Artwork) -> Artwork {
  claim result.width == art.width and result.rows.size == art.rows.size
  claim result.frame_count == art.frame_count
  claim every y, row in art.rows { has_same_lettering(result.rows[y], row) }

  height = art.height()
  var dithered = art
  for y, edit row in dithered.rows {
    pattern = offsets[y % height % 4]
    for x, edit pixel in row {
      if pixel.is_lettering { continue }
      for edit sample in pixel.rgb { sample = u8((sample + pattern[x % 4]).clamp(0, 255)) }
    }
  }

  dithered
}
