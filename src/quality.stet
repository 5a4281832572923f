// Measures how close a preview is to its artwork.
import ./artwork { Artwork }
import ./color { level_step }
import ./picture { Picture }

// A pixel is counted as a fringe if a channel is wrong by more than this.
const fringe_threshold = 2 * level_step

pub data Quality { pixels: Size, fringe_pixels: Int, squared_error: Int }

pub fn measure(art: Artwork, preview: Picture) -> Quality {
  require preview.width == art.width, preview.rows.size == art.rows.size

  var fringe_pixels = 0, squared_error = 0
  for y, row in art.rows {
    for x, shown in preview.rows[y] {
      var worst = 0
      for channel in 0..3 {
        difference = (Int(shown[channel]) - row[x].rgb[channel]).abs()
        squared_error += difference * difference
        worst = max(worst, difference)
      }

      fringe_pixels += Int(worst > fringe_threshold)
    }
  }

  Quality { pixels: art.width * art.rows.size, fringe_pixels, squared_error }
}

pub Quality is Shown {
  fn text(self) -> Text {
    if @squared_error == 0 { return "every pixel is exact" }
    psnr = 10.0 * (255.0 * 255.0 * F64(3 * @pixels) / F64(@squared_error)).log10()
    "PSNR {psnr.to_fixed(2)} dB, with fringes on {@fringe_pixels} of {@pixels} pixels"
  }
}
