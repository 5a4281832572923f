// Makes the colors, pixels and artwork that the modules' tests share.
import random
import ./artwork { Artwork, Pixel }
import ./color { Color, Level, to_rgb }
import ./display { Side }

pub fn random_color(edit rng: random.Rng) -> Color {
  [Level(rng.below(16)), Level(rng.below(16)), Level(rng.below(16))]
}

// A pixel of lettering, in one of the display's colors.
pub fn letter(shown: Color) -> Pixel { Pixel { rgb: to_rgb(shown), is_lettering: true } }

// A pixel that isn't lettering, in one of the display's colors.
pub fn scenery(shown: Color) -> Pixel { Pixel { rgb: to_rgb(shown) } }

pub fn art_of(take rows: List<List<Pixel>>) -> Artwork {
  Artwork { width: Side(rows[0].size), rows }
}
