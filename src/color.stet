// The colors of artwork, and the coarser ones that the display can show.

pub const level_count = 16

// Red, green or blue, in that order.
pub type Channel = Int where 0 <= it < 3

// The brightness of one channel on the display.
pub type Level = u8 where it < level_count

// A color of the display, and one of a picture file. Each is indexed by Channel.
pub type Color = [Level; 3]
pub type Rgb = [u8; 3]

pub const black: Color = [0, 0, 0]

// The levels are spread evenly from 0x00 to 0xff.
pub const level_step = 0x11

pub fn to_rgb(color: Color) -> Rgb {
  claim every channel in 0..3 { result[channel] == 17 * color[channel] }

  [color[0] * level_step, color[1] * level_step, color[2] * level_step]
}

expect to_rgb([0, 8, 15]) == [0x00, 0x88, 0xff]

pub fn nearest_level(sample: u8) -> Level {
  claim every level in 0..16 {
    (17 * Int(result) - sample).abs() <= (17 * level - sample).abs()
  }

  Level((Int(sample) + level_step / 2) / level_step)
}

pub fn nearest(rgb: Rgb) -> Color {
  [nearest_level(rgb[0]), nearest_level(rgb[1]), nearest_level(rgb[2])]
}

expect nearest([8, 9, 255]) == [0, 1, 15]

// How much an error in each channel counts. The eye notices green most. Blue gets more than its
// share of brightness, because a wrong blue shows as a colored fringe.
pub const weights: [u8; 3] = [3, 4, 2]

// What the encoder minimizes, summed over each channel of each pixel.
pub fn channel_error(channel: Channel, level: Level, sample: u8) -> Int {
  difference = Int(level) * level_step - sample
  weights[channel] * difference * difference
}
