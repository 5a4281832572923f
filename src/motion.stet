// Finds what moves between the frames, and holds the rest still.
//
// A later frame is searched as if its still pixels were lettering, in the colors that frame 0
// shows. That can always be done. Three codes reach any color, so the two pixels on each side of
// what moves are enough to leave frame 0's colors, and to get back to them.
must not panic

part proofs/motion

import ./artwork { Artwork, Pixel }
import ./color { Color, nearest, to_rgb }
import ./display { Code, Palette, can_follow, color_at }
import ./lettering { is_exact, is_in_reach, is_marked, serves }
import ./search { has_least_error, pixel_error, row_error }

const margin = 2

// Returns the rows in which a frame's artwork or lettering differs from frame 0's, from the top.
pub fn changed_rows(art: Artwork, frame: Int) -> List<u16> {
  require 0 <= frame < art.frame_count
  claim every y: u16 {
    result.has(y) == (y < art.height() and art.row(frame, y) != art.row(0, y))
  }

  claim every i in 1..result.size { result[i - 1] < result[i] }
  claim result.size == changed_count(art, frame)

  var changed = List<u16>()
  for y in 0..art.height() {
    if art.row(frame, y) != art.row(0, y) { changed.push(u16(y)) }
  }

  changed
}

// Returns whether each pixel of row y is still.
pub fn still_pixels(art: Artwork, y: Int) -> List<Bool> {
  require 0 <= y < art.height()
  claim result == stillness(art, y)

  first = art.row(0, y)
  var moving = List.filled(first.size, false)
  for frame in 1..art.frame_count {
    invariant moving.size == first.size
    invariant every i, has_moved in moving {
      has_moved == any done in 0..frame { art.row(done, y)[i] != first[i] }
    }

    spec before = moving
    for x, pixel in art.row(frame, y) {
      invariant moving.size == first.size
      invariant every i, has_moved in moving {
        has_moved == (before[i] or (i < x and art.row(frame, y)[i] != first[i]))
      }

      if pixel != first[x] { moving[x] = true }
    }
  }

  prove every x, has_moved in moving { has_moved == moves(art, y, x) }
  still = List.filled_by(moving.size, x => not is_near_motion(moving, x))
  prove every x in 0..still.size { still[x] == is_still(art, y, x) }
  still
}

fn is_near_motion(moving: [Bool], x: Int) -> Bool {
  require 0 <= x < moving.size
  claim result == any near in x - 2..=x + 2 { moving.get(near) == true }

  moving[max(x - margin, 0)..min(x + margin + 1, moving.size)].has(true)
}

// Turns a row's still pixels into lettering, in the colors that frame 0 shows.
pub fn pinned(row: [Pixel], still: [Bool], shown: [Color]) -> List<Pixel> {
  require still.size == row.size, shown.size == row.size

  List.filled_by(row.size, x => if still[x] {
    Pixel { rgb: to_rgb(shown[x]), is_lettering: true }
  } else {
    row[x]
  })
}

// The rest of this file says which pixels are still, as NOTES.md defines that, and what the best
// later frame is, for the claims.

// How many rows of a frame differ from frame 0's.
pub spec fn changed_count(art: Artwork, frame: Int) -> Int {
  if frame < 0 or frame >= art.frame_count { return 0 }
  range_list(0, art.height()).count(y => art.row(frame, y) != art.row(0, y))
}

// Whether the pixel's color, or whether it's lettering, differs between any two frames.
pub spec fn moves(art: Artwork, y: Int, x: Int) -> Bool {
  0 <= y < art.height() and 0 <= x < art.width and any a in 0..art.frame_count {
    any b in 0..art.frame_count { art.row(a, y)[x] != art.row(b, y)[x] }
  }
}

pub spec fn is_still(art: Artwork, y: Int, x: Int) -> Bool {
  every near in x - 2..=x + 2 { not moves(art, y, near) }
}

pub spec fn stillness(art: Artwork, y: Int) -> [Bool] {
  claim result.size == art.width and every x, still in result { still == is_still(art, y, x) }

  range_list(0, art.width).map(x => is_still(art, y, x))
}

// Whether the codes show each still pixel as frame 0's do.
pub spec fn keeps_still(
  still: [Bool],
  codes: [Code],
  first_codes: [Code],
  palette: Palette,
) -> Bool {
  every x in 0..still.size {
    if still[x] {
      color_at(codes, palette, x) == color_at(first_codes, palette, x)
    }
  }
}

// Whether the codes keep the lettering and the still pixels, and no others that do have less error.
pub spec fn are_best_later(
  row: [Pixel],
  still: [Bool],
  codes: [Code],
  first_codes: [Code],
  palette: Palette,
) -> Bool {
  is_exact(row, codes, palette)
    and keeps_still(still, codes, first_codes, palette)
    and every other: List<Code> {
      if is_exact(row, other, palette) and keeps_still(still, other, first_codes, palette) {
        row_error(row, codes, palette) <= row_error(row, other, palette)
      }
    }
}

// Whether the palette serves the row, and frame 0's codes show its lettering near each still pixel.
pub spec fn can_be_pinned(
  row: [Pixel],
  still: [Bool],
  first_codes: [Code],
  palette: Palette,
) -> Bool {
  serves(palette, row)
    and still.size == row.size
    and first_codes.size == row.size
    and every x in 0..still.size {
      every near in x - 2..x + 3 {
        if still[x] and is_marked(row, near) {
          to_rgb(color_at(first_codes, palette, near)) == row[near].rgb
        }
      }
    }
}

pub spec fn is_pinned(
  pins: [Pixel],
  row: [Pixel],
  still: [Bool],
  first_codes: [Code],
  palette: Palette,
) -> Bool {
  pins.size == row.size and still.size == row.size and every x, pin in pins {
    if still[x] {
      pin.is_lettering and pin.rgb == to_rgb(color_at(first_codes, palette, x))
    } else {
      pin == row[x]
    }
  }
}
