// Finds what moves between the frames, and holds the rest still.
//
// A later frame is searched as if its still pixels were lettering, in the colors that frame 0
// shows. That can always be done. Three codes reach any color, so the two pixels on each side of
// what moves are enough to leave frame 0's colors, and to get back to them.
must not panic

import ./artwork { Artwork, Pixel }
import ./color { Color, to_rgb }

const margin = 2

// Returns the rows in which a frame's artwork or lettering differs from frame 0's, from the top.
pub fn changed_rows(art: Artwork, frame: Int) -> List<u16> {
  require 0 <= frame < art.frame_count
  claim every y: u16 {
    result.has(y) == (y < art.height() and art.row(frame, y) != art.row(0, y))
  }

  claim every i in 1..result.size { result[i - 1] < result[i] }

  var changed = List<u16>()
  for y in 0..art.height() {
    if art.row(frame, y) != art.row(0, y) { changed.push(u16(y)) }
  }

  changed
}

// Returns whether each pixel of row y is still.
pub fn still_pixels(art: Artwork, y: Int) -> List<Bool> {
  require 0 <= y < art.height()
  claim result.size == art.width and every x, still in result { still == is_still(art, y, x) }

  first = art.row(0, y)
  var moving = List.filled(first.size, false)
  for frame in 1..art.frame_count {
    for x, pixel in art.row(frame, y) {
      if pixel != first[x] { moving[x] = true }
    }
  }

  List.filled_by(
    moving.size,
    x => not moving[max(x - margin, 0)..min(x + margin + 1, moving.size)].has(true),
  )
}

// Turns a row's still pixels into lettering, in the colors that frame 0 shows.
pub fn pinned(row: [Pixel], still: [Bool], shown: [Color]) -> List<Pixel> {
  require still.size == row.size, shown.size == row.size

  List.filled_by(row.size, x => if still[x] {
    Pixel { rgb: to_rgb(shown[x]), is_lettering: true }
  } else {
    row[x]
  })
}

// The rest of this file restates the rule in NOTES.md, for the claims.

// Whether the pixel's color, or whether it's lettering, differs between any two frames.
pub spec fn moves(art: Artwork, y: Int, x: Int) -> Bool {
  0 <= y < art.height() and 0 <= x < art.width and any a in 0..art.frame_count {
    any b in 0..art.frame_count { art.row(a, y)[x] != art.row(b, y)[x] }
  }
}

pub spec fn is_still(art: Artwork, y: Int, x: Int) -> Bool {
  every near in x - 2..=x + 2 { not moves(art, y, near) }
}
