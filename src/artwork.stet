// A picture, together with the marks that say which of its pixels are lettering.
import ./animation { FrameCount }
import ./color { Rgb }
import ./display { Side }
import ./picture { Picture }

pub data Pixel { rgb: Rgb, is_lettering: Bool = false }

// `rows` has all the frames, stacked from the top.
pub data Artwork { width: Side, rows: List<List<Pixel>>, frame_count: FrameCount = 1 }
  where 1 <= rows.size <= 65535
    and rows.all(row => row.size == width)
    and rows.size % frame_count == 0

// The height of one frame.
pub fn Artwork.height(self) -> Size {
  claim 1 <= result <= 65535 and @frame_count * result == @rows.size

  @rows.size / @frame_count
}

pub fn Artwork.row(self, frame: Int, y: Int) -> [Pixel] {
  require 0 <= frame < @frame_count, 0 <= y < @height()
  claim result.size == @width

  @rows[frame * @height() + y]
}

// Returns none if the rows can't be shared equally among the frames.
pub fn in_frames(take art: Artwork, frame_count: FrameCount) -> Artwork? {
  claim (result is not none) == (art.rows.size % frame_count == 0)

  if art.rows.size % frame_count != 0 { return none }
  Artwork { ..art, frame_count }
}

// Any pixel that isn't black in the mask is lettering. Returns none if the mask is another size.
pub fn marked(source: Picture, mask: Picture) -> Artwork? {
  claim (result is not none) == (mask.width == source.width and mask.rows.size == source.rows.size)
  claim if result is some(art) { has_colors_of(art, source) and has_marks_of(art, mask) }

  if mask.width != source.width or mask.rows.size != source.rows.size { return none }
  rows = List.filled_by(source.rows.size, y => List.filled_by(source.width, x => Pixel {
    rgb: source.rows[y][x],
    is_lettering: mask.rows[y][x] != [0, 0, 0],
  }))

  Artwork { width: source.width, rows }
}

pub fn unmarked(source: Picture) -> Artwork {
  claim has_colors_of(result, source) and has_no_marks(result)

  Artwork { width: source.width, rows: source.rows.map(row => row.map(rgb => Pixel { rgb })) }
}

pub spec fn has_colors_of(art: Artwork, source: Picture) -> Bool {
  art.width == source.width and art.rows.size == source.rows.size and every y, row in art.rows {
    every x, pixel in row { pixel.rgb == source.rows[y][x] }
  }
}

pub spec fn has_marks_of(art: Artwork, mask: Picture) -> Bool {
  art.width == mask.width and art.rows.size == mask.rows.size and every y, row in art.rows {
    every x, pixel in row { pixel.is_lettering == (mask.rows[y][x] != [0, 0, 0]) }
  }
}

pub spec fn has_no_marks(art: Artwork) -> Bool {
  every row in art.rows {
    every pixel in row { not pixel.is_lettering }
  }
}

pub spec fn has_same_lettering(a: [Pixel], b: [Pixel]) -> Bool {
  a.size == b.size and every x, pixel in a {
    if pixel.is_lettering or b[x].is_lettering { b[x] == pixel }
  }
}

// Whether `target` has the lettering of `art`, and any two of its frames are alike where those of
// `art` are.
pub spec fn can_stand_for(target: Artwork, art: Artwork) -> Bool {
  target.width == art.width
    and target.rows.size == art.rows.size
    and target.frame_count == art.frame_count
    and (every y, row in art.rows { has_same_lettering(target.rows[y], row) })
    and every y in 0..art.height() {
      every a in 0..art.frame_count {
        every b in 0..art.frame_count {
          every x in 0..art.width {
            if art.row(a, y)[x] == art.row(b, y)[x] { target.row(a, y)[x] == target.row(b, y)[x] }
          }
        }
      }
    }
}
