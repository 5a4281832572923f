// The frames of a title screen, which all share one first palette and one set of row writes.
must not panic

import ./color { Color }
import ./display { Code, Frame, Palette, color_at, palette_after }

pub type FrameCount = Int where 1 <= it <= 255

// The codes that a later frame has for one row, in place of frame 0's.
pub data Patch { y: u16, codes: List<Code> }

// A whole title screen, which the code calls a `screen`. Each later frame is a list of patches to
// frame 0, and not to the frame before, so that they can be shown in any order. A screen that
// doesn't move has no later frames.
pub data Animation { first: Frame, later: List<List<Patch>> = [] }
  where later.size < 255
    and (later.size + 1) * first.rows.size <= 65535
    and later.all(patches => are_patches_for(first, patches))

pub fn are_patches_for(first: Frame, patches: [Patch]) -> Bool {
  patches.all(patch => patch.y < first.rows.size and patch.codes.size == first.width)
    and every i in 1..patches.size { patches[i - 1].y < patches[i].y }
}

pub fn Animation.frame_count(self) -> FrameCount { @later.size + 1 }

// Returns the whole of a later frame.
pub fn patched(first: Frame, patches: [Patch]) -> Frame {
  require are_patches_for(first, patches)
  claim result.width == first.width and result.rows.size == first.rows.size
  claim result.palette == first.palette
  claim every y, row in result.rows {
    row.writes == first.rows[y].writes and row.codes == patched_codes(first, patches, y)
  }

  var rows = first.rows
  for patch in patches { rows[patch.y].codes = patch.codes }
  Frame { width: first.width, change_limit: first.change_limit, palette: first.palette, rows }
}

// The rest of this file says what the display shows for each frame, for the claims.

pub spec fn patched_codes(first: Frame, patches: [Patch], y: Int) -> [Code] {
  if patches.first_where(patch => patch.y == y) is some(patch) { return patch.codes }
  if first.rows.get(y) is some(row) { row.codes } else { [] }
}

pub spec fn Animation.codes(self, frame: Int, y: Int) -> [Code] {
  patched_codes(@first, if 1 <= frame <= @later.size { @later[frame - 1] } else { [] }, y)
}

pub spec fn Animation.palette(self, y: Int) -> Palette { palette_after(@first, y + 1) }

pub spec fn Animation.color(self, frame: Int, y: Int, x: Int) -> Color {
  color_at(@codes(frame, y), @palette(y), x)
}
