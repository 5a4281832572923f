part of frame_file

// Unpacking undoes packing, since no bytes hold two animations.
pub proof fn holds_one_animation(bytes: [u8], a: Animation, b: Animation) {
  require holds_animation(bytes, a), holds_animation(bytes, b)

  claim a == b

  later_frames_agree(bytes, first_end(bytes), a.first, a.later, b.later, a.later.size)
}

proof fn later_frames_agree(
  bytes: [u8],
  start: Int,
  first: Frame,
  a: [List<Patch>],
  b: [List<Patch>],
  count: Int,
) {
  require 0 <= count <= a.size, a.size == b.size
  require holds_later(bytes, start, first.width, a), holds_later(bytes, start, first.width, b)
  require every n in 0..a.size {
    are_patches_for(first, a[n]) and are_patches_for(first, b[n])
  }

  decreases count

  claim a[..count] == b[..count]

  if count > 0 {
    n = count - 1
    later_frames_agree(bytes, start, first, a, b, n)
  }
}

// What some bytes hold, they still hold once more have been added.

proof fn first_is_still_held(bytes: [u8], longer: [u8], frame: Frame, frame_count: Int) {
  require bytes.is_prefix_of(longer), has_header(bytes), holds_first(bytes, frame, frame_count)

  claim has_header(longer) and holds_first(longer, frame, frame_count)
  claim first_end(longer) == first_end(bytes)
}

proof fn one_more_is_held(
  bytes: [u8],
  longer: [u8],
  start: Int,
  width: Side,
  later: [List<Patch>],
  n: Int,
) {
  require 0 <= n < later.size, bytes.is_prefix_of(longer)
  require holds_later(bytes, start, width, later[..n])
  require holds_patches(longer, later_end(start, width, later[..n]), width, later[n])

  claim holds_later(longer, start, width, later[..n + 1])
  claim later_end(start, width, later[..n + 1])
    == patch_start(later_end(start, width, later[..n]), width, later[n].size)
}

proof fn held_frames_are_well_formed(
  bytes: [u8],
  start: Int,
  first: Frame,
  later: [List<Patch>],
  n: Int,
) {
  (width, height) = (first.width, first.rows.size)

  require 0 <= n <= later.size, every patches in later { are_patches_for(first, patches) }
  require holds_later(bytes, start, width, later), bytes.size == later_end(start, width, later)
  decreases later.size - n

  claim are_later_frames(bytes, later_end(start, width, later[..n]), later.size - n, width, height)

  if n < later.size {
    held_frames_are_well_formed(bytes, start, first, later, n + 1)
  }
}
