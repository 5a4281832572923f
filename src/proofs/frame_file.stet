part of frame_file

// Unpacking undoes packing, since no bytes hold two animations.
pub proof fn holds_one_animation(bytes: [u8], a: Animation, b: Animation) {
  require holds_animation(bytes, a), holds_animation(bytes, b)

  claim a == b
}
