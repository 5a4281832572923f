part of frame_file

// Unpacking undoes packing, since no bytes hold two frames.
pub proof fn holds_one_frame(bytes: [u8], a: Frame, b: Frame) {
  require holds_frame(bytes, a), holds_frame(bytes, b)

  claim a == b
}
