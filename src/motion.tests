import ./helpers { letter }

const plain = Pixel { rgb: [17, 0, 0] }

// Three frames of two rows. They're alike, but for one pixel in the lower row of one frame.
fn art_with(frame: Int, x: Int, odd: Pixel) -> Artwork {
  var rows = List.filled(6, List.filled(8, plain))
  rows[2 * frame + 1][x] = odd
  Artwork { width: 8, rows, frame_count: 3 }
}

fn still_marks(art: Artwork, y: Int) -> Text {
  still_pixels(art, y).map(still => if still { "s" } else { "." }).join("")
}

test "a pixel is still unless one within two columns of it moves, in any frame" {
  odd = each(Pixel { rgb: [18, 0, 0] }, Pixel { ..plain, is_lettering: true })
  (x, marks) = each((0, "...sssss"), (3, "s.....ss"), (6, "ssss...."))
  art = art_with(each(0..3), x, odd)
  expect still_marks(art, 0) == "ssssssss" and still_marks(art, 1) == marks
}

test "a row has changed if it differs from frame 0's, and not from the frame before" {
  odd = each(Pixel { rgb: [18, 0, 0] }, Pixel { ..plain, is_lettering: true })
  expect changed_rows(art_with(1, 7, odd), 1) == [1]
  expect changed_rows(art_with(1, 7, odd), 2) == []
  expect changed_rows(art_with(0, 7, odd), 2) == [1]
}

test "only still pixels are pinned" {
  expect pinned([plain, plain], [false, true], [[1, 1, 1], [2, 3, 4]]) == [plain, letter([2, 3, 4])]
}
