import random
import ./artwork { Pixel }
import ./color { Level, black }
import ./display { Side, black_palette }
import ./helpers { art_of, letter, random_color }

test "spare writes store a color that's already there" {
  var palette = black_palette
  palette[0] = [1, 1, 1]
  palette[9] = [2, 3, 4]
  first = Write { entry: 0, color: [1, 1, 1] }
  expect writes_between(black_palette, palette, 3)
    == [first, Write { entry: 9, color: [2, 3, 4] }, first]
}

test "artwork that changes one channel at a time is shown exactly" {
  art = Picture {
    width: 3,
    rows: [[[255, 0, 0], [255, 34, 0], [255, 34, 170]], [[0, 0, 17], [0, 0, 17], [68, 0, 17]]],
  }

  expect encode(artwork.unmarked(art), each(0, 3, 16)).preview == art
}

fn expect_exact_lettering(art: Artwork, preview: Picture) {
  for y, row in art.rows {
    for x, pixel in row {
      expect not pixel.is_lettering or preview.rows[y][x] == pixel.rgb
    }
  }
}

// Most of the codes are picks, so that the picture leans on its palette.
fn random_frame(edit rng: random.Rng, change_limit: ChangeLimit, width: Side) -> Frame {
  var palette = black_palette
  for edit stored in palette { stored = random_color(edit rng) }
  rows = List.filled_by(10, _ => Row {
    writes: List.filled_by(change_limit, _ => Write {
      entry: u8(rng.below(16)),
      color: random_color(edit rng),
    }),
    codes: List.filled_by(width, _ => u8(rng.below(if rng.chance(0.7) { 16 } else { 64 }))),
  })

  Frame { width, change_limit, palette, rows }
}

fn noise(edit rng: random.Rng) -> Pixel {
  Pixel { rgb: [u8(rng.below(256)), u8(rng.below(256)), u8(rng.below(256))] }
}

// Whatever random codes draw is possible, so refusing it would be wrong.
test "a picture that the display has shown is matched exactly, with all of it as lettering" (
  change_limit: ChangeLimit,
  seed: u32,
) {
  var rng = random.new(seed)
  shown = picture.of_frame(random_frame(edit rng, change_limit, 40))
  art = Artwork {
    width: 40,
    rows: shown.rows.map(row => row.map(rgb => Pixel { rgb, is_lettering: true })),
  }

  expect encode(art, change_limit).preview == shown
}

// Sixteen colors always fit. The noise around them would rather have every entry and every change.
test "lettering in 16 colors is exact among noise" (
  change_limit: ChangeLimit,
  dithers: Bool,
  brightness: Brightness,
  seed: u32,
) {
  var rng = random.new(seed)
  inks = List.filled_by(16, _ => letter(random_color(edit rng)))
  density = rng.float()
  rows = List.filled_by(8, _ => List.filled_by(30, _ => {
    if rng.chance(density) { inks[rng.below(16)] } else { noise(edit rng) }
  }))

  art = Artwork { width: 30, rows }
  expect_exact_lettering(art, encode(art, change_limit, dithers, each(100, brightness)).preview)
}

// Keeps some of what a frame shows as lettering, and puts noise everywhere else. It leaves out only
// what the one-pixel gap rule may refuse: a pixel that's one free pixel after other lettering,
// differs from that in all three channels, and was drawn with no entry of its own.
fn partly_marked(edit rng: random.Rng, drawn: Frame, density: F64) -> Artwork {
  var rows = List<List<Pixel>>(), palette = drawn.palette
  for y, colors in drawn.show() {
    for write in drawn.rows[y].writes { palette[write.entry] = write.color }
    var row = List<Pixel>(), previous = black, previous_x = -1
    for x, shown in colors {
      is_far = shown[0] != previous[0] and shown[1] != previous[1] and shown[2] != previous[2]
      may_be_refused = x == previous_x + 2 and is_far and not palette.has(shown)
      if may_be_refused or not rng.chance(density) {
        row.push(noise(edit rng))
      } else {
        row.push(letter(shown))
        (previous, previous_x) = (shown, x)
      }
    }

    rows.push(row)
  }

  Artwork { width: drawn.width, rows }
}

fn ink_count(art: Artwork) -> Int {
  Set.of(art.rows.flatten().filter(pixel => pixel.is_lettering).map(pixel => pixel.rgb)).size
}

test "lettering that the display has shown is exact among noise, in more than 16 colors" (
  change_limit: ChangeLimit,
  dithers: Bool,
  seed: u32,
) {
  var rng = random.new(seed)
  drawn = random_frame(edit rng, change_limit, 80)
  density = 0.3 + 0.6 * rng.float()
  art = partly_marked(edit rng, drawn, density)
  expect ink_count(art) > 16
  expect_exact_lettering(art, encode(art, change_limit, dithers).preview)
}

// Each color follows the last after `gap` free pixels.
fn spaced_row(inks: [Color], gap: Int) -> List<Pixel> {
  inks.flat_map(ink => List.filled(gap, Pixel { rgb: [90, 160, 30] }) + [letter(ink)])
}

test "after two free pixels, lettering can have every color that there is" {
  inks = List.filled_by(4096, n => {
    mixed = n * 0x9e5 % 4096
    [Level(mixed / 256), Level(mixed / 16 % 16), Level(mixed % 16)]
  })

  art = art_of(inks.chunks(256).map(part => spaced_row(part, 2)))
  expect ink_count(art) == 4096
  expect_exact_lettering(art, encode(art, 0).preview)
}

// Each of these is a channel from [5, 5, 5] or [10, 10, 10], and differs from the one before in all
// three. No two are within a channel of each other, so none can share with another.
const crowded_inks: List<Color> = [
  [1, 5, 5],
  [10, 1, 10],
  [5, 5, 1],
  [2, 10, 10],
  [5, 2, 5],
  [10, 10, 2],
]

test "the one-pixel gap rule: no third color is sought to serve several pixels in a row" {
  others = List.filled_by(11, n => [Level(n % 2 + 3), Level(n + 3), Level(14 - n)])
  fitting = art_of([spaced_row(crowded_inks, 1) + spaced_row(others[..10], 0)])
  expect_exact_lettering(fitting, encode(fitting, 3).preview)

  // Thirteen entries would be enough for this.
  expect encode(
    art_of([spaced_row(crowded_inks, 1) + spaced_row(others, 0)]),
    3,
  ) fails lettering.Refusal.not_found(0)
}

test "the one-pixel gap rule: an entry is shared within a row, but not between rows" {
  grays = List.filled_by(15, n => [Level(n + 1); 3]) + [black]
  near: List<Color> = [[7, 7, 8]]
  shared = art_of([spaced_row(grays, 0) + spaced_row(near, 1)])
  expect_exact_lettering(shared, encode(shared, 0).preview)

  // The same palette would be enough for this.
  apart =
    art_of([spaced_row(grays, 0), spaced_row(near, 1) + List.filled(14, Pixel { rgb: [0; 3] })])
  expect encode(apart, 0) fails lettering.Refusal.not_found(0)
  expect_exact_lettering(apart, encode(apart, 1).preview)
}

// Four frames, each with a few pixels of its own. The third has some of the second's rows.
fn random_frames(edit rng: random.Rng) -> Artwork {
  inks = List.filled_by(16, _ => letter(random_color(edit rng)))
  density = rng.float()
  pool = List.filled_by(64, i => if rng.chance(density) { inks[i % 16] } else { noise(edit rng) })
  backdrop = List.filled_by(5, _ => List.filled_by(24, _ => pool[rng.below(64)]))
  var frames = List.filled(4, backdrop)
  for edit rows in frames {
    for _ in 0..rng.below(6) { rows[rng.below(5)][rng.below(24)] = pool[rng.below(64)] }
  }

  for y in 0..3 { frames[2][y] = frames[1][y] }
  Artwork { width: 24, rows: frames.flatten(), frame_count: 4 }
}

test "frames keep their lettering and don't flicker, and only changed rows are stored" (
  change_limit: ChangeLimit,
  dithers: Bool,
  brightness: Brightness,
  seed: u32,
) {
  var rng = random.new(seed)
  art = random_frames(edit rng)
  encoding = encode(art, change_limit, dithers, each(100, brightness))
  expect_exact_lettering(art, encoding.preview)
  for y in 0..5 {
    supplied = List.filled_by(4, frame => art.rows[5 * frame + y])
    shown = List.filled_by(4, frame => encoding.preview.rows[5 * frame + y])
    for frame in 1..4 {
      is_stored = encoding.screen.later[frame - 1].any(patch => patch.y == y)
      expect is_stored == (supplied[frame] != supplied[0])
      for other in 0..frame {
        if supplied[frame] == supplied[other] { expect shown[frame] == shown[other] }
      }
    }

    for x in 0..24 {
      (left, right) = (max(x - 2, 0), min(x + 3, 24))
      if supplied.all(row => row[left..right] == supplied[0][left..right]) {
        expect shown.all(row => row[x] == shown[0][x])
      }
    }
  }
}

// The dither takes the first pixel's red to 0 in both frames.
test "a row is stored if it was supplied differently, even if the dither hides that" {
  rows = [1, 2].map(red => List.filled(1, Pixel { rgb: [u8(red), 0, 0] }))
  encoding = encode(Artwork { width: 1, rows, frame_count: 2 }, 3, dithers: true)
  expect encoding.screen.later == [[Patch { y: 0, codes: encoding.screen.first.rows[0].codes }]]
}

test "the size of the bytes doesn't depend on the brightness" (
  change_limit: ChangeLimit,
  dithers: Bool,
  brightness: Brightness,
  seed: u32,
) {
  var rng = random.new(seed)
  art = random_frames(edit rng)
  size = encode(art, change_limit, dithers).bytes.size
  expect encode(art, change_limit, dithers, each(0, brightness)).bytes.size == size
}

// With one frame, nothing is judged from the supplied colors but the lettering.
test "a dimmed picture has the bytes of one that was dimmed by hand" (
  change_limit: ChangeLimit,
  dithers: Bool,
  brightness: Brightness,
  seed: u32,
) {
  var rng = random.new(seed)
  art = art_of(copy random_frames(edit rng).rows[..5])
  var by_hand = copy art
  for edit row in by_hand.rows {
    for edit pixel in row {
      if pixel.is_lettering { continue }
      for edit sample in pixel.rgb {
        hundredths = sample * brightness
        sample = u8(hundredths / 100 + Int(hundredths % 100 >= 50))
      }
    }
  }

  expect encode(art, change_limit, dithers, brightness).bytes
    == encode(by_hand, change_limit, dithers).bytes
}

test "a row is stored if it was supplied differently, even if the dimming hides that" {
  rows = [1, 255].map(red => List.filled(1, Pixel { rgb: [u8(red), 0, 0] }))
  encoding = encode(Artwork { width: 1, rows, frame_count: 2 }, 3, brightness: 0)
  expect encoding.screen.later == [[Patch { y: 0, codes: encoding.screen.first.rows[0].codes }]]
}

// The palette is all black, so white takes three codes.
test "the two pixels before lettering that blinks make way for it, and no others" {
  dark = List.filled(7, Pixel { rgb: [0; 3] })
  var lit = dark
  lit[4] = letter([15, 15, 15])
  still = motion.still_pixels(Artwork { width: 7, rows: [dark, lit], frame_count: 2 }, 0)
  expect show_row(later_codes(lit, still, [0; 7], black_palette), black_palette)
    == [black, black, [0, 0, 15], [15, 0, 15], [15, 15, 15], black, black]
}
