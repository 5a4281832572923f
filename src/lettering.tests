import random
import ./color { Level }
import ./helpers { art_of, letter, random_color }

const free = Pixel { rgb: [1, 2, 3] }

fn gray(level: Int) -> Color { [Level(level); 3] }

// Each frame has its row at y, below some free ones.
fn frames_of(rows: [List<Pixel>], y: Int) -> Artwork {
  stacked = rows.flat_map(row => List.filled(y, List.filled(row.size, free)) + [row])
  Artwork { ..art_of(stacked), frame_count: rows.size }
}

fn colors_shared(rows: [List<Pixel>], y: Int) -> List<Color> {
  choose_entries(shared_needs(frames_of(rows, y), y))
}

fn colors_needed(row: [Pixel], y: Int) -> List<Color> { colors_shared([copy row], y) }

test "lettering needs an entry only if there's no time to change its channels" {
  white = letter(gray(15))
  expect colors_needed([letter([0, 9, 0]), letter([0, 9, 4]), free, letter([1, 1, 4])], 0) == []
  expect colors_needed([free, free, white, white, free, free, letter(black)], 0) == []
  expect colors_needed([letter([0, 9, 4])], 0) == [[0, 9, 4]]
  expect colors_needed([free, white], 0) == [gray(15)]
  expect colors_needed([white, letter(black), white], 0) == [gray(15), black]
}

test "after one free pixel, an entry that's a channel off will do" {
  expect colors_needed([free, letter([15, 15, 3]), letter(black), letter(gray(15))], 0)
    == [black, gray(15)]
}

test "lettering that's between levels is refused, however slightly" {
  row = [free, Pixel { rgb: [0x11, 0x22, 0x34], is_lettering: true }]
  expect colors_needed(row, 7) fails :between_levels(1, 7, none, [0x11, 0x22, 0x34])
}

test "a row can need 16 colors, but not 17" {
  var row = List.filled_by(16, x => letter(gray(15 - x)))
  expect colors_needed(row, 0).size == 16
  row.push(letter([1, 2, 3]))
  expect colors_needed(row, 5) fails :too_many_colors(5, 17)
}

test "a row needs the colors of every frame, and each frame starts from black" {
  white = letter(gray(15))
  expect colors_shared([[white, white], [letter(black), letter(gray(3))], [white, free]], 0)
    == [gray(15), gray(3)]

  // The first frame shares an entry that only the second needs.
  expect colors_shared([[free, letter([15, 15, 3])], [white, free]], 0) == [gray(15)]
}

test "a refusal counts all the frames' colors, even if the first has too many" {
  rows = [1, 2].map(
    blue => List.filled_by(16, x => letter(gray(15 - x))) + [letter([1, 3, Level(blue)])]
  )
  expect colors_shared(rows, 2) fails :too_many_colors(2, 18)
}

test "a color between levels is named by its frame, and its row in that frame" {
  odd = Pixel { rgb: [0x20, 0, 0], is_lettering: true }
  expect colors_shared([[free, odd], [free, free]], 3) fails :between_levels(1, 3, some(0), _)
  expect colors_shared([[free, free], [odd, free]], 3) fails :between_levels(0, 3, some(1), _)
}

test "colors are loaded early for a row that needs more than it can change" {
  needs: List<List<Color>> = [[gray(0)], [], [], [gray(1), gray(2), gray(3)]]
  expect schedule(needs, 3, 1).map(held => held.size) == [1, 1, 2, 3]
  expect schedule(needs, 3, 0) fails :too_few_changes(0)
}

fn padded(rows: [List<Pixel>]) -> Artwork {
  width = rows.map(row => row.size).max() else 1
  art_of(rows.map(row => row + List.filled(width - row.size, free)))
}

// Makes the changes that the advice names, and no others.
fn follow_advice(row: [Pixel], advice: Str) -> List<Pixel> {
  var widened = List<Pixel>()
  for x, pixel in row {
    widened.push(pixel)
    if pixel.is_lettering or not is_lettering_at(row, x + 1) { continue }
    if is_lettering_at(row, x - 1) and advice.contains("one-pixel gaps") { widened.push(free) }
    if x == 0 and advice.contains("one-pixel left margin") { widened.push(free) }
  }

  widened
}

fn is_lettering_at(row: [Pixel], x: Int) -> Bool { row.get(x)?.is_lettering == true }

// Each row has a margin, a stroke, a gap and another stroke.
test "lettering for which no palettes were found is accepted once the advice is followed" (
  seed: u32,
) {
  var rng = random.new(seed)
  (margin, gap, change_limit) = (each(0..=2), each(0..=2), each(0, 1))
  rows = List.filled_by(24, _ => {
    List.filled(margin, free)
      + [letter(random_color(edit rng))]
      + List.filled(gap, free)
      + [letter(random_color(edit rng))]
  })

  _ = reserve(padded(rows), change_limit) catch refusal {
    if refusal is not :not_found(_) { return }
    widened = rows.map(row => follow_advice(row, "{refusal}"))
    expect reserve(padded(widened), change_limit) succeeds
  }
}

// In this small world there are six colors, and a set of them is a mask.
type Colors = u8 where it < 64
type Capacity = Int where 1 <= it <= 4
type FewChanges = u8 where it <= 2

// Tries every palette for every row.
fn can_be_scheduled(needs: [Colors], capacity: Int, change_limit: Int) -> Bool {
  palettes = List.filled_by(64, mask => u8(mask)).filter(mask => mask.count_ones() == capacity)
  var possible = palettes
  for needed in needs {
    possible = palettes.filter(palette => {
      needed & ~palette == 0
        and possible.any(above => (palette & ~above).count_ones() <= change_limit)
    })
  }

  not possible.is_empty()
}

// Each row has to fit by itself, so that the outcome depends on the changes.
fn check_schedule(fitting: [Colors], capacity: Int, change_limit: ChangeLimit) {
  needs = fitting.map(mask => {
    List.filled_by(6, gray).filter(needed => (mask >> needed[0]) & 1 == 1)
  })

  if not can_be_scheduled(fitting, capacity, change_limit) {
    expect schedule(needs, capacity, change_limit) fails :too_few_changes(_)
    return
  }

  reserved = schedule(needs, capacity, change_limit)
  expect reserved.size == needs.size
  for y, held in reserved {
    expect held.size <= capacity and needs[y].all(needed => held.has(needed))
    if y > 0 {
      expect held.count(kept => not reserved[y - 1].has(kept)) <= change_limit
    }
  }
}

test "a schedule is found whenever there is one, and keeps to the limits" (
  masks: List<Colors>,
  capacity: Capacity,
  change_limit: FewChanges,
) {
  check_schedule(masks.filter(mask => mask.count_ones() <= capacity), capacity, change_limit)
}

// Generated rows are seldom tight enough for the order of the loads to matter.
test "the same holds for crowded rows, with two entries and one change" {
  masks: List<Colors> = [0b0000, 0b0001, 0b0010, 0b0100, 0b0011, 0b0101, 0b0110, 0b1001, 0b1100]
  for a in masks {
    for b in masks {
      for c in masks { check_schedule([a, b, c, 0b0011], 2, 1) }
    }
  }
}
