// The display: what it's given for one frame, and the colors that it shows for that.
must not panic

import ./color { Channel, Color, Level, black }

pub const palette_size = 16

pub type Entry = u8 where it < palette_size
pub type Palette = [Color; palette_size]

pub const black_palette: Palette = [black; palette_size]

// The top two bits say what to do, and the low four give an entry or a level:
//
//   00 eeee   show palette entry e
//   01 llll   hold the previous pixel, and change its red to l
//   10 llll   the same for green
//   11 llll   the same for blue
pub type Code = u8 where it < 64

pub fn pick_code(entry: Entry) -> Code { entry }
pub fn change_code(channel: Channel, level: Level) -> Code { u8(16 * (channel + 1)) + level }

// Stores a color in the palette.
pub data Write { entry: Entry, color: Color }

// A row's writes are all made, in order, before its first pixel is drawn.
pub data Row { writes: List<Write>, codes: List<Code> }

// A width or a height, in pixels.
pub type Side = u16 where it > 0

// How many palette writes the hardware has time for before each row.
pub type ChangeLimit = Int where 0 <= it <= palette_size

// One frame of a title screen. `palette` is loaded before the first row. Each row has the same
// number of writes, and one that isn't needed stores the color that its entry already has.
pub data Frame { width: Side, change_limit: ChangeLimit, palette: Palette, rows: List<Row> }
  where 1 <= rows.size <= 65535
    and rows.all(row => row.codes.size == width and row.writes.size == change_limit)

pub fn next_color(previous: Color, code: Code, palette: Palette) -> Color {
  claim result == color_after(previous, code, palette)

  operation = code >> 4
  value: Level = code & 15
  if operation == 0 { return palette[value] }

  var changed = previous
  changed[operation - 1] = value
  changed
}

pub fn show_row(codes: [Code], palette: Palette) -> List<Color> {
  claim is_row_shown(result, codes, palette)

  var colors = List<Color>(), previous = black
  for code in codes {
    previous = next_color(previous, code, palette)
    colors.push(previous)
  }

  colors
}

fn make_writes(edit palette: Palette, writes: [Write]) {
  claim palette == written(old palette, writes)

  for write in writes { palette[write.entry] = write.color }
}

// Returns the color of each pixel, row by row.
pub fn Frame.show(self) -> List<List<Color>> {
  claim result.size == @rows.size
  claim every y, row in @rows {
    is_row_shown(result[y], row.codes, palette_after(self, y + 1))
  }

  var shown = List<List<Color>>(), palette = @palette
  for y, row in @rows {
    invariant shown.size == y and palette == palette_after(self, y)

    make_writes(edit palette, row.writes)
    shown.push(show_row(row.codes, palette))
  }

  shown
}

// The rest of this file describes the hardware, for the claims.

pub spec fn color_after(previous: Color, code: Code, palette: Palette) -> Color {
  if code < 16 { return palette[code] }
  if code < 32 { return [code - 16, previous[1], previous[2]] }
  if code < 48 { return [previous[0], code - 32, previous[2]] }
  [previous[0], previous[1], code - 48]
}

// The first pixel follows black, and each other one follows its neighbor on the left.
pub spec fn is_row_shown(colors: [Color], codes: [Code], palette: Palette) -> Bool {
  colors.size == codes.size and every x, code in codes {
    colors[x] == color_after(if x == 0 { [0, 0, 0] } else { colors[x - 1] }, code, palette)
  }
}

// The color of pixel x, where black stands at -1.
pub spec fn color_at(codes: [Code], palette: Palette, x: Int) -> Color {
  decreases max(x + 1, 0)

  code = codes.get(x) else return [0, 0, 0]
  color_after(color_at(codes, palette, x - 1), code, palette)
}

pub spec fn differing_channels(a: Color, b: Color) -> Int {
  Int(a[0] != b[0]) + Int(a[1] != b[1]) + Int(a[2] != b[2])
}

// Whether some code shows `next` after `previous`, if these colors are stored.
pub spec fn can_follow(previous: Color, next: Color, stored: [Color]) -> Bool {
  stored.has(next) or differing_channels(previous, next) <= 1
}

pub spec fn written(palette: Palette, writes: [Write]) -> Palette {
  last = writes.last() else return palette
  var after = written(palette, writes[..writes.size - 1])
  after[last.entry] = last.color
  after
}

// The palette once the writes of the first `count` rows have been made.
pub spec fn palette_after(frame: Frame, count: Int) -> Palette {
  if count <= 0 or count > frame.rows.size { return frame.palette }
  written(palette_after(frame, count - 1), frame.rows[count - 1].writes)
}

pub spec fn changed_entries(before: Palette, after: Palette) -> Int {
  range_list(0, palette_size).count(entry => before[entry] != after[entry])
}

// No row of any frame is drawn with more new palette colors than the limit.
pub proof fn changes_are_limited(frame: Frame, y: Int) {
  require 0 <= y < frame.rows.size

  claim changed_entries(palette_after(frame, y), palette_after(frame, y + 1)) <= frame.change_limit

  a_write_changes_one_entry(palette_after(frame, y), frame.rows[y].writes)
}

proof fn a_write_changes_one_entry(palette: Palette, writes: [Write]) {
  claim changed_entries(palette, written(palette, writes)) <= writes.size

  if writes.size > 0 {
    a_write_changes_one_entry(palette, writes[..writes.size - 1])
  }
}
