import random
import ./color { Level }
import ./helpers { art_of, random_color, scenery }

// Any two of these differ in all three channels.
fn distinct_color(n: Int) -> Color { [Level(n), Level(15 - n), Level((n + 8) % 16)] }

fn plan_freely(rows: [List<Color>], change_limit: ChangeLimit) -> List<Palette> {
  art = art_of(rows.map(row => row.map(scenery)))
  plan(art, List.filled(rows.size, List<Color>()), change_limit)
}

test "no palette differs from the one above by more than the limit" (
  change_limit: ChangeLimit,
  seed: u32,
) {
  var rng = random.new(seed)
  rows = List.filled_by(6, _ => List.filled_by(12, _ => random_color(edit rng)))
  palettes = plan_freely(rows, change_limit)
  expect palettes.size == rows.size
  for y in 1..palettes.size {
    var changed = 0
    for entry in 0..16 { changed += Int(palettes[y][entry] != palettes[y - 1][entry]) }
    expect changed <= change_limit
  }
}

test "a palette that never changes serves the last row too" {
  var rows = List.filled(40, List.filled(16, black))
  rows.push(List.filled_by(16, distinct_color))
  palettes = plan_freely(rows, 0)
  expect rows[40].all(wanted => palettes[0].has(wanted))
}

test "colors are loaded ahead of a row that needs more than it can change" {
  var rows = List.filled(40, List.filled(16, black))
  rows.push(List.filled_by(16, distinct_color))
  palettes = plan_freely(rows, each(1, 3))
  expect rows[40].all(wanted => palettes[40].has(wanted))
}

test "a sharp edge is served before a faint one" {
  var row = List.filled_by(16, distinct_color)
  row.push([15, 1, 8])  // This is one level from its neighbor in two channels.
  palette = plan_freely([row], 3)[0]
  expect row[..16].all(wanted => palette.has(wanted))
}

test "a reserved color takes a change and an entry that the artwork would rather have" {
  row = List.filled_by(16, distinct_color).map(scenery)
  palettes = plan(art_of([row, row, row]), [[], [[1, 1, 1]], []], 1)
  expect palettes.map(palette => palette.has([1, 1, 1])) == [false, true, false]
}

test "a palette serves the edges of every frame" {
  inks = List.filled_by(16, distinct_color)
  rows = inks.chunks(4).list().flat_map(part => [List.filled(4, black), copy part])
  art = Artwork { ..art_of(rows.map(row => row.map(scenery))), frame_count: 4 }
  palettes = plan(art, [[], []], each(0, 3))
  expect palettes.size == 2 and inks.all(wanted => palettes[1].has(wanted))
}
