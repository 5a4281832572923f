// These tests run the real main on a simulated machine.
import file_details
import sim
import server/scenarios { CommandResult, main_host, read_file_bytes, run_command, write_file }
import ./color { Rgb }

// Helpers that make files.

fn ppm_of(width: Int, pixels: [Rgb]) -> List<u8> {
  concat(["P6\n{width} {pixels.size / width}\n255\n", pixels.flat_map(rgb => rgb)])
}

fn pgm_of(width: Int, marks: [u8]) -> List<u8> {
  concat(["P5\n{width} {marks.size / width}\n255\n", marks])
}

// Each number is a pixel's levels on the display, as 0xRGB.
fn levels(pixels: [Int]) -> List<Rgb> {
  pixels.map(rgb => [u8(17 * (rgb / 256)), u8(17 * (rgb / 16 % 16)), u8(17 * (rgb % 16))])
}

// Each sample is a pixel's red, and there's no green or blue.
fn reds(samples: [u8]) -> List<Rgb> { samples.map(red => [red, 0, 0]) }

// Red and then yellow.
fn art() -> List<u8> { ppm_of(2, [[255, 0, 0], [255, 255, 0]]) }

// Each of these differs from black, and from the one before, in more than one channel.
fn seventeen_colors() -> List<Rgb> {
  levels(List.filled_by(15, n => 0x111 * (n + 1)) + [0x123, 0x321])
}

// Thin strokes in two gradients, each after one free pixel. That pixel's color is the same all the
// way down, and is a channel from the stroke's.
fn two_gradients() -> List<Rgb> {
  rows = List.filled_by(12, y => [0xf01, 0xf11 + 0x010 * y, 0x00f, 0x02f + 0x010 * y])
  levels(rows.flat_map(row => row))
}

// Two pixels. The row's write makes entry 1 orange, and its codes pick that and then add blue.
fn two_pixels() -> List<u8> {
  concat(["HAC6", [0, 2, 0, 1, 1], [0; 32], [0x1f, 0x80], [0b000001_11, 0b0100_0000, 0]])
}

// Frames of 2 x 2 pixels, with one write. `later` is all that follows frame 0.
fn write_frames(frame_count: u8, later: [u8]) {
  palette = concat([[0, 0, 0x01, 0x23], [0; 28]])
  rows: List<u8> = [0x24, 0x56, 0x04, 0x20, 0, 0x17, 0x70, 0x05, 0x30, 0]
  write_file("frames.hac", concat(["HACF", [0, 2, 0, 2, 1, frame_count], palette, rows, later]))
}

// Helpers that run the tool, and look at what it did.

fn with_tool(scene: fn()) {
  scenarios.run(
    main,
    autostart: false,
    files: [("two.hac", two_pixels()), ("art", art()), ("junk", "junk")],
    scene,
  )
}

fn failed(exit_code: Int, message: Str) -> CommandResult {
  CommandResult { exit_code, stderr: "hac: {message}\n" }
}

fn all_files() -> (Map<Text, List<u8>>, Map<Text, Bool>) {
  main_host().edit_disk(disk => (disk.files, disk.folders))
}

fn is_folder(path: Str) -> Bool { io.stat(system.any_path(path))?.kind == :folder }

// Two good ways to give an option. `other` has its short name and another value, where it can.
data Usage { name: Text, usual: Text, other: Text }

fn options_in_help(command: Str) -> List<Usage> {
  var options = List<Usage>()
  for line in run_command("{command} --help").stdout.lines() {
    (start, some(rest)) = line.cut_text("--") else continue
    (usage, _) = rest.cut_text("  ")
    (word, kind) = usage.cut(' ')
    if word == "help" { continue }
    name = "--{word}"
    short_name = start.trim().strip_suffix(",") else name
    (value, other_value): (Text, Text) = match kind {
      none => ("", "")
      some("FILE") => ("new.{word}", "other.{word}")
      some("MASK") => ("art", "mask")
      some(_) => ("1", "16")
    }

    options.push(Usage { name, usual: "{name} {value}", other: "{short_name} {other_value}" })
  }

  options
}

// Decoding.

test "decode draws the display bytes" with scenarios {
  with_tool(() => {
    expect run_command("decode two.hac --preview two.ppm") == CommandResult {}
    expect read_file_bytes("two.ppm") == ppm_of(2, [[255, 136, 0], [255, 136, 68]])
  })
}

test "decode makes each row's write before it draws that row" with scenarios {
  with_tool(() => {
    palette = concat([[0, 0, 0x01, 0x23], [0; 28]])
    rows: List<u8> = [0x24, 0x56, 0x09, 0x70, 0, 0x17, 0x70, 0x4c, 0x20, 0]
    write_file("rows.hac", concat(["HAC6", [0, 2, 0, 2, 1], palette, rows]))
    expect run_command("decode rows.hac -p out") == CommandResult {}
    expect read_file_bytes("out") == ppm_of(2, levels([0x456, 0x756, 0x300, 0x456]))
  })
}

test "decode stacks the frames, and a row that one doesn't store is frame 0's" with scenarios {
  with_tool(() => {
    write_frames(3, [0, 1, 0, 0, 0x08, 0x10, 0, 0, 1, 0, 1, 0x54, 0x20, 0])
    expect run_command("decode frames.hac -p out") == CommandResult {}
    first = [0x123, 0x456, 0x770, 0x370]
    later: List<Int> = [0x456, 0x123, 0x770, 0x370] + [0x123, 0x456, 0x500, 0x456]
    expect read_file_bytes("out") == ppm_of(2, levels(first + later))
  })
}

test "decode says what's wrong, and leaves its input alone" with scenarios {
  with_tool(() => {
    expect run_command("decode lost -p out") == failed(2, "lost: no such file or folder")
    expect run_command("decode junk -p out") == failed(2, "junk: it isn't a file of display bytes")
    expect run_command("decode two.hac -p ./two.hac")
      == failed(2, "./two.hac would overwrite two.hac")
    expect run_command("decode two.hac -p no/out") == failed(3, "no/out: no such file or folder")
    expect read_file_bytes("out") is none and read_file_bytes("two.hac") == two_pixels()
  })
}

test "decode refuses a frame that stores a row twice" with scenarios {
  with_tool(() => {
    write_frames(2, [0, 2, 0, 1, 0x08, 0x10, 0, 0, 1, 0x08, 0x10, 0])
    expect run_command("decode frames.hac -p out")
      == failed(2, "frames.hac: a frame's row numbers have to rise, and lie inside the frame")
    expect read_file_bytes("out") is none
  })
}

// Encoding one frame.

test "encode writes bytes, and the preview that they decode to" with scenarios {
  with_tool(() => {
    expect run_command("encode art -o out -p preview")
      == CommandResult { stdout: "50 bytes, every pixel is exact\n" }
    expect run_command("decode out -p decoded") == CommandResult {}
    expect read_file_bytes("preview") == art() and read_file_bytes("decoded") == art()
  })
}

test "artwork can be a PGM, with a comment in its header" with scenarios {
  with_tool(() => {
    write_file("gray", concat(["P5 # drawn by hand\n2 1\n255\n", [0x22, 0x77]]))
    expect run_command("encode gray -o out -p preview").exit_code == 0
    expect read_file_bytes("preview") == ppm_of(2, levels([0x222, 0x777]))
  })
}

test "--dither mixes the two levels beside a shade" with scenarios {
  with_tool(() => {
    write_file("shade", ppm_of(2, reds([9, 9])))
    expect run_command("encode shade -o out -p plain").exit_code == 0
    expect run_command("encode shade -o out -p mixed --dither").exit_code == 0
    expect read_file_bytes("plain") == ppm_of(2, reds([17, 17]))
    expect read_file_bytes("mixed") == ppm_of(2, reds([0, 17]))
  })
}

// Encoding several frames.

test "frames are encoded together, and decode draws the same preview" with scenarios {
  with_tool(() => {
    top = [0x100, 0x200, 0x300, 0x400]
    stack = ppm_of(4, levels(top + [0, 0, 0, 0] + top + [0, 0x777, 0x123, 0x120]))
    write_file("stack", stack)
    write_file("mask", pgm_of(4, List.filled(12, u8(0)) + [0x77; 4]))
    expect run_command("encode stack --frames 2 -l mask -o out -p preview")
      == CommandResult { stdout: "67 bytes, every pixel is exact\n" }
    expect run_command("decode out -p decoded") == CommandResult {}
    expect read_file_bytes("preview") == stack and read_file_bytes("decoded") == stack
  })
}

// Frame 1 differs only in a mark, frame 2 in one sample, and frame 3 not at all.
test "a later frame stores just its changed rows, and the report counts every frame"
    with scenarios {
  with_tool(() => {
    frame: List<u8> = [0x11, 0x22, 0x20, 0x33, 0x33, 0x44, 0x44, 0x55, 0x55, 0]
    var stack = frame + frame + frame + frame, marks = List.filled(40, u8(0))
    (stack[24], marks[16]) = (0x40, 1)
    write_file("stack", ppm_of(5, reds(stack)))
    write_file("mask", pgm_of(5, marks))
    expect run_command("encode stack --frames 4 -l mask -c 1 -o out -p preview")
      == CommandResult { stdout: "80 bytes, PSNR 53.87 dB, with fringes on 0 of 40 pixels\n" }
  })
}

test "--frames 1 is the same as no option" with scenarios {
  with_tool(() => {
    expect run_command("encode art -o one -p preview --frames 1")
      == run_command("encode art -o out -p preview")
    expect read_file_bytes("one") is some(bytes) and bytes.starts_with("HAC6")
    expect read_file_bytes("one") == read_file_bytes("out")
  })
}

// Brightness.

test "--brightness dims the display bytes, and the dimming isn't counted as error" with scenarios {
  with_tool(() => {
    write_file("bright", ppm_of(4, levels([0x200, 0x240, 0x246, 0x646, 0x004, 0x064, 0x060, 0])))
    expect run_command("encode bright --brightness 50 -o out -p preview")
      == CommandResult { stdout: "59 bytes, every pixel is exact\n" }
    expect run_command("decode out -p decoded") == CommandResult {}
    dimmed = ppm_of(4, levels([0x100, 0x120, 0x123, 0x323, 0x002, 0x032, 0x030, 0]))
    expect read_file_bytes("preview") == dimmed and read_file_bytes("decoded") == dimmed
  })
}

test "--brightness 0 is black" with scenarios {
  with_tool(() => {
    write_file("bright", ppm_of(2, [[119, 34, 85], [1, 127, 64]]))
    expect run_command("encode bright --brightness 0 -o out -p preview {each("", "--dither")}")
      == CommandResult { stdout: "50 bytes, every pixel is exact\n" }
    expect read_file_bytes("preview") == ppm_of(2, levels([0, 0]))
  })
}

test "--brightness 100 is the same as no option" with scenarios {
  with_tool(() => {
    write_file("bright", ppm_of(3, [[119, 0, 1], [255, 64, 0], [9, 200, 48]]))
    expect run_command("encode bright -o full -p shown --brightness 100")
      == run_command("encode bright -o out -p preview")
    expect read_file_bytes("full") is some(bytes) and read_file_bytes("out") == bytes
    expect read_file_bytes("shown") == read_file_bytes("preview")
  })
}

test "the report measures the preview against the rounded samples" with scenarios {
  with_tool(() => {
    write_file("bright", ppm_of(4, [[55, 0, 0], [57, 112, 0], [55, 114, 58], [113, 112, 56]]))
    expect run_command("encode bright --brightness 30 -o out -p preview")
      == CommandResult { stdout: "50 bytes, every pixel is exact\n" }
    write_file("bright", ppm_of(3, [[119, 0, 0], [119, 64, 0], [119, 64, 48]]))
    expect run_command("encode bright --brightness 80 -o out -p preview")
      == CommandResult { stdout: "50 bytes, PSNR 35.55 dB, with fringes on 0 of 3 pixels\n" }
  })
}

test "--dither adds its pattern after the dimming" with scenarios {
  with_tool(() => {
    write_file("bright", ppm_of(4, reds([44; 4 * 4])))
    expect run_command("encode bright --brightness 50 --dither -o out -p preview")
      == CommandResult { stdout: "77 bytes, PSNR 35.52 dB, with fringes on 0 of 16 pixels\n" }
  })
}

// The frames differ in one sample, and both 68 and 67 are dimmed to 34.
test "a later frame stores a row that only differs before it's dimmed" with scenarios {
  with_tool(() => {
    rest: List<Rgb> = [[68, 34, 0], [0, 102, 0], [0, 102, 34]]
    write_file("bright", ppm_of(2, reds([68]) + rest + reds([67]) + rest))
    expect run_command("encode bright --brightness 50 --frames 2 -o out -p preview")
      == CommandResult { stdout: "67 bytes, every pixel is exact\n" }
  })
}

test "lettering keeps its supplied color at any brightness, and that isn't error" with scenarios {
  with_tool(() => {
    write_file("bright", ppm_of(3, levels([0x800, 0xf00, 0x800])))
    write_file("mask", pgm_of(3, [0, 1, 0]))
    (brightness, beside) = each((50, 0x400), (0, 0))
    expect run_command("encode bright -l mask --brightness {brightness} -o out -p preview")
      == CommandResult { stdout: "50 bytes, every pixel is exact\n" }
    expect read_file_bytes("preview") == ppm_of(3, levels([beside, 0xf00, beside]))
  })
}

test "the report measures dimmed pixels and undimmed lettering together" with scenarios {
  with_tool(() => {
    write_file("bright", ppm_of(3, reds([0x44, 0x77, 0x44])))
    write_file("mask", pgm_of(3, [0, 1, 0]))
    expect run_command("encode bright -l mask --brightness 50 -o out -p preview").exit_code == 0
    expect read_file_bytes("preview") == ppm_of(3, reds([0x22, 0x77, 0x22]))
    expect run_command("encode bright -l mask --brightness 70 -o out -p preview")
      == CommandResult { stdout: "50 bytes, PSNR 45.12 dB, with fringes on 0 of 3 pixels\n" }
  })
}

// Refusing lettering.

test "a refusal says where the lettering is wrong, and leaves earlier outputs alone"
    with scenarios {
  with_tool(() => {
    write_file("row", ppm_of(17, seventeen_colors()))
    write_file("mask", pgm_of(17, [1; 17]))
    expect run_command("encode row -l mask -o two.hac -p junk") == failed(
      1,
      "row is refused: the lettering in row 0 calls for 17 palette colors, "
        + "and there are only 16 entries",
    )

    write_file("odd", ppm_of(2, [[0, 0, 0], [0xfe, 0x80, 0x0a]]))
    write_file("mask", pgm_of(2, [1; 2]))
    expect run_command("encode odd -l mask -o two.hac -p junk") == failed(
      1,
      "odd is refused: the lettering at column 1, row 0 is #fe800a, "
        + "and the nearest color that the display has is #ff8811",
    )
    expect read_file_bytes("two.hac") == two_pixels() and read_file_bytes("junk") == "junk".bytes
  })
}

test "lettering between levels is refused, even if dimming would put it on one" with scenarios {
  with_tool(() => {
    write_file("bright", ppm_of(1, [[33, 0, 0]]))
    write_file("mask", pgm_of(1, [1]))
    expect run_command("encode bright -l mask --brightness {each(50, 0)} -o out -p preview")
      == failed(
        1,
        "bright is refused: the lettering at column 0, row 0 is #210000, "
          + "and the nearest color that the display has is #220000",
      )
    expect read_file_bytes("out") is none and read_file_bytes("preview") is none
  })
}

test "seventeen rows of lettering are refused with no changes, and no file is touched"
    with scenarios {
  with_tool(() => {
    inks = [0x170, 0x470, 0x770].flat_map(base => List.filled_by(6, n => base + n + 1))
    write_file("column", ppm_of(1, levels(inks[..17])))
    write_file("mask", pgm_of(1, [1; 17]))
    before = all_files()
    expect run_command("encode column -l mask -c 0 -o out -p preview") == failed(
      1,
      "column is refused: the lettering from row 0 down calls for new palette colors "
        + "faster than they can be changed",
    )
    expect all_files() == before
  })
}

test "a refusal counts the colors of all frames, and rows from a frame's top" with scenarios {
  with_tool(() => {
    yellows = List.filled_by(7, n => 0x110 * (n + 1))
    cyans = List.filled_by(7, n => 0x011 * (n + 1))
    write_file("stack", ppm_of(9, levels(yellows + [0x111, 0x222] + cyans + [0x333, 0x444])))
    write_file("mask", pgm_of(9, [1; 9 * 2]))
    expect run_command("encode stack --frames 2 -l mask -c 16 -o out -p preview") == failed(
      1,
      "stack is refused: the lettering in row 0 calls for 18 palette colors, "
        + "and there are only 16 entries",
    )

    write_file("odd", ppm_of(3, reds([0x11, 0x11, 0x11, 0, 0, 0, 0x11, 0x11, 0x20, 0, 0, 0])))
    write_file("mask", pgm_of(3, [0, 0, 0x77, 0, 0, 0, 0, 0, 0x77, 0, 0, 0]))
    expect run_command("encode odd --frames 2 -l mask -o out -p preview") == failed(
      1,
      "odd is refused: the lettering at column 2, row 0 of frame 1 is #200000, "
        + "and the nearest color that the display has is #220000",
    )
    expect read_file_bytes("out") is none and read_file_bytes("preview") is none
  })
}

test "lettering is exact if the changes allow it, and is refused if they don't" with scenarios {
  with_tool(() => {
    write_file("column", ppm_of(1, seventeen_colors()))
    write_file("mask", pgm_of(1, [1; 17]))
    expect run_command("encode column -l mask -o out -p preview -c 0") == failed(
      1,
      "column is refused: the lettering from row 0 down calls for new palette colors "
        + "faster than they can be changed",
    )
    expect read_file_bytes("out") is none and read_file_bytes("preview") is none
    expect run_command("encode column -l mask -o out -p preview -c 1")
      == CommandResult { stdout: "126 bytes, every pixel is exact\n" }
  })
}

// Frame 0 needs nine colors in row 2, and frame 1 needs nine others in row 3.
test "frames that fit alone are refused if they can't share the changes" with scenarios {
  with_tool(() => {
    yellows = List.filled_by(9, n => 0x110 * (n + 1))
    cyans = List.filled_by(9, n => 0x011 * (n + 1))
    dark = List.filled(9, 0x001)
    stack = dark + dark + yellows + dark + dark + dark + dark + cyans
    write_file("stack", ppm_of(9, levels(stack)))
    write_file("mask", pgm_of(9, [1; 9 * 8]))
    expect run_command("encode stack --frames 2 -l mask -c 1 -o out -p preview") == failed(
      1,
      "stack is refused: the lettering from row 2 down calls for new palette colors "
        + "faster than they can be changed",
    )
    expect run_command("encode stack --frames 2 -l mask -c 2 -o out -p preview")
      == CommandResult { stdout: "118 bytes, every pixel is exact\n" }
  })
}

test "a refusal doesn't blame the hardware for lettering that it can show" with scenarios {
  with_tool(() => {
    write_file("strokes", ppm_of(4, two_gradients()))
    write_file("mask", pgm_of(4, [1; 4 * 12]))
    expect run_command("encode strokes -l mask -o out -p preview -c 0")
      == CommandResult { stdout: "77 bytes, every pixel is exact\n" }

    write_file("mask", pgm_of(4, List.filled_by(4 * 12, i => u8(i % 2))))
    expect run_command("encode strokes -l mask -o out -p preview -c 0") == failed(
      1,
      "strokes is refused: no palettes were found for the lettering from row 3 down, though "
        + "there may be some. Try widening its one-pixel gaps, and any one-pixel left margin, to two pixels",
    )
  })
}

test "a refusal's advice covers lettering that has no gaps, but a one-pixel margin" with scenarios {
  with_tool(() => {
    inks = [0x170, 0x470, 0x770].flat_map(base => List.filled_by(6, n => base + n + 1))
    write_file("narrow", ppm_of(3, levels(inks.flat_map(ink => [0, ink, ink]))))
    write_file("mask", pgm_of(3, List.filled_by(3 * 18, i => u8(i % 3 >= 1))))
    expect run_command("encode narrow -l mask -c 0 -o out -p preview") == failed(
      1,
      "narrow is refused: no palettes were found for the lettering from row 1 down, though there "
        + "may be some. Try widening its one-pixel gaps, and any one-pixel left margin, to two pixels",
    )

    wide = inks.flat_map(ink => [ink & 0xf00, ink & 0xff0, ink, ink])
    write_file("wide", ppm_of(4, levels(wide)))
    write_file("mask", pgm_of(4, List.filled_by(4 * 18, i => u8(i % 4 >= 2))))
    expect run_command("encode wide -l mask -c 0 -o out -p preview")
      == CommandResult { stdout: "95 bytes, every pixel is exact\n" }
  })
}

// Bad options and inputs.

test "the change limit is in the header, and is at most 16" with scenarios {
  with_tool(() => {
    expect run_command("encode art -o out -p preview --changes {each(-1, 17, 256)}")
      == failed(2, "--changes must be 0 to 16 (see --help)")
    expect run_command("encode art -o out -p preview --changes 16").exit_code == 0
    expect read_file_bytes("out") is some(bytes) and bytes[8] == 16
  })
}

test "--frames is from 1 to 255, and has to divide the height" with scenarios {
  with_tool(() => {
    write_file("stack", ppm_of(1, levels([0x100, 0x200, 0x300])))
    expect run_command("encode stack -o out -p preview --frames {each(-1, 0, 256)}")
      == failed(2, "--frames must be 1 to 255 (see --help)")
    frames = each(2, 6)
    expect run_command("encode stack -o out -p preview --frames {frames}")
      == failed(2, "stack: its height of 3 can't be split into {frames} equal frames")
    expect read_file_bytes("out") is none and read_file_bytes("preview") is none
  })
}

test "--brightness is a whole number from 0 to 100" with scenarios {
  with_tool(() => {
    expect run_command("encode art -o out -p preview --brightness {each(-1, 101, 256)}")
      == failed(2, "--brightness must be 0 to 100 (see --help)")
    expect run_command("encode art -o out -p preview --brightness {each("50.5", "50%", "half")}")
      == failed(2, "--brightness has to be an integer (see --help)")
    expect read_file_bytes("out") is none and read_file_bytes("preview") is none
  })
}

test "a mask has to be the artwork's size, and isn't overwritten" with scenarios {
  with_tool(() => {
    write_file("mask", pgm_of(1, [1; 2]))
    expect run_command("encode art -l mask -o out -p preview")
      == failed(2, "mask: it has to be 2 x 1, as the artwork is")
    expect run_command("encode art -l mask -o out -p mask")
      == failed(2, "mask would overwrite mask")
  })
}

test "every option in the help is refused if it's given twice, so no mask is passed over"
    with scenarios {
  with_tool(() => {
    write_file("mask", pgm_of(2, [0, 1]))
    (command, input, least_count) = each(("encode", "art", 7), ("decode", "two.hac", 1))
    options = options_in_help(command)
    expect options.size >= least_count
    var arguments = options.map(option => option.usual) + [input]
    before = all_files()

    // The two may stand anywhere, and be spelled alike or not.
    repeated = each(0..options.size)
    option = options[repeated]
    _ = arguments.remove(repeated)
    for given in [option.usual, each(option.usual, option.other)] {
      arguments.insert(each(0..=arguments.size), given)
    }

    expect run_command("{command} {arguments.join(" ")}")
      == failed(2, "{option.name} was given twice (see --help)")
    expect all_files() == before
  })
}

test "--help is answered in spite of a repeated --dither, and doesn't invite one" with scenarios {
  with_tool(() => {
    help = run_command("encode --help")
    expect help.exit_code == 0 and not help.stdout.contains("repeat")
    expect run_command("encode art -o out -p preview --dither --dither --help") == help
  })
}

test "a file can be called --dither" with scenarios {
  with_tool(() => {
    write_file("--dither", art())
    expect run_command(
      each(
        "encode -o out -p preview --dither -- --dither",
        "encode art -o out --preview=--dither --dither",
      )
    ) == CommandResult { stdout: "50 bytes, every pixel is exact\n" }
  })
}

// Keeping files safe.

test "encode never writes over its artwork, or one output over the other" with scenarios {
  with_tool(() => {
    before = all_files()
    expect run_command("encode art -o ./art -p preview") == failed(2, "./art would overwrite art")
    expect all_files() == before
    expect run_command("encode art -o out -p ./art") == failed(2, "./art would overwrite art")
    expect run_command("encode art -o junk -p ./junk") == failed(2, "./junk would overwrite junk")
    expect run_command("encode art -o new -p ./new") == failed(2, "./new would overwrite new")
    expect run_command("encode junk -o out -p preview")
      == failed(2, "junk: it isn't a binary PPM (P6) or PGM (P5) picture")
    expect read_file_bytes("art") == art() and read_file_bytes("junk") == "junk".bytes
    expect read_file_bytes("out") is none and read_file_bytes("preview") is none
  })
}

test "whatever fails, a preview is empty or matches the bytes beside it" with scenarios {
  with_tool(() => {
    expect run_command("decode two.hac -p preview") == CommandResult {}
    simulate(() => { _ = run_command("encode art -o two.hac -p preview") })
    expect run_command("decode two.hac -p decoded") == CommandResult {}
    expect read_file_bytes("preview") is some(preview)
      and (preview.is_empty() or read_file_bytes("decoded") == preview)
  })
}

test "a typo in --out leaves the earlier preview alone" with scenarios {
  with_tool(() => {
    first = ppm_of(2, levels([0x200, 0x240]))
    write_file("first", first)
    write_file("roms/list.txt", "title\n")
    expect run_command("encode first --out out.hac --preview preview.ppm")
      == CommandResult { stdout: "50 bytes, every pixel is exact\n" }

    (out, reason) = each(("rom/out.hac", "no such file or folder"), ("roms", "it's a folder"))
    expect run_command("encode art --out {out} --preview preview.ppm")
      == failed(3, "{out}: {reason}")
    expect read_file_bytes("preview.ppm") == first
  })
}

// `roms` is a folder and `junk` is a plain file. There's nothing called `lost` or `new`.
test "however --out is spelled, it's written if a file can go there, or else nothing changes"
    with scenarios {
  with_tool(() => {
    write_file("roms/list.txt", "title\n")
    file_details.make_symlink("roms", "shelf")
    if each(true, false) { write_file("preview", "earlier") }
    before = all_files()

    folder = each("", "roms/", "shelf/", "lost/", "junk/", "preview/") + each("", "roms/", "../")
    name = each("new", "junk", "roms", "shelf", ".", "..") + each("", "/")
    out = folder + name
    result = run_command("encode art -o {out} -p preview")
    if is_folder("{folder}.") and not is_folder(out) and not out.ends_with("/") {
      expect result == CommandResult { stdout: "50 bytes, every pixel is exact\n" }
      expect run_command("decode {out} -p decoded") == CommandResult {}
      expect read_file_bytes("preview") == art() and read_file_bytes("decoded") == art()
    } else {
      expect result.exit_code == 3 and result.stdout == "" and result.stderr.contains(out)
      expect all_files() == before
    }
  })
}

test "a bad option, a bad input or a refusal outranks a mistyped --out" with scenarios {
  with_tool(() => {
    write_file("roms/list.txt", "title\n")
    write_file("odd", ppm_of(1, [[1, 1, 1]]))
    write_file("mask", pgm_of(1, [1]))
    file_details.make_symlink("loop", "loop")
    before = all_files()
    out = each("roms", "lost/out", "junk/out", "new/", "loop/out")
    (arguments, exit_code) = each(
      ("art -p preview --changes 17", 2),
      ("art -p preview --frames 2", 2),
      ("art -p art", 2),
      ("junk -p preview", 2),
      ("odd -l mask -p preview", 1),
    )

    expect run_command("encode {arguments} -o {out}").exit_code == exit_code
    expect all_files() == before
  })
}

// Each run has two faults, or more, and the list goes down the ranks.
test "of several faults, the one that ranks highest is reported, and nothing changes"
    with scenarios {
  with_tool(() => {
    write_file("roms/list.txt", "title\n")
    write_file("odd", ppm_of(1, reds([0x21])))
    write_file("mask", pgm_of(1, [1]))
    write_file("tall", pgm_of(1, [1, 1]))
    file_details.make_symlink("loop", "loop")
    before = all_files()
    refusal = "odd is refused: the lettering at column 0, row 0 is #210000, "
      + "and the nearest color that the display has is #220000"
    (arguments, expected) = each(
      ("junk -o ./junk -p junk", failed(2, "./junk would overwrite junk")),
      ("junk -o loop -p ./junk", failed(2, "./junk would overwrite junk")),
      (
        "art -l tall -o rom/out -p preview",
        failed(2, "tall: it has to be 2 x 1, as the artwork is"),
      ),
      ("odd -l mask -o junk -p ./junk", failed(1, refusal)),
      ("odd -l mask -o rom/out -p preview", failed(1, refusal)),
      ("art -o roms -p ./roms", failed(2, "./roms would overwrite roms")),
    )

    expect run_command("encode {arguments}") == expected
    expect all_files() == before
  })
}
