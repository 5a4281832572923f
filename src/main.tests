// These tests run the real main on a simulated machine.
import server/scenarios { CommandResult, read_file_bytes, run_command }

// Two pixels. The row's write makes entry 1 orange, and its codes pick that and then add blue.
fn two_pixels() -> List<u8> {
  concat(["HAC6", [0, 2, 0, 1, 1], [0; 32], [0x1f, 0x80], [0b000001_11, 0b0100_0000, 0]])
}

fn with_tool(scene: fn()) {
  scenarios.run(main, autostart: false, files: [("two.hac", two_pixels()), ("junk", "junk")], scene)
}

fn failed(exit_code: Int, message: Str) -> CommandResult {
  CommandResult { exit_code, stderr: "hac: {message}\n" }
}

test "decode draws the display bytes" with scenarios {
  with_tool(() => {
    expect run_command("decode two.hac --preview two.ppm") == CommandResult {}
    expect read_file_bytes("two.ppm") == concat(["P6\n2 1\n255\n", [255, 136, 0, 255, 136, 68]])
  })
}

test "decode says what's wrong, and leaves its input alone" with scenarios {
  with_tool(() => {
    expect run_command("decode lost -p out") == failed(2, "lost: no such file or folder")
    expect run_command("decode junk -p out") == failed(2, "junk: it isn't a file of display bytes")
    expect run_command("decode two.hac -p ./two.hac")
      == failed(2, "./two.hac would overwrite two.hac")
    expect run_command("decode two.hac -p no/out") == failed(3, "no/out: no such file or folder")
    expect read_file_bytes("out") is none and read_file_bytes("two.hac") == two_pixels()
  })
}
