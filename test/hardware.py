#!/usr/bin/env python3
"""Encodes real sizes with the built program, and plays the bytes on a second model of the display,
which is written from the README's description."""
import io
import math
import os
import random
import re
import struct
import subprocess
import sys
from fractions import Fraction
from pathlib import Path


def run(*arguments):
    command = [os.environ["PROGRAM"], *arguments]
    return subprocess.run(command, check=True, stdout=subprocess.PIPE, text=True).stdout


def show_row(packed, width, palette):
    bits = "".join(f"{byte:08b}" for byte in packed)
    shown, color = bytearray(), 0
    for x in range(width):
        operation, value = divmod(int(bits[6 * x:6 * x + 6], 2), 16)
        shift = 12 - 4 * operation
        color = color & ~(15 << shift) | value << shift if operation else palette[value]
        shown.extend(17 * (color >> place & 15) for place in (8, 4, 0))
    return shown


def play(data, change_limit, frames=1):
    """Returns the PPM of what the display shows, and the rows that each later frame stores."""
    stream = io.BytesIO(data)

    def words(count):
        return struct.unpack(f">{count}H", stream.read(2 * count))

    magic, width, height, writes = struct.unpack(">4sHHB", stream.read(9))
    assert (magic, writes) == (b"HAC6" if frames == 1 else b"HACF", change_limit)
    assert frames == 1 or stream.read(1)[0] == frames
    size = (width + 3) // 4 * 3
    palette, palettes, first = list(words(16)), [], []
    for _ in range(height):
        for word in words(writes):
            palette[word >> 12] = word & 0xFFF
        palettes.append(palette.copy())
        first.append(show_row(stream.read(size), width, palette))

    shown, stored = bytearray(b"P6\n%d %d\n255\n" % (width, height * frames)), []
    shown += b"".join(first)
    for _ in range(1, frames):
        rows, numbers = first.copy(), []
        for _ in range(*words(1)):
            y, = words(1)
            numbers.append(y)
            rows[y] = show_row(stream.read(size), width, palettes[y])
        shown += b"".join(rows)
        stored.append(numbers)
    assert not stream.read()
    return shown, stored


def samples(path):
    return Path(path).read_bytes().split(b"\n", 3)[3]


def rows_of(path):
    """Returns each row, as a list of each pixel's samples."""
    magic, sides, _, data = Path(path).read_bytes().split(b"\n", 3)
    width, depth = int(sides.split()[0]), 3 if magic == b"P6" else 1
    pixels = [data[at:at + depth] for at in range(0, len(data), depth)]
    return [pixels[at:at + width] for at in range(0, len(pixels), width)]


def check_frames(name, frames, stored):
    """Checks that nothing flickers, and that later frames store just their changed rows."""
    supplied = [[(rgb, mark != b"\0") for rgb, mark in zip(row, marks)]
                for row, marks in zip(rows_of(f"{name}.ppm"), rows_of(f"{name}.pgm"))]
    shown = rows_of("preview.ppm")
    height = len(shown) // frames
    assert stored == [[y for y in range(height) if supplied[frame * height + y] != supplied[y]]
                      for frame in range(1, frames)]
    for y in range(height):
        seen = {}
        for row, colors in zip(supplied[y::height], shown[y::height]):
            assert seen.setdefault(tuple(row), colors) == colors, (name, y)
        moves = [len(set(pixels)) > 1 for pixels in zip(*supplied[y::height])]
        for x, colors in enumerate(zip(*shown[y::height])):
            assert any(moves[max(x - 2, 0):x + 3]) or len(set(colors)) == 1, (name, x, y)


def check_dimmed_report(name, brightness, report):
    """Checks the report's figures against the artwork, dimmed as the README says."""
    art, mask, preview = samples(f"{name}.ppm"), samples(f"{name}.pgm"), samples("preview.ppm")
    dimmed = [math.floor(Fraction(s * brightness, 100) + Fraction(1, 2)) for s in range(256)]
    errors = [abs(preview[i] - (s if mask[i // 3] else dimmed[s])) for i, s in enumerate(art)]
    psnr = 10 * math.log10(255 ** 2 * len(errors) / sum(error ** 2 for error in errors))
    fringes = sum(max(errors[i:i + 3]) > 34 for i in range(0, len(errors), 3))
    assert report.endswith(f"PSNR {psnr:.2f} dB, with fringes on {fringes} of {len(mask)} pixels\n")


def check(name, change_limit, *options, frames=1, brightness=100):
    """Encodes NAME.ppm with the mask NAME.pgm, checks the rules, and returns the fringe count."""
    report = run("encode", f"{name}.ppm", "-l", f"{name}.pgm", "-c", str(change_limit),
                 "-o", "out.hac", "-p", "preview.ppm", *options,
                 *(["--frames", str(frames)] if frames > 1 else []),
                 *(["--brightness", str(brightness)] if brightness < 100 else []))
    run("decode", "out.hac", "-p", "decoded.ppm")
    shown, stored = play(Path("out.hac").read_bytes(), change_limit, frames)
    assert Path("preview.ppm").read_bytes() == shown == Path("decoded.ppm").read_bytes()

    art, preview = samples(f"{name}.ppm"), samples("preview.ppm")
    for i, mark in enumerate(samples(f"{name}.pgm")):
        assert not mark or art[3 * i:3 * i + 3] == preview[3 * i:3 * i + 3], (name, i)
    if frames > 1:
        check_frames(name, frames, stored)
    if brightness < 100:
        check_dimmed_report(name, brightness, report)
    return int(re.search(r"fringes on (\d+)", report)[1])


def write_noise(width, height):
    """One pixel in ten is lettering, in one of 16 colors."""
    rng = random.Random(width)
    inks = [bytes(17 * rng.randrange(16) for _ in range(3)) for _ in range(16)]
    art, mask = bytearray(rng.randbytes(3 * width * height)), bytearray(width * height)
    for i in rng.sample(range(len(mask)), len(mask) // 10):
        art[3 * i:3 * i + 3], mask[i] = rng.choice(inks), 255
    Path("noise.ppm").write_bytes(b"P6\n%d %d\n255\n" % (width, height) + art)
    Path("noise.pgm").write_bytes(b"P5\n%d %d\n255\n" % (width, height) + mask)


def write_moving(width, height, frames):
    """Each frame is the same noise, with one pixel in twenty of its own, in half of its rows. Its
    marks differ from the other frames' in brightness."""
    write_noise(width, height)
    rng = random.Random(frames)
    backdrop, marks = samples("noise.ppm"), samples("noise.pgm")
    art, mask = bytearray(), bytearray()
    for frame in range(frames):
        art += backdrop
        mask += marks.replace(b"\xff", bytes([frame + 1]))
        for y in rng.sample(range(height), (height + 1) // 2):
            for x in rng.sample(range(width), (width + 19) // 20):
                to, origin = (frame * height + y) * width + x, rng.randrange(len(marks))
                art[3 * to:3 * to + 3], mask[to] = backdrop[3 * origin:3 * origin + 3], marks[origin]
    header = b"\n%d %d\n255\n" % (width, height * frames)
    Path("moving.ppm").write_bytes(b"P6" + header + art)
    Path("moving.pgm").write_bytes(b"P5" + header + mask)


def write_drawn(width, height, change_limit):
    """Four fifths of what random display bytes show is lettering, and the rest is noise. The marks
    come in pairs, so no lettering is just one free pixel after other lettering."""
    rng = random.Random(width)
    data = struct.pack(">4sHHB16H", b"HAC6", width, height, change_limit,
                       *(rng.randrange(4096) for _ in range(16)))
    data += rng.randbytes(height * (2 * change_limit + (width + 3) // 4 * 3))
    header = b"P6\n%d %d\n255\n" % (width, height)
    art, mask = play(data, change_limit)[0][len(header):], bytearray()
    for _ in range(height):
        pairs = [rng.random() < 0.8 for _ in range(width // 2 + 1)]
        mask.extend(pairs[x // 2] for x in range(width))
    for i, mark in enumerate(mask):
        if not mark:
            art[3 * i:3 * i + 3] = rng.randbytes(3)
    Path("drawn.ppm").write_bytes(header + art)
    Path("drawn.pgm").write_bytes(b"P5\n%d %d\n255\n" % (width, height) + mask)


demo = Path(__file__).resolve().parent.parent / "demo" / "draw_title.py"
subprocess.run([sys.executable, demo, "."], check=True)
fixed, planned = check("title", 0), check("title", 3)
assert planned <= 25 and 20 * planned < fixed, (fixed, planned)
check("title", 1, "--dither")

# The second frame costs its count, and the 14 rows of INSERT COIN.
assert check("blink", 3, frames=2) <= 50
assert Path("out.hac").stat().st_size == 59081 + 1 + 2 + 14 * (2 + 240)

# The README's dimmed demo.
assert check("title", 3, brightness=70) <= planned
assert Path("out.hac").stat().st_size == 59081

# The widest frames, the tallest, the most, and ordinary ones.
for width, height, frames in [(65535, 2, 2), (3, 32767, 2), (6, 257, 255), (320, 241, 4)]:
    write_moving(width, height, frames)
    check("moving", 2, "--dither", frames=frames)

    # At 1, there are only four samples left, so many pixels that move look still.
    size = Path("out.hac").stat().st_size
    check("moving", 2, "--dither", frames=frames, brightness=1)
    assert Path("out.hac").stat().st_size == size

# The widest picture, the tallest, and an ordinary large one.
for width, height, change_limit in [(65535, 4, 16), (3, 65535, 1), (1280, 720, 3)]:
    write_noise(width, height)
    check("noise", change_limit)

# Dense lettering in thousands of colors, which takes up every entry and every change.
for width, height, change_limit in [(65535, 4, 16), (640, 480, 1)]:
    write_drawn(width, height, change_limit)
    check("drawn", change_limit, "--dither")

# The rows are shared out among the cores, and that mustn't change the bytes.
first = Path("out.hac").read_bytes()
check("drawn", 1, "--dither")
assert Path("out.hac").read_bytes() == first
