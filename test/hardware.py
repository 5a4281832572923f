#!/usr/bin/env python3
"""Encodes real sizes with the built program, and plays the bytes on a second model of the display,
which is written from the README's description."""
import os
import random
import re
import struct
import subprocess
import sys
from pathlib import Path


def run(*arguments):
    command = [os.environ["PROGRAM"], *arguments]
    return subprocess.run(command, check=True, stdout=subprocess.PIPE, text=True).stdout


def play(data, change_limit):
    """Returns the PPM of what the display shows."""
    magic, width, height, writes = struct.unpack_from(">4sHHB", data)
    assert (magic, writes) == (b"HAC6", change_limit)
    palette = list(struct.unpack_from(">16H", data, 9))
    shown = bytearray(b"P6\n%d %d\n255\n" % (width, height))
    at = 41
    for _ in range(height):
        for word in struct.unpack_from(f">{writes}H", data, at):
            palette[word >> 12] = word & 0xFFF
        at += 2 * writes
        size = (width + 3) // 4 * 3
        bits = "".join(f"{byte:08b}" for byte in data[at:at + size])
        at += size
        color = 0
        for x in range(width):
            operation, value = divmod(int(bits[6 * x:6 * x + 6], 2), 16)
            shift = 12 - 4 * operation
            color = color & ~(15 << shift) | value << shift if operation else palette[value]
            shown.extend(17 * (color >> place & 15) for place in (8, 4, 0))
    assert at == len(data)
    return shown


def samples(path):
    return Path(path).read_bytes().split(b"\n", 3)[3]


def check(name, change_limit, *options):
    """Encodes NAME.ppm with the mask NAME.pgm, checks the rules, and returns the fringe count."""
    report = run("encode", f"{name}.ppm", "-l", f"{name}.pgm", "-c", str(change_limit),
                 "-o", "out.hac", "-p", "preview.ppm", *options)
    run("decode", "out.hac", "-p", "decoded.ppm")
    shown = play(Path("out.hac").read_bytes(), change_limit)
    assert Path("preview.ppm").read_bytes() == shown == Path("decoded.ppm").read_bytes()

    art, preview = samples(f"{name}.ppm"), samples("preview.ppm")
    for i, mark in enumerate(samples(f"{name}.pgm")):
        assert not mark or art[3 * i:3 * i + 3] == preview[3 * i:3 * i + 3], (name, i)
    return int(re.search(r"fringes on (\d+)", report)[1])


def write_noise(width, height):
    """One pixel in ten is lettering, in one of 16 colors."""
    rng = random.Random(width)
    inks = [bytes(17 * rng.randrange(16) for _ in range(3)) for _ in range(16)]
    art, mask = bytearray(rng.randbytes(3 * width * height)), bytearray(width * height)
    for i in rng.sample(range(len(mask)), len(mask) // 10):
        art[3 * i:3 * i + 3], mask[i] = rng.choice(inks), 255
    Path("noise.ppm").write_bytes(b"P6\n%d %d\n255\n" % (width, height) + art)
    Path("noise.pgm").write_bytes(b"P5\n%d %d\n255\n" % (width, height) + mask)


def write_drawn(width, height, change_limit):
    """Four fifths of what random display bytes show is lettering, and the rest is noise. The marks
    come in pairs, so no lettering is just one free pixel after other lettering."""
    rng = random.Random(width)
    data = struct.pack(">4sHHB16H", b"HAC6", width, height, change_limit,
                       *(rng.randrange(4096) for _ in range(16)))
    data += rng.randbytes(height * (2 * change_limit + (width + 3) // 4 * 3))
    header = b"P6\n%d %d\n255\n" % (width, height)
    art, mask = play(data, change_limit)[len(header):], bytearray()
    for _ in range(height):
        pairs = [rng.random() < 0.8 for _ in range(width // 2 + 1)]
        mask.extend(pairs[x // 2] for x in range(width))
    for i, mark in enumerate(mask):
        if not mark:
            art[3 * i:3 * i + 3] = rng.randbytes(3)
    Path("drawn.ppm").write_bytes(header + art)
    Path("drawn.pgm").write_bytes(b"P5\n%d %d\n255\n" % (width, height) + mask)


demo = Path(__file__).resolve().parent.parent / "demo" / "draw_title.py"
subprocess.run([sys.executable, demo, "."], check=True)
fixed, planned = check("title", 0), check("title", 3)
assert planned <= 25 and 20 * planned < fixed, (fixed, planned)
check("title", 1, "--dither")

# The widest picture, the tallest, and an ordinary large one.
for width, height, change_limit in [(65535, 4, 16), (3, 65535, 1), (1280, 720, 3)]:
    write_noise(width, height)
    check("noise", change_limit)

# Dense lettering in thousands of colors, which takes up every entry and every change.
for width, height, change_limit in [(65535, 4, 16), (640, 480, 1)]:
    write_drawn(width, height, change_limit)
    check("drawn", change_limit, "--dither")

# The rows are shared out among the cores, and that mustn't change the bytes.
first = Path("out.hac").read_bytes()
check("drawn", 1, "--dither")
assert Path("out.hac").read_bytes() == first
