"""Draws a title screen to try the encoder on: title.ppm, and its lettering mask title.pgm.
blink.ppm and blink.pgm stack two frames of it, with INSERT COIN and then without.

usage: python3 demo/draw_title.py FOLDER [SCALE]    (the picture is 320 x 240 times SCALE)
"""
import colorsys
import math
import random
import sys
from pathlib import Path

# Each number is a row of five pixels.
FONT = {
    "A": (14, 17, 17, 31, 17, 17, 17), "C": (14, 17, 16, 16, 16, 17, 14),
    "E": (31, 16, 16, 30, 16, 16, 31), "I": (14, 4, 4, 4, 4, 4, 14),
    "N": (17, 25, 25, 21, 19, 19, 17), "O": (14, 17, 17, 17, 17, 17, 14),
    "R": (30, 17, 17, 30, 20, 18, 17), "S": (15, 16, 16, 14, 1, 1, 30),
    "T": (31, 4, 4, 4, 4, 4, 4), "U": (17, 17, 17, 17, 17, 17, 14), " ": (0,) * 7,
}
HORIZON = 160

# x, y, radius and hue, from back to front.
BALLS = [(36, 92, 15, 0.52), (284, 84, 21, 0.08), (92, 180, 13, 0.15), (236, 178, 11, 0.58),
         (48, 198, 24, 0.36), (272, 200, 26, 0.97)]


def mix(a, b, share):
    share = min(1, max(0, share))
    return tuple(p + (q - p) * share for p, q in zip(a, b))


def ridge(x):
    height = 16 + 9 * math.sin(x / 17) + 5 * math.sin(x / 7.3 + 1) + 2 * math.sin(x / 2.9)
    return HORIZON - height * min(1, abs(x - 160) / 70)


def sky(x, y):
    color = mix(mix((8, 6, 48), (120, 20, 130), y / 105), (255, 120, 70), (y - 95) / 65)
    distance = math.hypot(x - 160, y - 122)
    color = mix(color, (255, 90, 150), 0.6 - (distance - 44) / 50)
    if y < 118 or y % 7 > (y - 112) / 13:
        color = mix(color, mix((255, 245, 90), (255, 60, 120), (y - 80) / 80), 44 - distance)
    rock = mix((30, 150, 200), (14, 10, 60), (y - ridge(x)) / 12 + 0.2 * math.sin(x / 3 + y / 2))
    return mix(color, rock, y - ridge(x))


def floor(x, y):
    depth = y - HORIZON + 8
    color = mix((30, 4, 60), (230, 60, 130), math.exp(-((x - 160) / 50) ** 2) * 14 / depth)
    across = abs(((x - 160) / depth * 1.8 + 0.5) % 1 - 0.5) * depth / 1.8
    along = abs((420 / depth / 2.5 + 0.5) % 1 - 0.5) * depth * depth / 168
    return mix(color, (40, 240, 255), (1.2 - min(across, along)) * min(1, depth / 45))


def scene(x, y):
    color = sky(x, y) if y < HORIZON else floor(x, y)
    for center_x, center_y, radius, hue in BALLS:
        u, v = (x - center_x) / radius, (y - center_y) / radius
        if u * u + v * v < 1:
            light = max(0, -0.45 * u - 0.55 * v + 0.7 * math.sqrt(1 - u * u - v * v))
            band = hue + 0.05 * math.sin(7 * v + 2 * u)
            shaded = [255 * c for c in colorsys.hsv_to_rgb(band % 1, 0.85, 0.2 + 0.8 * light)]
            shaded = mix(shaded, (255, 255, 255), light ** 40)
            color = mix(color, shaded, (1 - math.hypot(u, v)) * radius)
    return color


def text_pixels(text, top, size):
    """Yields x, y and the letter's number for each pixel of a centered line."""
    left = 160 - (6 * len(text) - 1) * size // 2
    for number, letter in enumerate(text):
        for y in range(7 * size):
            for x in range(5 * size):
                if FONT[letter][y // size] >> (4 - x // size) & 1:
                    yield left + 6 * size * number + x, top + y, number


def lettering(has_prompt):
    """Maps positions to colors, as levels from 0 to 15."""
    levels = {}
    title = list(text_pixels("SUN RACER", 20, 5))
    for x, y, _ in title:
        levels[x + 2, y + 2] = (0, 0, 2)
    for x, y, _ in title:
        row = y - 20
        sky_blue, gold = (3 + row * 2 // 3, 9 + row // 3, 15), (15, row - 20, max(0, row - 26))
        levels[x, y] = sky_blue if row < 20 else gold
    rainbow = [(15, 15, 15), (15, 14, 2), (4, 15, 6), (15, 7, 2), (15, 8, 14)]
    if has_prompt:
        for x, y, number in text_pixels("INSERT COIN", 216, 2):
            levels[x, y] = rainbow[number % len(rainbow)]
    return levels


def draw(scale, has_prompt):
    """Returns the samples of one frame, and of its mask."""
    width, height = 320 * scale, 240 * scale
    letters = lettering(has_prompt)
    rng = random.Random(1)
    stars = {(rng.randrange(width), rng.randrange(height // 4)) for _ in range(70 * scale)}
    art, mask = bytearray(), bytearray()
    for y in range(height):
        for x in range(width):
            levels = letters.get((x // scale, y // scale))
            mask.append(255 if levels else 0)
            if levels:
                art.extend(17 * level for level in levels)
            elif (x, y) in stars:
                art.extend((225, 225, 255))
            else:
                art.extend(round(sample) for sample in scene(x / scale, y / scale))
    return art, mask


def main():
    folder = Path(sys.argv[1])
    scale = int(sys.argv[2]) if len(sys.argv) > 2 else 1
    lit, unlit = draw(scale, True), draw(scale, False)
    folder.mkdir(parents=True, exist_ok=True)
    for name, frames in [("title", [lit]), ("blink", [lit, unlit])]:
        header = b"\n%d %d\n255\n" % (320 * scale, 240 * scale * len(frames))
        arts, masks = zip(*frames)
        (folder / f"{name}.ppm").write_bytes(b"P6" + header + b"".join(arts))
        (folder / f"{name}.pgm").write_bytes(b"P5" + header + b"".join(masks))


main()
