# Hold-and-Change Picture Encoder

`hac` fits artwork to a display with six bits per pixel, where each pixel either picks a palette
color or changes one channel of its neighbor. It plans the few palette changes that each row is
allowed, searches for the codes with the least error, and writes the display bytes and a preview.

    stet build -o tmp/hac
    python3 demo/draw_title.py tmp    # draws tmp/title.ppm, and its mask tmp/title.pgm
    tmp/hac encode tmp/title.ppm --lettering tmp/title.pgm --out tmp/title.hac --preview tmp/preview.ppm
    tmp/hac decode tmp/title.hac --preview tmp/again.ppm

`encode` prints `59081 bytes, PSNR 34.22 dB, with fringes on 9 of 76800 pixels`. With one palette
for the whole screen, there would be fringes on 1445.

| Option | Meaning |
|-|-|
| `--lettering MASK` | A picture of the artwork's size. Where it isn't black, the artwork has to be shown exactly |
| `--changes N` | How many palette entries the hardware can change between rows, from 0 to 16. It's 3 by default |
| `--dither` | Smooths the bands in gradients with a fine pattern. Lettering is left alone |

Pictures are binary PPM or PGM files, with samples from 0 to 255. The exit code is 1 if the picture
is refused because of its lettering, 2 for a bad option or input, and 3 if an output can't be written.

On four cores, the demo at 1600 x 1200 takes 0.12 s, and 1920 x 1080 of pure noise takes 0.8 s.

## The display
Red, green and blue each have 16 levels: 0x00, 0x11 and so on to 0xff. Lettering has to use those.
The palette has 16 entries. Each row starts from black, and has a code for each pixel:

| Code | The pixel is |
|-|-|
| `00eeee` | palette entry e |
| `01llll`, `10llll`, `11llll` | the previous pixel, with its red, green or blue set to level l |

The display bytes are laid out like this, with the high byte of each number first:

| Bytes | Contents |
|-|-|
| 4 | `HAC6` |
| 2, 2 | The width and the height, each from 1 to 65535 |
| 1 | N, the number of palette writes before each row |
| 16 x 2 | The first palette, as `0x0RGB` |
| N x 2, for each row | The row's writes, as `0xERGB` for entry E. A spare write changes nothing |
| and then 3 for every 4 pixels | The row's codes, highest bit first, padded with zeros |

## What's proved, and what isn't
**Proved**
- The decoder accepts exactly the files whose header and length fit that layout, and reads each write
  and code from the place that it gives.
- The preview is the PPM of what the display shows for the encoder's bytes, with each row starting
  from black.
- No row of any display bytes changes more palette entries than their header allows.
- No file can crash the decoder or the reader of pictures, short of running out of memory.
- Nothing is written for a picture that's refused.

**Checked on every run,** by decoding the finished bytes. If a check fails, the program panics and
writes nothing.
- Every pixel of lettering has exactly its supplied color.
- The header has the change limit that was asked for.

**Only tested**
- Given a row's palette, no codes with exact lettering have less error than those that are found.
  The palettes are planned from estimates, so they're good but may not be the best.
- Lettering that the display can show isn't refused, apart from one case in NOTES.md.
- Pictures are read correctly, the bytes and the preview go to the right files, and no input is
  overwritten.
- A run that's stopped partway never leaves a preview that contradicts the bytes beside it.
