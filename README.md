# Hold-and-Change Picture Encoder

`hac` fits artwork to a display with six bits per pixel, where each pixel either picks a palette
color or changes one channel of its neighbor. It plans the few palette changes that each row is
allowed, searches for the codes with the least error, and writes the display bytes and a preview.

    stet build -o tmp/hac
    python3 demo/draw_title.py tmp    # draws tmp/title.ppm, and its mask tmp/title.pgm
    tmp/hac encode tmp/title.ppm --lettering tmp/title.pgm --out tmp/title.hac --preview tmp/preview.ppm
    tmp/hac decode tmp/title.hac --preview tmp/again.ppm

`encode` prints `59081 bytes, PSNR 34.22 dB, with fringes on 9 of 76800 pixels`. With one palette
for the whole screen, there would be fringes on 1445.

| Option | Meaning |
|-|-|
| `--lettering MASK` | A picture of the artwork's size. Where it isn't black, the artwork has to be shown exactly |
| `--changes N` | How many palette entries the hardware can change between rows, from 0 to 16. It's 3 by default |
| `--frames F` | How many frames of equal height the artwork and its mask hold, stacked from the top, from 1 to 255 |
| `--brightness P` | Dims the artwork to P percent, a whole number from 0 to 100. It's 100 by default. Lettering is left alone |
| `--dither` | Smooths the bands in gradients with a fine pattern. Lettering is left alone |

Pictures are binary PPM or PGM files, with samples from 0 to 255. The exit code is 1 if the picture
is refused because of its lettering, 2 for a bad option or input, and 3 if an output can't be written.

If `--out` names a folder, ends in a slash or lies in a folder that doesn't exist, the exit code is 3,
and no file is changed or made. A bad option or input, or refused lettering, is reported ahead of that.
**Any other failure to write, such as a full disk, may leave an empty preview.** `decode` can draw it
again from the display bytes.

On four cores, the demo at 1600 x 1200 takes 0.12 s, and 1920 x 1080 of pure noise takes 0.8 s.

## Screens that blink
The demo also draws tmp/blink.ppm and its mask. They stack two frames, with INSERT COIN and then
without it.

    tmp/hac encode tmp/blink.ppm --frames 2 --lettering tmp/blink.pgm --out tmp/blink.hac --preview tmp/preview.ppm
    tmp/hac decode tmp/blink.hac --preview tmp/again.ppm

`encode` prints `62472 bytes, PSNR 34.21 dB, with fringes on 18 of 153600 pixels`, and the preview
stacks the frames as the artwork does. The frames share their palettes, and the second stores only the
14 rows of INSERT COIN, so it adds 3,391 bytes. Nothing flickers: a pixel can only differ between frames
if it's within two columns of one that you changed in its row.

## Turning down the brightness
Bright artwork burns into a monitor. This dims the demo to 70 percent:

    tmp/hac encode tmp/title.ppm --brightness 70 --lettering tmp/title.pgm --out tmp/dim.hac --preview tmp/dim.ppm

`encode` prints `59081 bytes, PSNR 33.85 dB, with fringes on 0 of 76800 pixels`, which measures the
preview against the dimmed artwork. The display bytes are the same size at every brightness, so one ROM
layout does for every monitor. Every frame is dimmed alike, and `--dither` adds its pattern afterward.

**Lettering isn't dimmed,** since it always has exactly the color that you supplied. For dimmer
lettering, supply it in darker colors, or leave it out of the mask.

## The display
Red, green and blue each have 16 levels: 0x00, 0x11 and so on to 0xff. Lettering has to use those.
The palette has 16 entries. Each row starts from black, and has a code for each pixel:

| Code | The pixel is |
|-|-|
| `00eeee` | palette entry e |
| `01llll`, `10llll`, `11llll` | the previous pixel, with its red, green or blue set to level l |

One frame's display bytes are laid out like this, with the high byte of each number first:

| Bytes | Contents |
|-|-|
| 4 | `HAC6` |
| 2, 2 | The width and the height, each from 1 to 65535 |
| 1 | N, the number of palette writes before each row |
| 16 x 2 | The first palette, as `0x0RGB` |
| N x 2, for each row | The row's writes, as `0xERGB` for entry E. A spare write changes nothing |
| and then 3 for every 4 pixels | The row's codes, highest bit first, padded with zeros |

Two frames or more are laid out like this:

| Bytes | Contents |
|-|-|
| 4 | `HACF` |
| 2, 2, 1 | The width, one frame's height, and N |
| 1 | F, the number of frames, from 2 to 255. They have at most 65535 rows in all |
| as above | The first palette, and frame 0's rows |
| 2, for each later frame | How many rows it stores |
| and then 2 for each of those, from the top | The row's number, and after it the row's padded codes |

Every frame starts from the first palette, and makes frame 0's writes. A row that it doesn't store has
frame 0's codes, so the frames can be shown in any order.

## What's proved, and what isn't
**Proved,** for every input and every brightness
- **Lettering.** In every frame of the preview, every pixel that the mask marks has exactly the color
  that you supplied. Otherwise the picture is refused, and nothing is written.
- **No flicker.** A still pixel has the same color in every frame of the preview. A pixel is still if
  you changed neither the color nor the mark of any pixel within two columns of it in its row, itself
  included. Two frames with the same artwork and lettering in a row show that row alike.
- **Changes.** The header has the limit that was asked for, and no row changes more palette entries
  than that. All frames make the same writes.
- **The preview** is the PPM of what the display shows for each frame of the bytes, stacked from the
  top, with each row starting from black. That goes for `decode` too.
- **Frames.** The bytes have as many frames as were asked for. A later one stores exactly the rows whose
  artwork or lettering, as supplied, differs from frame 0's.
- **Brightness.** The dimmed artwork is what the encoder aims at. Outside the lettering, each of its
  samples is P percent of the supplied one, rounded to the nearest whole number, with a half going up.
  So at 100 it's the artwork that you supplied. The size of the display bytes is the same at every
  brightness. This puts no cap on what the display shows: a pixel can come out brighter than you
  supplied it, and one beside lettering can be lit even at 0.
- **Refusals.** A picture's lettering is only refused if the display can't show it with that change
  limit, or else with the message "no palettes were found". That message can refuse lettering that the
  display could show, but only if some of it comes after a one-pixel gap and differs in all three
  channels from the lettering before the gap. The row's start counts as black lettering. Even then, it's
  accepted if there are changes and entries enough to give each such pixel an entry of its own color.
  Keeping pixels still is never a reason to refuse.
- **Error.** With the palettes that were chosen, frame 0 is as close to the dimmed artwork as any codes
  with exact lettering can be. A later frame is as close as it can be while it also keeps the still
  pixels. NOTES.md says how error is measured. With `--dither`, the aim is the dimmed artwork once it's
  dithered, and what the dither does outside the lettering is only tested.
- **Reading.** A picture or a file of display bytes is accepted exactly if it's well formed, and each
  sample, write and code is taken from the place that the format gives. The encoder's bytes are well
  formed. For pictures, that's stricter than Netpbm: a file holds just one, its header gives 255 as the
  top sample, and no comment comes straight after that 255.
- **Writing.** `encode` empties the `--preview` file, saves the bytes to `--out`, and then saves their
  preview. It stops at the first step that fails, which can leave the preview empty. It has done all
  three if it succeeds, and it changes no other file. Neither command saves over an input, or one output
  over the other. Nothing is saved until `--out` has passed the check for a mistyped name, though which
  names that refuses is only tested. The report isn't printed if an output goes to standard output.
- **Crashes.** Nothing makes the program panic, short of running out of memory. Encoding and both
  readers always finish.

**Where the proofs stop.** They rely on Stet's library for parsing the command line, reading and saving
a file, printing, telling whether two names are one file, and sharing rows among the cores. If the report
can't be printed, the exit code is 101, though both outputs have been saved. The proofs don't cover
another program, or a second run, changing the files during a run. The display and the formats are as
the spec functions at the ends of display.stet, animation.stet, frame_file.stet and picture.stet
describe them, and test/hardware.py compares the display with a second model. The lemmas are in
src/proofs/.

**Only tested**
- The palettes are good, and serve every frame's dimmed artwork. They're planned from estimates, so they
  may not be the best.
- Lettering after a one-pixel gap shares an entry that its row already needs, as NOTES.md describes.
- If no palettes were found, widening the gaps and the margin as the message says gets the lettering
  accepted.
- The dither keeps each shade the same on average, and so keeps the dimming. Every frame gets the same
  pattern.
- The zeros that pad a row, and the figures in the report, which are measured against the dimmed artwork.
- The messages and exit codes, including which reason, row, frame and count a refusal names.
- An `--out` that names a folder, ends in a slash or lies in a missing folder is recognized as mistyped.
- A command succeeds when its files and lettering are sound.
- An option that's given twice, such as a second mask or a second `--dither`, is refused.
- Leaving out `--brightness` is the same as giving 100.
- Links to an input are recognized as that input.
- A run that's stopped partway, or loses power, never leaves a preview that contradicts the bytes
  beside it. Only the order of the saves is proved.

None of these rules relies on a check at run time.
