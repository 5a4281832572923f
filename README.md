# Hold-and-Change Picture Encoder

`hac` turns artwork into a title screen for an arcade cabinet. The cabinet's display is cheap, and has
only six bits for each pixel. A pixel either picks one of 16 palette colors, or holds the color of its
left neighbor and changes its red, green or blue. Only a few palette colors can be changed between rows.

So a sharp edge can take up to three pixels to reach its color, and the pixels on the way look wrong.
Such a pixel is called a *fringe*. `hac` plans the palette changes to keep fringes rare, and finds the
best code for each pixel. It writes the bytes for the display, and a preview of what they'll show.

Some pixels, such as those of the game's name, mustn't be even slightly wrong. They're called
*lettering*, and you mark them in a second picture, the *mask*. Lettering is shown in exactly the colors
that you supplied, or else the picture is refused.

## Encoding a title screen
Run these commands from the top of the project. They build the program, draw a demo and its mask, encode
the demo, and then draw the preview again from the display bytes alone.

    stet build -o tmp/hac
    python3 demo/draw_title.py tmp
    tmp/hac encode tmp/title.ppm --lettering tmp/title.pgm --out tmp/title.hac --preview tmp/preview.ppm
    tmp/hac decode tmp/title.hac --preview tmp/again.ppm

`encode` prints a report of how close the preview is to the artwork:

    59081 bytes, PSNR 34.22 dB, with fringes on 9 of 76800 pixels

PSNR is the peak signal-to-noise ratio, a standard measure of how alike two pictures are, and higher is
better. A pixel counts as a fringe if its red, green or blue is off by more than 34 out of 255. With one
palette for the whole screen, the demo would have 1445 of them.

The artwork and the mask are binary PPM or PGM files, with samples from 0 to 255. The display has only
16 levels of red, green and blue, which are 0x00, 0x11 and so on to 0xff. Lettering has to use those, and
is refused rather than rounded if it doesn't. The pixels beside it take on whatever fringe it costs to
keep it exact.

| Option | Meaning |
|-|-|
| `--lettering MASK` | The mask is a picture of the artwork's size. Any pixel that isn't black in it marks lettering. |
| `--changes N` | The hardware can change N palette entries between rows, from 0 to 16. The default is 3. |
| `--frames F` | The artwork and its mask hold F frames, stacked from the top. F is from 1 to 255, and has to divide the height. |
| `--brightness P` | This dims the artwork to P percent, a whole number from 0 to 100. The default is 100. |
| `--dither` | This smooths the bands in gradients with a fine pattern, and leaves lettering alone. |

Each option can be given only once, so all the lettering goes in one mask.

## Screens that blink
The demo also draws tmp/blink.ppm and its mask. They stack two frames, with INSERT COIN and then
without it.

    tmp/hac encode tmp/blink.ppm --frames 2 --lettering tmp/blink.pgm --out tmp/blink.hac --preview tmp/preview.ppm
    tmp/hac decode tmp/blink.hac --preview tmp/again.ppm

`encode` prints `62472 bytes, PSNR 34.21 dB, with fringes on 18 of 153600 pixels`, which counts both
frames, and the preview stacks them as the artwork does. The frames share their palettes, and the second
stores only the 14 rows of INSERT COIN, so it adds 3,391 bytes. Nothing flickers: a pixel can only differ
between frames if it's within two columns of one that you changed in its row. The others are *still*.

## Turning down the brightness
Bright artwork burns into a monitor. This dims the demo to 70 percent:

    tmp/hac encode tmp/title.ppm --brightness 70 --lettering tmp/title.pgm --out tmp/dim.hac --preview tmp/dim.ppm

`encode` prints `59081 bytes, PSNR 33.85 dB, with fringes on 0 of 76800 pixels`. The report measures the
preview against the dimmed artwork, without any dither. The display bytes are the same size at every
brightness, so one ROM layout does for every monitor. Every frame is dimmed alike, and `--dither` adds
its pattern afterward.

**Lettering isn't dimmed,** so it can still burn in. For dimmer lettering, supply it in darker colors, or
leave it out of the mask. Nor does dimming put a cap on the other pixels. One can come out brighter than
you supplied it, and one beside lettering can be lit even at 0.

## When something goes wrong
| Exit code | Meaning |
|-|-|
| 1 | The picture is refused because of its lettering. Nothing is written. |
| 2 | An option or an input is bad. Neither the display bytes nor their preview is written. |
| 3 | An output can't be written. |
| 101 | The report can't be printed, though both outputs have been saved. |

An `--out` is *mistyped* if it names a folder, ends in a slash or lies in a folder that doesn't exist.
The exit code is then 3, and no file is changed or made. A bad option or input, or refused lettering, is
reported ahead of that. **Any other failure to write, such as a full disk, may leave an empty preview.**
`decode` can draw it again from the display bytes.

## Limits
The palettes are planned from estimates, so they may not be the best. Artwork that the display could
show exactly can still get a few fringes, unless you mark it all as lettering. More changes can even be
worse than none, as they were for diagonal stripes in 24 colors.

On four cores, the demo at 1600 x 1200 takes 0.12 s, and 1920 x 1080 of pure noise takes 0.8 s. 255
frames of noise at 320 x 240 take about 10 s, or 20 s with `--changes 0`.

Both commands hold the whole picture in memory, and `decode` has no limit of its own on a stack's size.
Encoding the demo, tiled to 16000 x 12000, needs about 2.5 GB. At that rate, the largest picture that the
format allows would need about 55 GB, and it has never been tried.

## What's proved
Stet's prover has checked these rules for every input and every brightness. None of them relies on a
check at run time.

**What the display shows**
- In every frame, every pixel of lettering has exactly the color that you supplied. Otherwise the picture
  is refused, and nothing is written.
- No row changes more palette entries than you allowed, and all frames make the same changes.
- A still pixel has the same color in every frame. Two frames with the same artwork and lettering in a
  row show that row alike.
- The preview, from either command, is what the display shows for each frame of the bytes. Each row
  starts from black.

**How close it comes**
- The encoder aims at the dimmed artwork, which is dithered first if you ask for that.
- Outside the lettering, a dimmed sample is P percent of the supplied one, rounded to the nearest whole
  number, with a half going up. So 100 changes nothing.
- With the palettes that were chosen, no codes with exact lettering bring the first frame closer to that
  aim. NOTES.md says how the error is measured.
- A later frame is as close as it can be while it also keeps the still pixels.

**What's refused**
- Lettering is only called impossible if the display can't show it with that many changes.
- The one other refusal says "no palettes were found". It can turn away lettering that the display could
  show, but only under the one-pixel gap rule in NOTES.md.
- Even under that rule, lettering is accepted if there are changes and entries enough to give each pixel
  that the rule covers an entry of its own color.
- Keeping pixels still is never a reason to refuse.

**The display bytes**
- They're well formed, and have the change limit and the number of frames that you asked for.
- A later frame stores exactly the rows whose artwork or lettering, as supplied, differs from the first's.
- Their size is the same at every brightness.

**Reading and writing files**
- A picture or a file of display bytes is accepted exactly if it's well formed, and each value is taken
  from the place that the format gives.
- For pictures, that's stricter than Netpbm. A file holds just one, its header gives 255 as the top
  sample, and no comment comes straight after that 255.
- `encode` empties the preview, saves the bytes, and then saves their preview. It stops at the first step
  that fails, has done all three if it succeeds, and changes no other file.
- Nothing is saved until `--out` has passed the check for a mistyped name.
- Neither command saves over an input, or one output over the other.
- The report isn't printed if an output goes to standard output.

**Crashes**
- Nothing makes the program panic, short of running out of memory.
- Encoding and both readers always finish.

### Where the proofs stop
The proofs rely on Stet's library for parsing the command line, reading and saving a file, printing,
telling whether two names are one file, and sharing rows among the cores. They don't cover another
program, or a second run, changing the files during a run.

They take the display and the formats to be as the spec functions at the ends of display.stet,
animation.stet, frame_file.stet and picture.stet describe them. test/hardware.py compares the display
with a second model. The main promises are defined at the end of encoder.stet, and the lemmas are in
src/proofs/.

## What's only tested
- The palettes are good, and serve every frame's dimmed artwork.
- Lettering shares palette entries as the one-pixel gap rule says.
- If no palettes were found, following the message's advice gets the lettering accepted.
- The dither keeps each shade the same on average, and so keeps the dimming. Every frame gets the same
  pattern.
- The figures in the report are right, and rows are padded with zeros.
- The messages and exit codes are right, including which reason, row, frame and count a refusal names.
- The check of `--out` recognizes the names that are mistyped.
- A link to an input is recognized as that input.
- A command succeeds when its files and lettering are sound.
- An option that's given twice is refused.
- Leaving out `--brightness` is the same as giving 100.
- A run that's stopped partway, or loses power, never leaves a preview that contradicts the bytes
  beside it. Only the order of the saves is proved.

To check it all yourself, run `stet prove --thorough`, and then `stet test --thorough --scripts`.

## The format of the display bytes
Each row starts from black, and has a code for each pixel:

| Code | The pixel is |
|-|-|
| `00eeee` | palette entry e |
| `01llll`, `10llll`, `11llll` | the previous pixel, with its red, green or blue set to level l |

One frame's display bytes are laid out like this, with the high byte of each number first:

| Bytes | Contents |
|-|-|
| 4 | `HAC6` |
| 2, 2 | The width and the height, each from 1 to 65535 |
| 1 | N, the number of palette writes before each row |
| 16 x 2 | The first palette, as `0x0RGB` |
| N x 2, for each row | The row's writes, as `0xERGB` for entry E. A spare write changes nothing |
| and then 3 for every 4 pixels | The row's codes, highest bit first, padded with zeros |

Two frames or more are laid out like this:

| Bytes | Contents |
|-|-|
| 4 | `HACF` |
| 2, 2, 1 | The width, one frame's height, and N |
| 1 | F, the number of frames, from 2 to 255. They have at most 65535 rows in all |
| as above | The first palette, and frame 0's rows |
| 2, for each later frame | How many rows it stores |
| and then 2 for each of those, from the top | The row's number, and after it the row's padded codes |

Every frame starts from the first palette, and makes frame 0's writes. A row that it doesn't store has
frame 0's codes, so the frames can be shown in any order.
