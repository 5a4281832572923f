# Reviews

## 2027-01-09, of 7c3fe97 (after `--brightness`)
One small bug was found. It spoils no output.

### Bug: `--dither` given twice isn't refused
    printf 'P6\n1 1\n255\n"\0\0' > art.ppm
    tmp/main encode art.ppm --out out.hac --preview preview.ppm --dither --dither

- **Right answer:** exit code 2. NOTES.md says "An option that's given twice is refused with exit code
  2", and README.md says so too, and lists `--dither` among the options.
- **What it did:** printed `50 bytes, every pixel is exact`, wrote both files and exited with 0.

### For the owner to decide
README.md or NOTES.md names each of these, so none counts as a bug. Each was seen, and could hurt.
The last three were raised before, and left as they are.
1. **Lettering isn't dimmed.** White lettering is still #ffffff at `--brightness 0`, so it can still
   burn in, and the report can say `every pixel is exact`. This is the open question in NOTES.md.
2. **Lettering can light the pixels beside it, at any brightness.** One row of 30 letters in unrelated
   bright colors, on black and four pixels apart, lit 30 pixels outside the mask at `--brightness 0`,
   in colors such as #997700. The report counts them as fringes. The demo has none at 0.
3. **Some lettering that the display can show is refused.** Eight rows of letters with one-pixel gaps,
   in four alternating gradients that each vary one channel, get "no palettes were found" with
   `--changes 0` or `1`. Four fixed entries would show them.
4. **Two runs with the same outputs can leave one's bytes beside the other's preview.** With one at 70
   and one at 100, that happened in 21 of 100 tries, and both exited with 0.
5. **A mistyped `--out` empties the old preview.** The exit code is 3, and `decode` can draw it again.

### What was tried, and found right
- 2,500 random masked pictures and stacks, at random brightnesses and change limits, with and without
  dither. A separate model checked the preview, padding, lettering, still pixels and report. Sizes and
  refusals didn't depend on the brightness. At 100, or without the option, all matched the build from
  before the ticket. The 967 single frames had the bytes of artwork that was dimmed by hand.
- 180 pictures in at most 16 of the display's colors came out exact, at seven change limits.
- Odd, missing and repeated values of `--brightness`, and the reports that README.md quotes.
- A picture and display bytes cut at every length, 2,000 damaged files, and two million comments.
- Links and other names for an input, pipes from `encode` into `decode`, full and closed outputs, and
  odd file names. None of 94 killed runs left a preview that contradicted its bytes.
- Noise at 65535 x 64, 64 x 65535 and 1920 x 1080 took at most 7 s. 255 frames of 320 x 240 took 9 s,
  or 21 s with `--changes 0`.

## 2027-01-09, of 1ea1cb4 (a second look, at what the review above left out)
No new bug was found. The code is the same, and `--dither` given twice still isn't refused.

### For the owner to decide
README.md or NOTES.md names both gaps, so neither counts as a bug. The five above weren't tried again,
apart from the new case of the third that's given here.
1. **Artwork that the display could show exactly can still get fringes.** Of 200 pictures of 8 x 8
   tiles, with 16 of the display's colors at a time and three replaced every eight rows, 124 had
   fringes, on at most 9 of 20,480 pixels. With a mask over the whole picture, all 200 were exact.
   More changes can also be worse than none: diagonal stripes in 24 colors had 17 fringes in 38,400
   pixels with `--changes 0`, and 192 by default. README.md says that the palettes may not be the best.
2. **A refusal can say to widen gaps in lettering that has none.** Take 30 rows, each a black pixel and
   then eight of lettering, which runs down the rows from #777711 to #7777ff and from #ff7711 to
   #ff77ff. With `--changes 0`, it's refused with "Try widening its one-pixel gaps to two pixels". The
   gap is the left margin, which NOTES.md mentions and the message doesn't. A margin of two is accepted.

### What was tried, and found right
- 4,000 masked pictures and stacks, against a model of the lettering rules in NOTES.md. The same 871
  were refused, with the right reason, row, column, frame, color and count. Where the changes were too
  few, the picture was still refused when cropped to start at the row that the message named.
- 1,200 pictures in at most 16 of the display's colors came out exact, with masks, frames and dither.
  180 pictures drawn from random valid codes and writes were all accepted with every pixel masked.
- 18 kinds of artwork at eight change limits. None was more than 0.4 dB worse than with `--changes 0`.
- The dither as the display shows it, at brightnesses of 3, 30 and 100. Averaged over 8 x 8 blocks,
  flat shades and gradients were closer with it than without, and no block was off by more than 6 of 255.
- Short, joined and `=` options, one option under both its names, and empty or dash-like file names.
- Standard output as a socket, a terminal, a nonblocking pipe or a file opened to append. A reader and
  a writer that stalled for 75 s, pipes as inputs, and a limit on file size. One to four cores gave the
  same bytes.
- The demo as 255 identical frames had the PSNR of one. Tiled to 16000 x 12000, it took at most 17 s and
  2.5 GB. `decode` wrote a whole preview of 4.5 GB in 15 s. 65535 x 65535 wasn't run: at that rate, it
  would need about 55 GB of memory.
