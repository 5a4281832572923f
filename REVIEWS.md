# Reviews

## 2027-01-09, of 7c3fe97 (after `--brightness`)
One small bug was found. It spoils no output.

### Bug: `--dither` given twice isn't refused
    printf 'P6\n1 1\n255\n"\0\0' > art.ppm
    tmp/main encode art.ppm --out out.hac --preview preview.ppm --dither --dither

- **Right answer:** exit code 2. NOTES.md says "An option that's given twice is refused with exit code
  2", and README.md says so too, and lists `--dither` among the options.
- **What it did:** printed `50 bytes, every pixel is exact`, wrote both files and exited with 0.

### For the owner to decide
README.md or NOTES.md names each of these, so none counts as a bug. Each was seen, and could hurt.
The last three were raised before, and left as they are.
1. **Lettering isn't dimmed.** White lettering is still #ffffff at `--brightness 0`, so it can still
   burn in, and the report can say `every pixel is exact`. This is the open question in NOTES.md.
2. **Lettering can light the pixels beside it, at any brightness.** One row of 30 letters in unrelated
   bright colors, on black and four pixels apart, lit 30 pixels outside the mask at `--brightness 0`,
   in colors such as #997700. The report counts them as fringes. The demo has none at 0.
3. **Some lettering that the display can show is refused.** Eight rows of letters with one-pixel gaps,
   in four alternating gradients that each vary one channel, get "no palettes were found" with
   `--changes 0` or `1`. Four fixed entries would show them.
4. **Two runs with the same outputs can leave one's bytes beside the other's preview.** With one at 70
   and one at 100, that happened in 21 of 100 tries, and both exited with 0.
5. **A mistyped `--out` empties the old preview.** The exit code is 3, and `decode` can draw it again.

### What was tried, and found right
- 2,500 random masked pictures and stacks, at random brightnesses and change limits, with and without
  dither. A separate model checked the preview, padding, lettering, still pixels and report. Sizes and
  refusals didn't depend on the brightness. At 100, or without the option, all matched the build from
  before the ticket. The 967 single frames had the bytes of artwork that was dimmed by hand.
- 180 pictures in at most 16 of the display's colors came out exact, at seven change limits.
- Odd, missing and repeated values of `--brightness`, and the reports that README.md quotes.
- A picture and display bytes cut at every length, 2,000 damaged files, and two million comments.
- Links and other names for an input, pipes from `encode` into `decode`, full and closed outputs, and
  odd file names. None of 94 killed runs left a preview that contradicted its bytes.
- Noise at 65535 x 64, 64 x 65535 and 1920 x 1080 took at most 7 s. 255 frames of 320 x 240 took 9 s,
  or 21 s with `--changes 0`.
