# Notes

## Open questions
- **How many palette changes does the hardware allow?** The spec says "a few". It's 3 between one
  row and the next, unless `--changes` gives another number.
- **How deep is the color?** Six bits leave four for a channel's value, so each channel has 16
  levels, and there are 16 palette entries. Lettering in a color that falls between those levels is
  refused, and never rounded.
- **Which color does a row start from?** Black, whatever the palette holds.

## Rules that must always hold
1. No row changes more palette entries than the hardware allows.
2. The preview is exactly what the display shows for the bytes that were written.
3. Every pixel of lettering has exactly the color that I supplied, or my picture is refused and
   nothing is written.
4. Each row starts from black, so no pixel of one row smears into the next.
5. My artwork is never overwritten, and a damaged file gets a message and not a crash.
