# Notes

## Open questions
- **How many palette changes does the hardware allow?** The spec says "a few". It's 3 between one
  row and the next, unless `--changes` gives another number.
- **How deep is the color?** Six bits leave four for a channel's value, so each channel has 16
  levels, and there are 16 palette entries. Lettering in a color that falls between those levels is
  refused, and never rounded.
- **Which color does a row start from?** Black, whatever the palette holds.
- **May lettering be refused when some cleverer plan could show it?** That can happen in one case.
  Lettering that's one free pixel after other lettering (or the row's start), and differs from it in
  all three channels, needs an entry within one channel of its color. It shares an entry that its row
  already needs, or else gets one of its own, from left to right. It doesn't share one that only other
  rows need, and no search is made for a third color that would serve several such pixels. The message
  then says that no palettes were found, and suggests wider gaps. Text with one-pixel gaps can meet
  this: letters in four alternating gradients do with `--changes 1`, and 50 letters in unrelated
  colors sometimes do by default. A wider search would accept more of these, but would be slower.
- **Should two runs be able to share their outputs?** Runs take no lock. If two write the same files at
  once, both can succeed and leave one's bytes beside the other's preview. A lock would need a third
  file, or access to the outputs' folders, which the program doesn't have.
- **May a failed run lose the old preview?** It's emptied before the bytes are saved, so that it never
  contradicts them. So even a mistyped `--out` leaves it empty, until `decode` draws it again.

## Rules that must always hold
1. No row changes more palette entries than the hardware allows.
2. The preview is exactly what the display shows for the bytes that were written.
3. Every pixel of lettering has exactly the color that I supplied, or my picture is refused and
   nothing is written.
4. Each row starts from black, so no pixel of one row smears into the next.
5. My artwork is never overwritten, and a damaged file gets a message and not a crash.

## Other rules
- Error is the squared difference of each sample, weighted 3, 4 and 2 for red, green and blue.
- The report counts a pixel as a fringe if a channel is more than two levels (34) from the artwork.
- The report is left out if an output goes to standard output, as with `--out /dev/stdout`, or if the
  system can't say whether one does.
- The pixels beside lettering take on whatever fringe it costs to keep the lettering exact.
- An option that's given twice is refused with exit code 2. So all lettering goes in one mask.
- Messages count rows and columns from 0, at the top left.
- The same inputs and options always give the same bytes.
- `encode` empties the preview, replaces the display bytes, and then writes the preview. So a run
  that fails while it's writing may leave an empty preview.
- If the report can't be printed, the exit code is 101, though both outputs have been saved.
- An output may be a file, standard output or standard error, but not any other pipe.
- An output that's the same file as an input, or as the other output, is refused with exit code 2.
  If both outputs name one file that didn't exist, it's left empty.
- A picture with a comment straight after its header's 255 is refused as damaged.
- A file with anything after its last row is refused. The padding after a row's codes is ignored.
