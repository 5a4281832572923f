# Notes

## Rules that must always hold
1. No row of any frame changes more palette entries than the hardware allows.
2. The preview is exactly what the display shows for each frame of the bytes that were written. It's
   never left beside bytes that it contradicts, wherever a run stops.
3. In every frame, every pixel of lettering has exactly the color that I supplied, or my picture is
   refused and nothing is written. That holds at every brightness.
4. Each row of every frame starts from black, so no pixel of one row smears into the next.
5. A still pixel never flickers: every frame shows it in the same color. A pixel *moves* if its
   supplied color, or whether it's lettering, differs between any two frames. It's *still* if neither
   it nor any pixel within two columns of it in its row moves.
6. My artwork is never overwritten, and a damaged file gets a message and not a crash.
7. The dimming is in the display bytes. At a brightness of 100, or without the option, the bytes, the
   preview and the report are those of the artwork as I supplied it.
8. When `--out` names a folder, ends in a slash or lies in a folder that doesn't exist, all my files are
   left as they were, and no file or folder is made.

## Other rules
### Lettering
- **The one-pixel gap rule** is the only reason that lettering may be refused though some cleverer plan
  could show it. Lettering that's one free pixel after other lettering (or the row's start), and differs
  from it in all three channels, needs an entry within one channel of its color. It shares an entry that
  its row already needs in any frame, or else gets one of its own, frame by frame and from left to right.
  It doesn't share one that only other rows need, and no search is made for a third color that would
  serve several such pixels. The message then says that no palettes were found, and ends "Try widening
  its one-pixel gaps, and any one-pixel left margin, to two pixels". Text with one-pixel gaps can meet
  this: letters in four alternating gradients do with `--changes` 0 or 1, and 50 letters in unrelated
  colors sometimes do by default.
- A refusal is judged from the lettering as supplied, in all the frames together, so it counts the
  colors that they all call for in a row.
- Messages count rows and columns from 0, at a frame's top left. If there are several frames, a
  refusal for a color between levels names the frame too: the first, in the highest row that has one.
- Two marks in a mask are the same, however bright they are.

### Fitting
- Error is the squared difference of each sample, weighted 3, 4 and 2 for red, green and blue.
- Every frame counts equally when the palettes are planned, so an edge that's in two frames counts twice.
- The same inputs and options always give the same bytes.

### Files
- An `--out` that's a link is judged by where it leads. One that can't be looked at, such as a loop of
  links or a name that's too long, counts as mistyped.
- An input or a preview that's inside a folder given as `--out`, and is a link that leads out of it, is
  denied by the program's limits. The exit code is then 2 and not 3, and nothing is written.
- An output that's the same file as an input, or as the other output, is refused with exit code 2.
  If both outputs name one file that didn't exist, it's left empty.
- An output may be a file, standard output or standard error, but not any other pipe. If the system
  can't say whether one is standard output, the report is left out.
- Runs take no lock. If two write the same files at once, both can succeed and leave one's bytes
  beside the other's preview.
- A file is damaged if it has anything after its last row, or if a later frame's row numbers don't rise
  or lie outside the frame. The padding after a row's codes is ignored.
