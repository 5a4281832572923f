# Notes

## Rules that must always hold
1. No row of any frame changes more palette entries than the hardware allows.
2. The preview is exactly what the display shows for each frame of the bytes that were written.
3. In every frame, every pixel of lettering has exactly the color that I supplied, or my picture is
   refused and nothing is written. That holds at every brightness.
4. Each row of every frame starts from black, so no pixel of one row smears into the next.
5. A still pixel never flickers: every frame shows it in the same color. A pixel *moves* if its
   supplied color, or whether it's lettering, differs between any two frames. It's *still* if neither
   it nor any pixel within two columns of it in its row moves.
6. My artwork is never overwritten, and a damaged file gets a message and not a crash.
7. The dimming is in the display bytes. At a brightness of 100, or without the option, the bytes, the
   preview and the report are those of the artwork as I supplied it.
8. When `--out` names a folder, ends in a slash or lies in a folder that doesn't exist, all my files are
   left as they were, and no file or folder is made.
9. A preview is never left beside bytes that it contradicts, wherever a run stops.

## Other rules
- Lettering in a color that falls between the display's levels is refused, and never rounded.
- **The one case in which lettering may be refused, though some cleverer plan could show it.**
  Lettering that's one free pixel after other lettering (or the row's start), and differs from it in
  all three channels, needs an entry within one channel of its color. It shares an entry that its row
  already needs in any frame, or else gets one of its own, frame by frame and from left to right. It
  doesn't share one that only other rows need, and no search is made for a third color that would
  serve several such pixels. The message then says that no palettes were found, and ends "Try widening
  its one-pixel gaps, and any one-pixel left margin, to two pixels". Text with one-pixel gaps can meet
  this: letters in four alternating gradients do with `--changes 1`, and 50 letters in unrelated colors
  sometimes do by default.
- `--brightness P` is a whole number from 0 to 100. Otherwise the exit code is 2, and nothing is
  written.
- Outside the lettering, a sample s is dimmed to s x P / 100, rounded to the nearest whole number, with
  a half going up. Every frame is dimmed alike, and `--dither` adds its pattern afterward.
- The palettes and the search aim at the dimmed artwork. What moves, which rows are stored and whether
  lettering is refused are judged from the artwork as supplied. So the size of the display bytes
  doesn't depend on the brightness.
- Error is the squared difference of each sample, weighted 3, 4 and 2 for red, green and blue.
- The report measures every frame's pixels against the dimmed artwork, with its lettering as supplied
  and no dither. It counts a pixel as a fringe if a channel is more than two levels (34) from that.
- The report is left out if an output goes to standard output, as with `--out /dev/stdout`, or if the
  system can't say whether one does.
- The pixels beside lettering take on whatever fringe it costs to keep the lettering exact.
- `--frames` is from 1 to 255, and has to divide the height. Otherwise the exit code is 2, and nothing
  is written.
- All frames share one first palette and one set of row writes. Every frame counts equally when
  they're planned, so an edge that's in two frames counts twice.
- If the frames' lettering can't share the palettes, the picture is refused, counting the colors that
  all frames call for in a row.
- Given the palettes, frame 0 has the least error. Each later frame has the least error that keeps its
  lettering and the still pixels. `--dither` gives every frame the same pattern.
- Two frames with the same artwork and lettering in a row show that row alike. Neither that nor a
  still pixel is ever a reason to refuse.
- A later frame stores exactly the rows whose artwork or lettering differs from frame 0's, even if
  their codes come out the same. Two marks in a mask are the same, however bright they are.
- An option that's given twice is refused with exit code 2. So all lettering goes in one mask.
- Messages count rows and columns from 0, at a frame's top left. If there are several frames, a
  refusal for a color between levels names the frame too: the first, in the highest row that has one.
- The same inputs and options always give the same bytes.
- An `--out` that's a link is judged by where it leads. One that can't be looked at, such as a loop of
  links or a name that's too long, counts as mistyped.
- An input or a preview that's inside a folder given as `--out`, and is a link that leads out of it, is
  denied by the program's limits. The exit code is then 2 and not 3, and nothing is written.
- Runs take no lock. If two write the same files at once, both can succeed and leave one's bytes
  beside the other's preview.
- If the report can't be printed, the exit code is 101, though both outputs have been saved.
- An output may be a file, standard output or standard error, but not any other pipe.
- An output that's the same file as an input, or as the other output, is refused with exit code 2.
  If both outputs name one file that didn't exist, it's left empty.
- A picture with a comment straight after its header's 255 is refused as damaged.
- `decode` holds the whole preview in memory, and has no limit of its own on a stack's size.
- A file with anything after its last row is refused. The padding after a row's codes is ignored.
- `HACF` bytes are refused with exit code 2 if they have under two frames or over 65535 rows in all,
  or if a frame's row numbers don't rise or lie outside the frame.
