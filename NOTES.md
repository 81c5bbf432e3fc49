# Notes

## What must always hold
1. The last pose, of each row if there are several, looks exactly as it did in the video. That's about the pixels that stand out from the background, and not a costume that matches the wall.
2. A leap is as high above its own row's floor as it was in the video, since no pose moves up or down in its row.
3. Every beat that I asked for is on the sheet once, in order along each row and then down, with its count beneath it. Otherwise I get an error, and no sheet.
4. No pose is hidden by more than I allowed, nearer its neighbor than `--gap`, or cut off by the sheet's edge.
5. Each pose comes from a frame near its beat.
6. A dancer leaves no trace in the background at any spot that's clear in more than half of the frames, even by one frame, in a clip of any length.
7. My frames are never overwritten, and no line for standard error lands in them. A run that fails leaves my old sheet whole.
8. I get each warning exactly when its rule says so, and its numbers are true. A warning never changes the sheet.
9. Printed at the size that it states, the sheet fits my `--page`, no bar is split, and no other number of bars in a row would print larger. With `--trim`, that goes by the shorter rows.
10. Without `--bar`, `--gap` and `--page`, every sheet is the same as before they were added, byte for byte. So is every sheet without `--trim`, or with 0. That's wherever rule 12 doesn't pass over a beat's stillest frame.
11. With `--trim`, what's left of each row looks just as those beats would without it, pixel for pixel.
12. No pose comes from a frame that has lost the dancers. A frame is passed over if its pose has fewer than three quarters as many pixels as the pose in the beat's nearest frame, or touches any of the frame's four edges that the nearest's doesn't. Both are taken as they'd be pasted. This passes over no frame if the nearest has nobody, or its pose covers more than a third of the frame.

## Other rules
- An option that's given twice is an error, so all the beats go in one `--beats`.
- Frame 0 is at time 0. A beat halfway between two frames takes the later, and one during the last frame takes that.
- A frame rate is rounded to six decimal places, unless it's a fraction.
- Beat times are rounded to a microsecond, and each has to be later than the one before. Two that fall on one frame each get a pose: the first from that frame or a stiller one before it, and the second from that frame or a stiller one after it.
- In `--beats` and `--background`, a comma with no time since the start or the previous comma is a wrong command line, even with white space there. One comma after the last time is fine, and so are blank lines.
- `--reach` isn't rounded. One that isn't in whole microseconds is a wrong command line, and the error says so.
- A beat takes the stillest frame within reach that has anybody in it, and isn't passed over. Of two that are as still, it takes the nearer, and then the earlier.
- A beat with nobody in any frame within reach is an error.
- A background pixel's red, green and blue are each the true median of every frame in the clip, or in the `--background` period. That period includes the frames nearest to both of its ends. Of two middle values, the darker is taken.
- Everything that differs from the background in a frame is one pose, including shadows.
- Pieces that touch only at a corner are separate, so a slanting line one pixel wide is dropped as specks.
- The final pose keeps its colors and its height exactly, but is shifted sideways like any other.
- "In order" means across the page too. So a pose is also shifted if the dancers doubled back, even where it would hide nothing.
- A row's first pose never moves, and the others only move the way that the counts read. That's right to left if the whole dance's last pose is more than a twentieth of the frame left of the first.
- A pose is also shifted to make room for its count, and so that one line of dancers doesn't stand in the gaps of another. Each shift is the least that meets these rules, `--overlap` and any `--gap`.
- `--gap` is the clear columns between the nearest ends of neighboring poses, at whatever heights those ends are. Counts and brackets play no part in it.
- A row's earlier poses go evenly from 44% to 81% opaque.
- Past the frame's edges the background is mirrored, and so is any writing on it.
- A count is beneath its pose's center of mass, under a bracket that stops short of its neighbors'.
- Bars start at the first beat, and the last may be short, so a `--bar` that's longer than the dance makes one bar. Without `--counts`, the counts start again at 1 in each. Without `--bar` they run on, and `--page` takes each beat as a bar.
- With `--page`, each row is the sheet that its beats alone would make. But the background, each beat's frame and count, the way that the counts read and the least distance between counts are settled for the whole dance, and errors and warnings number its beats from its first.
- Rows are stacked from the top with nothing between them. A narrower row is flush with the side that the counts start from, and the rest is white.
- Every row but the last has the number of bars that needs the fewest whole pixels a meter to fit the page. A tie goes to the fewest rows, and then to the fewest bars in a row. The page is never turned, and a small sheet is stated large enough to fill it.
- It's an error if that choice has a width, a height or a number of pixels a meter above 2,147,483,647, which is the most that the PNG standard allows. No other choice is tried then. Only a sheet for `--page` states a printed size.
- A `--trim` that would take even one pixel off any pose is an error, with exit code 1. The error names the first of the beats whose poses reach highest. Only the poses that are pasted count, and not specks or other frames. A beat that's missing is reported before this, and a sheet that a PNG can't hold after it.
- `--trim` plays no part in the background, the choice of frames, the cutting out or the warnings, so what happens in the trimmed lines still counts for those.
- The frames have to be in a regular file, and not a pipe. A frame's sides are at most 1,000,000 pixels.
- A pixel is unsure if, in half or more of the frames that the background is taken from, its red, green or blue is more than `--threshold` from the background's. It needn't be the same one of the three in each frame, and `--speck` plays no part. There's a warning if more than one in a thousand of a frame's pixels are unsure.
- There's a warning for the first beat whose pose has more than a third of a frame's pixels. They're counted as the pose is pasted: without its specks, with its pinholes, and with any part that a later pose hides.
- The line that says what `--page` chose comes first, then the background's warning, and then the pose's. Their numbers have no commas. A run that fails prints only its error.
- If standard error is a regular file, and is the file of frames, as after `2>> FRAMES`, that line, the warnings and any error are left out, since rule 7 outranks rule 8. The exit code is the same.
- The error for a wrong command line is left out if any argument names that regular file, by itself or as in `--out=FILE` or `-oFILE`.
