# Notes

## What must always hold
1. The last pose of each row looks exactly as it did in the video. That's about the pixels that stand out from the background, and not a costume that matches the wall.
2. A leap is as high above its own row's floor as it was in the video, since no pose moves up or down in its row.
3. Every beat that I asked for is on the sheet once, in order along each row and then down, with its count beneath it. Otherwise I get an error, and no sheet.
4. No pose is hidden by more than I allowed, nearer its neighbor than `--gap`, or cut off by the sheet's edge.
5. Each pose comes from a frame near its beat, and never from one that has lost the dancers, as README.md defines that.
6. A dancer leaves no trace in the background at any spot that's clear in more than half of the frames, even by one frame, in a clip of any length.
7. My frames are never overwritten, and a run that fails leaves my old sheet whole. If standard error is a regular file, and is the file of frames, everything that would be printed there is left out, even a warning that's due, and the exit code is the same. With a wrong command line, any argument counts as naming the frames, by itself or as in `--out=FILE` or `-oFILE`.
8. I get each warning exactly when its rule says so, and its numbers are true. A warning never changes the sheet.
9. Printed at the size that it states, the sheet fits my `--page`, no bar is split, and no other number of bars in a row would print larger. With `--trim`, that goes by the shorter rows.
10. With `--trim`, what's left of each row looks just as those beats would without it, pixel for pixel.

## Other rules
### The command line
- An option that's given twice is an error, so all the beats go in one `--beats`.
- In `--beats` and `--background`, a comma with no time since the start or the previous comma is a wrong command line, even with white space there. One comma after the last time is fine, and so are blank lines.
- One byte-order mark is ignored at the very start of `--beats`, `--counts` or `--background`, and refused anywhere else.
- Beat times are rounded to a microsecond, and each has to be later than the one before. A frame rate is rounded to six decimal places, unless it's a fraction. `--reach` is never rounded, so a finer one is a wrong command line, and the error says why.
- The frames have to be in a regular file, and not a pipe. A frame's sides are at most 1,000,000 pixels.

### The background and the poses
- The `--background` period includes the frames nearest to both of its ends. Of two middle values, the median is the darker.
- Frame 0 is at time 0. A beat halfway between two frames takes the later, and one during the last frame takes that.
- Of two frames that are as still, a beat takes the nearer, and then the earlier.
- Two beats that fall on one frame each get a pose: the first from that frame or a stiller one before it, and the second from that frame or a stiller one after it.
- Pieces that touch only at a corner are separate, so a slanting line one pixel wide is dropped as specks.
- To pass over a frame or to warn of a large pose, a pose is taken as it would be pasted: without its specks, with its pinholes, and with any part that a later pose hides.
- An unsure pixel needn't differ in the same one of red, green and blue in each frame, and `--speck` plays no part in finding it.

### A row
- A row's first pose never moves, and the others only move the way that the counts read, the last one included. That's right to left if the whole dance's last pose is more than a twentieth of the frame left of the first.
- "In order" means across the page too. So a pose is shifted if the dancers doubled back, even where it would hide nothing. It's also shifted to make room for its count, and so that one line of dancers doesn't stand in the gaps of another.
- `--gap` is measured between the nearest ends of neighboring poses, at whatever heights those ends are. Counts and brackets play no part in it.
- A row's earlier poses go evenly from 44% to 81% opaque.
- A count is beneath its pose's center of mass, under a bracket that stops short of its neighbors'.

### The sheet
- Bars start at the first beat, and the last may be short, so a `--bar` that's longer than the dance makes one bar. Without `--bar`, `--page` takes each beat as a bar.
- With `--page`, the background, each beat's frame and count, the way that the counts read and the least distance between counts are settled for the whole dance, and not for each row. Errors and warnings number the beats from the dance's first.
- The page is never turned, and a small sheet is stated large enough to fill it. Only a sheet for `--page` states a printed size.
- It's an error if the best rows make a width, a height or a number of pixels a meter above 2,147,483,647, which is the most that the PNG standard allows. No other choice is tried then.
- `--trim` plays no part in the background, the choice of frames or the cutting out, so what happens in the trimmed lines still counts for those.

### Errors and warnings
- The error for a `--trim` names the first of the beats whose poses reach highest. Only the poses that are pasted count, and not specks or other frames. A beat that's missing is reported before this, and a sheet that a PNG can't hold after it.
- What `--page` chose is printed first, then the background's warning, and then the pose's. Their numbers have no commas. A run that fails prints only its error.
