# Notes

## Open questions about the spec
- **May the final pose move?** It "keeps its original pixels exactly", but a later pose is also the one that's shifted. We keep its colors and its height exactly, and shift it sideways like any other.
- **Does "in order" mean across the page?** We take it to, since the sheet is for reading. So a pose is also shifted if the dancers doubled back, even where it would hide nothing.
- **How much is "too much"?** We say more than 2% of a pose's pixels, counting all the later poses together. `--overlap` changes that.
- **What are "raw frames"?** We take one file of 8-bit RGB frames with no header, which is ffmpeg's `rgb24`.

## What must always hold
1. The last pose looks exactly as it did in the video.
2. A leap is as high on the sheet as it was in the video, since no pose moves up or down.
3. Every beat that I asked for is on the sheet once, in order, with its count beneath it. Otherwise I get an error, and no sheet.
4. No pose is hidden by more than I allowed, or cut off by the sheet's edge.
5. Each pose comes from a frame near its beat.
6. Dancers who keep moving leave no trace in the background.
7. My frames are never overwritten, and a run that fails leaves my old sheet whole.
