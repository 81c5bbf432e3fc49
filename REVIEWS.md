# Reviews

## 2027-01-09, of commit 9bb6915

### What was tried
- 6,000 random small clips, with every option, against a model in Python. It agreed on all 2,758 sheets (the size, the printed size, every pixel above the paper, where the counts are, and each line on standard error) and on all 3,242 refusals. README.md's examples of the demo, `--page` and `--trim`, and the ticket's 8 cases, give their answers.
- The edges of the options, odd text in them, and odd file names.
- `--out` aimed at the frames through links, `..` and descriptors, closed standard streams, pipes, a failed save, six runs saving one file, and the program piped into itself.
- Frames that were cut short, replaced, removed or rewritten during a run, and the same clip twice over.
- 470 beats of 1080p, 5,000 beats of the demo, and the limits that README.md names, apart from a clip that's larger than memory. There was no real footage.

### Bugs
**1. `--page` takes minutes for a long dance in striped costumes.** One dancer has 235 beats, and then eight have 235. Every other stripe of their robes is the color of the wall. This writes the clip, which is 3 GB:

```python
import sys
for beat in range(475):
    frame = bytearray(b"\xd7" * (3 * 1920 * 1080))
    dancers = 1 if beat < 235 else 8 if beat < 470 else 0
    for dancer in range(dancers):
        left = 960 - 100 * dancers + 200 * dancer + beat * 7 % 50
        for y in range(300, 960):
            striped = 480 <= y < 880
            row = (b"\x30" * 9 + (b"\xd7" if striped else b"\x30") * 9) * 20
            frame[3 * (1920 * y + left):3 * (1920 * y + left + 120)] = row
    sys.stdout.buffer.write(frame)
```

    dance stripes.rgb -s 1920x1080 -r 1 -b "$(seq 0 469)" --background 470,474 --page 277x190 -o sheet.png

- Right: under 30 s. The ticket for `--page` (commit dd117e0) asks that 470 beats of 1080p take "less than half a minute". README.md's worst is 17 s, and the same command without `--page` takes 12 s.
- Seen: **226 s** on four cores, with no word until the end. With `--bar 6 --gap 40` too, it took 121 s, against 13 s without `--page`. A like clip with stripes twice as wide took 53 s. That one took 15 s without the solo, and 5 s without the stripes.

**2. A beat next to a shot of the empty stage can lose its dancers, with no warning.** The demo's dance ends at frame 119, and the empty stage follows, as when two shots are joined in the way that README.md gives. This lights a lamp of 8 by 8 pixels for the first ten empty frames:

```python
with open("dabke.rgb", "r+b") as clip:  # from demo/film.py 640 360 3 6
    for frame in range(120, 130):
        for y in range(10, 18):
            clip.seek(3 * ((frame * 360 + y) * 640 + 20))
            clip.write(b"\xff\x3c\x3c" * 8)
```

    dance dabke.rgb -s 640x360 -r 30 -b 3,3.5,3.95 --background 4,6 -o sheet.png

- Right: three lines of dancers, as there are with `--reach 0s`, or without the lamp. They're in full view in frame 119, which is the nearest to beat 3, and SPEC.md says that every beat appears.
- Seen: two lines of dancers. Count 3 has only the lamp for its pose, and stands beneath the dancers of beat 2. The exit code is 0, and nothing is printed. NOTES.md does call anything that differs from the background a pose, but no owner would want the lamp chosen over the dancers. At 30 frames a second and the default `--reach`, it takes a beat right at the join.

### For the owner to decide
Each of these was seen, and may be deliberate.
- **An error is written into the frames if standard error is their file.** NOTES.md allows it, though rule 7 says that frames are never overwritten, and warnings are left out for that reason. On the demo, `-b 9 2<> dabke.rgb` overwrote 48 bytes of the first frame. `2>> dabke.rgb` added 48, and then the clip was refused as not a whole number of frames.
- **Whether `--out` is the file of frames is asked only at the start.** Frames that were renamed to that name during a run were replaced by the sheet.
- **A beat on an empty stage isn't refused if anything else stands out.** With a blinking lamp, it got a count beneath the lamp, and no warning.
- **The wrong kind of frames can make a sheet with no warning,** if the file's length happens to divide. The demo did as RGBA, with `-s 360x640`, and with `-s 320x180`.
- **An empty place in `--beats` is skipped.** `1,,2` makes two beats, so a blank cell of a spreadsheet moves every later count by one. `--counts` refuses the same.
- **A `--trim` that reaches a pose is refused,** though the ticket allows it. That's still the open question in NOTES.md. The demo takes 56 and refuses 57, and a lamp high on the wall brought that down to 10.

These limits are as README.md says, and the owner has already settled them. None gave a warning: a shirt that matches the wall is cut out, a dancer who never moves is taken for the stage, a passer-by pulls a count off its dancers, the end one of 20 dancers is partly hidden, and frames that are rewritten during a run change the sheet. `--gap 10000` on 470 beats of 1080p took 23 s and 9 GB, which README.md also names.

## 2027-01-09, of commit 4133316
The code is the same as for the review above, so its bugs stand. This one looked where that one didn't.

### What was tried
- Clips that are larger than memory, on a machine with 24 GB. The demo 300 times over (37 GB) gave the demo's own sheet, byte for byte, in 157 s and 37 MB. One plain read of that file took 22 s. Sparse clips of up to 67 GB took time roughly in step with their size.
- Made-up footage with a real rehearsal's faults: entrances and exits, a wait for the music, repeated frames, a nudged camera, heavy noise, and JPEG at quality 30. There was still no real footage.
- The PNG, read by both Go and Python's zlib, for 40 pictures chosen to strain the compression, up to 1,000,000 pixels wide. Every glyph was drawn at every size up to a portrait 8K frame's. Nothing failed.
- Four kinds of signal at four moments of a run, and a limit on file size. The sheet was always the old one or the new one.
- A socket and a non-blocking pipe for `--out -`, one to four cores, frames through `/dev/stdin`, the longest file names, the units of `--reach`, and the rounding of beat times. Nothing failed.

### Bugs
**1. A dancer who is whole on the beat is printed partly out of the frame, with no warning.** This runs the demo's dancer off the left of the stage. It writes the clip when it's run from the project's top:

```python
import random, sys
exec(open("demo/film.py").read().removesuffix("main()\n"))
bare = stage(640, 360, random.Random(1))
for frame in range(120):
    pixels = bytearray(bare)
    for limb in limbs(0.125 + 0.04 * (45 - frame), frame / 15, SHIRTS[0]):
        draw_limb(pixels, 640, 360, *limb)
    sys.stdout.buffer.write(pixels)
```

    dance exit.rgb -s 640x360 -r 30 -b 0.5,1,1.5 -o sheet.png

- Right: a whole dancer above count 3, as with `--reach 0s`. The beat falls exactly on frame 45, which has the whole dancer, as do the frames just before it. README.md says that `--reach` looks for a stiller frame, but the dancer is traveling just as fast in the later ones, and is only less in view. Rule 4 says that no pose is cut off by the sheet's edge.
- Seen: frame 47, with an arm and a foot off the sheet's edge. With `--reach 100ms` it's frame 48, which has half of the dancer. With `--reach 150ms` it's frame 49, which has little more than one arm: 664 pixels, against the beat's 6,142. The exit code is 0, and nothing is printed.
- It takes no lamp and no join, unlike bug 2 above, but only a beat near an exit or an entrance. At half this speed, `--reach 250ms` left half of the dancer or less, at both.

### For the owner to decide
Each of these was seen, and follows NOTES.md. None gave a warning.
- **Dancers who wait for the music can spoil the whole sheet.** With the demo's first frame held for 5 s, and then its 4 s of dancing, the waiting line is printed at full strength three times across the sheet, and the poses have holes in their legs and faces. That's what the background's warning was asked for, but its rule can't see dancers who hold one place for more than half of the clip. README.md says that only of a dancer who *never* moves. `--background` cures it.
- **A wide `--reach` can take the leap out of a leap.** A dancer stood, jumped for 0.4 s, and stood again, with the beat at the top. Up to `--reach 200ms` the pose is the top of the leap. With 250ms it's the dancer standing on the floor.
- **A repeated frame counts as a still one.** Converting 24 frames a second to 30 makes every fifth frame a repeat. With that many, the demo's leap was taken before or after its top, and printed 4 pixels lower.
- **A camera that's nudged by one pixel isn't noticed.** Before a wall of slats 24 pixels apart, the slats' edges became part of every later pose, which pushed the poses far apart. 470 beats of 1080p then took 32 s and 5.8 GB, or 76 s with `--page`. Stamping could shake a tripod that much.
