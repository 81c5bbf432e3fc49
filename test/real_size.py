#!/usr/bin/env python3
"""Runs the built program on clips of a real size, and reads its sheets with Python's own zlib.

This takes seconds under `stet test --thorough --scripts`, which builds with vector code, and about a
minute without --thorough.
"""
import functools
import os
import random
import runpy
import shutil
import struct
import subprocess
import sys
import zlib

FILM = os.path.join(os.path.dirname(__file__), "..", "demo", "film.py")

rng = random.Random(1)


def make_sheet(width, height, beats, warnings=(), options="--overlap 0 --reach 0s", summary=None,
               density=None, clip="clip"):
    """Returns the sheet's width, and its lines of pixels before the PNG filter is undone."""
    times = ",".join(str(frame / 30) for frame in beats)
    options = f"-s {width}x{height} -r 30 -b {times} {options} -o -"
    run = subprocess.run([os.environ["PROGRAM"], clip, *options.split()], capture_output=True)
    expected = f"dance: {summary}\n" if summary else ""
    expected += "".join(f"dance: warning: {warning}\n" for warning in warnings)
    assert (run.returncode, run.stderr.decode()) == (0, expected), run.stderr

    png = run.stdout
    assert png[:16] == b"\x89PNG\r\n\x1a\n\0\0\0\x0dIHDR" and png[24:29] == b"\x08\x02\0\0\0"
    stream, stated, at = bytearray(), [], 8
    while at < len(png):
        size, kind = struct.unpack_from(">I4s", png, at)
        end = at + 8 + size
        assert zlib.crc32(png[at + 4:end]).to_bytes(4, "big") == png[end:end + 4]
        stream += png[at + 8:end] if kind == b"IDAT" else b""
        stated += [struct.unpack(">IIB", png[at + 8:end])] if kind == b"pHYs" else []
        at = end + 4
    assert kind == b"IEND"
    assert stated == ([(density, density, 1)] if density else []), stated

    sheet_width, sheet_height = struct.unpack_from(">II", png, 16)
    filtered, stride = zlib.decompress(stream), 1 + 3 * sheet_width
    assert len(filtered) == stride * sheet_height
    return sheet_width, [filtered[at:at + stride] for at in range(0, len(filtered), stride)]


def unfilter(lines):
    above = bytes(len(lines[0]) + 2)
    for filtered in lines:
        assert filtered[0] == 4
        line = bytearray(3)
        for at, byte in enumerate(filtered[1:]):
            a, b, c = line[at], above[at + 3], above[at]
            to_a, to_b, to_c = abs(b - c), abs(a - c), abs(a + b - 2 * c)
            line.append((byte + (a if to_a <= min(to_b, to_c) else b if to_b <= to_c else c)) % 256)
        yield line[3:]
        above = line


def noise(size, darkest):
    return rng.randbytes(size).translate(bytes(darkest + byte % 64 for byte in range(256)))


def test_every_pixel_of_the_stage():
    """A dancer crosses a textured stage. The clip is longer than a batch of the background's."""
    width, height, wide, tall = 641, 360, 100, 200
    stage = [noise(3 * width, 0) for _ in range(height)]
    dancer = [noise(3 * wide, 192) for _ in range(tall)]
    with open("clip", "wb") as clip:
        for frame in range(130):
            lines = [bytearray(line) for line in stage]
            for y, pixels in enumerate(dancer):
                lines[frame + y][12 * frame:12 * frame + 3 * wide] = pixels
            clip.write(b"".join(lines))

    # The second pose was danced at column 240, and has to clear the first, which ends at 300.
    expected = [bytearray(line) for line in stage]
    for top, left, opacity in ((50, 200, 112), (60, 300, 256)):
        for y, pixels in enumerate(dancer):
            line = expected[top + y]
            for at, byte in enumerate(pixels, 3 * left):
                line[at] = (byte * opacity + line[at] * (256 - opacity) + 128) // 256

    _, lines = make_sheet(width, height, [50, 60])
    assert list(unfilter(lines[:height])) == expected


def test_a_stage_that_is_clear_by_one_frame():
    """Each line has dancers, darker and lighter than the stage, in its own 300 frames of 601."""
    width, height, frame_count = 320, 181, 601
    stage = [noise(3 * width, 96) for _ in range(height)]

    # They're within --threshold of the stage, or a stain would be cut out and painted over.
    dancers = [bytes(byte + rng.choice((-20, 20)) for byte in line) for line in stage]
    covered = [set(rng.sample(range(frame_count), 300)) for _ in range(height)]
    dancers[0], covered[0] = noise(3 * width, 192), set(range(300))  # This is the beat's pose.
    with open("clip", "wb") as clip:
        for frame in range(frame_count):
            clip.writelines(dancers[y] if frame in covered[y] else stage[y] for y in range(height))

    _, lines = make_sheet(width, height, [0])
    assert list(unfilter(lines[:height])) == dancers[:1] + stage[1:]


def unsure_at(area, frame_area):
    return (f"the background is unsure at {area} of {frame_area} pixels. "
            "Use --background with some seconds when the stage is empty")


@functools.cache
def demo(dancers):
    """Films the demo once for all the tests, and returns the name of its file."""
    name = f"demo_{dancers}"
    with open(name, "wb") as clip:
        subprocess.check_call([sys.executable, FILM, "640", "360", str(dancers), "6"], stdout=clip)
    return name


def test_the_demo_is_unsure_with_five_dancers_and_not_with_three():
    for dancers, warnings in ((3, []), (5, [unsure_at(2429, 230400)])):
        make_sheet(640, 360, range(15, 91, 15), warnings, clip=demo(dancers))


def test_the_demo_on_a4():
    make_sheet(640, 360, range(15, 91, 15), options="--page 277x190", clip=demo(3),
               summary="2 rows of 3 beats, 94 mm tall, in 872x820 pixels", density=4316)


def test_the_demo_without_the_top_of_its_wall():
    beats = range(15, 91, 15)
    _, whole = make_sheet(640, 360, beats, options="", clip=demo(3))
    width, trimmed = make_sheet(640, 360, beats, options="--trim 40", clip=demo(3))
    assert (width, len(whole), len(trimmed)) == (1401, 410, 370)
    assert list(unfilter(trimmed)) == list(unfilter(whole))[40:]

    make_sheet(640, 360, beats, options="--trim 40 --page 277x190", clip=demo(3),
               summary="2 rows of 3 beats, 94 mm tall, in 872x740 pixels", density=3895)


def test_a_dancer_who_runs_off_the_left():
    """The beat is on frame 45, which has the whole dancer. Later frames have less and less."""
    film, width, height = runpy.run_path(FILM), 640, 360
    bare = film["stage"](width, height, rng)
    frames = [bytearray(bare) for _ in range(120)]
    for at, frame in enumerate(frames):
        for limb in film["limbs"](0.125 + 0.04 * (45 - at), at / 15, film["SHIRTS"][0]):
            film["draw_limb"](frame, width, height, *limb)

    with open("clip", "wb") as clip:
        clip.writelines(frames)

    for options in ("", "--reach 150ms"):
        _, lines = make_sheet(width, height, [45], options=options)
        assert frames.index(b"".join(unfilter(lines[:height]))) <= 45


def test_a_lamp_that_is_lit_after_the_demo():
    """The last beat is nearest to the dance's last frame. The lamp is above line 18."""
    beats, options = [90, 105, 118.5], "--background 4,6"
    _, unlit = make_sheet(640, 360, beats, options=options, clip=demo(3))
    shutil.copyfile(demo(3), "clip")
    with open("clip", "r+b") as clip:
        for frame in range(120, 130):
            for y in range(10, 18):
                clip.seek(3 * ((frame * 360 + y) * 640 + 20))
                clip.write(b"\xff\x3c\x3c" * 8)

    _, lit = make_sheet(640, 360, beats, options=options)
    assert list(unfilter(lit))[18:] == list(unfilter(unlit))[18:]


def test_both_warnings_in_full_hd():
    """The bottom 361 lines are lit in half of the frames, and the line above in one frame fewer."""
    width, height, lit = 1920, 1080, 361
    with open("clip", "wb") as clip:
        clip.write(noise(3 * width, 192) + bytes(3 * width * (height - 1)))  # a small first pose
        for count in [lit] + [lit + 1] * 9 + [0] * 9:
            clip.write(bytes(3 * width * (height - count)) + noise(3 * width * count, 192))

    make_sheet(width, height, [0, 1, 2], [
        unsure_at(lit * width, width * height),
        f"the pose at beat 2 covers {lit * width} of {width * height} pixels. "
        "Check that the light and the camera stayed the same",
    ])


def test_a_minute_of_full_hd():
    """The file is 11 GB, nearly all of it a hole. A dancer is on one spot at each of 120 beats."""
    width, height, left, wide, tall = 1920, 1080, 800, 300, 12
    beats = range(14, 1800, 15)
    with open("clip", "wb") as clip:
        clip.truncate(1800 * 3 * width * height)
        for frame in beats:
            dancer = [noise(3 * wide, 192) for _ in range(tall)]
            for y, pixels in enumerate(dancer):
                clip.seek(3 * ((frame * height + y) * width + left))
                clip.write(pixels)

    sheet_width, lines = make_sheet(width, height, beats)
    end = left + wide * len(beats)
    assert sheet_width == end + 30
    assert [line[3 * (end - wide):3 * end] for line in unfilter(lines[:tall])] == dancer


def test_470_beats_of_full_hd_on_a4():
    """A narrow pose has 400 beats, and then a wide one has 70, so the first rows tell little."""
    width, height, tall = 1920, 1080, 700
    with open("clip", "wb") as clip:
        clip.write(bytes(3 * width * height))
        for wide in (240, 600):
            stripes = bytes(200 * (x % 30 < 10 or x % 30 >= 20) for x in range(wide) for _ in "rgb")
            line = (bytes(300) + stripes).ljust(3 * width, b"\0")
            clip.write(line * tall + bytes(3 * width * (height - tall)))
        clip.write(bytes(2 * 3 * width * height))

    # The widest row has 16 narrow poses and 32 wide ones, from column 100, and a margin of 30.
    beats = [1 + at / 1000 for at in range(400)] + [2 + at / 1000 for at in range(70)]
    make_sheet(width, height, beats, options="--overlap 0 --reach 0s --page 277x190",
               summary="10 rows of 48 beats, 14 mm tall, in 23170x12300 pixels", density=83647)


test_every_pixel_of_the_stage()
test_a_stage_that_is_clear_by_one_frame()
test_the_demo_is_unsure_with_five_dancers_and_not_with_three()
test_the_demo_on_a4()
test_the_demo_without_the_top_of_its_wall()
test_a_dancer_who_runs_off_the_left()
test_a_lamp_that_is_lit_after_the_demo()
test_both_warnings_in_full_hd()
test_a_minute_of_full_hd()
test_470_beats_of_full_hd_on_a4()
