#!/usr/bin/env python3
"""Checks that choosing a page's rows doesn't take far longer than making the sheet.

Each run is compared with the same beats without --page, by processor time, so that a slow or busy
machine gives the same answer.
"""
import os
import random
import subprocess

WIDTH = 1920
BEATS = 470


def film(height, dancers_at, lines_of):
    """Writes a frame for each beat, and then five of the stage, which is black and takes no disk."""
    with open("clip", "wb") as clip:
        clip.truncate((BEATS + 5) * 3 * WIDTH * height)
        for beat in range(BEATS):
            dancers = dancers_at(beat)
            left = 960 - 100 * dancers + beat * 7 % 50
            for y, pixels in lines_of(beat):
                clip.seek(3 * ((beat * height + y) * WIDTH + left))
                clip.write(pixels.ljust(3 * 200, b"\0") * dancers)


def run(height, options):
    """Returns the seconds of processor time that it took, and its standard error."""
    beats = ",".join(map(str, range(BEATS)))
    options = f"-s {WIDTH}x{height} -r 1 -b {beats} --background 470,474 {options} -o sheet.png"
    before = os.times().children_user
    done = subprocess.run([os.environ["PROGRAM"], "clip", *options.split()], capture_output=True)
    assert done.returncode == 0, done.stderr
    return os.times().children_user - before, done.stderr.decode()


def expect_quick_page(height, options):
    """Returns the line that says what --page chose."""
    alone, _ = run(height, options)
    on_a_page, line = run(height, f"{options} --page 277x190")
    assert on_a_page < 8 * alone, f"{options}: {on_a_page:.1f} s, and {alone:.1f} s without --page"
    return line


def stripes(wide):
    """Returns a line of a robe that's 120 pixels wide. Every other stripe matches the stage."""
    return bytes(200 * (x // wide % 2 == 0) for x in range(120) for _ in "rgb")


def test_a_solo_and_then_eight_striped_robes():
    robe, plain = stripes(3), stripes(120)
    lines = [(y, robe if 480 <= y < 880 else plain) for y in range(300, 960)]
    film(1080, lambda beat: 1 if beat < 235 else 8, lambda _: lines)
    for options, width in (("", 36212), ("--bar 6 --gap 40", 37638)):
        assert (expect_quick_page(1080, options)
                == f"dance: 20 rows of 24 beats, 9 mm tall, in {width}x24600 pixels\n")


def test_any_ragged_costumes(seed):
    """The stripes wander from line to line and from beat to beat, and more dancers join in."""
    rng, height = random.Random(seed), 200
    robe, plain = stripes(rng.randint(2, 4)), stripes(120)
    first, last = rng.randint(1, 2), rng.randint(6, 8)
    joined_at = rng.randint(150, 320)

    def lines_of(_):
        indent = 20
        for y in range(20, height):
            indent = min(max(indent + rng.randint(-1, 1), 0), 40)
            yield y, bytes(3 * indent) + (plain if y % 40 == 0 else robe)

    film(height, lambda beat: first if beat < joined_at else last, lines_of)
    options = [f"--overlap {rng.randint(0, 5)}", rng.choice(["", "--bar 2", "--gap 0"]),
               rng.choice(["--order left-to-right", "--order right-to-left"])]
    expect_quick_page(height, " ".join(options))


test_a_solo_and_then_eight_striped_robes()
for each_seed in range(3):
    test_any_ragged_costumes(each_seed)
