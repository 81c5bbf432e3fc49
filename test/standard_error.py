#!/usr/bin/env python3
"""Sends standard error to the file of frames in every way, for every way that a run can end."""
import itertools
import os
import random
import subprocess

FRAMES = b"zzz" + b"AAA" * 5
GOOD = "-s 2x1 -r 1 -b 0 -o sheet.png"

# Each has its exit code, and prints something. {} is the name of the frames.
COMMANDS = [
    (0, "{} " + GOOD),
    (0, "{} -s 2x1 -r 1 -b 0 -o -"),
    (0, "--page 277x190 " + GOOD + " -- {}"),
    (1, "{} -s 2x1 -r 1 -b 9 -o sheet.png"),
    (1, "-s 2x1 -r 1 -b 2 --reach 0s {} -o sheet.png"),
    (1, "{} -s 5x1 -r 1 -b 0 -o sheet.png"),
    (1, "{} -s 2x1 -r 1 -b 0 -o no/sheet.png"),
    (1, "{} -s 2x1 -r 1 -b 0 -o /dev/full"),
    (1, "{} -s 2x1 -r 1 -b 0 -o frames"),
    (1, "{} --background 0,9 " + GOOD),
    (2, "{}"),
    (2, "{} --wrong " + GOOD),
    (2, "--wrong " + GOOD + " {}"),
    (2, "{} " + GOOD + " --wrong"),
    (2, "other {} " + GOOD),
    (2, "{} -b 1 " + GOOD),
    (2, "{} --trim 1 " + GOOD),
    (2, "{} --reach 0.1us " + GOOD),
    (2, "--counts {} " + GOOD),  # A forgotten value takes the operand.
    (2, "--frames={} " + GOOD),
    (2, "-s 2x1 -r 1 -b 0 -o{}"),
    (2, "--speck=" + "9" * 5000 + " loop frames/x -- --out=other - {}"),
]

NAMES = ["frames", "./frames", os.path.abspath("frames"), "link", "hard_link"]


def read(name):
    with open(name, "rb") as file:
        return file.read()


def run(command, error_file, mode):
    with open(error_file, mode) as errors, open("output", "wb") as output:
        arguments = [os.environ["PROGRAM"], *command.split()]
        return subprocess.run(arguments, stdout=output, stderr=errors).returncode


def test_nothing_lands_in_the_frames():
    for (code, command), name, mode in itertools.product(COMMANDS, NAMES, ("r+b", "ab")):
        assert run(command.format(name), "frames", mode) == code, (command, name, mode)
        assert read("frames") == FRAMES, (command, name, mode, read("frames"))


def sheet_from(command, error_file, mode):
    """Returns what the run wrote to sheet.png or to standard output."""
    open("sheet.png", "wb").close()
    assert run(command, error_file, mode) == 0, command
    return read("sheet.png") + read("output")


def test_the_sheet_is_still_made():
    for command in (command.format("frames") for code, command in COMMANDS if code == 0):
        usual = sheet_from(command, "log", "wb")
        assert usual.startswith(b"\x89PNG"), command
        for mode in ("r+b", "ab"):
            assert sheet_from(command, "frames", mode) == usual, (command, mode)


def test_any_other_file_gets_the_lines():
    for code, command in COMMANDS:
        assert run(command.format("frames"), "log", "wb") == code, command
        lines = read("log").splitlines()
        assert lines and all(line.startswith(b"dance: ") for line in lines), (command, lines)


def test_standard_error_by_its_own_name():
    assert run("/dev/stderr " + GOOD, "frames", "r+b") == 0
    assert run("frames -s 2x1 -r 1 -b 0 -o /dev/stderr", "frames", "r+b") == 1
    assert read("frames") == FRAMES

    # A pipe has no frames to spoil.
    for code, options in ((1, GOOD), (2, "--wrong")):
        command = [os.environ["PROGRAM"], "/dev/stderr", *options.split()]
        done = subprocess.run(command, capture_output=True)
        assert done.returncode == code and done.stderr.startswith(b"dance: "), done


def test_a_crash_has_no_way_to_the_frames():
    """Running out of memory prints a line too. This sheet fills its pipe, so the run has to wait."""
    with open("noise", "wb") as clip:
        clip.write(random.Random(1).randbytes(3 * 1000 * 1000) + bytes(2 * 3 * 1000 * 1000))
    command = [os.environ["PROGRAM"], *"noise -s 1000x1000 -r 1 -b 0 -o -".split()]
    with open("noise", "ab") as errors:
        with subprocess.Popen(command, stdout=subprocess.PIPE, stderr=errors) as running:
            assert running.stdout.read(4) == b"\x89PNG"
            is_on_frames = os.path.samefile(f"/proc/{running.pid}/fd/2", "noise")
            running.stdout.read()
    assert (running.returncode, is_on_frames) == (0, False)


with open("frames", "wb") as frames:
    frames.write(FRAMES)
os.symlink("frames", "link")
os.symlink("loop", "loop")
os.link("frames", "hard_link")

test_nothing_lands_in_the_frames()
test_the_sheet_is_still_made()
test_any_other_file_gets_the_lines()
test_standard_error_by_its_own_name()
test_a_crash_has_no_way_to_the_frames()
