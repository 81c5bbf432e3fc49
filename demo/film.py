"""Writes a made-up dabke clip to standard output, as raw RGB frames at 30 a second.

    python3 demo/film.py WIDTH HEIGHT DANCERS SECONDS > dabke.rgb

The line travels to the left, with a beat every half second. Each six counts are a cross, a step, a
cross, a kick, a leap and a stamp. The stage is empty for the last third of the clip, and there's
sensor noise in every frame.
"""
import math
import random
import sys

FPS = 30
FRAMES_PER_BEAT = 15
SKIN, TROUSERS, BOOT, SASH = (176, 118, 82), (32, 32, 44), (70, 36, 18), (238, 196, 48)
SHIRTS = [(178, 28, 40), (22, 110, 70), (36, 70, 150)]

# For each count: how high the hips rise, and the angles of each thigh and shin, in degrees from
# straight down. Positive angles point the way that the line travels.
COUNTS = [
    (-0.01, 14, 16, -16, -18),
    (-0.02, -18, -22, 24, 14),
    (-0.01, 14, 16, -16, -18),
    (0.00, 0, 0, 78, 66),
    (0.17, 46, -52, 82, -18),
    (-0.05, -8, -42, 48, 4),
]


def stage(width, height, rng):
    """Returns a stone wall above a floor, with fresh noise."""
    pixels = bytearray()
    block = height // 10
    for y in range(height):
        line = bytearray()
        for x in range(width):
            along = x + y // block % 2 * block
            if y > 0.78 * height:
                shade, color = 30 * y // height, (170, 160, 146)
            elif y % block < block / 16 or along % (2 * block) < block / 16:
                shade, color = 0, (208, 198, 178)
            else:
                shade, color = (along // (2 * block) * 7 + y // block * 5) % 11, (220, 210, 188)
            shade += int(rng.random() * 9)
            line += bytes((color[0] + shade, color[1] + shade, color[2] + shade))
        pixels += line
    return pixels


def draw_limb(frame, width, height, start, end, radius, color):
    """Draws a line with round ends. Lengths are in frame heights."""
    steps = int(math.dist(start, end) / radius * 4) + 1
    size = radius * height
    spans = {}
    for step in range(steps + 1):
        x, y = ((a + (b - a) * step / steps) * height for a, b in zip(start, end))
        for line in range(math.ceil(y - size), math.floor(y + size) + 1):
            half = math.sqrt(max(size * size - (line - y) ** 2, 0))
            left, right = spans.get(line, (width, 0))
            spans[line] = (min(left, round(x - half)), max(right, round(x + half)))
    for line, (left, right) in spans.items():
        left, right = max(left, 0), min(right, width)
        if 0 <= line < height and left < right:
            start = 3 * (line * width + left)
            frame[start:start + 3 * (right - left)] = bytes(color) * (right - left)


def limbs(x, beat, shirt):
    """Returns one dancer's limbs, from back to front. Count 1 is at beat 1."""
    eased = (1 - math.cos(beat % 1 * math.pi)) / 2
    before, after = COUNTS[(int(beat) - 1) % 6], COUNTS[int(beat) % 6]
    rise, *angles = (a + (b - a) * eased for a, b in zip(before, after))
    hip = 0.60 - rise

    def bone(start, degrees):
        angle = math.radians(degrees)
        return start[0] - 0.135 * math.sin(angle), start[1] + 0.135 * math.cos(angle)

    parts = []
    for side, (thigh, shin) in ((1, angles[:2]), (-1, angles[2:])):
        top = (x + 0.014 * side, hip)
        knee = bone(top, thigh)
        foot = bone(knee, shin)
        elbow, hand = (x + 0.075 * side, hip - 0.09), (x + 0.11 * side, hip - 0.15)
        parts += [
            (knee, foot, 0.015, BOOT),
            (foot, (foot[0] - 0.03, foot[1] + 0.004), 0.012, BOOT),
            (top, knee, 0.027, TROUSERS),
            (elbow, hand, 0.011, SKIN),
            ((x + 0.035 * side, hip - 0.17), elbow, 0.015, shirt),
        ]
    return parts + [
        ((x, hip - 0.155), (x, hip - 0.04), 0.04, shirt),
        ((x - 0.03, hip - 0.015), (x + 0.03, hip - 0.015), 0.014, SASH),
        ((x - 0.002, hip - 0.245), (x - 0.002, hip - 0.235), 0.03, TROUSERS),
        ((x - 0.008, hip - 0.228), (x - 0.008, hip - 0.218), 0.026, SKIN),
    ]


def main():
    width, height, dancers, seconds = map(int, sys.argv[1:])
    rng = random.Random(1)
    stages = [stage(width, height, rng) for _ in range(3)]
    frame_count = seconds * FPS
    danced_count = frame_count * 2 // 3
    travel = width / height - 0.22 * dancers - 0.2
    for index in range(frame_count):
        frame = bytearray(rng.choice(stages))
        leader = 0.26 + travel * (1 - index / danced_count)
        for dancer in range(dancers if index < danced_count else 0):
            for limb in limbs(leader + 0.22 * dancer, index / FRAMES_PER_BEAT, SHIRTS[dancer % 3]):
                draw_limb(frame, width, height, *limb)
        for _ in range(40):
            at = 3 * rng.randrange(width * height)
            frame[at:at + 3] = rng.randbytes(3)
        sys.stdout.buffer.write(frame)


if __name__ == "__main__":
    main()
