#!/usr/bin/env python3
# Reviewing bitmaps of many sizes mustn't take far longer than if they all had the largest size. It
# compares the CPU times of the two, so it doesn't depend on how fast or busy the machine is.
import math
import random

from formats import Shape, characters_text
from program import build, gaiji

MAX_RATIO = 15
rng = random.Random(1)


def review_seconds(sizes, max_seconds):
    shapes = {code: Shape.random(rng, *size) for code, size in enumerate(sizes, 0xF0000)}
    build(characters_text("o", [(0xF0000, 0xFFFFD)], shapes), "set.gjc")
    run = gaiji("review set.gjc", max_cpu_seconds=max_seconds)
    assert run.stdout == "0 pairs of similar shapes to review\n"
    return run.user_seconds


def check(count, widths, heights):
    uniform = review_seconds([(max(widths), max(heights))] * count, 60)
    sizes = [(rng.choice(widths), rng.choice(heights)) for _ in range(count)]
    mixed = review_seconds(sizes, math.ceil(MAX_RATIO * uniform))
    print(f"{count} shapes: {uniform:.1f} s at one size, and {mixed:.1f} s at {len(set(sizes))}")


# These were drawn in a cell of 64 by 64, and cropped to their ink.
check(2000, range(44, 65), range(44, 65))

# There may be many small shapes, sizes that vary on just one side, or a few sizes that are far apart.
check(7000, range(16, 33), range(16, 33))
check(2000, range(16, 256), [24])
check(2000, [24], range(16, 256))
check(2000, [16, 24, 32, 48, 64], [16, 24, 32, 48, 64])
