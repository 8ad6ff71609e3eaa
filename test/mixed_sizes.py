#!/usr/bin/env python3
# Reviewing bitmaps of many sizes mustn't take far longer than if they all had the largest size. It
# compares the CPU times of the two, so it doesn't depend on how fast or busy the machine is.
import math
import os
import random
import resource
import subprocess
from pathlib import Path

PROGRAM = os.environ["PROGRAM"]
MAX_RATIO = 15
rng = random.Random(1)


def build(sizes):
    lines = ["characters o", "range F0000-FFFFD"]
    for code, (width, height) in enumerate(sizes, 0xF0000):
        lines.append(f"code {code:X}")
        lines += ["".join(rng.choices("#.", k=width)) for _ in range(height)]
    Path("source.txt").write_text("\n".join(lines))
    subprocess.run([PROGRAM, "build", "source.txt", "-o", "set.gjc"], check=True)


def review_seconds(sizes, max_seconds):
    build(sizes)
    before = resource.getrusage(resource.RUSAGE_CHILDREN).ru_utime
    run = subprocess.run(
        [PROGRAM, "review", "set.gjc"],
        capture_output=True,
        preexec_fn=lambda: resource.setrlimit(resource.RLIMIT_CPU, (max_seconds, max_seconds)),
    )
    assert run.returncode == 0, f"the review ended with {run.returncode}, and had {max_seconds} s of CPU"
    assert run.stdout == b"0 pairs of similar shapes to review\n"
    return resource.getrusage(resource.RUSAGE_CHILDREN).ru_utime - before


def check(count, widths, heights):
    uniform = review_seconds([(max(widths), max(heights))] * count, 60)
    sizes = [(rng.choice(widths), rng.choice(heights)) for _ in range(count)]
    mixed = review_seconds(sizes, math.ceil(MAX_RATIO * uniform))
    print(f"{count} shapes: {uniform:.1f} s at one size, and {mixed:.1f} s at {len(set(sizes))}")


# These were drawn in a cell of 64 by 64, and cropped to their ink.
check(2000, range(44, 65), range(44, 65))

# There may be many small shapes, sizes that vary on just one side, or a few sizes that are far apart.
check(7000, range(16, 33), range(16, 33))
check(2000, range(16, 256), [24])
check(2000, [24], range(16, 256))
check(2000, [16, 24, 32, 48, 64], [16, 24, 32, 48, 64])
