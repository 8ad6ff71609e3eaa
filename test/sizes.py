#!/usr/bin/env python3
# Takes bitmaps of every width and every height through build, show, an edit and build again, and
# checks the files by the layouts in README.md, with none of the program's code.
import os
import random
import subprocess
import zlib
from pathlib import Path

SIDES = range(1, 256)
SIZES = [size for side in SIDES for size in [(side, side), (side, 256 - side), (side, 1), (1, side)]]
FIRST, LAST = 0xE000, 0xF8FF
rng = random.Random(1)


def run(*arguments):
    return subprocess.run([os.environ["PROGRAM"], *arguments], check=True, stdout=subprocess.PIPE).stdout.decode()


def be32(n):
    return n.to_bytes(4, "big")


# A character is its code, its width, and its dots as a string of 0 and 1.
def character(code, width, height):
    return code, width, f"{rng.getrandbits(width * height):0{width * height}b}"


def as_text(code, width, dots):
    marks = dots.translate(str.maketrans("01", ".#"))
    return f"\ncode {code:X}\n" + "".join(marks[at : at + width] + "\n" for at in range(0, len(marks), width))


def as_bytes(code, width, dots):
    padded = dots + "0" * (-len(dots) % 8)
    return be32(code) + bytes([width, len(dots) // width]) + int(padded, 2).to_bytes(len(padded) // 8, "big") + b"\0"


def expect_to_build(text, characters):
    Path("source.txt").write_bytes(text.encode())
    run("build", "source.txt", "-o", "built")
    count = bytes([len(characters) & 127 | 128, len(characters) >> 7])
    body = b"GJC1\1o\1" + be32(FIRST) + be32(LAST) + count + b"".join(as_bytes(*each) for each in characters)
    assert Path("built").read_bytes() == body + be32(zlib.crc32(body))


drawn = [character(FIRST + at, *size) for at, size in enumerate(SIZES)]
source = f"characters o\nrange {FIRST:X}-{LAST:X}\n" + "".join(as_text(*each) for each in drawn)
expect_to_build(source, drawn)
shown = run("show", "built")
assert shown == source

# The edit is saved as an editor on Windows might save it.
added = character(LAST, 255, 255)
expect_to_build("\ufeff" + (shown + as_text(*added)).replace("\n", "\r\n"), drawn + [added])
