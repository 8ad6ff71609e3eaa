#!/usr/bin/env python3
# Takes bitmaps of every width and every height through build, show, an edit and build again, and
# checks the files by the layouts in README.md, with none of the program's code.
import random
from pathlib import Path

from formats import Shape, character_file, character_text, characters_text
from program import build, gaiji

SIDES = range(1, 256)
SIZES = [size for side in SIDES for size in [(side, side), (side, 256 - side), (side, 1), (1, side)]]
FIRST, LAST = 0xE000, 0xF8FF
RANGES = [(FIRST, LAST)]
rng = random.Random(1)


def expect_to_build(text, shapes):
    build(text, "built")
    assert Path("built").read_bytes() == character_file("o", RANGES, shapes)


drawn = {FIRST + at: Shape.random(rng, *size) for at, size in enumerate(SIZES)}
source = characters_text("o", RANGES, drawn)
expect_to_build(source, drawn)
shown = gaiji("show built").stdout
assert shown == source

# The edit is saved as an editor on Windows might save it.
added = Shape.random(rng, 255, 255)
expect_to_build("\ufeff" + (shown + character_text(LAST, added)).replace("\n", "\r\n"), drawn | {LAST: added})
