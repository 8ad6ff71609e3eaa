#!/usr/bin/env python3
# Merges large offices, and checks the result by the layouts in README.md, with none of the program's
# code. It takes the number of distinct shapes and of documents, so that it can be run larger by hand.
import os
import random
import sys
from pathlib import Path

import formats
from formats import Shape, document
from program import gaiji

SHAPES, DOCUMENTS = map(int, sys.argv[1:]) if sys.argv[1:] else (7000, 600)
RANGES = [(0xE000, 0xF8FF), (0xF0000, 0xFFFFD), (0x100000, 0x10FFFD)]
CODES = [code for first, last in RANGES for code in range(first, last + 1)]
rng = random.Random(1)


def character_file(name, shapes):
    return formats.character_file(name, RANGES, shapes, ["な"])


def check_folder(folder, expected):
    saved = {str(path.relative_to(folder)) for path in Path(folder).rglob("*") if path.is_file()}
    assert saved == {*expected, "codes.tsv", "report.txt"}
    for path, contents in expected.items():
        assert Path(folder, path).read_bytes() == contents, path


# The last shape is one dot from the first, and those two are the only similar ones.
pool = [Shape(24, 24, rng.randbytes(72)) for _ in range(SHAPES - 1)]
pool.append(Shape(24, 24, bytes([pool[0].bits[0] ^ 1]) + pool[0].bits[1:]))
offices = {
    "tokyo": dict(zip(CODES, pool[: SHAPES // 2])),
    "osaka": dict(zip(CODES, rng.sample(pool, SHAPES // 2))),
    "札幌": dict(zip(CODES, pool[:0:-1])),
}

merged = {}
for shapes in offices.values():
    for shape in shapes.values():
        if shape not in merged:
            merged[shape] = CODES[len(merged)]

rewritten, held = {}, {}
for name, shapes in offices.items():
    Path(name, "documents").mkdir(parents=True)
    Path(name, "characters.gjc").write_bytes(character_file(name, shapes))
    known = list(shapes)
    new_codes = {code: merged[shape] for code, shape in shapes.items()}
    for number in range(DOCUMENTS // len(offices)):
        # The first document is long, and has a name in Shift JIS, which isn't valid UTF-8.
        customer = f"{chr(rng.choice(known))}田"
        file_name = f"{customer}{number}.gjd" if number else os.fsdecode("顧客".encode("shift_jis"))
        records = [f"口座 {chr(rng.choice(known))}田 太郎" for _ in range(20 if number else 100 * DOCUMENTS)]
        if number % 50 == 1:
            records.append(chr(CODES[len(known)]))
            held[f"held/{name}/documents/{file_name}"] = document(name, records)
        else:
            folder = "documents" if name == "tokyo" else f"documents/{name}"
            rewritten[f"{folder}/{file_name.translate(new_codes)}"] = [record.translate(new_codes) for record in records]
        Path(name, "documents", file_name).write_bytes(document(name, records))

run = gaiji(f"merge {' '.join(offices)} -o out", 1)
print(f"merged in {run.cpu_seconds:.1f} s of CPU")
assert "\n1 pair of similar shapes to review\n" in run.stdout and "\n1 dot differs\n" in run.stdout

name = run.stdout.partition(":")[0]
expected = held | {path: document(name, records) for path, records in rewritten.items()}
expected["characters.gjc"] = character_file(name, {code: shape for shape, code in merged.items()})
expected |= {f"held/{office}/characters.gjc": character_file(office, offices[office]) for office in offices}
check_folder("out", expected)

# A second merge adds no shape, and carries every held folder over, so it saves the same files.
run = gaiji("merge out -o again", 1)
print(f"merged again in {run.cpu_seconds:.1f} s of CPU")
assert run.stdout.count("\n  held back {") == len(held)
check_folder("again", expected)
