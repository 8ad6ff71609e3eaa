#!/usr/bin/env python3
# Merges large offices, and checks the result by the layouts in README.md, with none of the program's
# code. It takes the number of distinct shapes and of documents, so that it can be run larger by hand.
import os
import random
import subprocess
import sys
import time
import zlib
from pathlib import Path

SHAPES, DOCUMENTS = map(int, sys.argv[1:]) if sys.argv[1:] else (7000, 600)
RANGES = [(0xE000, 0xF8FF), (0xF0000, 0xFFFFD), (0x100000, 0x10FFFD)]
CODES = [code for first, last in RANGES for code in range(first, last + 1)]
rng = random.Random(1)


def varint(n):
    return bytes([n]) if n < 128 else bytes([n & 127 | 128]) + varint(n >> 7)


def text(s):
    return varint(len(s.encode())) + s.encode()


def counted(items):
    return varint(len(items)) + b"".join(items)


def be32(n):
    return n.to_bytes(4, "big")


def framed(contents):
    return contents + be32(zlib.crc32(contents))


def character_file(name, shapes):
    ranges = [be32(first) + be32(last) for first, last in RANGES]
    characters = [be32(code) + bytes([24, 24]) + bits + counted([text("な")]) for code, bits in shapes.items()]
    return framed(b"GJC1" + text(name) + counted(ranges) + counted(characters))


def document(name, records):
    return framed(b"GJD1" + text(name) + counted([text(record) for record in records]))


def check_folder(folder, expected):
    saved = {str(path.relative_to(folder)) for path in Path(folder).rglob("*") if path.is_file()}
    assert saved == {*expected, "codes.tsv", "report.txt"}
    for path, contents in expected.items():
        assert Path(folder, path).read_bytes() == contents, path


# The last shape is one dot from the first, and those two are the only similar ones.
pool = [rng.randbytes(72) for _ in range(SHAPES - 1)]
pool.append(bytes([pool[0][0] ^ 1]) + pool[0][1:])
offices = {
    "tokyo": dict(zip(CODES, pool[: SHAPES // 2])),
    "osaka": dict(zip(CODES, rng.sample(pool, SHAPES // 2))),
    "札幌": dict(zip(CODES, pool[:0:-1])),
}

merged = {}
for shapes in offices.values():
    for bits in shapes.values():
        if bits not in merged:
            merged[bits] = CODES[len(merged)]

rewritten, held = {}, {}
for name, shapes in offices.items():
    Path(name, "documents").mkdir(parents=True)
    Path(name, "characters.gjc").write_bytes(character_file(name, shapes))
    known = list(shapes)
    new_codes = {code: merged[bits] for code, bits in shapes.items()}
    for number in range(DOCUMENTS // len(offices)):
        # The first document is long, and has a name in Shift JIS, which isn't valid UTF-8.
        customer = f"{chr(rng.choice(known))}田"
        file_name = f"{customer}{number}.gjd" if number else os.fsdecode("顧客".encode("shift_jis"))
        records = [f"口座 {chr(rng.choice(known))}田 太郎" for _ in range(20 if number else 100 * DOCUMENTS)]
        if number % 50 == 1:
            records.append(chr(CODES[len(known)]))
            held[f"held/{name}/documents/{file_name}"] = document(name, records)
        else:
            folder = "documents" if name == "tokyo" else f"documents/{name}"
            rewritten[f"{folder}/{file_name.translate(new_codes)}"] = [record.translate(new_codes) for record in records]
        Path(name, "documents", file_name).write_bytes(document(name, records))

start = time.monotonic()
run = subprocess.run([os.environ["PROGRAM"], "merge", *offices, "-o", "out"], capture_output=True, text=True)
print(f"merged in {time.monotonic() - start:.1f} s")
assert run.returncode == 1, run.stderr
assert "\n1 pair of similar shapes to review\n" in run.stdout and "\n1 dot differs\n" in run.stdout

name = run.stdout.partition(":")[0]
expected = held | {path: document(name, records) for path, records in rewritten.items()}
expected["characters.gjc"] = character_file(name, {code: bits for bits, code in merged.items()})
expected |= {f"held/{office}/characters.gjc": character_file(office, offices[office]) for office in offices}
check_folder("out", expected)

# A second merge adds no shape, and carries every held folder over, so it saves the same files.
start = time.monotonic()
run = subprocess.run([os.environ["PROGRAM"], "merge", "out", "-o", "again"], capture_output=True, text=True)
print(f"merged again in {time.monotonic() - start:.1f} s")
assert run.returncode == 1, run.stderr
assert run.stdout.count("\n  held back {") == len(held)
check_folder("again", expected)
