#!/usr/bin/env python3
# Merges by thousands of decisions, with marks that are worked out here, and holds that to the time of
# a merge with none. It takes the number of the head office's shapes, so that it can be run larger by hand.
import os
import random
import sys
from pathlib import Path

from formats import Shape, characters_text
from program import build, gaiji

SHAPES = int(sys.argv[1]) if sys.argv[1:] else 5000
CODES = range(0xF0000, 0xF0000 + SHAPES)
RANGES = [(0xF0000, 0xFFFFD), (0x100000, 0x10FFFD)]
rng = random.Random(1)


# Its one document uses each code twice.
def write_office(name, shapes):
    Path(name, "documents").mkdir(parents=True)
    build(characters_text(name, RANGES, dict(zip(CODES, shapes))), f"{name}/characters.gjc")
    records = [f"{{{code}}}" * 2 for code in codes[: len(shapes)]]
    build("\n".join([f"document {name}", *records]), f"{name}/documents/a")


codes = [f"{code:X}" for code in CODES]
kept, replaced = ([Shape(8, 72, rng.randbytes(72)) for _ in codes] for _ in range(2))
write_office("tokyo", kept)
write_office("osaka", replaced[::-1])

# Each pair is joined through a mark that no office has. One more group is a long chain of those.
absent = [rng.randbytes(6).hex() for _ in range(2 * SHAPES)]
lines = [f"different {a.mark()} {b.mark()}" for a, b in zip(replaced, kept[1:])]
lines += [f"same {shape.mark()} {via}" for shapes in (kept, replaced) for shape, via in zip(shapes, absent)]
lines += [f"same {a} {b}" for a, b in zip(absent[SHAPES:], absent[SHAPES + 1 :])]
text = "".join(line + "\n" for line in lines)
Path("seen.txt").write_text(text * 2)

plain_time = gaiji("merge tokyo osaka -o plain").cpu_seconds
run = gaiji("merge tokyo osaka -o out --decisions seen.txt")
decided_time = run.cpu_seconds
assert run.stdout.splitlines()[3:-2] == [f"  {old} replaced by {new}: 2 uses" for old, new in zip(codes, codes[::-1])]
assert Path("out/decisions.txt").read_text() == text
assert Path("out/replaced/osaka.gjc").read_bytes() == Path("osaka/characters.gjc").read_bytes()
assert gaiji("show out/documents/osaka/a").stdout.splitlines()[1:] == [f"{{{code}}}" * 2 for code in codes[::-1]]

Path("seen.txt").write_text(f"{text}same {absent[0]} {absent[2]}\n{text}")
run = gaiji("merge tokyo osaka -o refused --decisions seen.txt", 2)
refused_time = run.cpu_seconds
assert f"seen.txt: line {len(lines) + 1}: the head office's F0000 and F0002 " in run.stderr

# Now osaka's shapes are kept. That's refused while tokyo is the head office, but not when it's a branch.
keeps = "".join(f"keep {shape.mark()}\n" for shape in replaced)
Path("seen.txt").write_text(text + keeps * 2)
run = gaiji("merge tokyo osaka -o refused --decisions seen.txt", 2)
unkept_time = run.cpu_seconds
assert f"seen.txt: line {len(lines) + 1}: keeping {replaced[0].mark()}, osaka's {codes[-1]}, " in run.stderr

write_office("nara", [])
run = gaiji("merge nara tokyo osaka -o kept --within 0 --decisions seen.txt")
kept_time = run.cpu_seconds
alone_time = gaiji("merge nara osaka -o alone --within 0").cpu_seconds
assert run.stdout.splitlines()[3:-3] == [f"  {code} replaced by {code}: 2 uses" for code in codes]
assert Path("kept/decisions.txt").read_text() == text + keeps
assert os.listdir("kept/replaced") == ["tokyo.gjc"]
assert Path("kept/replaced/tokyo.gjc").read_bytes() == Path("tokyo/characters.gjc").read_bytes()

# Many offices that each have a decisions.txt don't have all their shapes checked once for each file.
branches = [f"branch{number}" for number in range(150)]
for name in branches:
    write_office(name, kept[:1000])
command = f"merge {' '.join(branches)} --within 0 -o"
undecided_time = gaiji(f"{command} undecided").cpu_seconds
for name, line in zip(branches, lines):
    Path(name, "decisions.txt").write_text(line)
spread_time = gaiji(f"{command} spread").cpu_seconds
assert Path("spread/decisions.txt").read_text().splitlines() == lines[: len(branches)]

print(f"{plain_time:.2f} s with no decisions, {decided_time:.2f} s with {len(lines)}, {refused_time:.2f} s to refuse")
print(f"{alone_time:.2f} s with just the kept shapes, {kept_time:.2f} s to keep them, {unkept_time:.2f} s to refuse")
print(f"{undecided_time:.2f} s for {len(branches)} offices, {spread_time:.2f} s with a decisions.txt in each")
assert spread_time < 2 * undecided_time + 1
assert max(decided_time, refused_time, unkept_time) < 2 * plain_time + 1
assert kept_time < 2 * alone_time + 1
