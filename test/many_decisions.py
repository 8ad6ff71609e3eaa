#!/usr/bin/env python3
# Merges by thousands of decisions, with marks that are worked out here, and holds that to the time of
# a merge with none. It takes the number of the head office's shapes, so that it can be run larger by hand.
import hashlib
import os
import random
import resource
import subprocess
import sys
from pathlib import Path

SHAPES = int(sys.argv[1]) if sys.argv[1:] else 5000
rng = random.Random(1)


def processor_time():
    usage = resource.getrusage(resource.RUSAGE_CHILDREN)
    return usage.ru_utime + usage.ru_stime


def gaiji(command, exit_code=0):
    start = processor_time()
    run = subprocess.run([os.environ["PROGRAM"], *command.split()], capture_output=True, text=True)
    assert run.returncode == exit_code, run.stderr
    return run, processor_time() - start


def build(path, lines):
    Path("source.txt").write_text("\n".join(lines))
    gaiji(f"build source.txt -o {path}")


# Its one document uses each code twice.
def write_office(name, shapes):
    Path(name, "documents").mkdir(parents=True)
    lines = [f"characters {name}", "range F0000-FFFFD", "range 100000-10FFFD"]
    for code, bits in zip(codes, shapes):
        lines += [f"code {code}", *(f"{row:08b}".replace("0", ".").replace("1", "#") for row in bits)]
    build(f"{name}/characters.gjc", lines)
    build(f"{name}/documents/a", [f"document {name}", *(f"{{{code}}}" * 2 for code in codes[: len(shapes)])])


def mark(bits):
    return hashlib.sha256(bytes([8, len(bits)]) + bits).hexdigest()[:12]


codes = [f"{0xF0000 + at:X}" for at in range(SHAPES)]
kept, replaced = ([rng.randbytes(72) for _ in codes] for _ in range(2))
write_office("tokyo", kept)
write_office("osaka", replaced[::-1])

# Each pair is joined through a mark that no office has. One more group is a long chain of those.
absent = [rng.randbytes(6).hex() for _ in range(2 * SHAPES)]
lines = [f"different {mark(a)} {mark(b)}" for a, b in zip(replaced, kept[1:])]
lines += [f"same {mark(bits)} {via}" for shapes in (kept, replaced) for bits, via in zip(shapes, absent)]
lines += [f"same {a} {b}" for a, b in zip(absent[SHAPES:], absent[SHAPES + 1 :])]
text = "".join(line + "\n" for line in lines)
Path("seen.txt").write_text(text * 2)

_, plain_time = gaiji("merge tokyo osaka -o plain")
run, decided_time = gaiji("merge tokyo osaka -o out --decisions seen.txt")
assert run.stdout.splitlines()[3:-2] == [f"  {old} replaced by {new}: 2 uses" for old, new in zip(codes, codes[::-1])]
assert Path("out/decisions.txt").read_text() == text
assert Path("out/replaced/osaka.gjc").read_bytes() == Path("osaka/characters.gjc").read_bytes()
assert gaiji("show out/documents/osaka/a")[0].stdout.splitlines()[1:] == [f"{{{code}}}" * 2 for code in codes[::-1]]

Path("seen.txt").write_text(f"{text}same {absent[0]} {absent[2]}\n{text}")
run, refused_time = gaiji("merge tokyo osaka -o refused --decisions seen.txt", 2)
assert f"seen.txt: line {len(lines) + 1}: the head office's F0000 and F0002 " in run.stderr

# Now osaka's shapes are kept. That's refused while tokyo is the head office, but not when it's a branch.
keeps = "".join(f"keep {mark(bits)}\n" for bits in replaced)
Path("seen.txt").write_text(text + keeps * 2)
run, unkept_time = gaiji("merge tokyo osaka -o refused --decisions seen.txt", 2)
assert f"seen.txt: line {len(lines) + 1}: keeping {mark(replaced[0])}, osaka's {codes[-1]}, " in run.stderr

write_office("nara", [])
run, kept_time = gaiji("merge nara tokyo osaka -o kept --within 0 --decisions seen.txt")
_, alone_time = gaiji("merge nara osaka -o alone --within 0")
assert run.stdout.splitlines()[3:-3] == [f"  {code} replaced by {code}: 2 uses" for code in codes]
assert Path("kept/decisions.txt").read_text() == text + keeps
assert os.listdir("kept/replaced") == ["tokyo.gjc"]
assert Path("kept/replaced/tokyo.gjc").read_bytes() == Path("tokyo/characters.gjc").read_bytes()

# Many offices that each have a decisions.txt don't have all their shapes checked once for each file.
branches = [f"branch{number}" for number in range(150)]
for name in branches:
    write_office(name, kept[:1000])
command = f"merge {' '.join(branches)} --within 0 -o"
_, undecided_time = gaiji(f"{command} undecided")
for name, line in zip(branches, lines):
    Path(name, "decisions.txt").write_text(line)
_, spread_time = gaiji(f"{command} spread")
assert Path("spread/decisions.txt").read_text().splitlines() == lines[: len(branches)]

print(f"{plain_time:.2f} s with no decisions, {decided_time:.2f} s with {len(lines)}, {refused_time:.2f} s to refuse")
print(f"{alone_time:.2f} s with just the kept shapes, {kept_time:.2f} s to keep them, {unkept_time:.2f} s to refuse")
print(f"{undecided_time:.2f} s for {len(branches)} offices, {spread_time:.2f} s with a decisions.txt in each")
assert spread_time < 2 * undecided_time + 1
assert max(decided_time, refused_time, unkept_time) < 2 * plain_time + 1
assert kept_time < 2 * alone_time + 1
