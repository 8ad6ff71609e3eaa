# The files as README.md describes them, for the Python scripts here. It uses none of the program's code.
import hashlib
import zlib
from typing import NamedTuple


class Shape(NamedTuple):
    width: int
    height: int
    bits: bytes

    @staticmethod
    def random(rng, width, height):
        count = width * height
        return Shape(width, height, (rng.getrandbits(count) << (-count % 8)).to_bytes((count + 7) // 8, "big"))

    def stored(self):
        return bytes([self.width, self.height]) + self.bits

    def mark(self):
        return hashlib.sha256(self.stored()).hexdigest()[:12]

    def rows(self):
        dots = f"{int.from_bytes(self.bits, 'big'):0{8 * len(self.bits)}b}".translate(str.maketrans("01", ".#"))
        return [dots[y * self.width : (y + 1) * self.width] for y in range(self.height)]


# ## Text, as `show` prints it. `shapes` has each code's shape.


def characters_text(name, ranges, shapes):
    heading = f"characters {name}\n" + "".join(f"range {first:X}-{last:X}\n" for first, last in ranges)
    return heading + "".join(character_text(code, shape) for code, shape in shapes.items())


def character_text(code, shape):
    return f"\ncode {code:X}\n" + "".join(row + "\n" for row in shape.rows())


# ## Binary files


# Every character gets the same readings.
def character_file(name, ranges, shapes, readings=()):
    range_list = counted([be32(first) + be32(last) for first, last in ranges])
    reading_list = counted([text(reading) for reading in readings])
    characters = [be32(code) + shape.stored() + reading_list for code, shape in shapes.items()]
    return framed(b"GJC1" + text(name) + range_list + counted(characters))


def document(name, records):
    return framed(b"GJD1" + text(name) + counted([text(record) for record in records]))


def framed(contents):
    return contents + be32(zlib.crc32(contents))


def counted(items):
    return varint(len(items)) + b"".join(items)


def text(s):
    return varint(len(s.encode())) + s.encode()


def varint(n):
    return bytes([n]) if n < 128 else bytes([n & 127 | 128]) + varint(n >> 7)


def be32(n):
    return n.to_bytes(4, "big")
