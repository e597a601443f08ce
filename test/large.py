#!/usr/bin/env python3
"""Runs the built program on models that need several real chunks, and on awkward ones.

The files are judged by a second reader, written from FORMAT.md, that shares no code with the program.
"""
import os
import random
import struct
from collections import Counter

from program import run


def read(path):
    """Returns the file's number of chunks, and how often it has each visible triangle."""
    with open(path, "rb") as file:
        magic, chunk_count = struct.unpack("<4sI", file.read(8))
        assert magic == b"STRP"
        triangles = Counter()
        for _ in range(chunk_count):
            corner_count, strip_count = struct.unpack("<II", file.read(8))
            assert corner_count <= 65536
            corners = [file.read(20) for _ in range(corner_count)]
            for _ in range(strip_count):
                material, length = struct.unpack("<HH", file.read(4))
                strip = [corners[n] for n in struct.unpack(f"<{length}H", file.read(2 * length))]
                for i, (a, b, c) in enumerate(zip(strip, strip[1:], strip[2:])):
                    if i % 2:
                        a, b = b, a
                    if a != b != c != a:
                        triangles[min(a + b + c, b + c + a, c + a + b), material] += 1
        assert file.read() == b""
    return chunk_count, triangles


def check(largest_share, fewest_chunks):
    chunk_count, triangles = read("new")
    assert triangles and triangles == read("old")[1]
    assert chunk_count >= fewest_chunks
    assert os.path.getsize("new") <= largest_share * os.path.getsize("old")


for largest_share, shape in [
    (0.62, "sheet"),
    (0.65, "terrain"),
    (0.62, "globe"),
    (0.62, "ring"),
    (0.81, "fan"),
    (0.72, "scraps"),
    (0.40, "terrain --shuffle"),
    (0.55, "fan --shuffle"),
]:
    run(f"generate {shape} old --detail 300 --old-writer")
    run(f"generate {shape} new --detail 300")
    check(largest_share, fewest_chunks=2)

# These would take quadratic time if neighbors were searched for among all the triangles at an edge.
pages = [(0, 1, n) if n % 2 else (1, 0, n) for n in range(2, 65536)]
for faces in [pages * 4, [(0, 1, 2)] * 250_000, [(0, 1, 2), (0, 2, 1)] * 125_000]:
    with open("old", "wb") as old:
        old.write(struct.pack("<4sIII", b"STRP", 1, 65536, len(faces)))
        old.writelines(struct.pack("<5f", n, n % 7, n % 11, 0, 0) for n in range(65536))
        old.writelines(struct.pack("<5H", 0, 3, *face) for face in faces)
    run("repack old new")
    check(largest_share=1, fewest_chunks=1)

# Neither writer would make this. Its chunks are full of corners that are stored twice, and its strips
# are as long as they can be. The texture coordinates are 0, -0, and quiet and signaling NaNs.
rng = random.Random(1)
odd_floats = [0, 0x80000000, 0x7FC00000, 0x7F800001]
with open("old", "wb") as old:
    old.write(struct.pack("<4sIII", b"STRP", 4, 0, 0))
    for chunk in range(3):
        old.write(struct.pack("<II", 65536, 2))
        for n in [*range(32768)] * 2:
            old.write(struct.pack("<3f2I", n // 16, chunk, 0, odd_floats[n % 4], odd_floats[n // 4 % 4]))
        for material in [0, 65535]:
            numbers = []
            while len(numbers) < 65535:
                first = rng.randrange(65536)
                part = [(first + i) % 65536 for i in range(rng.randrange(3, 40))]
                numbers += [part[0], *part, part[-1] ^ rng.choice([0, 32768])]
            old.write(struct.pack("<65537H", material, 65535, *numbers[:65535]))
run("repack old new")
check(largest_share=0.7, fewest_chunks=2)
