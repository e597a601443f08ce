#!/usr/bin/env python3
"""Takes OBJ files through the built program and out again, at a million triangles and in awkward shapes.

What comes out is judged by a second OBJ reader and by exact geometry, which share no code with the program.
"""
import itertools
import math
import random
import struct
from collections import Counter

from program import run


def rounded(numbers):
    return struct.unpack(f"{len(numbers)}f", struct.pack(f"{len(numbers)}f", *map(float, numbers)))


def read_export(path):
    """Returns the positions, the texture pairs, and each material's faces as pairs of indexes into those."""
    positions, pairs, faces = [], [], {}
    for line in open(path):
        keyword, *words = line.split()
        if keyword == "f":
            current.append([tuple(int(index) - 1 for index in word.split("/")) for word in words])
        elif keyword == "usemtl":
            assert all(earlier < int(words[0]) for earlier in faces)
            current = faces[int(words[0])] = []
        else:
            {"v": positions, "vt": pairs}[keyword].append(rounded(words))
    return positions, pairs, faces


# A globe has a seam, and this one needs several chunks. It still has to open as one closed surface.
run("generate globe globe --detail 260")
assert run("export globe globe.obj") == run("count globe")
positions, pairs, faces = read_export("globe.obj")
for items in [positions, pairs]:
    assert len({struct.pack(f"{len(item)}f", *item) for item in items}) == len(items)
edges = Counter((face[i - 1][0], face[i][0]) for group in faces.values() for face in group for i in range(3))
assert edges and all(edges[end, start] == times for (start, end), times in edges.items())

run("generate terrain million --detail 708")
assert run("export million million.obj") == b"1,002,528 triangles\n"
run("import million.obj back")
run("compare million back")

# Scaling it gives the mirror image that Python's own arithmetic does, with each face's corners reversed.
factors = [0.01, -2.54, 1e-3]
with open("mirrored.obj", "w") as obj:
    for line in open("million.obj"):
        keyword, *words = line.split()
        if keyword == "v":
            words = map(repr, rounded([number * factor for number, factor in zip(rounded(words), factors)]))
        elif keyword == "f":
            words.reverse()
        obj.write(f"{keyword} {' '.join(words)}\n")
run("import mirrored.obj by_hand")
run("import million.obj scaled --scale " + ",".join(map(repr, factors)))
run("compare scaled by_hand")


def cut(outlines):
    """Imports the faces, and returns each one's triangles as places among its corners."""
    with open("faces.obj", "w") as obj:
        for material, outline in enumerate(outlines):
            obj.writelines(f"v {x!r} {y!r} {z!r}\nvt {place}\n" for place, (x, y, z) in enumerate(outline))
            obj.write(f"usemtl {material}\nf " + " ".join(f"{i}/{i}" for i in range(-len(outline), 0)) + "\n")
    run("import faces.obj faces")
    run("export faces cut.obj")
    positions, pairs, faces = read_export("cut.obj")
    for outline, group in zip(outlines, faces.values(), strict=True):
        assert all(positions[p] == outline[int(pairs[t][0])] for face in group for p, t in face)
        yield [tuple(int(pairs[t][0]) for _, t in face) for face in group]


def normal(a, b, c):
    p, q = [b[i] - a[i] for i in range(3)], [c[i] - a[i] for i in range(3)]
    return [p[i - 2] * q[i - 1] - p[i - 1] * q[i - 2] for i in range(3)]


def check(outline, triangles, is_simple):
    """Returns whether the face had to be cut another way. `is_simple` takes its count and its `turn`."""
    count = len(outline)
    points = [[int(math.ldexp(number, 149)) for number in corner] for corner in outline]
    fan = [(0, i, i + 1) for i in range(1, count - 1)]
    average = [sum(parts) for parts in zip(*(normal(*(points[i] for i in t)) for t in fan))]

    def turn(*places):
        return sum(n * m for n, m in zip(average, normal(*(points[i] for i in places))))

    sides = Counter((t[i - 1], t[i]) for t in triangles for i in range(3))
    sides.update(((i + 1) % count, i) for i in range(count))
    assert len(triangles) == count - 2 and all(sides[b, a] == times for (a, b), times in sides.items())
    if all(turn(*t) >= 0 for t in fan):
        assert sorted(min(t[i:] + t[:i] for i in range(3)) for t in triangles) == fan, outline
        return False
    if not is_simple(count, turn):
        return False
    assert all(turn(*t) > 0 for t in triangles), outline[:50]
    return True


def no_edges_meet(count, turn):
    def straddles(i, j):
        return turn(i - 1, i, j - 1) * turn(i - 1, i, j) <= 0

    return not any(
        straddles(i, j) and straddles(j, i) for i in range(count) for j in range(i - 1) if i - j < count - 1
    )


def always(count, turn):
    return True


def still_looks_like(spots):
    """Bending can tangle a face. It hasn't if, from some corner on, every three corners turn as they did."""
    triples = list(itertools.combinations(range(len(spots)), 3))
    turns = [(t, area) for t in triples for area in [normal(*((*spots[i], 0) for i in t))[2]] if area]
    return lambda count, turn: any(
        all(turn(*((i - first) % count for i in t)) * area > 0 for t, area in turns) for first in range(count)
    )


def spiky(count):
    angles = [2 * math.pi * i / count for i in range(count)]
    return [(r * math.cos(angle), r * math.sin(angle)) for angle in angles for r in [rng.uniform(0.1, 1)]]


def tilted(spots):
    """Bends an outline, and puts it anywhere at any size. Rounding leaves its straight parts slightly crooked."""
    size, bend, distance = 2.0 ** rng.randrange(-125, 100), rng.choice([0, 0.3]), rng.choice([0, 1, 1e5])
    axes = [[rng.gauss(0, 1) for _ in range(4)] for _ in range(3)]
    first = rng.randrange(len(spots))
    heights = {spot: rng.uniform(0, bend) for spot in spots[first:] + spots[:first]}
    lifted = [(s, t, heights[s, t], distance) for s, t in spots[first:] + spots[:first]]
    return [rounded([size * sum(a * b for a, b in zip(axis, spot)) for axis in axes]) for spot in lifted]


rng = random.Random(1)
square = [(0, 0), (1, 0), (2, 0), (3, 0), (3, 1), (3, 3), (1, 3), (0, 3), (0, 2), (0, 1)]
spiral = [(0, 0), (5, 0), (5, 5), (1, 5), (1, 2), (3, 2), (3, 3), (2, 3), (2, 4), (4, 4), (4, 1), (0, 1)]
outlines = [tilted(rng.choice([square, spiral, spiky(rng.randrange(4, 16))])) for _ in range(3000)]
assert sum(check(outline, triangles, no_edges_meet) for outline, triangles in zip(outlines, cut(outlines))) > 1500

# Walls with two windows: both joined to one corner, and one joined to the other.
wall = [(0, 0), (9, 0), (9, 9), (0, 9), (0, 0)]
upper, lower = [(1, 4), (1, 8), (4, 8), (4, 6), (1, 4)], [(5, 1), (6, 4), (8, 4), (8, 1), (5, 1)]
walls = [wall + upper + [(0, 0)] + lower, wall + upper[:4] + lower + upper[3:]]
for spots in walls:
    outlines = [tilted(spots) for _ in range(200)]
    pairs = zip(outlines, cut(outlines))
    assert sum(check(outline, triangles, still_looks_like(spots)) for outline, triangles in pairs) > 100

# A sieve, with all of its holes joined to one corner.
sieve = [(0, 0), (300_000, 0), (300_000, 9), (0, 9)]
for x in range(4, 120_000, 4):
    sieve += [(0, 0), (x, 4), (x, 5), (x + 1, 5), (x, 4)]
sieve = [rounded([x, y, 0]) for x, y in sieve]
assert check(sieve, next(cut([sieve])), always)

# This would take quadratic time if each triangle were tested against the other corners.
star = [rounded([x, y, 0]) for x, y in spiky(150_000)]
assert check(star, next(cut([star])), always)
