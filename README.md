# strips
Writes film models as long triangle strips, in files that the farm's old C reader reads. It replaces
the old C writer, which stored every triangle separately. [FORMAT.md](FORMAT.md) describes the files.

Build it with `stet build -o tmp/strips`, which needs a C compiler. Keep the folder strips.foreign
beside the program, since it has the C module.

    $ tmp/strips generate globe tmp/new.strp
    20,000 triangles in 245,030 bytes, 60.6% of the old writer's 404,036
    $ tmp/strips generate globe tmp/old.strp --old-writer
    20,000 triangles in 404,036 bytes, 100.0% of the old writer's 404,036
    $ tmp/strips compare tmp/old.strp tmp/new.strp
    both have the same 20,000 triangles
    $ tmp/strips repack tmp/old.strp tmp/repacked.strp
    20,000 triangles in 245,030 bytes, 60.6% of the old writer's 404,036
    $ tmp/strips count tmp/repacked.strp
    20,000 triangles

The shapes are `sheet`, `terrain`, `globe`, `ring`, `fan` and `scraps`. `--detail N` makes about
2N² triangles, `--shuffle` lists them in a random order, and `--seed N` varies what's random.

It exits with 1 if compared files differ, 2 for a bad option or input, 3 if the output can't be
saved, and 4 if a file fails the check below.

Most shapes come to 60% to 65% of the old size, or about 20% if their triangles were shuffled. Most
of what's left is the corners themselves. Each million triangles takes about 2 seconds and 300 MB,
with the check.

## How it works
The writer numbers the corners (mesh), gathers triangles into patches of at most 65,536 corners
(chunking), pairs triangles across their edges (neighbors), walks from one to the next (growing and
strip), and encodes the result (format). The old reader and writer are src/legacy.c, which runs in
a sandbox.

## What's sure
**Checked on every save.** Before a file is saved, the old reader has to recover the model's visible
triangles from it, each as many times as the model has it, with the same facing, material, positions
and texture coordinates. It also has to be no larger than the old writer's file for that model.

**Proved.**
- No file is saved unless those bytes passed that check.
- The comparison, which `compare` uses too, never calls two models the same if a visible triangle was
  lost, added, doubled, flipped or changed.
- Numbering the corners keeps each triangle's corners and material, and never merges corners with
  different texture coordinates.
- Starting a strip with a visible triangle, or attaching one, draws just that triangle, with its
  facing and material, and leaves the earlier ones alone. Attaching takes at most two corner numbers.

**Only tested.**
- That the writer's files pass the check, so that no model is refused. This covers finding neighbors,
  choosing strips, filling chunks and encoding, on generated tangles and on models of several chunks.
- That each command checks its file against the right model, and that the comparison accepts models
  that are the same.
- How much smaller the files are, and the generated shapes.
- All of the C code. test/large.py reads both writers' files with a second reader of its own.
- That a crash or a failing disk leaves either the old file or the new one.
