# strips
Writes film models as long triangle strips, in files that the farm's old C reader reads. It replaces
the old C writer, which stored every triangle separately. [FORMAT.md](FORMAT.md) describes the files.

Build it with `stet build -o tmp/strips`, which needs a C compiler. Keep the folder strips.foreign
beside the program, since it has the C module.

    $ tmp/strips generate globe tmp/new.strp
    20,000 triangles in 245,030 bytes, 60.6% of the old writer's 404,036
    $ tmp/strips generate globe tmp/old.strp --old-writer
    20,000 triangles in 404,036 bytes, 100.0% of the old writer's 404,036
    $ tmp/strips compare tmp/old.strp tmp/new.strp
    both have the same 20,000 triangles
    $ tmp/strips repack tmp/old.strp tmp/repacked.strp
    20,000 triangles in 245,030 bytes, 60.6% of the old writer's 404,036
    $ tmp/strips count tmp/repacked.strp
    20,000 triangles

The shapes are `sheet`, `terrain`, `globe`, `ring`, `fan` and `scraps`. `--detail N` makes about
2N² triangles, `--shuffle` lists them in a random order, and `--seed N` varies what's random. To
pipe a model into another program, save it to /dev/stdout. The summary line is then left out.

It exits with 1 if compared files differ, 2 for a bad option or input, 3 if the output can't be
saved, and 4 if a file fails the check below. If memory runs out, it exits with 101 or 102, unless the
system kills it first.

Most shapes come to 60% to 65% of the old size, and most of what's left is the corners themselves. A
shuffled model gains more if it needs several chunks, and comes to about 20% at a million triangles.
Each million triangles takes about 2 seconds and 300 MB, with the check.

## Several runs on one file
Runs that save to one file take turns, so one may wait for another's save. Other programs aren't held
off, and a run takes no turn to replace a file that's over 256 MiB, can't be read or is named through
/dev. What those save in the last instant of another run's save can be lost. A repack in place always
takes its turn.

`repack`'s output may be its input, by any name or as in `repack /dev/stdin m < m`. If another run
saves there meanwhile, the repack starts again with the newer model. If that happens after `< m` was
opened but before the repack has started, the input no longer has a name. The repack then goes by the
two files' times, and exits with 3 if the output may have replaced the input.

Sometimes it can't know that its input is its output: with a pipe, as in
`cat m | strips repack /dev/stdin m`, or if `< m` was replaced before the start and either has another
hard link or has times that don't show it. It then replaces whatever is there, so prefer `repack m m`.

## Artists' models
`import` and `export` convert from and to Wavefront OBJ.

    $ cat show.txt
    3 skin
    12 worn brass
    $ tmp/strips import art.obj art.strp --materials show.txt
    6 triangles in 292 bytes, 92.4% of the old writer's 316
    $ tmp/strips export art.strp back.obj --materials show.txt
    6 triangles

`import` reads `v`, `vt`, `f` and `usemtl`. It skips blank lines, `#` lines, `vn`, `o`, `g`, `s`,
`mtllib`, `l` and `p`, and refuses any other keyword. Each number becomes the nearest 32-bit float,
which has to be finite, and each index has to name an earlier line. A face is fanned from its first
corner. If that would turn a triangle over, as seen along the face's average normal, it's cut another
way.

A face may have any number of holes. Each runs the opposite way round, and is joined to the outside or
to another hole by an edge that's walked once each way, as in `f 1 2 3 4 1 5 6 7 8 5`. The holes stay
open, and n listed corners become n − 2 triangles. A corner that's visited twice keeps each visit's
texture coordinates on that visit's side of the join. A join may cross other edges, unless its two sides
have different texture coordinates. Any other face that crosses or touches itself in that view, or has
no area, may stay a fan.

A material's name is the rest of its `usemtl` line. Digits alone are the farm's number, from 0 to
65,535, and any other name has to be in the list. Faces before any `usemtl` have material 0. The list
may have blank and `#` lines, but can't repeat a number or a name, or have a name of digits alone.
A second `--materials` is refused, even if it names the same list.

`import --scale 0.01` multiplies every position by 0.01, and `--scale 1,2.5,1` gives x, y and z a
factor each. A factor is written like a number in an OBJ, and has to be finite and not zero. Texture
coordinates don't change, and faces are cut before they're scaled. One or three negative factors
mirror the model, and its triangles' corners are then reversed, so that it isn't inside out. A `v`
line is bad if a product is too large for a 32-bit float. An `f` line is bad if rounding the products
makes two corners of a visible triangle the same, since the triangle would vanish.

    $ tmp/strips import cm.obj cm.strp --scale 0.01 --materials show.txt
    2 triangles in 108 bytes, 93.1% of the old writer's 116

`export` writes a face for each visible triangle, and each distinct position and texture pair once.
Materials come in rising order, named from the list or else by number. It refuses a model whose
visible triangles hold a NaN or an infinity.

Lines end in LF or CRLF. In an OBJ or a list, a line with any other CR is bad, even if it's a comment.

`import` replaces an existing file only if it's empty or begins with `STRP`, and `export` never
replaces one that begins with `STRP`, whatever its name. If it can't be read, they exit with 3.
Standard output and other devices aren't looked at. The file is looked at just before the save, and
again if it changes. But what's saved there in the last instant can still be replaced, if it comes from
another program or if either run can't take its turn (see above).

Both commands refuse an output that's the input or the list, by any name. A refusal exits with 2,
leaves the output as it was, and names the first bad line of an OBJ or a list. A million triangles
take 2 to 5 seconds either way, or about 13 if they're all one spiky face.

## How it works
The writer numbers the corners (mesh), gathers triangles into patches of at most 65,536 corners
(chunking), pairs triangles across their edges (neighbors), walks from one to the next (growing and
strip), and encodes the result (format). The old reader and writer are src/legacy.c, which runs in
a sandbox.

An import reads the lines (importing), looks at each face in exact arithmetic (view), and fans it
(cutting) or sweeps a line across it (sweep). Its triangles are then scaled (scaling), and go to the
writer.

## What's sure
Here, two corners are the same if their positions and their texture coordinates have the same bits. A
triangle is *visible* if its three corners all differ, even if it has no area. Its *facing* is the
order of its corners.

**Checked on every save.** Before strips are saved, the old reader has to recover the model's visible
triangles from them, each as many times as the model has it, with the same facing, material, positions
and texture coordinates. The file also has to be no larger than the old writer's for that model.
Before an OBJ is saved, importing it with the same list has to give back those same triangles.
An import's check starts from the triangles that were read, cut and scaled, so it can't catch a mistake
in those steps.

**Proved of the new writer,** for every model (the claims of `write`, in src/writer.stet).
- Its file keeps to FORMAT.md, so no chunk has too many corners and no strip names a missing one.
- Each visible triangle comes back as many times as the model has it, and no other triangle appears.
- Each keeps its facing, its material and every bit of its corners. So no seam is merged, and no NaN
  or -0 is changed.
- The file is no larger than the old writer's.
- The writer always finishes, and doesn't panic unless the chunks, or one chunk's strips, are too
  many for the format's 32-bit counts. It can still run out of memory.

Those proofs stop at the C, which they can't read. In place of the old reader they use
src/reading.stet, which is FORMAT.md written as a reader, and in place of the old writer they use
`old_size`, in src/legacy.stet. That the C agrees with those two is only tested, which is why every
save is still checked.

**Proved of the commands.**
- No file is saved unless those bytes passed the check above, and only at the path that was asked for.
- The check is against the model that was asked for.
  - For `generate`, that's the triangles that it made for that shape and detail.
  - For `repack` and `export`, it's what the old reader recovered from the input, or from the output if
    a repack has started again. `export`'s check uses the list that was named.
  - For `import`, it's the triangles that it read from the input, with the list and scale that were named.
- If `generate`, `repack`, `import` or `export` succeeds, it has saved a file. `repack`'s is smaller
  than the file that it read, or the same bytes.
- `import` and `export` only save once the system has said that the output is a different file from
  the input and the list.
- `import` only saves once a look at the output has found `STRP` or nothing, and `export` once it has
  found anything but `STRP`. The look itself, which leaves out streams and devices, is only tested.
- If the check calls a file too large, unreadable or different from the model, that's true, going by
  what the C code or the OBJ reader returned.
- The comparison calls two models the same exactly when they have the same visible triangles, in any
  order and starting at any corner. `compare` only says that two files are the same, or differ, if
  that's the comparison's answer for what the old reader recovered from them.

**Proved of OBJ files and lists.**
- Looking up a material's name never guesses. Digits from 0 to 65,535 give that number, a listed name
  gives the list's number, and any other name gives none. No two materials in a list share a name.
- A face of n corners is cut into n − 2 triangles.
- The OBJ writer refuses a model exactly when a visible triangle holds a NaN or an infinity.

**Proved of scaling a triangle.**
- Its texture coordinates and its material don't change. Each of x, y and z gets its own factor.
- Its corners are reversed exactly when one or three factors are negative.
- A visible triangle is refused if two of its corners would become the same, and otherwise stays
  visible. An invisible one stays invisible, and is never refused.

That doesn't mean that it keeps its shape. Rounding can turn a sliver over, or leave a triangle with no
area. A tiny factor can even shrink one to a point, if its corners' texture coordinates differ. None of
those is refused.

**Only tested.**
- Reading `--scale`, the value of each product, refusing one that's too large, and that an import
  scales each of its triangles. test/obj.py compares a million scaled triangles with its own.
- That `--scale 1` saves the same bytes as no scale.
- Reading an OBJ or a list: its numbers, indexes, names and refusals, and which material a face gets.
- That a face's triangles cover it exactly, with none turned over, and are a fan if they can be. That's
  tried on every small outline and on generated ones, and by test/obj.py on bent ones of every size.
  Faces with holes are among them, but no others that cross or touch themselves.
- That an export passes its check, shares its positions and texture pairs, and keeps each material's
  faces together. test/obj.py reads it with a reader of its own, but no modeling tool has opened one.
- All of the C code. The reader is compared with src/reading.stet on generated and damaged files, and
  the writer's sizes with `old_size`. test/large.py reads both writers' files with a reader of its own.
- That `generate`, `repack` and `import` hand the writer's file to the check, so that a good model is saved.
  `repack` is tried on generated files that neither writer would make, with corners that are stored
  twice or never used, empty chunks and stitched strips.
- How much smaller the files are, the generated shapes, and what `--seed` does.
- The messages and exit codes, and the number that `count` prints.
- That a model that's saved to standard output has nothing printed after it.
- That a crash or a failing disk leaves either the old file or the new one.
- That two runs on one file act as if one ran after the other.
- That a repack in place leaves a newer model, wherever it's held up, and with two other runs beside it.
