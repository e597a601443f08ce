# strips
`strips` writes film models in the rendering farm's own format, which [FORMAT.md](FORMAT.md) describes.
It replaces the farm's old C writer, which stored every triangle separately, and joins triangles into
long strips instead. Most models come to 60% to 65% of their old size, and the farm's old C reader gets
the same triangles back from them. It also converts artists' models from and to Wavefront OBJ.

Build it with `stet build -o tmp/strips`, which needs a C compiler. Keep the folder strips.foreign
beside the program, since it has the C module. The examples below run from this folder, in order.

## Making a model smaller
`repack` writes an existing model again, as strips. This example makes a globe with the old writer,
repacks it, and asks the old reader whether anything has changed.

    $ tmp/strips generate globe tmp/old.strp --old-writer
    20,000 triangles in 404,036 bytes, 100.0% of the old writer's 404,036
    $ tmp/strips repack tmp/old.strp tmp/new.strp
    20,000 triangles in 245,030 bytes, 60.6% of the old writer's 404,036
    $ tmp/strips compare tmp/old.strp tmp/new.strp
    both have the same 20,000 triangles
    $ tmp/strips count tmp/new.strp
    20,000 triangles

To repack a file in place, name it twice. If `repack` can't make a file smaller, it saves it unchanged.

`generate` makes models to try, and writes them as strips unless you ask for the old writer. Its shapes
are `sheet`, `terrain`, `globe`, `ring`, `fan` and `scraps`. `--detail N` makes about 2N² triangles,
`--shuffle` lists them in a random order, and `--seed N` varies what's random.

## Importing and exporting an artist's model
`import` turns an OBJ file into a model, and `export` turns a model into an OBJ file. The farm knows
materials by number, so both take a list that gives each name its number.

    $ cat examples/materials.txt
    # The farm's number for each material, and then its name.
    3 plaster
    12 worn brass
    $ tmp/strips import examples/wall.obj tmp/wall.strp --materials examples/materials.txt
    10 triangles in 256 bytes, 81.0% of the old writer's 316
    $ tmp/strips export tmp/wall.strp tmp/wall.obj --materials examples/materials.txt
    10 triangles

`import` reads `v`, `vt`, `f` and `usemtl`. It skips blank lines, `#` lines, `vn`, `o`, `g`, `s`,
`mtllib`, `l` and `p`, and refuses any other keyword. A refusal names the first bad line of the OBJ or
the list, and leaves the output as it was. `export` writes a face for each visible triangle, and refuses
a model if one of those holds a NaN or an infinity. [NOTES.md](NOTES.md) has the fine points of both.

**Materials.** A material's name is the rest of its `usemtl` line. A name of digits alone is the farm's
number, from 0 to 65,535, and any other name has to be in the list. Faces before any `usemtl` have
material 0. `export` names a material from the list, or else by its number.

**Faces.** A face is cut into a fan of triangles from its first corner, or another way if that would
turn a triangle over. It may have any number of holes, like the window in examples/wall.obj. Each hole
runs the opposite way round, and has a *join* to the outside or to another hole. That's an edge which is
walked once each way, such as the one between 1 and 5 in `f 1 2 3 4 1 5 6 7 8 5`.

**Scale.** The wall was drawn in centimeters, so this imports it in meters.

    $ tmp/strips import examples/wall.obj tmp/meters.strp --materials examples/materials.txt --scale 0.01
    10 triangles in 256 bytes, 81.0% of the old writer's 316

`--scale` multiplies every position by one factor, or gives x, y and z a factor each, as in
`--scale 1,2.5,1`. Texture coordinates don't change, and `--scale 1` saves the same bytes as no scale.
One or three negative factors mirror the model, and its triangles' corners are then reversed, so that it
isn't inside out.

## Saving
`generate` and `repack` replace any file at their output. `import` only replaces a file that's empty or
is a model, and `export` never replaces a model, whatever its name. A file counts as a model if it begins
with `STRP`. Both also refuse an output that's their own input or list.

To pipe a model into another program, save it to /dev/stdout. The summary line is then left out.

Runs that save to one file take turns, so one may wait for another's save. If a newer model is saved
during a repack in place, the repack starts again with that one. NOTES.md gives the rare cases in which
a save can still be lost.

| Exit code | What it means |
|-|-|
| 1 | The compared files have different triangles. |
| 2 | An option or an input is bad, or the output is a file that the command won't replace. |
| 3 | The output can't be saved. |
| 4 | The new file failed the check that's described below, and wasn't saved. |
| 101 or 102 | Memory ran out, or the summary couldn't be printed. The system may kill a run that's short of memory first. |

## Speed and limits
Each million triangles takes about 2 seconds and 300 MB to write and check. Importing or exporting them
takes 2 to 5 seconds, or about 13 if they're all one spiky face. Most of what's left in a file is the
corners themselves. A large shuffled model gains the most, and comes to about 20% of its old size at a
million triangles.

- An empty OBJ, such as a failed command leaves in a pipe, imports as an empty model and replaces a good
  one. A cut-off OBJ imports if its last line still reads.
- A face that crosses or touches itself may stay a fan, which covers its holes. A join may cross other
  edges, unless its two sides have different texture coordinates.
- Scaling may refuse, flatten or turn over a sliver, since faces are cut first and the products are
  rounded. Even a factor of 0.01 can bring together two corners that are one float apart.
- If the summary can't be printed, the run exits with 101, after the model is saved.
- Saving to /dev/fd/3 with `3>> file` replaces the file, though /dev/stdout is added to.
- Two-sided cloth makes short strips if each back face is listed right after its front. At 200 by 200
  squares it takes 1,768,036 bytes, against 1,130,058 with the backs listed last.

## What's proved, and what's only tested
Two corners are the same only if their positions and their texture coordinates have the same bits, so 0
and -0 differ. A triangle is *visible* if its three corners all differ, even if it has no area. Its
*facing* is the order of its corners.

**Checked on every save.** Before strips are saved, the old reader has to recover the model's visible
triangles from them, each as many times as the model has it, with the same facing, material, positions
and texture coordinates. The file also has to be no larger than the old writer's for that model.
Before an OBJ is saved, importing it with the same list has to give back those same triangles.
An import's check starts from the triangles that were read, cut and scaled, so it can't catch a mistake
in those steps.

**Proved of the new writer,** for every model (the claims of `write`, in src/writer.stet).
- Its file keeps to FORMAT.md, so no chunk has too many corners and no strip names a missing one.
- Each visible triangle comes back as many times as the model has it, and no other triangle appears.
- Each keeps its facing, its material and every bit of its corners. So no seam is merged, and no NaN
  or -0 is changed.
- The file is no larger than the old writer's.
- The writer always finishes, and doesn't panic unless the chunks, or one chunk's strips, are too
  many for the format's 32-bit counts. It can still run out of memory.

Those proofs stop at the C, which they can't read. In place of the old reader they use
src/reading.stet, which is FORMAT.md written as a reader, and in place of the old writer they use
`old_size`, in src/legacy.stet. That the C agrees with those two is only tested, which is why every
save is still checked.

**Proved of the commands.**
- No file is saved unless those bytes passed the check above, and only at the path that was asked for.
- The check is against the model that was asked for.
  - For `generate`, that's the triangles that it made for that shape and detail.
  - For `repack` and `export`, it's what the old reader recovered from the input, or from the output if
    a repack has started again. `export`'s check uses the list that was named.
  - For `import`, it's the triangles that it read from the input, with the list and scale that were named.
- If `generate`, `repack`, `import` or `export` succeeds, it has saved a file.
- What `repack` saves is smaller than the file that its model came from, or is the same bytes.
- `import` and `export` only save once the system has said that the output is a different file from
  the input and the list.
- `import` only saves once a look at the output has found `STRP` or nothing, and `export` once it has
  found anything but `STRP`. The look itself, which leaves out streams and devices, is only tested.
- If the check calls a file too large, unreadable or different from the model, that's true, going by
  what the C code or the OBJ reader returned.
- The comparison calls two models the same exactly when they have the same visible triangles, in any
  order and starting at any corner. `compare` only says that two files are the same, or differ, if
  that's the comparison's answer for what the old reader recovered from them.

**Proved of OBJ files and lists.**
- Looking up a material's name never guesses. Digits from 0 to 65,535 give that number, a listed name
  gives the list's number, and any other name gives none. No two materials in a list share a name.
- A face of n corners is cut into n − 2 triangles.
- The OBJ writer refuses a model exactly when a visible triangle holds a NaN or an infinity.

**Proved of scaling a triangle.**
- Its texture coordinates and its material don't change. Each of x, y and z gets its own factor.
- Its corners are reversed exactly when one or three factors are negative.
- A visible triangle is refused if two of its corners would become the same, and otherwise stays
  visible. An invisible one stays invisible, and is never refused.

That doesn't mean that it keeps its shape. Rounding can turn a sliver over, or leave a triangle with no
area. A tiny factor can even shrink one to a point, if its corners' texture coordinates differ. None of
those is refused.

**Only tested.** Tests show the following, but no proof does.
- The C reader agrees with src/reading.stet on generated and damaged files, and the C writer's sizes
  agree with `old_size`. test/large.py reads both writers' files with a reader of its own.
- `generate`, `repack` and `import` hand the writer's file to the check, so that a good model is saved.
  `repack` is tried on generated files that neither writer would make, with corners that are stored
  twice or never used, empty chunks and stitched strips.
- The files come out much smaller, `generate` makes the right shapes, and a seed repeats its model.
- The numbers, indexes and names of an OBJ or a list are read or refused as described, and each face
  gets the right material.
- A face's triangles cover it exactly, with none turned over, and are a fan if they can be. That's tried
  on every small outline and on generated ones, and by test/obj.py on bent ones of every size. Faces
  with holes are among them, but no others that cross or touch themselves.
- `--scale` is read correctly and applied to each triangle, and each product has the right value or is
  refused as too large. test/obj.py compares a million scaled triangles with its own. A scale of 1
  changes no byte.
- An export passes its check, shares its positions and texture pairs, and keeps each material's faces
  together. test/obj.py reads it with a reader of its own, but no modeling tool has opened one.
- The messages, the exit codes and the number that `count` prints are right, and so are the examples on
  this page. Nothing is printed after a model that's saved to standard output.
- A crash or a failing disk leaves either the old file or the new one.
- Two runs on one file act as if one ran after the other. A repack in place leaves a newer model alone,
  wherever it's held up, and with two other runs beside it.

## How it works
The names in parentheses are modules in src/. A run reads its arguments (command_line), and carries out
one of the six commands (commands). That loads its inputs (loading), checks the file that it has made
(approval), and saves it where it may (saving). src/main.stet has the claims about a whole run, and
src/specification.stet defines their terms.

The writer numbers the corners (mesh), gathers triangles into patches of at most 65,536 corners
(chunking), pairs triangles across their edges (neighbors), walks from one to the next (growing and
strip), and encodes the result (format). The old reader and writer are src/legacy.c, which runs in
a sandbox.

An import reads the lines (importing), looks at each face in exact arithmetic (view), and fans it
(cutting) or sweeps a line across it (sweep). Its triangles are then scaled (scaling), and go to the
writer.

Each module's tests are beside it. Those in src/end_to_end/ run whole commands on a simulated machine,
and the scripts in test/ run the built program. `stet test --scripts` runs them all, and `stet prove`
proves the claims.
