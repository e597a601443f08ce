# Reviews

## 2027-01-09, at 6ff715e
One bug, in a narrow case. None was found in the writer, in reading numbers, in cutting or in `--scale`.

### Bug: a repack in place through standard input loses a newer model

    strips generate terrain m --detail 1000 --old-writer
    strips repack /dev/stdin m < m &
    sleep 1; strips generate fan m --detail 3
    wait; strips count m

- **Right answer:** `18 triangles`, which is what the two commands leave in either order. NOTES.md
  says that if `repack`'s output is its own input and changes during the repack, "the newer model
  isn't lost". README.md says that two runs on one file act as if one ran after the other.
- **What it did:** `2,000,000 triangles`, in four tries of four. The fan was saved, and then replaced
  by the older terrain. The repack exited with 0, and neither run gave a warning.
  `repack /dev/fd/3 m 3< m` does the same. `repack m m`, or a symbolic link to `m` as the input, keeps
  the fan.

### For the owner to decide
The tickets or the notes allow these, but each could hurt a user. The worst come first.

1. **Should a face with a hole be cut properly, or refused?** An OBJ face can only have a hole by
   running an edge out to it and back. It then touches itself, so it "may stay a fan". This wall with
   a window imports with exit 0 and no warning, with its window covered over and two triangles facing
   backward. Joined as `f 1 2 3 4 5 6 7 8 5 4`, the same wall is cut properly. Of 512 such walls, in
   various poses and joined at various corners, 321 had a triangle turned over.

       v 0 0 0
       v 4 0 0
       v 4 4 0
       v 0 4 0
       v 1 1 0
       v 1 3 0
       v 3 3 0
       v 3 1 0
       f 1 2 3 4 1 5 6 7 8 5

2. **Should an empty or cut-off OBJ replace a good model?** A file without faces is an empty model,
   and a last line needs no LF. So each of these exits with 0, and replaces `out`.
   - `strips export missing /dev/stdout | strips import /dev/stdin out` leaves 0 triangles. So does
     an export that's cut off before its faces, and so does
     `cat list | strips import /dev/stdin out --materials /dev/stdin`.
   - An export of `generate globe` that has lost its last 8 bytes ends in `f 9815/10114 9817/10116 981`.
     It imports as the full "20,000 triangles", one of which now runs to the wrong corner.
3. **Should scaling treat slivers alike?** With `--scale 0.01`, there are three outcomes.
   - The triangle (14.000001, 0, 0), (14.000002, 0, 0), (14, 1, 0) gets the whole file refused, as
     NOTES.md's open question says.
   - If its first two corners have different texture coordinates, it's saved with no area. In the same
     way, `--scale 1e-50` shrinks a textured unit triangle to one point, and exits with 0.
   - The triangle (67, 5, 0), (83, 81, 0), (99, 157.00001, 0) faces +z, and is saved facing −z.
4. **Does rule 10 cover an input that's moved during the run?** If `mv big.obj out` happens a second
   into `strips import big.obj out`, the only copy of the OBJ is replaced, with exit 0.
5. **Should a summary that can't be printed have its own exit code?** `strips import a.obj out > /dev/full`
   exits with 101, which README.md gives for running out of memory.

### What was tried
Saved models were judged by a separate reader, and numbers by exact arithmetic.
- 3,000 generated OBJ files with scales: halfway and tiny numbers, -0, overflow, mirrors, collapses,
  every form of corner, refusals' line numbers and the old writer's size. Each that was accepted was
  also exported and imported again.
- 36,000 simple faces on small grids, 24,000 with repeated corners, 60,000 tangles and 3,000 with holes.
- 1,500 files that neither writer would make, some cut short or with NaNs, through `repack` and `export`.
- Stray CRs, byte order marks, UTF-16, continued lines, odd names, huge indexes and 100,000-digit numbers.
- Links, pipes, /dev/fd, a full device, the program piped into itself, and files replaced during a run.
- Awkward models of a million triangles, such as one comb or spiral, one shared edge, or 65,536
  materials. None took over 7 seconds. Also a 4.4 GB OBJ that's mostly comments, and 18 million
  triangles out (33 s) and back in (37 s).

## 2027-01-09, at e4d8c9d
A second review of the same code, which looked where the first didn't. It found two bugs: one is rare,
and the other is in a message. The first review's bug hasn't been fixed.

### Bug: `repack m m` can lose a newer model when three or more runs overlap

    strips generate globe old --detail 30 --old-writer
    for try in $(seq 5000); do
      cp old m
      for i in 1 2 3 4 5 6 7 8; do strips repack m m & done > /dev/null
      strips generate fan m --detail 3 > /dev/null; code=$?; wait
      [ $code = 0 ] && strips count m
    done | sort | uniq -c

- **Right answer:** `18 triangles` whenever `generate` succeeded, since no repack changes a model's
  triangles. NOTES.md says that a repack in place starts again if its file changes, "so the newer model
  isn't lost". Its exception is for other programs, and these are all runs of `strips`.
- **What it did:** `1,800 triangles` in 3 of the 3,498 tries where `generate` succeeded. The fan was
  saved, and then replaced by the older globe, with no warning. In a similar loop it happened with three
  repacks too, and every run exited with 0. It never did with one repack, in 5,600 tries.

Pausing one repack as it starts lost the fan in four tries of four. All three runs exit with 0, and the
count is `980,000 triangles`. The fan has to be saved after the pause ends, and before that repack does.

    strips generate terrain m --detail 700 --old-writer
    strace -o /dev/null -P m -e inject=newfstatat:delay_enter=5s:when=2 strips repack m m &
    sleep 0.2; strips repack m m &
    sleep 5.3; strips generate fan m --detail 3
    wait; strips count m

### Bug: a refusal doesn't name unlisted materials whose names aren't UTF-8
These are дерево and металл (wood and metal), as a tool that uses Windows-1251 writes them.

    printf 'usemtl \344\345\360\345\342\356\nusemtl \354\345\362\340\353\353\n' > a.obj
    strips import a.obj out

- **Right answer:** a refusal from which each name can be told, by its own bytes or by escapes such as
  `\xe4`. NOTES.md says that names "needn't be UTF-8", and that a refusal "names all of its unlisted
  materials". With those two names in a list, the file imports.
- **What it did:** it exited with 2, and said `A --materials list has to name "������", "������"`. Each
  byte was printed as U+FFFD, so the two names are the same, and neither can be read on any terminal.
  Shift-JIS names are lost too, and Latin-1's `café` and `cafè` are both `"caf�"`.

### For the owner to decide
No rule clearly forbids these, but each can destroy a file, with exit 0. The likeliest comes first.

1. **Should `import` replace another OBJ?** In a folder with just two, `strips import *.obj` replaces the
   second with a strip model of the first. NOTES.md says that the output replaces any file of that name.
2. **Should a second `--materials` be refused?** With `--materials show --materials shot`, the first list
   is ignored, so a name that's in both gets the second's number. Rule 10 doesn't protect the ignored
   list either: `strips import a.obj show --materials show --materials shot` replaces `show`.
3. **Should /dev/fd/3 be appended to, as /dev/stdout is?** `strips export m /dev/stdout >> all` keeps what
   `all` held, and so does /dev/stderr. `strips export m /dev/fd/3 3>> all` erases it.

### What was tried
Saved models were again judged by a separate reader.
- About 25,000 rounds of two to nine real runs on one file, runs paused as they start and as they save,
  a file under `flock`, and four signals at twelve moments of a repack in place.
- 160 mazes as single faces of up to 38,000 corners, tilted, bent or with repeated corners. Each was
  covered exactly, with no triangle turned over.
- Ribbons, loops and fans on both sides of the limits on a strip's length and a chunk's corners, with the
  old writer's size for each.
- `compare` and `count` on 4,000 pairs of nearly equal models, and `count` on 72 million triangles (24 s).
- That five of the generated shapes face outward or up, that the globe and the ring are closed, and
  README.md's sizes at a million triangles.
- Odd, repeated and empty options, 70,000 unlisted names, and corners chosen to collide in a hash table.
- Sockets, non-blocking pipes and closed streams. Hard, dangling and looping links, long and non-UTF-8
  file names, limits on file size and open files, and a missing strips.foreign.

Everything ran as root on a disk with room, so file permissions and a disk that fills weren't tried.
