# Notes

## Rules that must always hold
1. Every visible triangle of my model, or cut from my OBJ's faces, comes back from the old reader exactly once, and no other triangle appears.
2. Each triangle faces the way that it did, and has the material that it had.
3. My texture seams survive: corners at one position with different texture coordinates are never merged.
4. The new file is never larger than the old writer's.
5. The old reader can read every model that's written, however many corners it has.
6. Exporting a model and importing it again, with the same list, gives back exactly its visible triangles: facing, materials and every bit of every corner, even -0.
7. A file that breaks one of the rules above is never saved, and a failed run never leaves half a file. Standard output and other devices are written directly, so only they can get part of a model.
8. A material's number is never guessed, and no surface of an OBJ silently vanishes.
9. Converting never destroys an original. Neither `import` nor `export` replaces its own input or list, by any name. `import` never replaces an artist's OBJ, and `export` never replaces a model. What's saved at the output in the last instant can still be replaced, if it comes from another program or if either run takes no turn (see below).
10. A face's holes stay open, and none of its triangles is turned over, with these exceptions.
    - A face whose join crosses an edge and is also a texture seam stays a fan, which covers its holes. Cutting across that join would merge corners, against rule 3.
    - A face that has no area, or that crosses or touches itself other than along a join, may stay a fan.
    - Scaling comes after the cut, and may turn a sliver over.
11. A repack in place never undoes another run's successful save, with these exceptions.
    - A save that takes no turn, or that another program makes, can be lost if it lands in the repack's last instant.
    - A repack can't know that it's in place if it reads a pipe, as in `cat m | strips repack /dev/stdin m`. Nor can it if `< m` was replaced before the start, and either has another hard link or has times that don't show it. It then replaces whatever is there.

## Other rules for models
- An invisible triangle isn't counted, compared or exported, and `repack` may drop it.
- Strips reorder the triangles, and may start one at any of its corners.
- A model's size has no limit, and the whole model is held in memory. One that doesn't fit ends the run, and leaves the output as it was.
- The old writer's size that `repack` prints is for the recovered triangles, and may differ from the input's.
- A damaged file is refused whole, with the place of the first damage.
- `--detail` is at least 3. Its upper limit of a million is far beyond what memory holds.

## Other rules for saving
- A run takes no turn to replace a file that's over 256 MiB, can't be read or is named through /dev. If it then meets another run's save, it exits with 3 and says that the file is busy. A repack in place always takes its turn.
- A repack is in place if its output is its input by any name, even as in `repack /dev/stdin m < m`. If m is saved again after `< m` was opened but before the repack has started, the input no longer has a name. The repack then goes by the two files' times, and exits with 3 if the output may have replaced the input.
- `import` and `export` look at what the output holds last, so a bad list or input is reported first. They look again if it changes before their turn, and exit with 3 if it can't be read.
- They don't look at standard output or other devices. A file behind a descriptor such as /dev/fd/3 counts like any other, unless standard output or standard error goes there.
- A named pipe is refused as an output.

## Other rules for OBJ files and lists
- Each number becomes the nearest 32-bit float, which has to be finite, and each index has to name an earlier line.
- The further numbers on `v` and `vt` have to be numbers that would be accepted, and a normal's index has to be a whole number. So a comment after a `v`, `vt` or `f` is refused, and one after a material's name is part of the name.
- Lines end in LF or CRLF. A line with any other CR is a bad line, even a comment, one that would be skipped, or the file's last. Only an LF starts a new line, when lines are counted.
- Any line may be indented, and a byte order mark at the start of a file is skipped.
- A face is seen along its average normal, which is the sum of its fan's normals, each weighted by its area. Whether a triangle is turned over is decided exactly, from the 32-bit corners. One with no area in that view isn't turned over.
- A corner that's at the same place in that view as the one before it doesn't count as the face touching itself.
- A face of n listed corners becomes n − 2 triangles. A corner that's visited twice keeps each visit's texture coordinates on that visit's side of the join.
- A list may have blank and `#` lines, but can't repeat a number or a name, or have a name of digits alone. It's read before the input, and a bad one is refused even if no name in it is needed.
- A second `--materials` is refused, even if it names the same list.
- Names are compared byte for byte, and needn't be UTF-8. A `usemtl` needs a name, and one that the list lacks is refused even if no face uses it.
- The refusal of an OBJ names all of its unlisted materials, even if its first bad line is about something else. A line with a stray CR names none.
- In those names, a byte that isn't part of valid UTF-8 is shown as in `\xe9`, as are the bytes of a character that's unsafe to print. A name's own backslashes are doubled, but its quotes aren't escaped.
- An export has each distinct position and texture pair of its visible triangles once, and no normals or `mtllib`. Materials come in rising order, and material 0 gets a `usemtl` like any other. An empty model gives an empty file.

## Other rules for `import --scale`
- A factor is written like a number in an OBJ. It's read as the nearest 64-bit float, which can't be zero and has to be finite, but needn't fit in 32 bits. If the option is repeated, the last one counts.
- A coordinate is read as a 32-bit float and multiplied in 64 bits, and the product becomes the nearest 32-bit float, with the usual sign if it's zero. A `v` line with a product that rounds to infinity is a bad line, even if no face uses it. Its further numbers aren't scaled.
- An `f` line is bad if rounding the products makes two corners of a visible triangle the same, even if the triangle has no area.
- Other corners that scaling makes the same in all five numbers become one. The summary is for the scaled model.
