# Notes

## Open questions about the spec
- **What should a face become if a join crosses another edge, and is also a texture seam?** Triangles can't keep to one side of such a join, and cutting across it would merge two visits' texture coordinates, against rule 3. So the face counts as crossing itself, and stays a fan, which covers its holes. It could be refused instead.

## Rules that must always hold
1. Every visible triangle of my model comes back from the old reader exactly once, and no other triangle appears.
2. Each triangle faces the way that it did, and has the material that it had.
3. My texture seams survive: corners at one position with different texture coordinates are never merged.
4. The new file is never larger than the old writer's.
5. The old reader can read every file that's written, however many corners the model has.
6. A file that breaks one of these rules is never saved, and a failed run never leaves half a file.
7. Exporting a model and importing it again, with the same list, gives back exactly its visible triangles: facing, materials and every bit of every corner, even -0. An export that wouldn't is never saved.
8. Every visible triangle cut from my faces comes back from the old reader exactly once, with its facing, material and seams, in a file no larger than the old writer's.
9. A material's number is never guessed, and no surface of an OBJ silently vanishes.
10. Importing or exporting never replaces its own input or list, by any name.
11. `--scale 1` saves the same bytes as leaving the option out.
12. Scaling changes no texture coordinate.
13. `import` never replaces an artist's OBJ, and `export` never replaces a model.
14. A face's holes stay open, and none of its triangles is turned over.
15. A repack in place never undoes another run's successful save.

## Other rules
- The farm's format is the one in FORMAT.md.
- Only a triangle that has the same corner twice is invisible. It isn't counted, compared or exported, and `repack` may drop it. Any other is kept, even if it has no area.
- A triangle that a model lists twice is two triangles, and each comes back once.
- The order of triangles doesn't matter. Strips reorder them, and may start a triangle at any of its corners.
- A model's size has no limit, and the whole model is held in memory. One that doesn't fit ends the run, and leaves the output as it was.
- Two corners are the same only if all five of their numbers have the same bits. So 0 and -0 differ, and a NaN is kept as it is.
- `repack` saves its input unchanged if it can't make it smaller. The old writer's size that it prints is for the recovered triangles, and may differ from the input's.
- A damaged file is refused whole, with the place of the first damage.
- The output of `generate` or `repack` replaces any file of that name, and may be `repack`'s own input. If that changes during the repack, the repack starts again with the newer model, however its input was named.
- A save that can't take its turn, as README.md describes, exits with 3 and says that the file is busy if it meets one that has.
- Standard output and other devices are written directly, so only there can a failed run leave part of a model. A named pipe is refused.
- `--detail` is at least 3. Its upper limit of a million is far beyond what memory holds.

## Other rules for OBJ files and lists
- A face's average normal is the sum of its fan's normals, each weighted by its area. Whether a triangle is turned over is decided exactly, from the 32-bit corners. One with no area in that view isn't turned over.
- A corner that's at the same place in that view as the one before it doesn't count as the face touching itself.
- The further numbers on `v` and `vt` have to be numbers that would be accepted, and a normal's index has to be a whole number. So a comment after a `v`, `vt` or `f` is refused, and one after a material's name is part of the name.
- A line that has a CR with no LF right after it is a bad line, even a comment, one that would be skipped, or the file's last. Only an LF starts a new line, when lines are counted.
- Any line may be indented, and a byte order mark at the start of a file is skipped.
- Names are compared byte for byte, and needn't be UTF-8. A `usemtl` needs a name, and one that the list lacks is refused even if no face uses it.
- The refusal of an OBJ names all of its unlisted materials, even if its first bad line is about something else. A line with a stray CR names none.
- In those names, a byte that isn't part of valid UTF-8 is shown as in `\xe9`, as are the bytes of a character that's unsafe to print. A name's own backslashes are doubled, and its quotes are left as they are.
- What the output holds is looked at last, so a bad list or input is reported first. A file behind a descriptor such as /dev/fd/3 counts like any other, unless standard output or standard error goes there.
- The list is read before the input, and a bad one is refused even if no name in it is needed.
- An export has only the positions and texture pairs of visible triangles, and no normals or `mtllib`. Material 0 gets a `usemtl` like any other, and an empty model gives an empty file.

## Other rules for `import --scale`
- There's one factor, or three for x, y and z. Each is read as the nearest 64-bit float, which can't be zero and has to be finite, but needn't fit in 32 bits. If the option is repeated, the last one counts.
- A coordinate is read as a 32-bit float and multiplied in 64 bits, and the product becomes the nearest 32-bit float, with the usual sign if it's zero. A `v` line with a product that rounds to infinity is a bad line, even if no face uses it. Its further numbers aren't scaled.
- A scale that collapses a triangle is refused even if the triangle is a sliver or has no area. An ordinary factor such as 0.01 can do that to corners that are one float apart.
- Faces are cut before they're scaled, and aren't cut again if rounding the products bends a sliver over.
- Corners that scaling makes the same in all five numbers become one, unless they're in one visible triangle. The summary is for the scaled model.
