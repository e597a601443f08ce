# Notes

## Open questions about the spec
- **What is the farm's format?** The spec doesn't give its bytes, so FORMAT.md makes them up, with 16-bit corner numbers. If a real format exists, the C module and the encoder have to follow it.
- **Which triangles aren't visible?** Only one that has the same corner twice. The old reader skips it too, unless its chunk stores that corner under two numbers. Even then it isn't counted or compared, and `repack` may drop it. Any other is kept, even if it has no area.
- **Is a triangle that a model lists twice one triangle or two?** Two. Each comes back once, as it does from the old writer's file.
- **Does the order of triangles matter?** It's taken not to. Strips reorder them, and may start a triangle at any of its corners.
- **How large can a model be?** No limit is set, and the whole model is held in memory. One that doesn't fit ends the run, and leaves the output as it was. The alternatives are to refuse models above some size, or to work a chunk at a time.

## Rules that must always hold
1. Every visible triangle of my model comes back from the old reader exactly once, and no other triangle appears.
2. Each triangle faces the way that it did, and has the material that it had.
3. My texture seams survive: corners at one position with different texture coordinates are never merged.
4. The new file is never larger than the old writer's.
5. The old reader can read every file that's written, however many corners the model has.
6. A file that breaks one of these rules is never saved, and a failed run never leaves half a file.

## Other rules
- Two corners are the same only if all five of their numbers have the same bits. So 0 and -0 differ, and a NaN is kept as it is.
- `repack` saves its input unchanged if it can't make it smaller. The old writer's size that it prints is for the recovered triangles, and may differ from the input's.
- A damaged file is refused whole, with the place of the first damage.
- The output replaces any file of that name, and may be `repack`'s own input. If that changes during the repack, the repack starts again, so the newer model isn't lost.
- A run that saves to a file just as a repack in place is saving it exits with 3, and says that the file is busy. Other programs aren't held off, so what one writes in that last instant can still be lost.
- Standard output and other devices are written directly, so only there can a failed run leave part of a model. A named pipe is refused.
- `--detail` is at least 3. Its upper limit of a million is far beyond what memory holds.
