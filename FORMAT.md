# The strip model format
Numbers are little-endian, and there's no padding.

| Part | Holds, in order | Bytes |
|-|-|-|
| File | `STRP`, a u32 count of chunks, the chunks, and nothing more | 8 + its chunks |
| Chunk | a u32 count of corners (at most 65,536), a u32 count of strips, the corners, the strips | 8 + its corners and strips |
| Corner | x, y, z, u and v, as 32-bit floats | 20 |
| Strip | a u16 material, a u16 length (at least 3), and that many u16 corner numbers | 4 + 2 × length |

A corner number counts from 0 in its own chunk, so a corner that two chunks use is stored in both.

In a strip, each corner after the second forms a triangle with the previous two. Every second
triangle has its first two corners exchanged, so that they all face the same way: `0 1 2 3 4` is
the triangles `0 1 2`, `2 1 3` and `2 3 4`.

A triangle that has the same corner number twice is invisible, and the reader skips it. It still
counts toward "every second triangle", so a strip can use one to turn the other way: `0 1 2 1 3 4`
is `0 1 2`, `2 1 3` and `3 1 4`.
