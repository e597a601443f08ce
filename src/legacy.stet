// The farm's old reader and writer. legacy.c answers the port, and FORMAT.md describes the bytes.

import ./model { Corner, CornerLimit, Triangle, with_corners }

pub table Problem  | message: LogLine {
  not_a_model      | "it isn't a strip model"
  truncated        | "it ends too soon"
  too_many_corners | "a chunk has too many corners"
  short_strip      | "a strip has fewer than three corners"
  unknown_corner   | "a strip names a corner that its chunk doesn't have"
  extra_bytes      | "there's data after the last chunk"
}

pub data Damaged { offset: Size, problem: Problem }

pub Damaged is Shown {
  fn text(self) -> LogLine { "{@problem.message} (at byte {@offset})" }
}

pub port Legacy {
  // Returns the triangles that have three different corner numbers, in the order that they're
  // stored. If a chunk stores a corner twice, some of those may still be invisible.
  read(file: [u8]) readonly -> List<Triangle> fails Damaged

  // Writes each triangle as a strip of its own, in order. It starts a new chunk when the next
  // triangle would take the current one past `limit` corners.
  write(triangles: [Triangle], limit: CornerLimit) readonly -> List<u8>
}

// Proofs can't read the C, so this describes the size of the old writer's file for them. The tests
// compare it with the real one. A file has an 8-byte header, and a triangle's own strip takes 10.
pub spec fn old_size(triangles: [Triangle], limit: Int) -> Int {
  8 + old_chunks(triangles, limit).overhead + 10 * triangles.size
}

pub spec data OldChunks {
  overhead: Int,  // The bytes that the chunks' headers and corners take.
  last_corners: List<Corner>,
}

pub spec fn old_chunks(triangles: [Triangle], limit: Int) -> OldChunks {
  last = triangles.last() else return OldChunks { overhead: 0, last_corners: [] }
  earlier = old_chunks(triangles[..triangles.size - 1], limit)
  joined = with_corners(earlier.last_corners, last)
  if triangles.size > 1 and joined.size <= limit {
    added = joined.size - earlier.last_corners.size
    return OldChunks { overhead: earlier.overhead + 20 * added, last_corners: joined }
  }

  alone = with_corners([], last)
  OldChunks { overhead: earlier.overhead + 8 + 20 * alone.size, last_corners: alone }
}
