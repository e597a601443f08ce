// The farm's old reader and writer. legacy.c answers the port, and FORMAT.md describes the bytes.

import ./model { CornerLimit, Triangle }

pub table Problem  | message: LogLine {
  not_a_model      | "it isn't a strip model"
  truncated        | "it ends too soon"
  too_many_corners | "a chunk has too many corners"
  short_strip      | "a strip has fewer than three corners"
  unknown_corner   | "a strip names a corner that its chunk doesn't have"
  extra_bytes      | "there's data after the last chunk"
}

pub data Damaged { offset: Size, problem: Problem }

pub Damaged is Shown {
  fn text(self) -> LogLine { "{@problem.message} (at byte {@offset})" }
}

pub port Legacy {
  // Returns the triangles that have three different corner numbers, in the order that they're
  // stored. If a chunk stores a corner twice, some of those may still be invisible.
  read(file: [u8]) readonly -> List<Triangle> fails Damaged

  // Writes each triangle as a strip of its own, in order. It starts a new chunk when the next
  // triangle would take the current one past `limit` corners.
  write(triangles: [Triangle], limit: CornerLimit) readonly -> List<u8>
}
