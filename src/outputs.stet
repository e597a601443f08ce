// Looks at what a save would replace.

import io

// Returns the first bytes of the file that a save would destroy, or no bytes if there's none.
pub fn beginning(out: Path, max_bytes: Size) -> List<u8> {
  if not has_file_to_replace(out) { return [] }
  var bytes = List.filled(max_bytes, u8(0))
  count = io.open(out).read_at(0, edit bytes)
  bytes.truncate(count)
  bytes
}

fn has_file_to_replace(out: Path) -> Bool { io.stat(out)?.kind == :file and not is_stream(out) }

// A save adds to standard output or standard error if it's named through /dev, as in /dev/fd/1.
// Under any other name, the stream's file is replaced like any file.
fn is_stream(out: Path) -> Bool {
  name = out.display()
  parts = name.split('/').filter(part => part != "" and part != ".")
  name.starts_with("/")
    and parts is ["dev", _] | ["dev", "fd", _]
    and (io.is_same_file(out, "/dev/stdout") or io.is_same_file(out, "/dev/stderr"))
}
