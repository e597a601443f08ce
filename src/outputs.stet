// Looks at what a save would replace.

import file_changes { Snapshot }
import file_details
import io

// A larger file isn't read just to be replaced, since that could take all of the memory.
const max_snapshot_bytes = 1 << 28

// One rename stamps both of its files, and the clock may tick in between.
const max_clock_tick = 10ms

// Comparing the files finds hard links. Comparing their full names finds a file that another run
// replaces between the two looks. A pipe has no such name, and looking for one is denied.
pub fn would_replace(out: Path, original: Path) -> Bool {
  if io.is_same_file(out, original) { return true }
  io.is_within(out, original) catch io.Error { reason: :denied | :not_folder, .. } { false }
}

// Whether the input is an open file that the output may have taken the place of, as with `< m` once
// m has been saved again. Such a file has no name left, so this goes by its times: it lost its name
// after it was written, which a temporary file doesn't, and no later than the output was saved.
pub fn may_have_replaced(out: Path, input: Path) -> Bool {
  some(older) = file_details.metadata(input, follow: true) else return false
  some(newer) = file_details.metadata(out, follow: true) else return false
  older.links == 0
    and older.device == newer.device
    and older.modified < older.changed
    and older.changed.moment() <= newer.changed.moment() + max_clock_tick
    and has_file_to_replace(out)
}

// Returns what the output holds, so that a save can tell if it has changed. Returns none if it's a
// stream or a device, or is too large or can't be read, none of which has to stop a save.
pub fn snapshot(out: Path) -> Snapshot? {
  {
    if io.stat(out) is not none and not has_file_to_replace(out) { return none }
    file_changes.snapshot(out, max_snapshot_bytes)
  } catch _ {
    none
  }
}

// Returns the first bytes of the file that a save would destroy, or no bytes if there's none.
pub fn beginning(out: Path, max_bytes: Size) -> List<u8> {
  if not has_file_to_replace(out) { return [] }
  var bytes = List.filled(max_bytes, u8(0))
  count = io.open(out).read_at(0, edit bytes)
  bytes.truncate(count)
  bytes
}

fn has_file_to_replace(out: Path) -> Bool { io.stat(out)?.kind == :file and not is_stream(out) }

// A save adds to standard output or standard error if it's named through /dev, as in /dev/fd/1.
// Under any other name, the stream's file is replaced like any file.
fn is_stream(out: Path) -> Bool {
  name = out.display()
  parts = name.split('/').filter(part => part != "" and part != ".")
  name.starts_with("/")
    and parts is ["dev", _] | ["dev", "fd", _]
    and (io.is_same_file(out, "/dev/stdout") or io.is_same_file(out, "/dev/stderr"))
}
