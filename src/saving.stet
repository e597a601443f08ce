// Saves a command's output, and decides when that may replace a file. No other module writes one.
//
// Runs that save to one file take turns. Each notes what the file holds, and replaces it only if it
// still holds that. If it doesn't, the run decides afresh.

import cli
import file_changes { Snapshot }
import file_details
import io
import ./command_line { Conversion }
import ./failures { Failure, not_saved, read_failure, refusal, save_failure }
import ./format { magic }
import ./loading { load }

// A larger file isn't read just to be replaced, since that could take all of the memory.
const max_snapshot_bytes = 1 << 28

// One rename stamps both of its files, and the clock may tick in between.
const max_clock_tick = 10ms

// What a command may find at its output. A slip such as `import *.obj` names another original.
pub type Replaceable = anything | only_models | no_models

// Saves the bytes, unless the output holds something that isn't replaceable.
pub fn save(out: cli.File, bytes: [u8], replaceable: Replaceable) {
  loop {
    older = snapshot(out.path())
    refuse_wrong_kind_of_output(out, replaceable)
    some(unchanged) = older else break
    unchanged.replace_if_unchanged(out.path(), bytes) catch e {
      if e.reason is :changed { continue }

      // There's no turn to take in /dev, or if another user's crash has left its file behind.
      if e.reason is :invalid | :denied { break }
      fail save_failure(e)
    }

    return
  }

  // This takes no turn, so a repack in place could undo it.
  io.save(out.path(), bytes) catch e { fail save_failure(e) }
}

// Like `save`, but it never replaces the conversion's own input or list either.
pub fn save_conversion(files: Conversion, bytes: [u8], replaceable: Replaceable) {
  refuse_original_as_output(files.input, files.out)
  if files.materials is some(list) { refuse_original_as_output(list, files.out) }
  save(files.out, bytes, replaceable)
}

// Loads the input, and saves what `repack` makes of that file and its bytes. Any output may be
// replaced. But if it's the input, a newer model that's saved there meanwhile is repacked instead.
pub fn save_repack(
  input: cli.File,
  out: cli.File,
  repack: fn(cli.File, [u8]) -> List<u8> fails Failure,
) {
  // An input that can't be reached is a bad input, so look at it before the output can be blamed.
  _ = io.stat(input.path()) catch e { fail read_failure(e) }
  if not is_same_file(out, input) {
    refuse_outdated_input(input, out)
    bytes = repack(input, load(input))
    save(out, bytes, :anything)
    return
  }

  var has_changed = false
  loop {
    invariant if has_changed { Snapshot.replace_if_unchanged failed _ }

    // An input such as /dev/stdin would still lead to the older model.
    source = if has_changed { out } else { input }
    original = load(source)
    bytes = repack(source, original)
    Snapshot { bytes: original }.replace_if_unchanged(out.path(), bytes) catch e {
      if e.reason is not :changed { fail save_failure(e) }
      has_changed = true
      continue
    }

    return
  }
}

fn refuse_wrong_kind_of_output(out: cli.File, replaceable: Replaceable) {
  if replaceable is :anything { return }
  start = beginning(out.path(), magic.size) catch e { fail save_failure(e) }
  is_model = start == magic.bytes
  if replaceable is :only_models and not is_model and not start.is_empty() {
    fail refusal(out, "it isn't a strip model, so importing won't replace it")
  }

  if replaceable is :no_models and is_model {
    fail refusal(out, "it's a strip model, so exporting won't replace it")
  }
}

fn refuse_original_as_output(original: cli.File, out: cli.File) {
  if is_same_file(out, original) {
    fail refusal(original, "it's also the output, so converting would destroy it")
  }
}

fn refuse_outdated_input(input: cli.File, out: cli.File) {
  is_outdated = may_have_replaced(out.path(), input.path()) catch e { fail save_failure(e) }
  if is_outdated {
    fail Failure {
      exit_code: not_saved,
      message: "{input}: it may be an older version of the output, which was saved after it was opened",
    }
  }
}

// Comparing the files finds hard links. Comparing their full names finds a file that another run
// replaces between the two looks. A pipe has no such name, and looking for one is denied.
fn is_same_file(out: cli.File, original: cli.File) -> Bool {
  if io.is_same_file(out.path(), original.path()) catch e { fail save_failure(e) } { return true }
  io.is_within(out.path(), original.path()) catch e {
    if e.reason is :denied | :not_folder { false } else { fail save_failure(e) }
  }
}

// Whether the input is an open file that the output may have taken the place of, as with `< m` once
// m has been saved again. Such a file has no name left, so this goes by its times: it lost its name
// after it was written, which a temporary file doesn't, and no later than the output was saved.
fn may_have_replaced(out: Path, input: Path) -> Bool {
  some(older) = file_details.metadata(input, follow: true) else return false
  some(newer) = file_details.metadata(out, follow: true) else return false
  older.links == 0
    and older.device == newer.device
    and older.modified < older.changed
    and older.changed.moment() <= newer.changed.moment() + max_clock_tick
    and has_file_to_replace(out)
}

// Returns what the output holds, so that a save can tell if it has changed. Returns none if it's a
// stream or a device, or is too large or can't be read, none of which has to stop a save.
fn snapshot(out: Path) -> Snapshot? {
  {
    if io.stat(out) is not none and not has_file_to_replace(out) { return none }
    file_changes.snapshot(out, max_snapshot_bytes)
  } catch _ {
    none
  }
}

// Returns the first bytes of the file that a save would destroy, or no bytes if there's none.
fn beginning(out: Path, max_bytes: Size) -> List<u8> {
  if not has_file_to_replace(out) { return [] }
  var bytes = List.filled(max_bytes, u8(0))
  count = io.open(out).read_at(0, edit bytes)
  bytes.truncate(count)
  bytes
}

fn has_file_to_replace(out: Path) -> Bool { io.stat(out)?.kind == :file and not is_stream(out) }

// A save adds to standard output or standard error if it's named through /dev, as in /dev/fd/1.
// Under any other name, the stream's file is replaced like any file.
fn is_stream(out: Path) -> Bool {
  name = out.display()
  parts = name.split('/').filter(part => part != "" and part != ".")
  name.starts_with("/")
    and parts is ["dev", _] | ["dev", "fd", _]
    and (io.is_same_file(out, "/dev/stdout") or io.is_same_file(out, "/dev/stderr"))
}
