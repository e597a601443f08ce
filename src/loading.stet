// Reads a command's inputs, and refuses one that's missing or bad.

import cli
import io
import ./failures { read_failure, refusal }
import ./importing
import ./legacy { Legacy }
import ./materials { MaterialList }
import ./model { Triangle }
import ./scaling { Scale }

pub fn load(file: cli.File) -> List<u8> {
  io.read(file.path()) catch e { fail read_failure(e) }
}

// Returns what the old reader makes of the bytes that were loaded from this file.
pub fn recover(file: cli.File, bytes: [u8]) -> List<Triangle> {
  Legacy.read(bytes) catch e { fail refusal(file, "{e}") }
}

pub fn load_model(file: cli.File) -> List<Triangle> { recover(file, load(file)) }

pub fn load_list(file: cli.File?) -> MaterialList {
  some(named) = file else return MaterialList()
  bytes = load(named)
  materials.read(bytes) catch e { fail refusal(named, "{e}") }
}

pub fn load_obj(file: cli.File, list: MaterialList, scale: Scale) -> List<Triangle> {
  bytes = load(file)
  importing.read(bytes, list, scale) catch e { fail refusal(file, "{e}") }
}
