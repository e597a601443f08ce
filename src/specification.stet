// The terms of main's claims. They look back at the calls that the run has made so far.

part of main

spec fn may_save(path: Path, bytes: [u8]) -> Bool {
  any cli.read<Command>(_, _, _, _, _) returned command {
    if command is :export(files) {
      is_safe_output(files, path) and held_no_model(path) and was_exported(files, bytes)
    } else {
      any approval.approve(model, file) returned _ {
        file == bytes and asks_to_save(command, model, path)
      }
    }
  }
}

spec fn asks_to_save(command: Command, model: [Triangle], path: Path) -> Bool {
  match command {
    :generate(options) => path == options.out.path() and was_generated(options, model)
    :repack(input, out) => path == out.path() and was_repacked(input, out, model)
    :import(files, options) => is_safe_output(files, path)
      and held_model_or_nothing(path)
      and was_imported(files, options.scale, model)
    :count(_) | :compare(_, _) | :export(_) => false
  }
}

// Whether this is the output that was named, and it was found to be neither the input nor the list.
spec fn is_safe_output(files: Conversion, path: Path) -> Bool {
  path == files.out.path()
    and is_other_file(path, files.input)
    and if files.materials is some(list) { is_other_file(path, list) }
}

spec fn is_other_file(path: Path, original: cli.File) -> Bool {
  any io.is_same_file(first, second) returned false { first == path and second == original.path() }
}

spec fn held_model_or_nothing(path: Path) -> Bool {
  any saving.beginning(out, size) returned start {
    out == path and size == 4 and (start.is_empty() or start == "STRP".bytes)
  }
}

spec fn held_no_model(path: Path) -> Bool {
  any saving.beginning(out, size) returned start {
    out == path and size == 4 and start != "STRP".bytes
  }
}

// Whether these are the triangles of the chosen shape, in any order.
spec fn was_generated(options: Generate, model: [Triangle]) -> Bool {
  any shapes.generate(shape, detail, _) returned made {
    shape == options.shape and detail == options.detail and is_permutation(model, made)
  }
}

// Whether this is what the old reader made of the file's bytes.
spec fn was_recovered(file: cli.File, model: [Triangle]) -> Bool {
  any Legacy.read(bytes) returned recovered { recovered == model and was_loaded(file, bytes) }
}

// Whether this is the input's model, or else the output's, once that has been found to have
// changed.
spec fn was_repacked(input: cli.File, out: cli.File, model: [Triangle]) -> Bool {
  was_recovered(input, model) or (has_started_again() and was_recovered(out, model))
}

spec fn has_started_again() -> Bool { Snapshot.replace_if_unchanged failed _ }

// Whether a repack's bytes are no larger than the file that their model came from.
spec fn is_no_larger(input: cli.File, out: cli.File, bytes: [u8]) -> Bool {
  any approval.approve(model, file) returned _ {
    file == bytes
      and any Legacy.read(original) returned recovered {
        recovered == model
          and (was_loaded(input, original) or (has_started_again() and was_loaded(out, original)))
          and (bytes.size < original.size or bytes == original)
      }
  }
}

// Whether these are the triangles that were read from the input, with the list and the scale that
// were named.
spec fn was_imported(files: Conversion, scale: Scale, model: [Triangle]) -> Bool {
  any importing.read(bytes, list, used_scale) returned imported {
    imported == model
      and identical(used_scale, scale)
      and was_loaded(files.input, bytes)
      and was_listed(files.materials, list)
  }
}

// Whether these bytes were approved as an export of the input, with the list that was named.
spec fn was_exported(files: Conversion, bytes: [u8]) -> Bool {
  any approval.approve_export(model, file, list) returned _ {
    file == bytes and was_recovered(files.input, model) and was_listed(files.materials, list)
  }
}

spec fn was_loaded(file: cli.File, bytes: [u8]) -> Bool {
  any io.read(path, _) returned contents { path == file.path() and contents == bytes }
}

spec fn was_listed(file: cli.File?, list: MaterialList) -> Bool {
  match file {
    none => list.is_empty()
    some(named) => any materials.read(bytes) returned found {
      identical(found, list) and was_loaded(named, bytes)
    }
  }
}

spec fn were_compared(first_file: cli.File, second_file: cli.File, are_same: Bool) -> Bool {
  any comparison.is_same_model(first, second) returned verdict {
    verdict == are_same and was_recovered(first_file, first) and was_recovered(second_file, second)
  }
}
