// The commands, and what they save.
import cli
import file_changes { Snapshot }
import io
import random
import system
import ./approval
import ./command_line { Command, Conversion, Generate }
import ./comparison
import ./exporting
import ./failures { Failure, models_differ, refusal, rejected }
import ./importing
import ./legacy { Legacy }
import ./loading { load_list, load_model, load_obj, recover }
import ./materials { MaterialList }
import ./model { Triangle, max_corners }
import ./saving
import ./scaling { Scale }
import ./shapes
import ./writer

// Nothing is saved until it has been approved against the model that the command line asked for.
claim before io.save(path, bytes, _) { may_save(path, bytes) }
claim before Snapshot.replace_if_unchanged(_, path, bytes, _) { may_save(path, bytes) }
claim never uses files except [files.read, io.save, Snapshot.replace_if_unchanged]

spec fn may_save(path: Path, bytes: [u8]) -> Bool {
  any cli.read<Command>(_, _, _, _, _) returned command {
    if command is :export(files) {
      is_safe_output(files, path) and held_no_model(path) and was_exported(files, bytes)
    } else {
      any approval.approve(model, file) returned _ {
        file == bytes and asks_to_save(command, model, path)
      }
    }
  }
}

spec fn asks_to_save(command: Command, model: [Triangle], path: Path) -> Bool {
  match command {
    :generate(options) => path == options.out.path() and was_generated(options, model)
    :repack(input, out) => path == out.path() and was_repacked(input, out, model)
    :import(files, options) => is_safe_output(files, path)
      and held_model_or_nothing(path)
      and was_imported(files, options.scale, model)
    :count(_) | :compare(_, _) | :export(_) => false
  }
}

// Whether this is the output that was named, and it was found to be neither the input nor the list.
spec fn is_safe_output(files: Conversion, path: Path) -> Bool {
  path == files.out.path()
    and is_other_file(path, files.input)
    and if files.materials is some(list) { is_other_file(path, list) }
}

spec fn is_other_file(path: Path, original: cli.File) -> Bool {
  any io.is_same_file(first, second) returned false { first == path and second == original.path() }
}

spec fn held_model_or_nothing(path: Path) -> Bool {
  any saving.beginning(out, size) returned start {
    out == path and size == 4 and (start.is_empty() or start == "STRP".bytes)
  }
}

spec fn held_no_model(path: Path) -> Bool {
  any saving.beginning(out, size) returned start {
    out == path and size == 4 and start != "STRP".bytes
  }
}

// Whether these are the triangles of the chosen shape, in any order.
spec fn was_generated(options: Generate, model: [Triangle]) -> Bool {
  any shapes.generate(shape, detail, _) returned made {
    shape == options.shape and detail == options.detail and is_permutation(model, made)
  }
}

// Whether this is what the old reader made of the file's bytes.
spec fn was_recovered(file: cli.File, model: [Triangle]) -> Bool {
  any io.read(path, _) returned contents {
    path == file.path()
      and any Legacy.read(bytes) returned recovered { bytes == contents and recovered == model }
  }
}

// Whether this is the input's model, or else the output's, once that has been found to have
// changed.
spec fn was_repacked(input: cli.File, out: cli.File, model: [Triangle]) -> Bool {
  was_recovered(input, model)
    or (Snapshot.replace_if_unchanged failed _ and was_recovered(out, model))
}

// Whether these are the triangles that were read from the input, with the list and the scale that
// were named.
spec fn was_imported(files: Conversion, scale: Scale, model: [Triangle]) -> Bool {
  any importing.read(bytes, list, used_scale) returned imported {
    imported == model
      and identical(used_scale, scale)
      and was_loaded(files.input, bytes)
      and was_listed(files.materials, list)
  }
}

// Whether these bytes were approved as an export of the input, with the list that was named.
spec fn was_exported(files: Conversion, bytes: [u8]) -> Bool {
  any approval.approve_export(model, file, list) returned _ {
    file == bytes and was_recovered(files.input, model) and was_listed(files.materials, list)
  }
}

spec fn was_loaded(file: cli.File, bytes: [u8]) -> Bool {
  any io.read(path, _) returned contents { path == file.path() and contents == bytes }
}

spec fn was_listed(file: cli.File?, list: MaterialList) -> Bool {
  match file {
    none => list.is_empty()
    some(named) => any materials.read(bytes) returned found {
      identical(found, list) and was_loaded(named, bytes)
    }
  }
}

fn visible_count(model: [Triangle]) -> Text {
  model.count(triangle => triangle.is_visible()).with_noun("triangle", "triangles")
}

fn check_failure(rejection: approval.Rejection) -> Failure {
  Failure { exit_code: rejected, message: "the file wasn't saved, because {rejection.message}" }
}

// Makes the last check on a model's file, and says how it compares with the old writer's.
fn check(model: [Triangle], bytes: [u8]) -> Text {
  old_size = approval.approve(model, bytes) catch e { fail check_failure(e) }
  percent = 100.0 * F64(bytes.size) / F64(old_size)
  "{visible_count(model)} in {bytes.size.with_commas()} bytes, "
    + "{percent.to_fixed(1)}% of the old writer's {old_size.with_commas()}"
}

// Prints nothing if the model went to standard output, where a line after it would damage it.
fn print_summary(out: cli.File, summary: Str) {
  // The model has been saved, so a doubt only costs the summary.
  may_hold_model = io.is_same_file(out.path(), "/dev/stdout") catch _ { true }
  if not may_hold_model { Console.print(summary) }
}

fn generate(options: Generate) {
  var rng = random.new(options.seed)
  var model = shapes.generate(options.shape, options.detail, edit rng)
  if options.shuffle { rng.shuffle(edit model) }

  bytes = if options.old_writer {
    Legacy.write(model, max_corners)
  } else {
    writer.write(model, max_corners)
  }

  summary = check(model, bytes)
  saving.save(options.out, bytes, :anything)
  print_summary(options.out, summary)
}

spec fn is_no_larger(input: cli.File, out: cli.File, bytes: [u8]) -> Bool {
  any io.read(path, _) returned contents {
    (path == input.path() or path == out.path())
      and (bytes.size < contents.size or bytes == contents)
  }
}

fn repack(input: cli.File, out: cli.File) {
  // Repacking never makes a file larger.
  claim before io.save(_, bytes, _) { is_no_larger(input, out, bytes) }
  claim before Snapshot.replace_if_unchanged(_, _, bytes, _) { is_no_larger(input, out, bytes) }

  var summary = ""
  saving.save_repack(input, out, (source, original) => {
    model = recover(source, original)
    packed = writer.write(model, max_corners)

    // The original may have had longer strips, or luckier chunks.
    bytes = if packed.size < original.size { packed } else { copy original }
    summary = check(model, bytes)
    bytes
  })

  print_summary(out, summary)
}

fn import_obj(files: Conversion, scale: Scale) {
  model = load_obj(files.input, load_list(files.materials), scale)
  bytes = writer.write(model, max_corners)
  summary = check(model, bytes)
  saving.save_conversion(files, bytes, :only_models)
  print_summary(files.out, summary)
}

fn export_obj(files: Conversion) {
  list = load_list(files.materials)
  model = load_model(files.input)
  bytes = exporting.write(model, list) catch e { fail refusal(files.input, "{e}") }
  approval.approve_export(model, bytes, list) catch e { fail check_failure(e) }
  saving.save_conversion(files, bytes, :no_models)
  print_summary(files.out, visible_count(model))
}

spec fn were_compared(first_file: cli.File, second_file: cli.File, are_same: Bool) -> Bool {
  any comparison.is_same_model(first, second) returned verdict {
    verdict == are_same and was_recovered(first_file, first) and was_recovered(second_file, second)
  }
}

fn compare(first_file: cli.File, second_file: cli.File) {
  first = load_model(first_file)
  second = load_model(second_file)
  if not comparison.is_same_model(first, second) {
    fail Failure {
      exit_code: models_differ,
      message: "{first_file} and {second_file} have different triangles",
    }
  }

  Console.print("both have the same {visible_count(first)}")
}

fn run(command: Command) {
  claim if succeeds and command is :generate(_) | :repack(_, _) | :import(_, _) | :export(_) {
    io.save returned _ or Snapshot.replace_if_unchanged returned _
  }

  // A verdict is about the two files that the command line named.
  claim if command is :compare(first, second) and succeeds {
    were_compared(first, second, are_same: true)
  }

  claim if command is :compare(first, second) and fails Failure { exit_code: 1, .. } {
    were_compared(first, second, are_same: false)
  }

  match command {
    :generate(options) => generate(options)
    :repack(input, out) => repack(input, out)
    :count(file) => Console.print(visible_count(load_model(file)))
    :compare(first, second) => compare(first, second)
    :import(files, options) => import_obj(files, options.scale)
    :export(files) => export_obj(files)
  }
}

fn main() -> u8 {
  command = command_line.read() catch e { return cli.report(e) }
  run(command) catch failure {
    return io.report(failure.exit_code, "strips: {system.unquoted_line(failure.message)}")
  }

  0
}
