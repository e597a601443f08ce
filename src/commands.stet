// The six commands. Each that makes a file checks it, saves it, and then prints a summary.

import cli
import io
import random
import ./approval
import ./command_line { Conversion, Generate }
import ./comparison
import ./exporting
import ./failures { Failure, models_differ, refusal, rejected }
import ./legacy { Legacy }
import ./loading { load_list, load_model, load_obj, recover }
import ./model { Triangle, max_corners }
import ./saving
import ./scaling { Scale }
import ./shapes
import ./writer

pub fn generate(options: Generate) {
  var rng = random.new(options.seed)
  var model = shapes.generate(options.shape, options.detail, edit rng)
  if options.shuffle { rng.shuffle(edit model) }

  bytes = if options.old_writer {
    Legacy.write(model, max_corners)
  } else {
    writer.write(model, max_corners)
  }

  summary = check(model, bytes)
  saving.save(options.out, bytes, :anything)
  print_summary(options.out, summary)
}

pub fn repack(input: cli.File, out: cli.File) {
  var summary = ""
  saving.save_repack(input, out, (source, original) => {
    model = recover(source, original)
    packed = writer.write(model, max_corners)

    // The original may have had longer strips, or luckier chunks.
    bytes = if packed.size < original.size { packed } else { copy original }
    summary = check(model, bytes)
    bytes
  })

  print_summary(out, summary)
}

pub fn import_obj(files: Conversion, scale: Scale) {
  model = load_obj(files.input, load_list(files.materials), scale)
  bytes = writer.write(model, max_corners)
  summary = check(model, bytes)
  saving.save_conversion(files, bytes, :only_models)
  print_summary(files.out, summary)
}

pub fn export_obj(files: Conversion) {
  list = load_list(files.materials)
  model = load_model(files.input)
  bytes = exporting.write(model, list) catch e { fail refusal(files.input, "{e}") }
  approval.approve_export(model, bytes, list) catch e { fail check_failure(e) }
  saving.save_conversion(files, bytes, :no_models)
  print_summary(files.out, visible_count(model))
}

pub fn count(file: cli.File) { Console.print(visible_count(load_model(file))) }

pub fn compare(first_file: cli.File, second_file: cli.File) {
  first = load_model(first_file)
  second = load_model(second_file)
  if not comparison.is_same_model(first, second) {
    fail Failure {
      exit_code: models_differ,
      message: "{first_file} and {second_file} have different triangles",
    }
  }

  Console.print("both have the same {visible_count(first)}")
}

fn visible_count(model: [Triangle]) -> Text {
  model.count(triangle => triangle.is_visible()).with_noun("triangle", "triangles")
}

fn check_failure(rejection: approval.Rejection) -> Failure {
  Failure { exit_code: rejected, message: "the file wasn't saved, because {rejection.message}" }
}

// Makes the last check on a model's file, and says how it compares with the old writer's.
fn check(model: [Triangle], bytes: [u8]) -> Text {
  old_size = approval.approve(model, bytes) catch e { fail check_failure(e) }
  percent = 100.0 * F64(bytes.size) / F64(old_size)
  "{visible_count(model)} in {bytes.size.with_commas()} bytes, "
    + "{percent.to_fixed(1)}% of the old writer's {old_size.with_commas()}"
}

// Prints nothing if the model went to standard output, where a line after it would damage it.
fn print_summary(out: cli.File, summary: Str) {
  // The model has been saved, so a doubt only costs the summary.
  may_hold_model = io.is_same_file(out.path(), "/dev/stdout") catch _ { true }
  if not may_hold_model { Console.print(summary) }
}
